// Lets time pass, and returns the tremor at the start of each tick.
fn Hand.watch(edit self, ticks: Size) -> List<Int> {
  var seen = List<Int>()
  for _ in 0..ticks {
    seen.push(@tremor())
    @tick()
  }

  seen
}

test "the tremor repeats exactly, however the hand is steered" (moves: List<Step>) {
  var hand = Hand.new()
  first = hand.watch(tremor_period)
  for step in moves { hand.steer(step) }
  expect hand.watch(tremor_period) == first
  expect first.min() == -10 and first.max() == 10
}

test "the tremor never jumps, even where the pattern starts again" {
  phase = each(0..tremor_period)
  expect (pattern[(phase + 1) % tremor_period] - pattern[phase]).abs() <= 2
}

test "a held breath calms the tremor for 25 ticks, and leaves its rhythm alone" {
  var calm = Hand.new(), shaky = Hand.new()
  expect calm.hold_breath()
  expect calm.watch(25) == shaky.watch(25).map(tremor => tremor / 3)
  expect calm.watch(100) == shaky.watch(100)
}

test "the next breath comes 200 ticks after the last one ended, however often it's asked for" {
  var hand = Hand.new()
  expect hand.hold_breath()
  for _ in 0..25 + 200 {
    expect not hand.hold_breath()
    hand.tick()
  }

  expect hand.hold_breath()
}

test "steering moves two dots, and stops at the edges" {
  var hand = Hand.new()
  hand.steer(:up)
  expect hand.height() == 34
  for _ in 0..50 { hand.steer(:up) }
  expect hand.height() == 4
  for _ in 0..50 { hand.steer(:down) }
  expect hand.height() == 68
}
