// Lets time pass, and returns the tremor at the start of each tick.
fn Hand.watch(edit self, ticks: Size) -> List<Int> {
  var seen = List<Int>()
  for _ in 0..ticks {
    seen.push(@tremor())
    @tick()
  }

  seen
}

test "the tremor repeats exactly, however the hand is steered" (rhythm: Rhythm, moves: List<Step>) {
  var hand = Hand.new(rhythm)
  first = hand.watch(tremor_period)
  for step in moves { hand.steer(step) }
  expect hand.watch(tremor_period) == first
  expect first.min() == -10 and first.max() == 10
}

test "the tremor never jumps, even where the pattern starts again" {
  (rhythm, phase) = (each(Rhythm.all), each(0..tremor_period))
  expect (rhythm.at((phase + 1) % tremor_period) - rhythm.at(phase)).abs() <= 2
}

test "a held breath calms the tremor for 25 ticks, and leaves its rhythm alone" {
  rhythm = each(Rhythm.all)
  var calm = Hand.new(rhythm), shaky = Hand.new(rhythm)
  expect calm.hold_breath()
  expect calm.watch(25) == shaky.watch(25).map(tremor => tremor / 3)
  expect calm.watch(100) == shaky.watch(100)
}

test "the next breath comes 200 ticks after the last one ended, however often it's asked for" {
  var hand = Hand.new(:usual)
  expect hand.hold_breath()
  for _ in 0..25 + 200 {
    expect not hand.hold_breath()
    hand.tick()
  }

  expect hand.hold_breath()
}

test "steering moves two dots, and stops at the edges" {
  var hand = Hand.new(:usual)
  hand.steer(:up)
  expect hand.height() == 34
  for _ in 0..50 { hand.steer(:up) }
  expect hand.height() == 4
  for _ in 0..50 { hand.steer(:down) }
  expect hand.height() == 68
}
