import ./hand
import ./play
import ./players
import ./tip { Side }
import ./week { Morning }

// What a player sees, read back from the characters and their colors. Positions are in dots.
type Seen {
  metal: Set<(Int, Int)> = Set(),
  thread: Set<(Int, Int)> = Set(),
  bent: Set<(Int, Int)> = Set(),
  guides: Set<(Int, Int)> = Set(),
}

const all_heights: List<Int> = List.filled_by(needles.view_height, y => y)
const all_xs: List<Int> = List.filled_by(2 * columns, x => x)

// Unicode's numbering of the dots in a braille character, as (across, down).
const braille_order = [(0, 0), (0, 1), (0, 2), (1, 0), (1, 1), (1, 2), (0, 3), (1, 3)]

fn Seen.of(state: Round) -> Seen {
  var frame = Frame.new((columns, rows)), seen = Seen {}
  draw(edit frame, 0, state)
  for row, runs in frame.runs() {
    var column = 0
    for run in runs {
      for char in run.text.chars {
        if char != ' ' { seen.read_cell(2 * column, 4 * row, char, run.style.color) }
        column += 1
      }
    }
  }

  seen
}

fn Seen.read_cell(edit self, left: Int, top: Int, char: Char, color: Color) {
  for bit, (across, down) in braille_order {
    dot = (left + across, top + down)
    if char == '█' or char == (if down < 2 { '▀' } else { '▄' }) { @metal.add(dot) }
    if char is not '⠁'..='⣿' or (Int(char) & (1 << bit)) == 0 { continue }
    if color == chalk { @guides.add(dot) } else { @thread.add(dot) }
    if color == bent_fiber { @bent.add(dot) }
  }
}

fn heights_at(dots: Set<(Int, Int)>, x: Int) -> List<Int> {
  all_heights.filter(y => dots.has((x, y)))
}

fn rightmost(dots: Set<(Int, Int)>) -> Int {
  dots.map(dot => dot.0).max() else panic("nothing is drawn")
}

// Returns where the middle of the rightmost needle is. A needle is eleven cells wide at its eye.
fn Seen.needle(self) -> Int { rightmost(@metal) - 11 }

// Returns the heights of the fibers' ends that are in view, from the top down.
fn ends_in_view(fibers: [Fiber], axis: Int) -> List<Int> {
  all_heights.filter(y => fibers.any(fiber => fiber.height(axis) == y))
}

test "every eye is drawn with exactly the opening that the rules use" {
  // Friday's last needle only comes in time after a hurry.
  var state = play.fresh(each(Morning.all))
  for eye in state.morning.eyes {
    while state.gap > run_up { _ = state.tick() }
    seen = Seen.of(state)
    expect seen.needle() == 136
    for x in 134..140 {
      expect heights_at(seen.metal, x) == all_heights.filter(y => not eye.admits(y))
    }

    state.hurry()
    expect play.attempt(edit state, players.expert_steering) == :threaded
  }
}

test "at a miss, each fiber's end is drawn where the rules have it" (
  morning: Morning,
  aims: [needles.Height; 4],
) {
  var state = play.fresh(morning)
  for aim in aims {
    result = play.attempt(edit state, now => players.arrow_or_nudge_toward(now.hand.aim, aim))
    if result is not some(:missed(_)) { continue }

    seen = Seen.of(state)
    expect heights_at(seen.thread, 136) == ends_in_view(state.tip.fibers, state.hand.height())
    expect heights_at(seen.guides, 136).is_empty()
  }
}

fn expect_tip_at(seen: Seen, x: Int, state: Round) {
  (fibers, axis) = (state.tip.fibers, state.hand.height())
  expect heights_at(seen.thread, x) == ends_in_view(fibers, axis)
  expect rightmost(seen.thread) <= x

  // Each bent fiber stands out by its color, and a tip with none has no such color.
  expect ends_in_view(fibers.filter(fiber => fiber.bend > 0), axis).all(y => seen.bent.has((x, y)))
  if not state.tip.has_bent_fibers() { expect seen.bent.is_empty() }
}

// The thread goes through the eye that was threaded last, and never across its metal.
fn expect_thread_in_last_eye(seen: Seen, state: Round) {
  eye = state.morning.eyes[state.threaded - 1]
  heights = heights_at(seen.thread, needle_x(state.threaded - 1) - camera(state))
  expect not heights.is_empty() and heights.all(y => eye.top <= y < eye.bottom)
  if state.gap <= run_up {
    expect heights.all(y => eye.middle() - 3 <= y < eye.middle() + 3)
  }
}

// Lets a tick pass, and compares what's drawn with what the rules have.
fn tick_and_look(edit state: Round) {
  attempt = state.tick()
  seen = Seen.of(state)
  if attempt == :threaded {
    expect_tip_at(seen, seen.needle(), state)
  } else if state.gap <= run_up and state.threaded < 12 {
    expect_tip_at(seen, seen.needle() - state.gap, state)
  }

  if state.threaded > 0 { expect_thread_in_last_eye(seen, state) }
}

test "at every tick of a perfect morning, hurried or not, the picture agrees with the rules" {
  (morning, is_hurried) = (each(Morning.all), each(false, true))
  var state = play.fresh(morning)
  while state.outcome() is none or state.is_pulling_through() {
    if is_hurried { state.hurry() }
    play.steer(edit state, players.expert_steering)
    tick_and_look(edit state)
  }

  expect state.threaded == if morning is :friday and not is_hurried { 11 } else { 12 }
}

test "so it does when a lopsided tip scrapes through and is pulled hard the other way" {
  (toward, away) = each((Side.upper, hand.Step.down), (:lower, :up))
  depth = each(-1, -2)
  var state = Round.first_of_week()

  // Graze one rim of the first eye, and then come as near to that rim as the bent tip can.
  expect play.attempt(edit state, now => players.steering_by_rim(now, toward, depth))
    is some(:missed(_))
  while state.threaded == 0 and state.outcome() is none {
    play.steer(edit state, now => players.steering_by_rim(now, toward, 0))
    tick_and_look(edit state)
  }

  expect state.threaded == 1 and state.tip.fibers.size == 7 and state.tip.has_bent_fibers()
  for _ in 0..32 { state.steer(away) }
  for _ in 0..30 { tick_and_look(edit state) }
}

type Key = hurry | breath | twist | snip
type Steering = well | lean(hand.Step) | graze(Side) | scrape(Side)
type Few = Int where 0 <= it <= 11

test "so it does whatever keys are pressed" (
  morning: Morning,
  needles_done: Few,
  stretches: [(Key?, Steering); 12],
) {
  set_time_limit(120s)
  var state = play.fresh(morning)
  for _ in 0..needles_done { _ = play.attempt(edit state, players.expert_steering) }
  for (key, steering) in stretches {
    match key {
      some(:hurry) => state.hurry()
      some(:breath) => _ = state.hold_breath()
      some(:twist) => _ = state.twist()
      some(:snip) => _ = state.snip()
      none => {}
    }

    for _ in 0..35 {
      pressed: hand.Step? = match steering {
        :well => players.expert_steering(state)
        :lean(step) => step
        :graze(rim) => players.steering_by_rim(state, rim, -2)
        :scrape(rim) => players.steering_by_rim(state, rim, 0)
      }

      if pressed is some(step) { state.steer(step) }
      tick_and_look(edit state)
    }
  }
}

// Returns where the chalk line is: the only place where the guides run down the picture.
fn Seen.chalk_line(self) -> Int {
  [x] = all_xs.filter(x => heights_at(@guides, x).size > 2)
    else panic("there isn't just one chalk line")
  x
}

// Returns the height of the edge between the dotted line's two rows of dots, near the needle.
fn Seen.dotted_line(self) -> Int {
  heights = heights_at(@guides, @needle() - 12)
  expect heights.size == 2 and heights[1] == heights[0] + 1
  heights[1]
}

test "the dotted line runs ahead of the tip, where a still hand would take the middle fibers" {
  var state = Round.first_of_week()
  for _ in 0..each(0, 5, 11) { _ = play.attempt(edit state, players.expert_steering) }
  gap = each(100, 70, 30)
  while state.gap > gap { _ = state.tick() }
  for _ in 0..32 { state.steer(:up) }
  for aim in 4..=68 {
    seen = Seen.of(state)
    expect state.hand.aim == aim and seen.dotted_line() == aim
    (tip, needle, chalk_x) = (seen.needle() - gap, seen.needle(), seen.chalk_line())
    expect_tip_at(seen, tip, state)
    middle_fibers = ends_in_view(state.tip.fibers.filter(fiber => fiber.lane == 0), state.hand.aim)
    for (x, y) in seen.guides {
      expect x == chalk_x or (tip < x <= needle and middle_fibers.has(y))
    }

    for x in tip + 2..needle - 10 {
      if x % 4 == 0 and x != chalk_x { expect heights_at(seen.guides, x) == middle_fibers }
    }

    state.steer(:nudge_down)
  }
}

test "at every aim, the fibers in view are where the rules have them, and a nudge shows" {
  // A fresh tip at the top and the bottom of its swing, and a splayed one at a miss and after it.
  ticks = each(6, 67, 100, 165)
  var state = Round.first_of_week()
  for _ in 0..16 { state.steer(:up) }
  play.pass_ticks(edit state, ticks)

  var before = Seen {}
  for aim in 4..=68 {
    seen = Seen.of(state)
    expect state.hand.aim == aim and seen != before
    expect_tip_at(seen, 136 - state.gap, state)
    before = seen
    state.steer(:nudge_down)
  }
}

// Returns the height of a fresh tip's axis.
fn Seen.tip_height(self) -> Int { heights_at(@thread, rightmost(@thread))[3] }

test "a player who goes by the guides and the picture alone threads all twelve" {
  (morning, is_hurried) = each(
    (Morning.monday, false),
    (Morning.tuesday, false),
    (Morning.wednesday, true),
    (Morning.thursday, false),
    (Morning.friday, true),
  )
  var state = play.fresh(morning)
  for _ in 0..needles.count {
    if is_hurried { state.hurry() }
    while state.gap > run_up { _ = state.tick() }
    var seen = Seen.of(state)
    (needle, chalk_x) = (seen.needle(), seen.chalk_line())
    expect needle - chalk_x == 48
    while rightmost(seen.thread) < chalk_x {
      expect state.tick() is none
      seen = Seen.of(state)
    }

    expect rightmost(seen.thread) == chalk_x

    // See how far the tip is off the dotted line, and aim as far off the eye's middle the other
    // way.
    swing = seen.tip_height() - seen.dotted_line()
    opening = all_heights.filter(y => not seen.metal.has((needle, y)))
    target = opening[opening.size / 2] - swing
    for _ in 0..22 {
      if players.arrow_toward(seen.dotted_line(), target) is some(step) { state.steer(step) }

      seen = Seen.of(state)
    }

    expect play.attempt(edit state, players.no_steering) == :threaded
    expect Seen.of(state).tip_height() == seen.dotted_line() + swing
  }

  expect state.outcome() == :all_threaded
}
