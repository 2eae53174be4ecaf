import ./play { attempt, elapsed }
import ./players { beginner_steering, expert_steering, no_steering, steering_away }

test "the thread reaches the first needle in four seconds, and goes on to the next" {
  var state = Round.first_of_week()
  expect attempt(edit state, expert_steering) == :threaded
  expect state.ticks_left == 116 * 25 and state.threaded == 1 and state.gap == 124
}

test "after a miss, the thread backs off and tries the same needle again" {
  var state = Round.first_of_week()
  expect attempt(edit state, steering_away) == :missed(6)
  while state.is_backing_off { expect state.tick() is none }
  expect state.gap == 100 and state.threaded == 0
  expect attempt(edit state, expert_steering) == :threaded
}

fn monday_played_by(steering: fn(Round) -> Step?) -> Round {
  var state = Round.first_of_week()
  play.to_end(edit state, steering)
  state
}

test "a player who has learned the tremor threads all twelve without a miss" {
  state = monday_played_by(expert_steering)
  expect state.outcome() == :all_threaded and state.threaded == 12 and state.tip == Tip.fresh()
  expect state.score() == 1290
}

test "ignoring the tremor is enough for the large eyes, but not for the small ones" {
  expect 3 <= monday_played_by(beginner_steering).threaded <= 8
}

test "leaving the keys alone gets almost nowhere" {
  expect monday_played_by(no_steering).threaded <= 1
}

test "nothing moves once the shop has opened" {
  ended = monday_played_by(steering_away)
  expect ended.outcome() == :shop_opened and ended.ticks_left == 0

  var later = copy ended
  expect later.tick() is none and later == ended
}

test "a twist holds the thread still while the clock and the tremor go on" {
  var state = Round.first_of_week()
  play.miss(edit state)
  while state.is_backing_off { _ = state.tick() }

  before = copy state
  expect state.twist() and state.tip.width() == before.tip.width() - 4
  play.pass_ticks(edit state, 8)
  expect state.gap == 100 and state.ticks_left == before.ticks_left - 8
  expect state.hand.phase == (before.hand.phase + 8) % 48
  _ = state.tick()
  expect state.gap == 99
}

// Returns how many ticks pass before the tip next reaches a needle.
fn ticks_to_needle(take state: Round) -> Int {
  before = state.ticks_left
  expect attempt(edit state, no_steering) is not none
  before - state.ticks_left
}

test "a miss costs five seconds, each twist adds its own wait, and a snip ends that wait" {
  var state = Round.first_of_week()
  play.miss(edit state)
  expect ticks_to_needle(state) == 126
  expect state.twist() and state.twist() and ticks_to_needle(state) == 126 + 16
  expect state.snip() == :cut and ticks_to_needle(state) == 126
}

test "twisting or snipping a fresh tip costs nothing" {
  var state = Round.first_of_week()
  expect not state.twist() and state.snip() == :already_fresh and state == Round.first_of_week()
}

test "each snip takes 15 cm, and the last piece can't be cut" {
  var state = Round.first_of_week()
  for length_cm in [75, 60, 45, 30, 15] {
    play.miss(edit state)
    expect state.snip() == :cut and state.length_cm == length_cm and state.tip == Tip.fresh()
  }

  play.miss(edit state)
  expect state.snip() == :too_short and state.length_cm == 15 and state.score() == 15
}

fn with_no_snips_left() -> Round {
  var state = Round.first_of_week()
  for _ in 0..5 { play.miss_and_snip(edit state) }
  state
}

test "the round ends as soon as the tip can never fit" {
  var state = with_no_snips_left()
  while state.threaded < 11 { expect attempt(edit state, expert_steering) == :threaded }

  // The last eye has room for eight fibers.
  for _ in 0..2 { play.miss(edit state) }
  expect state.tip.fibers.size == 8 and state.outcome() is none
  play.miss(edit state)
  expect state.outcome() == :too_frayed and state.score() == 1115
}

test "a tip with as many fibers as the last eye is wide fits if it arrives at the right moment" {
  var state = with_no_snips_left()
  while state.threaded < 11 { expect attempt(edit state, expert_steering) == :threaded }
  for _ in 0..2 { play.miss(edit state) }
  while state.twist() {}
  expect state.tip.width() == 8 and state.outcome() is none

  // Only the height 29 fits, so an even aim takes a moment when the tremor is odd.
  var placed = Hand.new(:usual)
  while placed.aim > 20 { placed.steer(:up) }
  while placed.rhythm.at(placed.phase + 1) != 9 { placed.tick() }
  var arriving = Round { ..state, hand: placed, gap: 1, is_backing_off: false, twist_ticks_left: 0 }
  expect arriving.tick() == :threaded and arriving.outcome() == :all_threaded
}

test "a fresh tip can be steered into every eye, wherever the tremor is" {
  morning = each(Morning.all)
  eye = morning.eyes[each(0..needles.count)]
  var steered = Hand.new(morning.rhythm), probe = Tip.fresh()
  for _ in 0..each(0..hand.tremor_period) { steered.tick() }
  for _ in 0..30 {
    if players.arrow_toward(steered.height(), eye.middle()) is some(step) { steered.steer(step) }
  }

  expect probe.push_at(eye, steered.height()) == 0
}

// Aims at the middle of each eye, holds a breath just before it, and mends the tip after a miss.
fn play_carefully(holds_breath: Bool) -> Round {
  var state = Round.first_of_week()
  while state.outcome() is none {
    eye = state.next_eye() else panic("the round isn't over")
    play.steer(edit state, beginner_steering)
    if holds_breath and state.gap == 12 and not state.is_backing_off { _ = state.hold_breath() }
    if state.tip.fibers.size > eye.size() - 2 { _ = state.snip() }
    _ = state.twist()
    _ = state.tick()
  }

  state
}

test "care and a held breath go a long way, but the last eye takes a knowledge of the tremor" {
  expect play_carefully(holds_breath: false).threaded == 10
  expect play_carefully(holds_breath: true).threaded == 11
}

test "the tip swings at the needle as it did at the chalk line, one period earlier" {
  var state = play.fresh(each(Morning.all)), at_chalk: Int? = none
  while state.outcome() is none {
    play.steer(edit state, expert_steering)
    if state.tick() is not none { expect at_chalk.take() == state.hand.tremor() }
    if state.gap == hand.tremor_period { at_chalk = state.hand.tremor() }
  }
}

test "a needle that's threaded on the last tick counts" {
  var state = Round { ..Round.first_of_week(), threaded: 11, ticks_left: 100 }
  expect attempt(edit state, expert_steering) == :threaded
  expect state.ticks_left == 0 and state.outcome() == :all_threaded
}

// Returns the round at each aim that the keys can reach, from the top down.
fn at_every_aim(state: Round) -> List<Round> {
  var found: List<Round> = [state], tried = 0
  while tried < found.size {
    for step in Step.all {
      var steered = copy found[tried]
      steered.steer(step)
      if not found.any(other => other.hand.aim == steered.hand.aim) { found.push(steered) }
    }

    tried += 1
  }

  found.sorted_by(steered => steered.hand.aim)
}

// Returns the aims that the keys can reach and that thread the next needle, with no breath.
fn ways_through(state: Round) -> List<Int> {
  var aims = List<Int>(), rounds = at_every_aim(state)
  for edit steered in rounds {
    if attempt(edit steered, no_steering) == :threaded { aims.push(steered.hand.aim) }
  }

  aims
}

fn attempt_at(edit state: Round, aim: Int) -> Attempt? {
  attempt(edit state, now => players.arrow_or_nudge_toward(now.hand.aim, aim))
}

// Misses the first needle twice on its top rim, twists the tip straight, and threads eleven.
fn with_eight_fibers_for_the_last_eye() -> Round {
  var state = Round.first_of_week()
  for aim in [22, 20] {
    expect attempt_at(edit state, aim) is some(:missed(_))
    for _ in 0..3 { expect state.twist() }
  }

  expect state.tip.fibers.map(fiber => fiber.height(0)).sorted() == [-5, -4, -3, -2, -1, 0, 1, 2]
  for aim in [22, 42, 26, 54, 28, 40, 48, 20, 44, 28, 56] {
    expect attempt_at(edit state, aim) == :threaded
  }

  state
}

test "eight straight fibers have a way through the last eye, which is eight wide" {
  var state = with_eight_fibers_for_the_last_eye()
  expect ways_through(state) == [27]
  aim = each(26, 27, 28)
  expect attempt_at(edit state, aim) == if aim == 27 { :threaded } else { :missed(1) }
  expect state.ticks_left == 3000 - 1764 and state.hand.tremor() == 2
  expect state.score() == if aim == 27 { 1290 } else { 1190 }
}

test "a fresh tip goes through the first eye at the aims from 23 to 45" {
  var state = Round.first_of_week()
  expect ways_through(state) == List.filled_by(23, i => 23 + i)
  expect attempt_at(edit state, each(22, 46)) == :missed(1)
  expect state.hand.tremor() == -8 and state.tip.fibers.size == 7 and state.tip.width() == 12
}

// Returns a round whose tip reaches this needle at the next tick, with the tremor at this phase.
fn arriving(morning: Morning, splayed: Tip, threaded: Threaded, phase: hand.Phase) -> Round {
  var trembling = Hand.new(morning.rhythm)
  while (trembling.phase + 1) % hand.tremor_period != phase { trembling.tick() }
  Round { ..play.fresh(morning), tip: splayed, hand: trembling, threaded, gap: 1 }
}

// Has the outermost fiber on one side hit a rim.
fn graze(edit splayed: Tip, side: tip.Side) {
  axis = if side is :upper { splayed.reach(side) - 1 } else { 73 - splayed.reach(side) }
  expect splayed.push_at(Eye { top: 0, bottom: 72 }, axis) > 0
}

// Grazes a rim with one side of a fresh tip, until that side reaches this far.
fn lopsided(side: tip.Side, reach: Int) -> Tip {
  var splayed = Tip.fresh()
  while splayed.reach(side) < reach {
    while splayed.has_bent_fibers() { splayed.gather() }
    graze(edit splayed, side)
  }

  expect splayed.reach(side) == reach and splayed.width() == reach + 3
  splayed
}

test "a lopsided tip has a way through when the tremor swings it the wrong way" {
  (side, reach, threaded, tremor, aim) =
    each((tip.Side.upper, 13, 6, -10, 67), (:lower, 25, 0, 10, 5))

  swings = List.filled_by(48, phase => hand.Rhythm.usual.at(phase))
  phase = swings.find(tremor) else panic("it swings that far")
  expect ways_through(arriving(:monday, lopsided(side, reach), threaded, phase)) == [aim]
}

test "so has one that's narrower than the eye" {
  // The seventh eye is 16 wide, and the tremor is 10 upward.
  expect ways_through(arriving(:monday, lopsided(:upper, 11), threaded: 6, phase: 6))
    == [65, 66, 67]
}

type EyeIndex = Int where 0 <= it < needles.count
type Graze { rim: tip.Side, is_twisted_after: Bool }
type Grazes = List<Graze> where it.size <= 8

test "a tip that's twisted just until the eye turns green has a way through" (
  morning: Morning,
  grazes: Grazes,
  threaded: EyeIndex,
  phase: hand.Phase,
) {
  eye = morning.eyes[threaded]
  var splayed = Tip.fresh()
  for Graze { rim, is_twisted_after } in grazes.first_items(eye.size() - 6) {
    graze(edit splayed, rim)
    if is_twisted_after { splayed.gather() }
  }

  while splayed.width() > eye.size() { splayed.gather() }
  expect not ways_through(arriving(morning, splayed, threaded, phase)).is_empty()
}

test "a hurry lands exactly on the chalk line, and pressing again adds no speed" {
  is_pressed_again = each(false, true)
  var state = Round.first_of_week(), gaps = List<Int>()
  for tick in 1..=65 {
    if tick == 1 or is_pressed_again { state.hurry() }
    expect state.tick() is none
    gaps.push(state.gap)
  }

  expect gaps == List.filled_by(17, i => 97 - 3 * i) + List.filled_by(48, i => 48 - i)
  expect ways_through(state) == List.filled_by(23, i => 6 + i)
  expect state.tick() is not none and elapsed(state) == 66
}

test "a press only counts short of the chalk line, and isn't kept for the next needle" {
  (pressed_after, arrival) = each((49, 98), (50, 99), (51, 100), (52, 100), (60, 100), (99, 100))
  var state = Round.first_of_week()
  state.steer(:up)
  play.pass_ticks(edit state, pressed_after)
  state.hurry()
  expect attempt(edit state, no_steering) == :threaded and elapsed(state) == arrival
  expect ticks_to_needle(state) == 124
}

test "a hurry follows backing off, waits for a twist, and outlasts a snip" {
  var state = Round.first_of_week()
  expect attempt_at(edit state, 22) is some(:missed(_)) and elapsed(state) == 100
  expect ticks_to_needle(state) == 226 - 100

  state.hurry()
  while state.is_backing_off { _ = state.tick() }
  expect elapsed(state) == 126 and ticks_to_needle(state) == 192 - 126

  play.pass_ticks(edit state, 5)
  var snipped = copy state
  expect snipped.snip() == :cut and ticks_to_needle(snipped) == 192 - 131

  expect state.twist()
  for _ in 0..8 { expect state.tick() is none and state.gap == 85 }
  expect ticks_to_needle(state) == 200 - 139
}

test "the clock, the tremor and the breath keep their pace in a hurry" {
  var hurried = Round.first_of_week(), usual = Round.first_of_week()
  hurried.hurry()
  expect hurried.hold_breath() and usual.hold_breath()
  for _ in 0..30 {
    play.pass_ticks(edit hurried, 1)
    play.pass_ticks(edit usual, 1)
    expect hurried.hand == usual.hand and hurried.ticks_left == usual.ticks_left
  }
}

test "whenever it's hurried, the tip swings at the needle as it did at the chalk line" (
  morning: Morning,
  waits: [u8; 20],
) {
  var state = play.fresh(morning), at_chalk: Int? = none
  for ticks in waits {
    for _ in 0..ticks {
      play.steer(edit state, beginner_steering)
      if state.tick() is not none { expect at_chalk.take() == state.hand.tremor() }
      if state.gap == 48 and not state.is_backing_off { at_chalk = state.hand.tremor() }
    }

    state.hurry()
  }
}

// Returns the tremor at each tick from 0 to 48 of a morning.
fn tremors_on(morning: Morning) -> List<Int> {
  var state = play.fresh(morning), seen = List<Int>()
  for _ in 0..=48 {
    seen.push(state.hand.tremor())
    _ = state.tick()
  }

  seen
}

test "each morning's tremor is Monday's, turned over or run backward" {
  monday = tremors_on(:monday)
  expect tremors_on(:tuesday) == monday.map(tremor => -tremor)
  expect tremors_on(:wednesday) == monday.reversed()
  expect tremors_on(:thursday) == tremors_on(:wednesday).map(tremor => -tremor)
  expect tremors_on(:friday) == monday
}

test "each morning has its own way through the first eye, and its own time" {
  (morning, highest, lowest, seconds) = each(
    (Morning.tuesday, 27, 45, 90),
    (:wednesday, 15, 29, 75),
    (:thursday, 47, 57, 65),
    (:friday, 31, 41, 55),
  )

  var state = play.fresh(morning)
  expect ways_through(state) == List.filled_by(lowest - highest + 1, i => highest + i)
  play.pass_ticks(edit state, 25 * seconds - 1)
  expect state.outcome() is none
  play.pass_ticks(edit state, 1)
  expect state.outcome() == :shop_opened
}
