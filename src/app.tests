import ./play
import ./players

test "after the last needle, the thread is pulled through while the clock and the keys are off" {
  var state = play.app_on(:monday)
  for _ in 0..12 { play.to_needle(edit state, players.expert_steering) }
  won = state.round
  for _ in 0..24 {
    expect state.stage == :playing
    for move in [Move.steer(:up), :steer(:nudge_up), :hurry, :hold_breath, :twist, :snip] {
      state.act(:move(move))
    }

    state.tick()
  }

  expect state.stage == :overnight and state.round.score() == 1290
  expect state.round.hand == won.hand and state.round.ticks_left == won.ticks_left
  expect not state.round.is_hurrying
}

test "a tip that's too frayed for the next eye ends the round as it leaves the one before" {
  var state = play.app_on(:monday)
  for _ in 0..5 { play.miss_and_snip(edit state) }
  while state.round.threaded < 10 { play.to_needle(edit state, players.expert_steering) }
  for _ in 0..3 { play.miss(edit state) }
  state.act(:move(:snip))
  expect state.notice == :too_short_to_snip and state.stage == :playing

  // Nine fibers fit the eleventh eye, but not the twelfth.
  while state.round.tip.has_bent_fibers() { state.act(:move(:twist)) }
  while state.round.twist_ticks_left > 0 or state.round.is_backing_off { state.tick() }
  play.to_needle(edit state, players.expert_steering)
  expect state.stage == :results(:too_frayed, is_asking: false) and state.best_score == 1115
}

test "Enter does nothing in the middle of a round" {
  var state = play.app_on(:monday)
  play.miss(edit state)
  before = copy state
  state.act(:begin)
  expect state == before
}

// Threads Monday's needles with a tip that's still bent from grazing the first.
fn App.overnight_with_a_bent_tip() -> App {
  var state = play.app_on(:monday)
  play.to_needle(edit state, now => players.steering_by_rim(now, :upper, -1))
  for _ in 0..2 { state.act(:move(:twist)) }
  while state.round.threaded < 12 {
    play.to_needle(edit state, now => players.steering_by_rim(now, :upper, 0))
  }

  play.to_end(edit state, players.no_steering)
  state
}

test "a morning begins afresh but for the thread, whose bent fibers stay bent" {
  var state = App.overnight_with_a_bent_tip()
  done = copy state.round
  expect done.tip.has_bent_fibers() and done.hand.aim != 36 and done.hand.phase != 0

  state.act(:begin)
  begun = state.round
  expect begun.tip == done.tip and begun.ticks_left == 90 * 25 and begun.gap == 100
  expect (begun.hand.aim, begun.hand.phase, begun.hand.breath) == (36, 0, :ready)
}

test "fibers that were bent as a morning began are bent again for each try" {
  var state = App.overnight_with_a_bent_tip()
  state.act(:begin)
  first = copy state.round
  for _ in 0..2 {
    state.act(:move(:twist))
    expect first.tip.has_bent_fibers() and not state.round.tip.has_bent_fibers()
    play.to_end(edit state, players.steering_away)
    state.act(:try_again)
    expect state.round == first
  }
}

test "the best score is a whole week's, even if the score was higher on the way" {
  var state = play.app_on(:tuesday)
  play.miss_and_snip(edit state)
  play.to_end(edit state, players.steering_away)
  expect state.stage == :results(:shop_opened, is_asking: false) and state.best_score == 1275
}

// One try at a morning, which threads up to this many needles. Nobody hurries, so Friday is never
// won.
data Try { needles: round.Threaded, snips_first: Bool }

test "over any run of tries, each needle and each snip counts once" (tries: [Try; 8]) {
  var state = play.app_on(:monday), mornings_done = 0, length = 90, best = 0
  var first = copy state.round
  for plan in tries {
    if plan.snips_first and length > 15 {
      play.miss_and_snip(edit state)
      length -= 15
    }

    var threaded = 0
    while state.stage is :playing {
      steering = if threaded < plan.needles {
        players.expert_steering(state.round)
      } else {
        players.steering_away(state.round)
      }

      if steering is some(step) { state.act(:move(:steer(step))) }
      is_at_needle = state.round.gap == 1 and not state.round.is_backing_off
      state.tick()
      if is_at_needle and state.round.gap == 124 { threaded += 1 }
    }

    score = 100 * (12 * mornings_done + threaded) + length
    expect state.round.score() == score
    if threaded == 12 {
      state.act(:begin)
      mornings_done += 1
      first = copy state.round
    } else {
      best = max(best, score)
      state.act(:try_again)
      expect state.round.hand == first.hand and state.round.ticks_left == first.ticks_left
      expect state.round.next_eye() == first.next_eye() and state.round.tip == first.tip
    }

    expect state.stage == :playing and state.best_score == best
    expect state.round.score() == 1200 * mornings_done + length
  }
}
