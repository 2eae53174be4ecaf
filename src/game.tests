import ./players { attempt, beginner_steering, expert_steering, no_steering, play_out, steering_up }

test "the thread reaches the first needle in four seconds, and goes on to the next" {
  var state = Game.new()
  expect attempt(edit state, expert_steering) == :threaded
  expect state.ticks_left == 116 * 25 and state.threaded == 1 and state.gap == 124
}

test "after a miss, the thread backs off and tries the same needle again" {
  var state = Game.new()
  expect attempt(edit state, steering_up) == :missed(6)
  while state.is_backing_off { expect state.tick() is none }
  expect state.gap == 100 and state.threaded == 0
  expect attempt(edit state, expert_steering) == :threaded
}

test "a player who has learned the tremor threads all twelve without a miss" {
  state = play_out(expert_steering)
  expect state.outcome() == :all_threaded and state.threaded == 12 and state.tip == Tip.fresh()
}

test "ignoring the tremor is enough for the large eyes, but not for the small ones" {
  expect 3 <= play_out(beginner_steering).threaded <= 8
}

test "leaving the keys alone gets almost nowhere" { expect play_out(no_steering).threaded <= 1 }

test "nothing moves once the shop has opened" {
  ended = play_out(steering_up)
  expect ended.outcome() == :shop_opened and ended.ticks_left == 0

  var later = copy ended
  expect later.tick() is none and later == ended
}
