// Plays the game for the tests, by the steering of one of the players in players.tests.
import ./app { App, Move }
import ./hand { Step }
import ./players
import ./round { Attempt, Round }
import ./tip { Tip }
import ./week { Morning }

// A test can play the bare rules, the App around them, or a Sitting, which presses the keys.
pub trait Playable {
  now(self) -> read Round
  is_in_play(self) -> Bool
  make(edit self, move: Move)
  pass_tick(edit self)
}

pub Round is Playable {
  fn now(self) -> read Round { self }

  fn is_in_play(self) -> Bool { @outcome() is none or @is_pulling_through() }

  fn make(edit self, move: Move) {
    match move {
      :steer(step) => @steer(step)
      :hurry => @hurry()
      :hold_breath => _ = @hold_breath()
      :twist => _ = @twist()
      :snip => _ = @snip()
    }
  }

  fn pass_tick(edit self) { _ = @tick() }
}

pub App is Playable {
  fn now(self) -> read Round { @round }

  fn is_in_play(self) -> Bool { @stage is :playing }

  fn make(edit self, move: Move) { @act(:move(move)) }

  fn pass_tick(edit self) { @tick() }
}

// Returns how many ticks have passed since the morning began.
pub fn elapsed(state: any Playable) -> Int {
  25 * state.now().morning.seconds - state.now().ticks_left
}

pub fn pass_ticks(edit state: any Playable, ticks: Size) {
  for _ in 0..ticks { state.pass_tick() }
}

// Takes the player's next step, if they want one.
pub fn steer(edit state: any Playable, steering: fn(Round) -> Step?) {
  if steering(state.now()) is some(step) { state.make(:steer(step)) }
}

// Plays until the tip has threaded a needle or missed one. The test fails if play ends first.
pub fn to_needle(edit state: any Playable, steering: fn(Round) -> Step?) {
  before = (state.now().threaded, state.now().tip.fibers.size)
  while (state.now().threaded, state.now().tip.fibers.size) == before {
    expect state.is_in_play()
    steer(edit state, steering)
    state.pass_tick()
  }
}

// Plays until nothing moves any more, which is when a card comes up.
pub fn to_end(edit state: any Playable, steering: fn(Round) -> Step?) {
  while state.is_in_play() {
    steer(edit state, steering)
    state.pass_tick()
  }
}

pub fn miss(edit state: any Playable) {
  threaded = state.now().threaded
  to_needle(edit state, players.steering_away)
  expect state.now().threaded == threaded
}

pub fn miss_and_snip(edit state: any Playable) {
  miss(edit state)
  state.make(:snip)
}

// Like `to_needle`, but returns what the rules say happened there, or none if play ended first.
pub fn attempt(edit state: Round, steering: fn(Round) -> Step?) -> Attempt? {
  while state.outcome() is none {
    steer(edit state, steering)
    if state.tick() is some(result) { return result }
  }

  none
}

// Returns the start of a morning, with a fresh tip and the whole spool.
pub fn fresh(morning: Morning) -> Round { Round.starting(morning, Tip.fresh(), 90) }

// Begins a week, threads every needle before this morning, and begins that.
pub fn app_on(morning: Morning) -> App {
  var state = App.new()
  state.act(:begin)
  while state.round.morning != morning {
    to_end(edit state, players.expert_steering)
    expect state.stage == :overnight
    state.act(:begin)
  }

  state
}
