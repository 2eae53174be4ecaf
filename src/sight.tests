// The game is out of sight while the terminal is too small, or the program is suspended.
import sim
import ./app { App }
import ./main { FrozenTerminal, Lag, SlowTerminal, resize_after, run_on_screen }
import ./play
import ./players
import ./round
import ./sitting { Sitting, game_keys, monday_aims }

with main

// ## A small terminal that keeps up

test "a terminal that's too small pauses the game" {
  var sitting = Sitting.playing()
  sitting.session.resize(each((79, 24), (80, 23)))
  expect sitting.shows(["enlarge the terminal to 80 by 24"])
  sitting.wait(10)
  sitting.session.resize((120, 40))
  expect sitting.shows(["Paused", "Q quit"]) and sitting.state.round == round.Round.first_of_week()
}

test "Enter in a terminal that's too small doesn't skip the instructions" {
  var sitting = Sitting.new()
  sitting.resize((70, 20))
  sitting.wait(1)
  sitting.press("\r")
  sitting.wait(10)
  sitting.resize((80, 24))
  expect sitting.shows(["Press Enter to begin"])
}

test "no thread is snipped in a terminal that's too small" {
  var sitting = Sitting.playing()
  play.miss(edit sitting)
  sitting.resize((70, 20))
  sitting.wait(1)
  sitting.press("ps")
  expect sitting.state.round.length_cm == 90
}

test "R does nothing while the terminal is too small, and works once it's enlarged" {
  var sitting = Sitting.lost_on_tuesday(threaded: 3)
  before = copy sitting.state
  sitting.resize((79, 24))
  sitting.press("r")
  sitting.resize((80, 24))
  expect sitting.state == before
  sitting.press("r")
  expect sitting.top_line() == "Tuesday Needles ││││││││││││ 0/12 Shop opens in 1:30 Score 1290"
}

test "whatever is typed while the game can't be seen, it's found as it was left" (
  steps: List<(u8, Bool)>,
) {
  var sitting = Sitting.new()

  // Leave it at the introduction, after a miss, or at the results.
  ticks_played = each(0, 110, 3000)
  if ticks_played > 0 { sitting.press("\r{"j".repeat(11)}") }
  play.pass_ticks(edit sitting, ticks_played)
  var left = copy sitting.state
  left.pause()

  sitting.resize(each((79, 24), (80, 23)))
  for (key, waits) in steps {
    sitting.press(game_keys[key % game_keys.size])
    if waits { sitting.wait(1) }
  }

  sitting.wait(1)
  expect sitting.state == left
  sitting.press("q")
  expect sitting.session.has_quit()
}

test "the first key works once a small terminal has been enlarged" {
  run_as_written()
  var state = App.new()
  resize_after(1s, 80, 23)
  resize_after(2s, 80, 24)
  Stdin.after(3s, "\rq")
  expect run_on_screen(edit state) == :quit and state.stage == :playing
}

// ## A small terminal that's behind

fn after_a_miss() -> App {
  var state = play.app_on(:monday)
  for _ in 0..16 { state.act(:move(:steer(:down))) }
  play.pass_ticks(edit state, 100)
  state
}

// The terminal freezes after a miss. It has this size from the third second to the fifth, and the
// keys are pressed at the fourth. Returns the state at the sixth.
fn after_resizing_a_frozen_terminal(columns: Int, rows: Int, keys: Str, thaw: Duration) -> App {
  run_as_written()
  var state = after_a_miss()
  start = Clock.monotonic()
  resize_after(3s, columns, rows)
  if not keys.is_empty() { Stdin.after(4s, keys) }
  resize_after(5s, 80, 24)
  Stdin.after(6s, "q")
  with Stdout = FrozenTerminal { from: start + 100ms, until: start + thaw } {
    expect run_on_screen(edit state) == :quit
  }

  state
}

test "a frozen terminal that's made too small pauses the game, and keys do nothing in it" {
  state = after_resizing_a_frozen_terminal(79, 24, each("s", "t", "\x1b", ""), each(5s, 4500ms))
  expect state.round.length_cm == 90 and state.stage == :paused
  expect state.round.tip.fibers.size == 7 and state.round.tip.width() == 16
}

test "keys that look like the start of an escape sequence aren't kept until it's enlarged" {
  keys = "\x1b" + each("[", "O", "P", "]", "_", "^", "X", "\x1b") + each("", "1", "s", "\rs")
  state = after_resizing_a_frozen_terminal(79, 24, keys, thaw: 7s)
  expect state.round.length_cm == 90 and state.stage == :paused
}

test "keys work in a frozen terminal that's made larger" {
  state = after_resizing_a_frozen_terminal(100, 30, "s", thaw: each(5s, 4500ms))
  expect state.round.length_cm == 75 and state.stage == :playing
}

fn after_losing_tuesday() -> App {
  var state = play.app_on(:tuesday)
  play.to_end(edit state, players.no_steering)
  expect state.can_try_again()
  state
}

table Press | keys: Str | action: app.Action {
  arrow     | "\x1b[A"  | :move(:steer(:up))
  nudge     | "m"       | :move(:steer(:nudge_down))
  space     | " "       | :move(:hold_breath)
  twist     | "t"       | :move(:twist)
  snip      | "s"       | :move(:snip)
  pause     | "p"       | :toggle_pause
  escape    | "\x1b"    | :toggle_pause
  enter     | "\r"      | :begin
  retry     | "r"       | :try_again
  yes       | "y"       | :give_up
}

table Window | columns: Int | rows: Int | is_too_small: Bool {
  usual      | 80           | 24        | false
  large      | 100          | 30        | false
  narrow     | 79           | 24        | true
  short      | 80           | 23        | true
}

type Input = press(Press) | resize(Window)
type Start = introduction | miss | lost_tuesday

// What keys can change, and a second or two of play can't.
fn effects_of_keys(state: App) -> Text {
  now = state.round
  is_rested = now.hand.breath is :ready
  "{state.stage} {state.is_asking()} {now.morning} {now.hand.aim} {is_rested} {now.tip.width()} {now.length_cm}"
}

test "however far behind a terminal is, a key works just if it was pressed at a large enough size" (
  start: Start,
  lags: [Lag; 5],
  inputs: [Input; 20],
) {
  run_as_written()
  sim.set_max_delay(0ms)  // Each input has to come at its own time, for the order to be known.
  var state = match start {
    :introduction => App.new()
    :miss => after_a_miss()
    :lost_tuesday => after_losing_tuesday()
  }

  var expected = copy state, is_too_small = false, time = 50ms
  for input in inputs {
    match input {
      :press(press) => {
        Stdin.after(time, press.keys)
        if not is_too_small { expected.act(press.action) }
      }
      :resize(window) => {
        resize_after(time, window.columns, window.rows)
        is_too_small = window.is_too_small
        if is_too_small { expected.pause() }
      }
    }

    time += 50ms  // README.md says that a size which lasts this long is noticed.
  }

  Stdin.after(time, "q")
  with Stdout = SlowTerminal { lags } { expect run_on_screen(edit state) == :quit }
  expect effects_of_keys(state) == effects_of_keys(expected)
}

// ## Ctrl-Z

const ctrl_z = "\x1a"

fn times_suspended() -> Int {
  Terminal.set_input_mode.calls.count(call => call.args.mode is :stopped)
}

test "Ctrl-Z in play suspends the game, and it comes back paused" {
  run_as_written()
  var state = after_a_miss()
  presses = each(1, 2)
  for index in 0..presses { Stdin.after(1020ms + 5s * index, ctrl_z) }
  Stdin.after(20s, "q")
  expect run_on_screen(edit state) == :quit and times_suspended() == presses
  expect state.stage == :paused and state.round.ticks_left == 3000 - 100 - 25
  expect Stdout.out.contains("Paused")
}

test "a card comes back from Ctrl-Z as it was, and the next key works" {
  run_as_written()
  var paused = after_a_miss(), asking = after_losing_tuesday()
  paused.pause()
  asking.act(:begin)
  (before, key) = each((App.new(), "\r"), (paused, "p"), (asking, "y"))
  var state = copy before
  Stdin.after(1s, ctrl_z)
  goes_on = each(false, true)
  if goes_on { Stdin.after(2s, key) }
  Stdin.after(3s, "q")
  expect run_on_screen(edit state) == :quit and times_suspended() == 1
  expect if goes_on { state.stage == :playing } else { state == before }
}

test "the night's card outlasts Enter in a small terminal and Ctrl-Z, and then Enter works" {
  run_as_written()
  var before = Sitting.playing()
  before.thread(monday_aims)
  before.wait_for_card()

  (suspensions, goes_on) = each((0, false), (1, false), (1, true))
  resize_after(1s, 79, 24)
  Stdin.after(2s, "\r")
  resize_after(3s, 80, 24)
  if suspensions > 0 { Stdin.after(4s, ctrl_z) }
  Stdin.after(5s, if goes_on { "\rq" } else { "q" })
  var state = copy before.state
  expect run_on_screen(edit state) == :quit and times_suspended() == suspensions

  var after = Sitting.new(state)
  if goes_on {
    expect after.top_line() == "Tuesday Needles ││││││││││││ 0/12 Shop opens in 1:30 Score 1290"
  } else {
    expect after.state == before.state and after.screen() == before.screen()
  }
}

test "keys that follow Ctrl-Z in a frozen terminal don't end the pause" {
  run_as_written()
  var state = after_a_miss()
  start = Clock.monotonic()
  Stdin.after(1s, ctrl_z)
  if each(false, true) {
    resize_after(2s, 79, 24)
    resize_after(3s, 80, 24)
  }

  Stdin.after(4s, each("\r", "ps", "\x1b"))
  Stdin.after(10s, "q")
  with Stdout = FrozenTerminal { from: start + 100ms, until: start + 5s } {
    expect run_on_screen(edit state) == :quit
  }

  expect times_suspended() == 1 and state.stage == :paused and state.round.length_cm == 90
}
