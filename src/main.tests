// These tests run the real main on a fake terminal. Time is simulated, so waiting takes no time.
import sim
import sockets { FakeSignals }
import system { FakeEnv, FakeLog, FakeStdin, FakeStdout }
import tasks
import unix { FakeTerminal }
import ./play
import ./players

with Env = FakeEnv.new(),
  Log = FakeLog.new(),
  Signals = FakeSignals.new(),
  Stdin = FakeStdin { input: [], stays_open: true },
  Stdout, Console = FakeStdout.new(),
  Terminal = FakeTerminal.new()

test "q quits, and the terminal is put back" {
  // If the q were lost, the program would rightly keep running.
  run_as_written()
  Stdin.after(1s, "\r")
  Stdin.after(2500ms, "q")
  expect main() == 0 and Terminal.mode is :normal
  expect Stdout.out.contains("The tip will swing")
}

test "Ctrl-C isn't a success" {
  run_as_written()
  Stdin.after(1s, "\x03")
  expect main() == 130
}

test "the terminal is put back after SIGTERM" {
  run_as_written()  // If the signal were lost, the program would rightly keep running.
  Signals.after(1s, :term)
  _ = main()
  expect Terminal.mode is :normal and Signals.exit_signal == :term
}

test "it says so if there's no terminal" {
  Terminal.attached = false
  expect main() == 1 and Log.lines.any(line => line.contains("can't use the terminal"))
}

// A terminal that stops taking output for a while, as one does over a bad connection.
type FrozenTerminal { from: MonotonicTime, until: MonotonicTime }

FrozenTerminal is Stdout {
  forward write, flush

  fn write_unbuffered(self, data: [u8], more_ms: Int) -> Stdout.write_unbuffered {
    now = Clock.monotonic()
    if @from <= now < @until { _ = tasks.sleep(@until - now) }
    Stdout.write_unbuffered(data, more_ms)
  }
}

test "the game waits for a terminal that freezes for twenty seconds" {
  run_as_written()
  start = Clock.monotonic()
  Stdin.after(1s, "\r{"j".repeat(11)}")
  Stdin.after(23500ms, "q")
  with Stdout = FrozenTerminal { from: start + 2s, until: start + 22s } { expect main() == 0 }

  // It was in view for two and a half seconds, and the first needle is four seconds away.
  expect not Stdout.out.contains("hit the rim and splayed")
  expect Stdout.out.contains("1:58") and not Stdout.out.contains("1:57")
}

type Lag = Int where 0 <= it <= 3000

// A terminal that takes each of these times in turn, in milliseconds, over what it's sent. Its
// player quits once the test has had `frames_wanted` frames, if that's given.
type SlowTerminal { lags: [Lag; 5], frames_wanted: Int? = none }

SlowTerminal is Stdout {
  forward write, flush

  fn write_unbuffered(self, data: [u8], more_ms: Int) -> Stdout.write_unbuffered {
    frames = Stdout.write_unbuffered.calls.size
    _ = tasks.sleep(Duration.from_ms(@lags[frames % @lags.size]))
    if frames + 1 == @frames_wanted { Stdin.after(0ms, "q") }
    Stdout.write_unbuffered(data, more_ms)
  }
}

// Begins a game, and returns the first ten frames that were drawn.
fn first_frames(lags: [Lag; 5]) -> List<List<u8>> {
  earlier = Stdout.write_unbuffered.calls.size
  Stdin.after(10s, "\r")
  with Stdout = SlowTerminal { lags, frames_wanted: earlier + 10 } { expect main() == 0 }
  Stdout.write_unbuffered.calls[earlier..earlier + 10].map(call => copy call.args.data)
}

test "however slow a terminal is, it shows the frames that a fast one does" (lags: [Lag; 5]) {
  run_as_written()

  // A fake keyboard takes 2 ms to give up a key that's waiting, and a real one doesn't. If each
  // frame ended just before a tick, the Q would never be read.
  sim.set_max_delay(0ms)
  expect first_frames(lags) == first_frames([0; 5])
}

fn resize_after(time: Duration, columns: Int, rows: Int) {
  Terminal.after(time, columns, rows)
  Signals.after(time, :winch)
}

fn after_a_miss() -> App {
  var state = play.app_on(:monday)
  for _ in 0..16 { state.act(:move(:steer(:down))) }
  play.pass_ticks(edit state, 100)
  state
}

// The terminal freezes after a miss. It has this size from the third second to the fifth, and the
// keys are pressed at the fourth. Returns the state at the sixth.
fn after_resizing_a_frozen_terminal(columns: Int, rows: Int, keys: Str, thaw: Duration) -> App {
  run_as_written()
  var state = after_a_miss()
  start = Clock.monotonic()
  resize_after(3s, columns, rows)
  if not keys.is_empty() { Stdin.after(4s, keys) }
  resize_after(5s, 80, 24)
  Stdin.after(6s, "q")
  with Stdout = FrozenTerminal { from: start + 100ms, until: start + thaw } {
    expect run_on_screen(edit state) == :quit
  }

  state
}

test "a frozen terminal that's made too small pauses the game, and keys do nothing in it" {
  state = after_resizing_a_frozen_terminal(79, 24, each("s", "t", "\x1b", ""), each(5s, 4500ms))
  expect state.game.length_cm == 90 and state.stage == :paused
  expect state.game.tip.fibers.size == 7 and state.game.tip.width() == 16
}

test "keys that look like the start of an escape sequence aren't kept until it's enlarged" {
  keys = "\x1b" + each("[", "O", "P", "]", "_", "^", "X", "\x1b") + each("", "1", "s", "\rs")
  state = after_resizing_a_frozen_terminal(79, 24, keys, thaw: 7s)
  expect state.game.length_cm == 90 and state.stage == :paused
}

test "keys work in a frozen terminal that's made larger" {
  state = after_resizing_a_frozen_terminal(100, 30, "s", thaw: each(5s, 4500ms))
  expect state.game.length_cm == 75 and state.stage == :playing
}

test "the first key works once a small terminal has been enlarged" {
  run_as_written()
  var state = App.new()
  resize_after(1s, 80, 23)
  resize_after(2s, 80, 24)
  Stdin.after(3s, "\rq")
  expect run_on_screen(edit state) == :quit and state.stage == :playing
}

fn after_losing_tuesday() -> App {
  var state = play.app_on(:tuesday)
  play.to_end(edit state, players.no_steering)
  expect state.can_try_again()
  state
}

table Press | keys: Str | action: app.Action {
  arrow     | "\x1b[A"  | :move(:steer(:up))
  nudge     | "m"       | :move(:steer(:nudge_down))
  space     | " "       | :move(:hold_breath)
  twist     | "t"       | :move(:twist)
  snip      | "s"       | :move(:snip)
  pause     | "p"       | :toggle_pause
  escape    | "\x1b"    | :toggle_pause
  enter     | "\r"      | :begin
  retry     | "r"       | :try_again
  yes       | "y"       | :give_up
}

table Window | columns: Int | rows: Int | is_too_small: Bool {
  usual      | 80           | 24        | false
  large      | 100          | 30        | false
  narrow     | 79           | 24        | true
  short      | 80           | 23        | true
}

type Input = press(Press) | resize(Window)
type Start = introduction | miss | lost_tuesday

// What keys can change, and a second or two of play can't.
fn effects_of_keys(state: App) -> Text {
  now = state.game
  is_rested = now.hand.breath is :ready
  "{state.stage} {state.is_asking} {now.morning} {now.hand.aim} {is_rested} {now.tip.width()} {now.length_cm}"
}

test "however far behind a terminal is, a key works just if it was pressed at a large enough size" (
  start: Start,
  lags: [Lag; 5],
  inputs: [Input; 20],
) {
  run_as_written()
  sim.set_max_delay(0ms)  // Each input has to come at its own time, for the order to be known.
  var state = match start {
    :introduction => App.new()
    :miss => after_a_miss()
    :lost_tuesday => after_losing_tuesday()
  }

  var expected = copy state, is_too_small = false, time = 50ms
  for input in inputs {
    match input {
      :press(press) => {
        Stdin.after(time, press.keys)
        if not is_too_small { expected.act(press.action) }
      }
      :resize(window) => {
        resize_after(time, window.columns, window.rows)
        is_too_small = window.is_too_small
        if is_too_small { expected.pause() }
      }
    }

    time += 50ms  // README.md says that a size which lasts this long is noticed.
  }

  Stdin.after(time, "q")
  with Stdout = SlowTerminal { lags } { expect run_on_screen(edit state) == :quit }
  expect effects_of_keys(state) == effects_of_keys(expected)
}

const ctrl_z = "\x1a"

fn times_suspended() -> Int {
  Terminal.set_input_mode.calls.count(call => call.args.mode is :stopped)
}

test "Ctrl-Z in play suspends the game, and it comes back paused" {
  run_as_written()
  var state = after_a_miss()
  presses = each(1, 2)
  for index in 0..presses { Stdin.after(1020ms + 5s * index, ctrl_z) }
  Stdin.after(20s, "q")
  expect run_on_screen(edit state) == :quit and times_suspended() == presses
  expect state.stage == :paused and state.game.ticks_left == 3000 - 100 - 25
  expect Stdout.out.contains("Paused")
}

test "a card comes back from Ctrl-Z as it was, and the next key works" {
  run_as_written()
  var paused = after_a_miss(), asking = after_losing_tuesday()
  paused.pause()
  asking.act(:begin)
  (before, key) = each((App.new(), "\r"), (paused, "p"), (asking, "y"))
  var state = copy before
  Stdin.after(1s, ctrl_z)
  goes_on = each(false, true)
  if goes_on { Stdin.after(2s, key) }
  Stdin.after(3s, "q")
  expect run_on_screen(edit state) == :quit and times_suspended() == 1
  expect if goes_on { state.stage == :playing } else { state == before }
}

test "keys that follow Ctrl-Z in a frozen terminal don't end the pause" {
  run_as_written()
  var state = after_a_miss()
  start = Clock.monotonic()
  Stdin.after(1s, ctrl_z)
  if each(false, true) {
    resize_after(2s, 79, 24)
    resize_after(3s, 80, 24)
  }

  Stdin.after(4s, each("\r", "ps", "\x1b"))
  Stdin.after(10s, "q")
  with Stdout = FrozenTerminal { from: start + 100ms, until: start + 5s } {
    expect run_on_screen(edit state) == :quit
  }

  expect times_suspended() == 1 and state.stage == :paused and state.game.length_cm == 90
}
