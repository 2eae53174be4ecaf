// Fake terminals, for the tests that run the real event loop. Time is simulated, so waiting takes
// no time.
import sockets { FakeSignals }
import system { FakeEnv, FakeLog, FakeStdin, FakeStdout }
import tasks
import unix { FakeTerminal }

with Env = FakeEnv.new(),
  Log = FakeLog.new(),
  Signals = FakeSignals.new(),
  Stdin = FakeStdin { input: [], stays_open: true },
  Stdout, Console = FakeStdout.new(),
  Terminal = FakeTerminal.new()

pub fn resize_after(time: Duration, columns: Int, rows: Int) {
  Terminal.after(time, columns, rows)
  Signals.after(time, :winch)
}

// A terminal that stops taking output for a while, as one does over a bad connection.
pub data FrozenTerminal { from: MonotonicTime, until: MonotonicTime }

pub FrozenTerminal is Stdout {
  forward write, flush

  fn write_unbuffered(self, data: [u8], more_ms: Int) -> Stdout.write_unbuffered {
    now = Clock.monotonic()
    if @from <= now < @until { _ = tasks.sleep(@until - now) }
    Stdout.write_unbuffered(data, more_ms)
  }
}

pub type Lag = Int where 0 <= it <= 3000

// A terminal that takes each of these times in turn, in milliseconds, over what it's sent. Its
// player quits once the test has had `frames_wanted` frames, if that's given.
pub data SlowTerminal { lags: [Lag; 5], frames_wanted: Int? = none }

pub SlowTerminal is Stdout {
  forward write, flush

  fn write_unbuffered(self, data: [u8], more_ms: Int) -> Stdout.write_unbuffered {
    frames = Stdout.write_unbuffered.calls.size
    _ = tasks.sleep(Duration.from_ms(@lags[frames % @lags.size]))
    if frames + 1 == @frames_wanted { Stdin.after(0ms, "q") }
    Stdout.write_unbuffered(data, more_ms)
  }
}
