// The game waits for a terminal that's behind. For one that's also too small, see sight.tests.
import sim
import ./main { FrozenTerminal, Lag, SlowTerminal }

with main

test "the game waits for a terminal that freezes for twenty seconds" {
  run_as_written()
  start = Clock.monotonic()
  Stdin.after(1s, "\r{"j".repeat(11)}")
  Stdin.after(23500ms, "q")
  with Stdout = FrozenTerminal { from: start + 2s, until: start + 22s } { expect main.main() == 0 }

  // It was in view for two and a half seconds, and the first needle is four seconds away.
  expect not Stdout.out.contains("hit the rim and splayed")
  expect Stdout.out.contains("1:58") and not Stdout.out.contains("1:57")
}

// Begins a week, and returns the first ten frames that were drawn.
fn first_frames(lags: [Lag; 5]) -> List<List<u8>> {
  earlier = Stdout.write_unbuffered.calls.size
  Stdin.after(10s, "\r")
  with Stdout = SlowTerminal { lags, frames_wanted: earlier + 10 } { expect main.main() == 0 }
  Stdout.write_unbuffered.calls[earlier..earlier + 10].map(call => copy call.args.data)
}

test "however slow a terminal is, it shows the frames that a fast one does" (lags: [Lag; 5]) {
  run_as_written()

  // A fake keyboard takes 2 ms to give up a key that's waiting, and a real one doesn't. If each
  // frame ended just before a tick, the Q would never be read.
  sim.set_max_delay(0ms)
  expect first_frames(lags) == first_frames([0; 5])
}
