// Types into the built program, PROGRAM, on a terminal of its own, and checks what it draws.
import exec
import net
import settings
import tasks
import extra/tui

// Plays the program's output on `screen`, which is a terminal emulator, until that shows `text`.
fn wait_for(terminal: net.Conn, edit screen: tui.Pane, text: Str) {
  while not screen.frame(0).text().contains(text) {
    output = tasks.limit_waits(10s, () => terminal.next()) catch _ { none }
    _ = screen.push(output else panic("it didn't show {text}, but {screen.frame(0).text()}"))
  }
}

// Starts a command on a terminal of its own, lets `play` type into it, and expects it to end.
fn on_a_terminal<E>(command: Command, play: fn(net.Conn, edit tui.Pane) fails E) {
  options = exec.Start {
    input: :terminal,
    output: :terminal,
    error: :terminal,
    rows: 24,
    columns: 80,
    input_permit: exec.any_input(),
  }

  :started(child) = exec.start(command, options) else panic("it didn't start")
  terminal = Exec.stream(child, :input) else panic("it has no terminal")
  var screen = tui.Pane.new(80, 24, 0)
  play(terminal, edit screen)

  // Read to the end, since it can't end while the terminal's buffer is full.
  while tasks.limit_waits(10s, () => terminal.next()) is not none {}
  if not exec.wait_for_end(child) is :exited(0) { panic("it didn't end cleanly") }
}

fn thread_a_needle(terminal: net.Conn, edit screen: tui.Pane) {
  wait_for(terminal, edit screen, "Press Enter to begin")

  // Steer into the metal below the first eye, snip off the frayed tip, and then aim at 39. That
  // takes a nudge, and at 40 a fiber would hit the rim.
  terminal.add("\r{"j".repeat(11)}".bytes)
  wait_for(terminal, edit screen, "6 fibers hit the rim")
  terminal.add("s{"k".repeat(9)}i".bytes)
  wait_for(terminal, edit screen, "75 cm")
  wait_for(terminal, edit screen, "1/12")
  wait_for(terminal, edit screen, "6 fibers, 6 wide")
  terminal.add("q".bytes)
}

fn snip_while_frozen_and_too_small(terminal: net.Conn, edit screen: tui.Pane) {
  wait_for(terminal, edit screen, "Press Enter to begin")
  terminal.add("\r{"j".repeat(16)}".bytes)
  wait_for(terminal, edit screen, "6 fibers hit the rim")

  // The terminal is frozen for as long as nothing reads it.
  _ = tasks.sleep(3s)
  :done = Exec.resize(terminal, 24, 79) else panic("it wasn't resized")
  _ = tasks.sleep(1s)
  terminal.add("s".bytes)
  _ = tasks.sleep(1s)
  :done = Exec.resize(terminal, 24, 80) else panic("it wasn't resized")
  for text in ["Paused", "90 cm", "7 fibers, 16 wide"] { wait_for(terminal, edit screen, text) }
  terminal.add("q".bytes)
}

// Each of the shell's prompts is new, so it can't be mistaken for an old one, or for what's typed.
fn suspend_under_a_shell(terminal: net.Conn, edit screen: tui.Pane) {
  terminal.add("PS1='prompt '1; \"$PROGRAM\"\r".bytes)
  wait_for(terminal, edit screen, "Press Enter to begin")
  terminal.add("\r{"j".repeat(16)}".bytes)
  wait_for(terminal, edit screen, "1:57")
  for turn in 1..=2 {
    terminal.add("\x1a".bytes)
    wait_for(terminal, edit screen, "prompt {turn}")
    terminal.add("PS1='prompt '{turn + 1}; fg\r".bytes)
    for text in ["Paused", "6 fibers, 6 wide"] { wait_for(terminal, edit screen, text) }
  }

  terminal.add("p".bytes)
  for text in ["6 fibers hit the rim", "1:56"] { wait_for(terminal, edit screen, text) }
  terminal.add("q".bytes)
  wait_for(terminal, edit screen, "prompt 3")
  terminal.add("exit\r".bytes)
}

fn main() {
  program = settings.program("PROGRAM") else panic("PROGRAM isn't set")
  on_a_terminal(program, thread_a_needle)
  on_a_terminal(program, snip_while_frozen_and_too_small)
  on_a_terminal("sh -i", suspend_under_a_shell)
}
