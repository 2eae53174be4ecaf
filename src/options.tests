// The command line, on a simulated machine that has no terminal.
import server/scenarios { CommandResult, run_command }
import ./main

test "--help prints the usage" with scenarios {
  scenarios.run(main.main, autostart: false, () => {
    help = run_command("--help")
    expect help.exit_code == 0 and help.stdout.starts_with("usage: needles_eye")
  })
}

test "an operand is refused" with scenarios {
  scenarios.run(main.main, autostart: false, () => {
    stderr = "needles_eye: it doesn't take any operands (see --help)\n"
    expect run_command("x") == CommandResult { exit_code: 2, stderr }
  })
}
