// The command line and the environment, when they stop the program before the game begins.
import server/scenarios { CommandResult, run_command }
import ./main

test "--help prints the usage" with scenarios {
  scenarios.run(main.main, autostart: false, () => {
    ended = run_command("--help")
    expect ended.exit_code == 0 and ended.stdout.starts_with("usage: glassblower")
  })
}

test "an operand is refused" with scenarios {
  scenarios.run(main.main, autostart: false, () => {
    ended = run_command("flask")
    expect ended.exit_code == 2 and ended.stderr.contains("doesn't take any operands")
  })
}

test "it can't start with neither HOME nor XDG_DATA_HOME" with scenarios {
  scenarios.run(main.main, autostart: false, () => {
    expect run_command("")
      == CommandResult { exit_code: 2, stderr: "glassblower: HOME: it isn't set\n" }
  })
}
