// Runs the real main on a simulated machine. A test that uses this needs `with scenarios`.
import server/scenarios { CommandResult, run_command }
import ../main

// Runs a command line, with this stream on standard input.
pub fn replay(arguments: Str, input: Str = "") -> CommandResult {
  var result = CommandResult {}
  scenarios.run(main.main, autostart: false, () => result = run_command(arguments, input: input))
  result
}
