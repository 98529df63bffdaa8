// The command line, the input and the output, on a simulated machine.
import server/scenarios { CommandResult, run_command, start_command }
import ./testing/program { replay }
import ./testing/samples { did_open, publish, stream }

test "a mistake on the command line exits with 2" with scenarios {
  expect replay("summary x")
    == CommandResult { exit_code: 2, stderr: "replay: \"x\": no such file or folder\n" }
  expect replay("").exit_code == 2
  expect replay("--help").stdout.contains("usage")
}

test "each command reads a file as it does standard input" with scenarios {
  input = stream([did_open("a", 1, "teh"), publish("a", 1, ["0:0-0:3"])])
  command = each("summary FILE", "warnings FILE", "misplaced FILE", "show FILE a")
  expected = replay(command.replace("FILE", "-"), input)
  expect expected.exit_code == 0 and expected.stdout != ""
  scenarios.run(main, autostart: false, files: [("log", input)], () => {
    expect run_command(command.replace("FILE", "log")) == expected
  })
}

test "a reader that goes away ends the tool with 141" with scenarios {
  scenarios.run(main, autostart: false, files: [("log", "")], () => {
    process = start_command("summary log")
    process.close_output()
    expect process.wait_for_exit(1m) == 141
  })
}
