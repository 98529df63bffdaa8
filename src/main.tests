// These tests run the real main on a simulated machine.
import server/scenarios { CommandResult, run_command, start_command }
import ./testing/program { replay }
import ./testing/samples { answer, did_change, did_open, initialize, lines, part, publish, stream }

test "a helper that chooses what wasn't offered is a problem" with scenarios {
  expect replay("summary -", stream([initialize([]), answer("utf-8")])) == CommandResult {
    exit_code: 1,
    stdout: lines([
      "2 messages",
      "session from message 1: columns count UTF-16 units in edits but bytes in warnings, since the editor didn't offer the helper's choice",
      `problem in message 2: the two sides didn't agree on the encoding "utf-8"`,
    ]),
  }
}

test "show takes an exact URI over the other spellings of it" with scenarios {
  log = [
    initialize([]),
    answer("utf-16"),
    did_open("file:///c%3A/a.txt", 1, "one"),
    did_open("file:///C:/a.txt", 1, "two"),
  ]

  input = stream(log)
  expect replay("show - file:///c%3A/a.txt", input) == CommandResult { stdout: "one" }
  expect replay("show - file:///C:/a.txt", input) == CommandResult { stdout: "two" }
  expect replay("show - file:/C:/a.txt", input) == CommandResult {
    exit_code: 2,
    stderr: "replay: file:/C:/a.txt could be any of file:///c%3A/a.txt, file:///C:/a.txt\n",
  }
}

test "a bad position's problem gives no false limit" with scenarios {
  log = [
    initialize(["utf-8"]),
    answer("utf-8"),
    did_open("file:///a.txt", 1, "abc"),
    publish("file:///a.txt", 1, ["0:N-0:1", "0:0-0:100000000000000000000"]).replace(":N", ":-1"),
    did_change("file:///a.txt", 2, [part("1.5:0-2:0", "x")]),
  ]

  reason = "must be a plain whole number, 0 or more"
  expect replay("summary -", stream(log)) == CommandResult {
    exit_code: 1,
    stdout: lines([
      "5 messages",
      "session from message 1: columns count bytes, as the two sides agreed",
      "  file:///a.txt",
      "    from message 3: versions 1 to 2",
      "problem in message 4: a warning can't be read: \"params.diagnostics[0].range.start.character\": {reason}",
      "problem in message 5: an edit can't be read: \"params.contentChanges[0].range.start.line\": {reason}",
    ]),
  }
}

test "a warning on file:/a.txt is about file:///a.txt" with scenarios {
  log = [
    initialize([]),
    answer("utf-16"),
    did_open("file:///a.txt", 1, "teh cat"),
    publish("file:/a.txt", 1, ["0:0-0:3"]),
  ]

  expect replay("warnings -", stream(log)) == CommandResult {
    stdout: lines([
      "session from message 1: columns count UTF-16 units, as the two sides agreed",
      "",
      "message 4: file:/a.txt, version 1 (from message 3)",
      "  warning at 0:0-0:3: look",
      `    covers "teh"`,
      "    | teh cat",
      "    | ^^^",
      "",
      "quoted 1 of 1 warning",
    ]),
  }
}

test "without an agreement, each side's positions are counted its own way" with scenarios {
  log = [
    initialize([]),
    answer("utf-8"),
    did_open("a", 1, "éab"),
    did_change("a", 2, [part("0:1-0:2", "X")]),
    publish("a", 2, ["0:2-0:3"]),
  ]

  result = replay("warnings -", stream(log))
  expect result.exit_code == 1
  expect result.stdout.contains(lines([`    covers "X"`, "    | éXb"]))
}

test "without an agreement, the summary counts a warning's columns the helper's way"
    with scenarios {
  log = [
    initialize(["utf-16"]),
    answer("utf-8"),
    did_open("file:///a.txt", 1, "é teh"),
    publish("file:///a.txt", 1, ["0:1-0:3"]),
  ]

  expect replay("summary -", stream(log)) == CommandResult {
    exit_code: 1,
    stdout: lines([
      "4 messages",
      "session from message 1: columns count UTF-16 units in edits but bytes in warnings, since the editor didn't offer the helper's choice",
      "  file:///a.txt",
      "    from message 3: version 1",
      `problem in message 2: the two sides didn't agree on the encoding "utf-8"`,
      `problem in message 4: a warning on file:///a.txt can't be quoted: position 0:1 is inside the character "é"`,
    ]),
  }
}

test "--encoding stands in for a missing handshake" with scenarios {
  log = [
    did_open("a", 1, "éab"),
    did_change("a", 2, [part("0:2-0:3", "X")]),
    publish("a", 2, ["0:0-0:2"]),
  ]
  input = stream(log)
  expect replay("show - a", input).stdout == "éaX"
  expect replay("show - a --encoding utf-8", input) == CommandResult { stdout: "éXb" }
  expect replay("--encoding utf-8 warnings -", input).stdout.contains(`covers "é"`)
  expect replay("summary - --encoding utf-32", input).stdout
    .contains("characters, as --encoding says")
  expect replay("summary - --encoding utf-7", input).exit_code == 2
}

test "a mistake on the command line exits with 2" with scenarios {
  expect replay("summary x")
    == CommandResult { exit_code: 2, stderr: "replay: \"x\": no such file or folder\n" }
  expect replay("").exit_code == 2
  expect replay("--help").stdout.contains("usage")
}

test "each command reads a file as it does standard input" with scenarios {
  input = stream([did_open("a", 1, "teh"), publish("a", 1, ["0:0-0:3"])])
  command = each("summary FILE", "warnings FILE", "misplaced FILE", "show FILE a")
  expected = replay(command.replace("FILE", "-"), input)
  expect expected.exit_code == 0 and expected.stdout != ""
  scenarios.run(main, autostart: false, files: [("log", input)], () => {
    expect run_command(command.replace("FILE", "log")) == expected
  })
}

test "a reader that goes away ends the tool with 141" with scenarios {
  scenarios.run(main, autostart: false, files: [("log", "")], () => {
    process = start_command("summary log")
    process.close_output()
    expect process.wait_for_exit(1m) == 141
  })
}
