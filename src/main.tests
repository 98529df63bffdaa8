// These tests run the real main on a simulated machine.
import server/scenarios { CommandResult, run_command, start_command }
import ./testing/program { replay }
import ./testing/samples {
  answer, did_change, did_close, did_open, initialize, lines, no_choice, part, publish, sketch,
  stream,
}

test "the summary gives each session's encoding" with scenarios {
  log = [
    initialize(["utf-8", "utf-32"]),
    sketch("<'id':1,'method':'window/showMessageRequest','params':<>>"),
    sketch("<'id':1,'result':null>"),
    answer("utf-32"),
    initialize(["utf-8"]),
    no_choice,
    sketch("<'id':1,'method':'initialize','params':<'capabilities':<'offsetEncoding':['utf-8']>>>"),
    sketch("<'id':1,'result':<'capabilities':<>,'offsetEncoding':'utf-8'>>"),
  ]

  expect replay("summary -", stream(log)) == CommandResult {
    stdout: lines([
      "8 messages",
      "session from message 1: columns count characters, as the two sides agreed",
      "session from message 5: columns count UTF-16 units, the default, since the helper chose nothing else",
      "session from message 7: columns count bytes, as the two sides agreed",
    ]),
  }
}

test "the summary lists each document's versions, and the edits that went wrong" with scenarios {
  log = [
    initialize([]),
    answer("utf-16"),
    did_open("file:///a", 1, "😀"),
    did_open("file:///b", 5, "b"),
    did_change("file:///a", 2, [part("0:1-0:1", "x")]),
    did_change("file:///a", 4, []),
    did_close("file:///a"),
    did_open("file:///a", 1, "?").replace("?", `\ud83d`),
    did_change("file:///a", 1, []),
  ]

  expect replay("summary -", stream(log)) == CommandResult {
    exit_code: 1,
    stdout: lines([
      "9 messages",
      "session from message 1: columns count UTF-16 units, as the two sides agreed",
      "  file:///a",
      "    from message 3: versions 1 to 2, 4, closed in message 7",
      "    from message 8: versions 1, 1",
      "  file:///b",
      "    from message 4: version 5",
      `problem in message 5: edit 1 can't be applied: position 0:1 is inside the character "😀"`,
      "note in message 8: half of a surrogate pair is shown as U+FFFD",
      "note in message 9: version 1 follows version 1",
    ]),
  }
}

test "a helper that chooses what wasn't offered is a problem" with scenarios {
  expect replay("summary -", stream([initialize([]), answer("utf-8")])) == CommandResult {
    exit_code: 1,
    stdout: lines([
      "2 messages",
      "session from message 1: columns count UTF-16 units in edits but bytes in warnings, since the editor didn't offer the helper's choice",
      `problem in message 2: the two sides didn't agree on the encoding "utf-8"`,
    ]),
  }
}

test "show prints any version exactly, counting in the agreed unit" with scenarios {
  (label, expected) =
    each(("utf-8", "😀Xbcd\r\n"), ("utf-16", "😀abXd\r\n"), ("utf-32", "😀abcX\r\n"))
  log = [
    initialize([label]),
    answer(label),
    did_open("file:///src/a.txt", 1, "😀abcd\r\n"),
    did_change("file:///src/a.txt", 2, [part("0:4-0:5", "X")]),
    did_change("file:///src/a.txt", 3, [part("0:0-1:0", "end")]),
  ]

  input = stream(log)
  expect replay("show - file:///src/a.txt 1", input) == CommandResult { stdout: "😀abcd\r\n" }
  expect replay("show - src/a.txt 2", input) == CommandResult { stdout: expected }
  expect replay("show - a.txt --at 4", input) == CommandResult { stdout: expected }
  expect replay("show - a.txt", input) == CommandResult { stdout: "end" }
}

test "show prints nothing of a version that can't be rebuilt" with scenarios {
  log = [
    initialize(["utf-8"]),
    answer("utf-8"),
    did_open("a", 1, "é"),
    did_change("a", 2, [part("0:1-0:2", "")]),
    did_change("a", 3, [part("0:0-0:0", "x")]),
  ]

  input = stream(log)
  expect replay("show - a 1", input) == CommandResult { stdout: "é" }
  expect replay("show - a 3", input) == CommandResult {
    exit_code: 1,
    stderr: lines([
      `replay: the text is unknown since message 4: edit 1 can't be applied: position 0:1 is inside the character "é"`,
    ]),
  }
}

test "show doesn't choose among several documents or versions" with scenarios {
  log = [
    did_open("file:///x/a", 1, "first"),
    did_open("file:///y/a", 1, "other"),
    initialize([]),
    answer("utf-16"),
    did_open("file:///x/a", 1, "second"),
  ]

  input = stream(log)
  for (arguments, reason) in [
    ("b", "the stream has no document named b"),
    ("a", "a could be any of file:///x/a, file:///y/a"),
    ("x/a 2", "file:///x/a has no version 2"),
    ("y/a --at 1", "file:///y/a has no version by message 1"),
    ("x/a 1", "file:///x/a has a version 1 in each of messages 1, 5; choose one with --at"),
  ] {
    expect replay("show - {arguments}", input)
      == CommandResult { exit_code: 2, stderr: "replay: {reason}\n" }
  }

  expect replay("show - x/a 1 --at 5", input) == CommandResult { stdout: "second" }
  expect replay("show - x/a 1 --at 4", input) == CommandResult {
    stdout: "first",
    stderr: "replay: columns count UTF-16 units, assumed, since the helper's answer to initialize is missing\n",
  }
}

test "show takes an exact URI over the other spellings of it" with scenarios {
  log = [
    initialize([]),
    answer("utf-16"),
    did_open("file:///c%3A/a.txt", 1, "one"),
    did_open("file:///C:/a.txt", 1, "two"),
  ]

  input = stream(log)
  expect replay("show - file:///c%3A/a.txt", input) == CommandResult { stdout: "one" }
  expect replay("show - file:///C:/a.txt", input) == CommandResult { stdout: "two" }
  expect replay("show - file:/C:/a.txt", input) == CommandResult {
    exit_code: 2,
    stderr: "replay: file:/C:/a.txt could be any of file:///c%3A/a.txt, file:///C:/a.txt\n",
  }
}

test "warnings are quoted from the version that they name" with scenarios {
  log = [
    initialize([]),
    answer("utf-16"),
    did_open("a", 1, "😀 wrld!\r\nbye"),
    did_change("a", 2, [part("0:0-0:0", "hello ")]),
    publish("a", 1, ["0:3-0:7", "0:7-9:0"]),
    publish("a", 2, []),
  ]

  expect replay("warnings -", stream(log)) == CommandResult {
    stdout: lines([
      "session from message 1: columns count UTF-16 units, as the two sides agreed",
      "",
      "message 5: a, version 1 (from message 3)",
      "  note: the editor had already sent version 2, in message 4",
      "  warning at 0:3-0:7: look",
      `    covers "wrld"`,
      "    | 😀 wrld!",
      "    |    ^^^^",
      "  warning at 0:7-9:0: look",
      `    covers "!\r\nbye"`,
      "    | 😀 wrld!",
      "    |        ^",
      "    note: range 0:7-9:0 passes the end of a line or of the document, and stops there",
      "",
      "quoted 2 of 2 warnings",
    ]),
  }
}

test "a warning may run to max, and one that can't be read is in the total" with scenarios {
  largest = "1.7976931348623157e+308"
  ranges = ["0:4-0:{largest}", "1:0-18446744073709551615:0", "0:{largest}-0:3", "0:0-0:3"]
  log = [
    initialize([]),
    answer("utf-16"),
    did_open("a", 1, "teh cat\nnext"),
    publish("a", 1, ranges).replace(`,"message":"look"}]`, "}]"),  // The last has no message.
  ]

  expect replay("warnings -", stream(log)) == CommandResult {
    exit_code: 1,
    stdout: lines([
      "session from message 1: columns count UTF-16 units, as the two sides agreed",
      "",
      "message 4: a, version 1 (from message 3)",
      "  warning at 0:4-0:max: look",
      `    covers "cat"`,
      "    | teh cat",
      "    |     ^^^",
      "    note: range 0:4-0:max passes the end of a line or of the document, and stops there",
      "  warning at 1:0-max:0: look",
      `    covers "next"`,
      "    | next",
      "    | ^^^^",
      "    note: range 1:0-max:0 passes the end of a line or of the document, and stops there",
      "  warning at 0:max-0:3: look",
      "    not quoted: range 0:max-0:3 ends before it starts",
      "",
      `problem in message 4: a warning can't be read: "params.diagnostics[3].message": is needed`,
      "quoted 2 of 4 warnings",
    ]),
  }
}

test "a bad position's problem gives no false limit" with scenarios {
  log = [
    initialize(["utf-8"]),
    answer("utf-8"),
    did_open("file:///a.txt", 1, "abc"),
    publish("file:///a.txt", 1, ["0:N-0:1", "0:0-0:100000000000000000000"]).replace(":N", ":-1"),
    did_change("file:///a.txt", 2, [part("1.5:0-2:0", "x")]),
  ]

  reason = "must be a plain whole number, 0 or more"
  expect replay("summary -", stream(log)) == CommandResult {
    exit_code: 1,
    stdout: lines([
      "5 messages",
      "session from message 1: columns count bytes, as the two sides agreed",
      "  file:///a.txt",
      "    from message 3: versions 1 to 2",
      "problem in message 4: a warning can't be read: \"params.diagnostics[0].range.start.character\": {reason}",
      "problem in message 5: an edit can't be read: \"params.contentChanges[0].range.start.line\": {reason}",
    ]),
  }
}

test "an edit may run to the largest integer, and show takes a drive in either case"
    with scenarios {
  log = [
    initialize([]),
    answer("utf-16"),
    did_open("file:///c%3A/x/a.txt", 1, "teh cat\nnext"),
    did_change("file:///c%3A/x/a.txt", 2, [part("0:4-0:9223372036854775807", "dog")]),
  ]

  expect replay("show - {each("c", "C")}:/x/a.txt", stream(log))
    == CommandResult { stdout: "teh dog\nnext" }
}

test "a warning on file:/a.txt is about file:///a.txt" with scenarios {
  log = [
    initialize([]),
    answer("utf-16"),
    did_open("file:///a.txt", 1, "teh cat"),
    publish("file:/a.txt", 1, ["0:0-0:3"]),
  ]

  expect replay("warnings -", stream(log)) == CommandResult {
    stdout: lines([
      "session from message 1: columns count UTF-16 units, as the two sides agreed",
      "",
      "message 4: file:/a.txt, version 1 (from message 3)",
      "  warning at 0:0-0:3: look",
      `    covers "teh"`,
      "    | teh cat",
      "    | ^^^",
      "",
      "quoted 1 of 1 warning",
    ]),
  }
}

test "a warning that can't be quoted is reported by both listings" with scenarios {
  log = [
    initialize([]),
    answer("utf-16"),
    did_open("a", 1, "😀"),
    publish("a", 1, ["0:0-0:1"]),
    publish(`\u001b[2J`, 1, ["0:0-0:1"]),
  ]

  input = stream(log)
  expect replay("warnings -", input) == CommandResult {
    exit_code: 1,
    stdout: lines([
      "session from message 1: columns count UTF-16 units, as the two sides agreed",
      "",
      "message 4: a, version 1 (from message 3)",
      "  warning at 0:0-0:1: look",
      `    not quoted: position 0:1 is inside the character "😀"`,
      "",
      `message 5: \u001b[2J`,
      "  warning at 0:0-0:1: look",
      "    not quoted: the editor never opened this document",
      "",
      "quoted 0 of 2 warnings",
    ]),
  }

  summary = replay("summary -", input)
  expect summary.exit_code == 1
  expect summary.stdout.ends_with(lines([
    `problem in message 4: a warning on a can't be quoted: position 0:1 is inside the character "😀"`,
    `problem in message 5: a warning on \u001b[2J can't be quoted: the editor never opened this document`,
  ]))
}

test "without an agreement, each side's positions are counted its own way" with scenarios {
  log = [
    initialize([]),
    answer("utf-8"),
    did_open("a", 1, "éab"),
    did_change("a", 2, [part("0:1-0:2", "X")]),
    publish("a", 2, ["0:2-0:3"]),
  ]

  result = replay("warnings -", stream(log))
  expect result.exit_code == 1
  expect result.stdout.contains(lines([`    covers "X"`, "    | éXb"]))
}

test "without an agreement, the summary counts a warning's columns the helper's way"
    with scenarios {
  log = [
    initialize(["utf-16"]),
    answer("utf-8"),
    did_open("file:///a.txt", 1, "é teh"),
    publish("file:///a.txt", 1, ["0:1-0:3"]),
  ]

  expect replay("summary -", stream(log)) == CommandResult {
    exit_code: 1,
    stdout: lines([
      "4 messages",
      "session from message 1: columns count UTF-16 units in edits but bytes in warnings, since the editor didn't offer the helper's choice",
      "  file:///a.txt",
      "    from message 3: version 1",
      `problem in message 2: the two sides didn't agree on the encoding "utf-8"`,
      `problem in message 4: a warning on file:///a.txt can't be quoted: position 0:1 is inside the character "é"`,
    ]),
  }
}

test "--compare shows the other units only where they differ" with scenarios {
  log = [
    initialize([]),
    answer("utf-16"),
    did_open("a", 1, "é one\nok"),
    publish("a", 1, ["0:1-0:5", "0:2-0:5", "1:0-1:2"]),
  ]
  result = replay("warnings - --compare", stream(log))
  expect result.exit_code == 0
  expect result.stdout.lines().filter(line => line.contains("covers") or line.contains("counted"))
    == [
      `    covers " one"`,
      `    if counted in bytes: position 0:1 is inside the character "é"`,
      `    covers "one"`,
      `    if counted in bytes: " on"`,
      `    covers "ok"`,
    ]
}

test "--encoding stands in for a missing handshake" with scenarios {
  log = [
    did_open("a", 1, "éab"),
    did_change("a", 2, [part("0:2-0:3", "X")]),
    publish("a", 2, ["0:0-0:2"]),
  ]
  input = stream(log)
  expect replay("show - a", input).stdout == "éaX"
  expect replay("show - a --encoding utf-8", input) == CommandResult { stdout: "éXb" }
  expect replay("--encoding utf-8 warnings -", input).stdout.contains(`covers "é"`)
  expect replay("summary - --encoding utf-32", input).stdout
    .contains("characters, as --encoding says")
  expect replay("summary - --encoding utf-7", input).exit_code == 2
}

test "every severity is listed, and so is a warning with none or with marked-up text"
    with scenarios {
  (fields, heading) = each(
    ("'severity':1,'message':'look'", "error"),
    ("'severity':3,'message':'look'", "information"),
    ("'severity':4,'message':'look'", "hint"),
    ("'severity':9,'message':'look'", "diagnostic"),
    ("'message':<'kind':'markdown','value':'look'>", "diagnostic"),
  )

  warning = publish("a", 1, ["0:0-0:1"]).replace(`"severity":2,"message":"look"`, sketch(fields))
  expect replay("warnings -", stream([did_open("a", 1, "x"), warning])).stdout
    .contains(lines(["  {heading} at 0:0-0:1: look", `    covers "x"`]))
}

test "show keeps the stream's troubles out of the document's bytes" with scenarios {
  log = [initialize([]), answer("utf-16"), did_open("a", 1, "\u{1b}[2J\r"), "[]"]
  place = "bytes {stream(log[..3]).size} to {stream(log).size}"
  expect replay("show - a", stream(log)) == CommandResult {
    stdout: "\u{1b}[2J\r",
    stderr: "replay: problem in message 4: {place} can't be read: must be an object\n",
  }
}

test "a mistake on the command line exits with 2" with scenarios {
  expect replay("summary x")
    == CommandResult { exit_code: 2, stderr: "replay: \"x\": no such file or folder\n" }
  expect replay("").exit_code == 2
  expect replay("--help").stdout.contains("usage")
}

test "each command reads a file as it does standard input" with scenarios {
  input = stream([did_open("a", 1, "teh"), publish("a", 1, ["0:0-0:3"])])
  command = each("summary FILE", "warnings FILE", "misplaced FILE", "show FILE a")
  expected = replay(command.replace("FILE", "-"), input)
  expect expected.exit_code == 0 and expected.stdout != ""
  scenarios.run(main, autostart: false, files: [("log", input)], () => {
    expect run_command(command.replace("FILE", "log")) == expected
  })
}

test "a reader that goes away ends the tool with 141" with scenarios {
  scenarios.run(main, autostart: false, files: [("log", "")], () => {
    process = start_command("summary log")
    process.close_output()
    expect process.wait_for_exit(1m) == 141
  })
}
