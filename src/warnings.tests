// These tests run `warnings` through the real main, on a simulated machine.
import server/scenarios { CommandResult }
import ./testing/program { replay }
import ./testing/samples {
  answer, did_change, did_open, initialize, lines, part, publish, sketch, stream,
}

test "warnings are quoted from the version that they name" with scenarios {
  log = [
    initialize([]),
    answer("utf-16"),
    did_open("a", 1, "😀 wrld!\r\nbye"),
    did_change("a", 2, [part("0:0-0:0", "hello ")]),
    publish("a", 1, ["0:3-0:7", "0:7-9:0"]),
    publish("a", 2, []),
  ]

  expect replay("warnings -", stream(log)) == CommandResult {
    stdout: lines([
      "session from message 1: columns count UTF-16 units, as the two sides agreed",
      "",
      "message 5: a, version 1 (from message 3)",
      "  note: the editor had already sent version 2, in message 4",
      "  warning at 0:3-0:7: look",
      `    covers "wrld"`,
      "    | 😀 wrld!",
      "    |    ^^^^",
      "  warning at 0:7-9:0: look",
      `    covers "!\r\nbye"`,
      "    | 😀 wrld!",
      "    |        ^",
      "    note: range 0:7-9:0 passes the end of a line or of the document, and stops there",
      "",
      "quoted 2 of 2 warnings",
    ]),
  }
}

test "a warning may run to max, and one that can't be read is in the total" with scenarios {
  largest = "1.7976931348623157e+308"
  ranges = ["0:4-0:{largest}", "1:0-18446744073709551615:0", "0:{largest}-0:3", "0:0-0:3"]
  log = [
    initialize([]),
    answer("utf-16"),
    did_open("a", 1, "teh cat\nnext"),
    publish("a", 1, ranges).replace(`,"message":"look"}]`, "}]"),  // The last has no message.
  ]

  expect replay("warnings -", stream(log)) == CommandResult {
    exit_code: 1,
    stdout: lines([
      "session from message 1: columns count UTF-16 units, as the two sides agreed",
      "",
      "message 4: a, version 1 (from message 3)",
      "  warning at 0:4-0:max: look",
      `    covers "cat"`,
      "    | teh cat",
      "    |     ^^^",
      "    note: range 0:4-0:max passes the end of a line or of the document, and stops there",
      "  warning at 1:0-max:0: look",
      `    covers "next"`,
      "    | next",
      "    | ^^^^",
      "    note: range 1:0-max:0 passes the end of a line or of the document, and stops there",
      "  warning at 0:max-0:3: look",
      "    not quoted: range 0:max-0:3 ends before it starts",
      "",
      `problem in message 4: a warning can't be read: "params.diagnostics[3].message": is needed`,
      "quoted 2 of 4 warnings",
    ]),
  }
}

test "a warning that can't be quoted is reported by both listings" with scenarios {
  log = [
    initialize([]),
    answer("utf-16"),
    did_open("a", 1, "😀"),
    publish("a", 1, ["0:0-0:1"]),
    publish(`\u001b[2J`, 1, ["0:0-0:1"]),
  ]

  input = stream(log)
  expect replay("warnings -", input) == CommandResult {
    exit_code: 1,
    stdout: lines([
      "session from message 1: columns count UTF-16 units, as the two sides agreed",
      "",
      "message 4: a, version 1 (from message 3)",
      "  warning at 0:0-0:1: look",
      `    not quoted: position 0:1 is inside the character "😀"`,
      "",
      `message 5: \u001b[2J`,
      "  warning at 0:0-0:1: look",
      "    not quoted: the editor never opened this document",
      "",
      "quoted 0 of 2 warnings",
    ]),
  }

  summary = replay("summary -", input)
  expect summary.exit_code == 1
  expect summary.stdout.ends_with(lines([
    `problem in message 4: a warning on a can't be quoted: position 0:1 is inside the character "😀"`,
    `problem in message 5: a warning on \u001b[2J can't be quoted: the editor never opened this document`,
  ]))
}

test "--compare shows the other units only where they differ" with scenarios {
  log = [
    initialize([]),
    answer("utf-16"),
    did_open("a", 1, "é one\nok"),
    publish("a", 1, ["0:1-0:5", "0:2-0:5", "1:0-1:2"]),
  ]
  result = replay("warnings - --compare", stream(log))
  expect result.exit_code == 0
  expect result.stdout.lines().filter(line => line.contains("covers") or line.contains("counted"))
    == [
      `    covers " one"`,
      `    if counted in bytes: position 0:1 is inside the character "é"`,
      `    covers "one"`,
      `    if counted in bytes: " on"`,
      `    covers "ok"`,
    ]
}

test "every severity is listed, and so is a warning with none or with marked-up text"
    with scenarios {
  (fields, heading) = each(
    ("'severity':1,'message':'look'", "error"),
    ("'severity':3,'message':'look'", "information"),
    ("'severity':4,'message':'look'", "hint"),
    ("'severity':9,'message':'look'", "diagnostic"),
    ("'message':<'kind':'markdown','value':'look'>", "diagnostic"),
  )

  warning = publish("a", 1, ["0:0-0:1"]).replace(`"severity":2,"message":"look"`, sketch(fields))
  expect replay("warnings -", stream([did_open("a", 1, "x"), warning])).stdout
    .contains(lines(["  {heading} at 0:0-0:1: look", `    covers "x"`]))
}
