import server/scenarios { CommandResult }
import ./testing/program { replay }
import ./testing/readers { units }
import ./testing/samples {
  answer, did_change, did_open, initialize, lines, offer_all, part, publish, sketch, stream,
}

fn agree(take offered: List<Text>?, take answer: Answer) -> Agreement {
  Handshake { offered, answer }.agreement()
}

test "the helper's choice wins, whatever the editor prefers" {
  expect agree(["utf-8", "utf-32"], :chose("utf-32"))
    == Agreement { editor: :utf32, helper: :utf32, basis: :agreed }
}

test "an offer alone changes nothing" {
  expect agree(["utf-8"], :no_choice) == by_default(:no_choice)
  expect agree(["utf-8"], :missing) == by_default(:no_answer)
}

test "UTF-16 needs no offer" {
  expect agree(["utf-8"], :chose("utf-16")) == by_default(:agreed)
}

test "the helper is believed if the request is missing" {
  expect agree(none, :chose("utf-8")) == Agreement { editor: :utf8, helper: :utf8, basis: :agreed }
}

test "a choice that wasn't offered leaves each side with its own unit" {
  expect agree([], :chose("utf-8"))
    == Agreement { editor: :utf16, helper: :utf8, basis: :not_offered }
}

test "an unknown choice is a conflict, even if it was offered" {
  expect agree(["utf-7"], :chose("utf-7")) == by_default(:unknown)
}

test "positionEncoding wins over clangd's offsetEncoding" {
  both = "<'id':1,'result':<'capabilities':<'positionEncoding':'utf-32'>,'offsetEncoding':'utf-8'>>"
  expect units([initialize(["utf-8", "utf-32"]), sketch(both)]) == ["utf-32"]
}

test "a helper that chooses what wasn't offered is a problem" with scenarios {
  expect replay("summary -", stream([initialize([]), answer("utf-8")])) == CommandResult {
    exit_code: 1,
    stdout: lines([
      "2 messages",
      "session from message 1: columns count UTF-16 units in edits but bytes in warnings, since the editor didn't offer the helper's choice",
      `problem in message 2: the two sides didn't agree on the encoding "utf-8"`,
    ]),
  }
}

test "without an agreement, each side's positions are counted its own way" with scenarios {
  log = [
    initialize([]),
    answer("utf-8"),
    did_open("a", 1, "éab"),
    did_change("a", 2, [part("0:1-0:2", "X")]),
    publish("a", 2, ["0:2-0:3"]),
  ]

  result = replay("warnings -", stream(log))
  expect result.exit_code == 1
  expect result.stdout.contains(lines([`    covers "X"`, "    | éXb"]))
}

test "without an agreement, the summary counts a warning's columns the helper's way"
    with scenarios {
  log = [
    initialize(["utf-16"]),
    answer("utf-8"),
    did_open("file:///a.txt", 1, "é teh"),
    publish("file:///a.txt", 1, ["0:1-0:3"]),
  ]

  expect replay("summary -", stream(log)) == CommandResult {
    exit_code: 1,
    stdout: lines([
      "4 messages",
      "session from message 1: columns count UTF-16 units in edits but bytes in warnings, since the editor didn't offer the helper's choice",
      "  file:///a.txt",
      "    from message 3: version 1",
      `problem in message 2: the two sides didn't agree on the encoding "utf-8"`,
      `problem in message 4: a warning on file:///a.txt can't be quoted: position 0:1 is inside the character "é"`,
    ]),
  }
}

test "--encoding stands in for a missing handshake" with scenarios {
  log = [
    did_open("a", 1, "éab"),
    did_change("a", 2, [part("0:2-0:3", "X")]),
    publish("a", 2, ["0:0-0:2"]),
  ]
  input = stream(log)
  expect replay("show - a", input).stdout == "éaX"
  expect replay("show - a --encoding utf-8", input) == CommandResult { stdout: "éXb" }
  expect replay("--encoding utf-8 warnings -", input).stdout.contains(`covers "é"`)
  expect replay("summary - --encoding utf-32", input).stdout
    .contains("characters, as --encoding says")
  expect replay("summary - --encoding utf-7", input).exit_code == 2
}

test "--encoding overrides an agreement, for edits, warnings and --compare" with scenarios {
  log: List<Text> = [
    offer_all,
    answer("utf-8"),
    did_open("file:///a.txt", 1, "é😀 teh and"),
    did_change("file:///a.txt", 2, [part("0:3-0:6", "the")]),
    publish("file:///a.txt", 2, ["0:3-0:6"]),
  ]

  expect replay("warnings - --compare --encoding utf-32", stream(log)) == CommandResult {
    stdout: lines([
      "session from message 1: columns count characters, as --encoding says",
      "",
      "message 5: file:///a.txt, version 2 (from message 4)",
      "  warning at 0:3-0:6: look",
      `    covers "the"`,
      "    | é😀 the and",
      "    |     ^^^",
      `    if counted in bytes: position 0:3 is inside the character "😀"`,
      `    if counted in UTF-16 units: " th"`,
      "",
      "quoted 1 of 1 warning",
    ]),
  }
}

test "if the answer comes first, a choice that wasn't offered shows only in the heading"
    with scenarios {
  expect replay("summary -", stream([answer("utf-8"), initialize([])])) == CommandResult {
    stdout: lines([
      "2 messages",
      "session from message 1: columns count UTF-16 units in edits but bytes in warnings, since the editor didn't offer the helper's choice",
    ]),
  }
}
