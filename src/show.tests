// These tests run `show` through the real main, on a simulated machine.
import server/scenarios { CommandResult }
import ./testing/program { replay }
import ./testing/samples {
  answer, did_change, did_close, did_open, did_save, initialize, lines, offer_all, part, stream,
}

test "show prints any version exactly, counting in the agreed unit" with scenarios {
  (label, expected) =
    each(("utf-8", "😀Xbcd\r\n"), ("utf-16", "😀abXd\r\n"), ("utf-32", "😀abcX\r\n"))
  log = [
    initialize([label]),
    answer(label),
    did_open("file:///src/a.txt", 1, "😀abcd\r\n"),
    did_change("file:///src/a.txt", 2, [part("0:4-0:5", "X")]),
    did_change("file:///src/a.txt", 3, [part("0:0-1:0", "end")]),
  ]

  input = stream(log)
  expect replay("show - file:///src/a.txt 1", input) == CommandResult { stdout: "😀abcd\r\n" }
  expect replay("show - src/a.txt 2", input) == CommandResult { stdout: expected }
  expect replay("show - a.txt --at 4", input) == CommandResult { stdout: expected }
  expect replay("show - a.txt", input) == CommandResult { stdout: "end" }
}

test "show prints nothing of a version that can't be rebuilt" with scenarios {
  log = [
    initialize(["utf-8"]),
    answer("utf-8"),
    did_open("a", 1, "é"),
    did_change("a", 2, [part("0:1-0:2", "")]),
    did_change("a", 3, [part("0:0-0:0", "x")]),
  ]

  input = stream(log)
  expect replay("show - a 1", input) == CommandResult { stdout: "é" }
  expect replay("show - a 3", input) == CommandResult {
    exit_code: 1,
    stderr: lines([
      `replay: the text is unknown since message 4: edit 1 can't be applied: position 0:1 is inside the character "é"`,
    ]),
  }
}

test "show doesn't choose among several documents or versions" with scenarios {
  log = [
    did_open("file:///x/a", 1, "first"),
    did_open("file:///y/a", 1, "other"),
    initialize([]),
    answer("utf-16"),
    did_open("file:///x/a", 1, "second"),
  ]

  input = stream(log)
  for (arguments, reason) in [
    ("b", "the stream has no document named b"),
    ("a", "a could be any of file:///x/a, file:///y/a"),
    ("x/a 2", "file:///x/a has no version 2"),
    ("y/a --at 1", "file:///y/a has no version by message 1"),
    ("x/a 1", "file:///x/a has a version 1 in each of messages 1, 5; choose one with --at"),
  ] {
    expect replay("show - {arguments}", input)
      == CommandResult { exit_code: 2, stderr: "replay: {reason}\n" }
  }

  expect replay("show - x/a 1 --at 5", input) == CommandResult { stdout: "second" }
  expect replay("show - x/a 1 --at 4", input) == CommandResult {
    stdout: "first",
    stderr: "replay: columns count UTF-16 units, assumed, since the helper's answer to initialize is missing\n",
  }
}

test "an edit may run to the largest integer, and show takes a drive in either case"
    with scenarios {
  log = [
    initialize([]),
    answer("utf-16"),
    did_open("file:///c%3A/x/a.txt", 1, "teh cat\nnext"),
    did_change("file:///c%3A/x/a.txt", 2, [part("0:4-0:9223372036854775807", "dog")]),
  ]

  expect replay("show - {each("c", "C")}:/x/a.txt", stream(log))
    == CommandResult { stdout: "teh dog\nnext" }
}

test "show keeps the stream's troubles out of the document's bytes" with scenarios {
  log = [initialize([]), answer("utf-16"), did_open("a", 1, "\u{1b}[2J\r"), "[]"]
  place = "bytes {stream(log[..3]).size} to {stream(log).size}"
  expect replay("show - a", stream(log)) == CommandResult {
    stdout: "\u{1b}[2J\r",
    stderr: "replay: problem in message 4: {place} can't be read: must be an object\n",
  }
}

test "show asks for --at if a reopening uses a version's number again" with scenarios {
  log: List<Text> = [
    offer_all,
    answer("utf-8"),
    did_open("file:///a.txt", 1, "é teh cat"),
    did_close("file:///a.txt"),
    did_open("file:///a.txt", 1, "something else"),
  ]

  expect replay("show - a.txt 1", stream(log)) == CommandResult {
    exit_code: 2,
    stderr: "replay: file:///a.txt has a version 1 in each of messages 3, 5; choose one with --at\n",
  }
}

test "show says nothing of an edit past an end, or of a text that came from a save" with scenarios {
  log = [
    initialize([]),
    answer("utf-16"),
    did_change("a", 1, []),
    did_save("a", "saved"),
    did_change("a", 2, [part("5:1-5:9", "!")]),
  ]

  expect replay("show - a", stream(log)) == CommandResult { stdout: "saved!" }
}
