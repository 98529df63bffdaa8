// These tests run `summary` through the real main, on a simulated machine.
import server/scenarios { CommandResult }
import ./testing/program { replay }
import ./testing/samples {
  answer, did_change, did_close, did_open, initialize, lines, no_choice, part, sketch, stream,
}

test "the summary gives each session's encoding" with scenarios {
  log = [
    initialize(["utf-8", "utf-32"]),
    sketch("<'id':1,'method':'window/showMessageRequest','params':<>>"),
    sketch("<'id':1,'result':null>"),
    answer("utf-32"),
    initialize(["utf-8"]),
    no_choice,
    sketch("<'id':1,'method':'initialize','params':<'capabilities':<'offsetEncoding':['utf-8']>>>"),
    sketch("<'id':1,'result':<'capabilities':<>,'offsetEncoding':'utf-8'>>"),
  ]

  expect replay("summary -", stream(log)) == CommandResult {
    stdout: lines([
      "8 messages",
      "session from message 1: columns count characters, as the two sides agreed",
      "session from message 5: columns count UTF-16 units, the default, since the helper chose nothing else",
      "session from message 7: columns count bytes, as the two sides agreed",
    ]),
  }
}

test "the summary lists each document's versions, and the edits that went wrong" with scenarios {
  log = [
    initialize([]),
    answer("utf-16"),
    did_open("file:///a", 1, "😀"),
    did_open("file:///b", 5, "b"),
    did_change("file:///a", 2, [part("0:1-0:1", "x")]),
    did_change("file:///a", 4, []),
    did_close("file:///a"),
    did_open("file:///a", 1, "?").replace("?", `\ud83d`),
    did_change("file:///a", 1, []),
  ]

  expect replay("summary -", stream(log)) == CommandResult {
    exit_code: 1,
    stdout: lines([
      "9 messages",
      "session from message 1: columns count UTF-16 units, as the two sides agreed",
      "  file:///a",
      "    from message 3: versions 1 to 2, 4, closed in message 7",
      "    from message 8: versions 1, 1",
      "  file:///b",
      "    from message 4: version 5",
      `problem in message 5: edit 1 can't be applied: position 0:1 is inside the character "😀"`,
      "note in message 8: half of a surrogate pair is shown as U+FFFD",
      "note in message 9: version 1 follows version 1",
    ]),
  }
}
