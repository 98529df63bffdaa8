// These tests run streams with saves through the real main, on a simulated machine.
import server/scenarios { CommandResult }
import ./testing/program { replay }
import ./testing/samples {
  answer, did_change, did_close, did_open, did_save, initialize, lines, no_choice, offer_all, part,
  publish, sketch, stream, whole,
}

const uri = "file:///a.txt"
const handshake: List<Text> = [initialize([]), no_choice]
const heading = "session from message 1: columns count UTF-16 units, the default, since the helper chose nothing else"
const split = `edit 1 can't be applied: position 0:1 is inside the character "🍰"`

fn insert(version: Int, at: Str, text: Str) -> Text {
  did_change(uri, version, [part("{at}-{at}", text)])
}

fn typo(version: Int, range: Str) -> Text {
  publish(uri, version, [range]).replace(`"look"`, `"typo"`)
}

// Message 4 splits a character, so its version 2 is unknown.
fn lost() -> List<Text> {
  handshake + [did_open(uri, 1, "🍰 teh jam"), insert(2, "0:1", "x")]
}

// Message 7 supplies version 3, after a warning about it.
fn recovered() -> List<Text> {
  lost() + [insert(3, "0:0", "A "), typo(3, "0:6-0:9"), did_save(uri, "A 🍰x teh jam")]
}

test "a save supplies the newest version, for earlier warnings and later edits" with scenarios {
  log = recovered() + [insert(4, "0:0", "Oh\n"), typo(2, "0:4-0:7"), typo(4, "1:6-1:9")]
  expect replay("warnings -", stream(log)) == CommandResult {
    exit_code: 1,
    stdout: lines([
      heading,
      "",
      "message 9: file:///a.txt, version 2 (from message 4)",
      "  note: the editor had already sent version 4, in message 8",
      "  warning at 0:4-0:7: typo",
      "    not quoted: the text is unknown since message 4: {split}",
      "",
      "message 6: file:///a.txt, version 3 (from message 5)",
      "  warning at 0:6-0:9: typo",
      `    covers "teh"`,
      "    | A 🍰x teh jam",
      "    |       ^^^",
      "",
      "message 10: file:///a.txt, version 4 (from message 8)",
      "  warning at 1:6-1:9: typo",
      `    covers "teh"`,
      "    | A 🍰x teh jam",
      "    |       ^^^",
      "",
      "problem in message 4: {split}",
      "note in message 7: the text of version 3 is taken from this save",
      "quoted 2 of 3 warnings",
    ]),
  }
}

test "show prints a saved version even before its save, but no earlier one" with scenarios {
  input = stream(recovered() + [insert(4, "0:0", "Oh\n")])
  expect replay("show - a.txt 3 --at 5", input) == CommandResult { stdout: "A 🍰x teh jam" }
  expect replay("show - a.txt 2", input) == CommandResult {
    exit_code: 1,
    stderr: "replay: the text is unknown since message 4: {split}\n",
  }
}

test "a warning is carried from a saved version, but not through unknown text" with scenarios {
  log = recovered() + [insert(4, "0:0", "Oh "), typo(3, "0:6-0:9"), typo(1, "0:3-0:6")]
  expect replay("misplaced -", stream(log)) == CommandResult {
    exit_code: 1,
    stdout: lines([
      heading,
      "",
      "message 9: file:///a.txt, version 3 (from message 5)",
      "  note: the editor had already sent version 4, in message 8",
      "  warning at 0:6-0:9: typo",
      `    covers "teh"`,
      "    | A 🍰x teh jam",
      "    |       ^^^",
      `    drawn on version 4 (from message 8): position 0:6 is inside the character "🍰"`,
      "    belongs at 0:9-0:12",
      "",
      "message 10: file:///a.txt, version 1 (from message 3)",
      "  note: the editor had already sent version 4, in message 8",
      "  warning at 0:3-0:6: typo",
      `    covers "teh"`,
      "    | 🍰 teh jam",
      "    |    ^^^",
      "    not judged: a later text is unknown",
      "",
      "problem in message 4: {split}",
      "note in message 7: the text of version 3 is taken from this save",
      "1 misplaced, 1 in place, 1 unjudged",
    ]),
  }
}

test "the first save supplies a document that was open before the log began" with scenarios {
  log = [
    insert(41, "0:2", "x"),
    did_save(uri, "okx teh"),
    did_save(uri, "other"),
    insert(42, "0:0", "é"),
    typo(42, "0:5-0:8"),
    insert(42, "0:0", "y"),
  ]

  expect replay("summary -", stream(log)) == CommandResult {
    exit_code: 1,
    stdout: lines([
      "6 messages",
      "session from message 1: columns count UTF-16 units, assumed, since the helper's answer to initialize is missing",
      "  file:///a.txt",
      "    from message 1: versions 41 to 42, 42",
      "problem in message 1: the document is edited while it isn't open",
      "note in message 2: the text of version 41 is taken from this save",
      "note in message 6: version 42 follows version 42",
    ]),
  }

  expect replay("show - a.txt", stream(log)).stdout == "yéokx teh"
}

test "a save leaves a known text as it is, even where the two differ" with scenarios {
  log = handshake + [
    did_open(uri, 1, "ok teh"),
    did_save(uri, "ok the\n"),
    insert(2, "0:0", "A "),
    typo(1, "0:3-0:6"),
    typo(2, "0:5-0:8"),
  ]

  expect replay("warnings -", stream(log)) == CommandResult {
    stdout: lines([
      heading,
      "",
      "message 6: file:///a.txt, version 1 (from message 3)",
      "  note: the editor had already sent version 2, in message 5",
      "  warning at 0:3-0:6: typo",
      `    covers "teh"`,
      "    | ok teh",
      "    |    ^^^",
      "",
      "message 7: file:///a.txt, version 2 (from message 5)",
      "  warning at 0:5-0:8: typo",
      `    covers "teh"`,
      "    | A ok teh",
      "    |      ^^^",
      "",
      "quoted 2 of 2 warnings",
    ]),
  }
}

test "a save is ignored if it has no text, or names no open document exactly" with scenarios {
  save = did_save(uri, "🍰x teh jam")
  log = lost() + [
    save.replace(`"text":`, `"was":`),
    save.replace(`"text":`, `"text":7,"was":`),
    each(
      did_save("file:///b.txt", "🍰x teh jam"),
      did_save("file:///%61.txt", "🍰x teh jam"),
      save.replace(`"uri":`, `"was":`),
    ),
    typo(2, "0:4-0:7"),
    did_close(uri),
    save,
  ]

  expect replay("warnings -", stream(log)) == CommandResult {
    exit_code: 1,
    stdout: lines([
      heading,
      "",
      "message 8: file:///a.txt, version 2 (from message 4)",
      "  warning at 0:4-0:7: typo",
      "    not quoted: the text is unknown since message 4: {split}",
      "",
      "problem in message 4: {split}",
      "quoted 0 of 1 warning",
    ]),
  }
}

test "a save supplies a version that came after a lost edit" with scenarios {
  input = stream(handshake + [did_open(uri, 1, "teh")])
    + stream([insert(2, "0:0", "A ")]).first_bytes(70)
    + stream([insert(3, "0:0", "é "), did_save(uri, "é A teh"), insert(4, "0:7", " jam")])

  expect replay("show - a.txt", input) is CommandResult { exit_code: 0, stdout: "é A teh jam", .. }
}

test "a save isn't taken for the version before an edit that may have been lost" with scenarios {
  edited = insert(3, "0:0", "A ")
  unreadable = each(edited.first_bytes(50), edited.replace(`"version":3`, `"version":null`))
  input = stream(lost() + [unreadable, did_save(uri, "A 🍰x teh jam")])
  expect replay("show - a.txt 2", input) is CommandResult { exit_code: 1, stdout: "", .. }
  expect not replay("summary -", input).stdout.contains("this save")
}

test "a save after damage is used once the next edit leaves no room for a lost one" with scenarios {
  next = each(insert(3, "0:0", "A "), did_change(uri, 3, [whole("new")]))
  input = stream(lost() + ["?", did_save(uri, "first"), did_save(uri, "second"), next])
  expect replay("show - a.txt 2", input).stdout == "first"
  expect replay("summary -", input).stdout
    .ends_with("note in message 6: the text of version 2 is taken from this save\n")
}

test "a save after damage stays unused if the next number proves nothing" with scenarios {
  next = insert(3, "0:0", "A ")
  later = each<List<Text>>(
    [insert(4, "0:0", "A "), insert(5, "0:0", "A ")],
    [did_change(uri, 4, [whole("🍰")]), insert(5, "0:1", "x"), insert(6, "0:0", "A ")],
    [did_open(uri, 3, "new"), insert(4, "0:0", "A ")],
    [did_close(uri), next, insert(4, "0:0", "A ")],
    [next.replace(`"version":3`, `"version":null`), next],
  )

  input = stream(lost() + ["?", did_save(uri, "saved")] + later)
  expect replay("show - a.txt 2", input) is CommandResult { exit_code: 1, stdout: "", .. }
  expect not replay("summary -", input).stdout.contains("this save")
}

test "half of a surrogate pair in a save gets a note only if the save is used" with scenarios {
  half = did_save(uri, "?ab").replace("?", `\ud83d`)
  input = stream(lost() + [half, half, insert(3, "0:1", "x")])
  note = "note in message 5: half of a surrogate pair is shown as U+FFFD"
  expect replay("show - a.txt", input)
    == CommandResult { stdout: "\u{fffd}xab", stderr: "replay: {note}\n" }

  listing = replay("{each("summary", "warnings", "misplaced")} -", input).stdout
  expect listing.lines().filter(line => line.starts_with("note "))
    == [note, "note in message 5: the text of version 2 is taken from this save"]
}

test "a save that's held back keeps its note on half of a surrogate pair" with scenarios {
  start = stream([offer_all, answer("utf-8"), did_open(uri, 1, "é teh cat"), insert(2, "0:1", "x")])
  logged = start + sketch("config <>\n")
  input = logged + stream([
    did_save(uri, "? teh").replace("?", `\ud83d`),
    did_change(uri, 3, [part("0:4-0:7", "the")]),
    did_save(uri, "? the").replace("?", `\ud83d`),
  ])

  damage =
    "bytes {start.size} to {logged.size} can't be read: there's no valid Content-Length header"
  expect replay("summary -", input) == CommandResult {
    exit_code: 1,
    stdout: lines([
      "8 messages",
      "session from message 1: columns count bytes, as the two sides agreed",
      "  file:///a.txt",
      "    from message 3: versions 1 to 3",
      `problem in message 4: edit 1 can't be applied: position 0:1 is inside the character "é"`,
      "problem in message 5: {damage}",
      "note in message 6: half of a surrogate pair is shown as U+FFFD",
      "note in message 6: the text of version 2 is taken from this save",
    ]),
  }

  expect replay("show - a.txt", input) == CommandResult {
    stdout: "\u{fffd} the",
    stderr: lines([
      "replay: problem in message 5: {damage}",
      "replay: note in message 6: half of a surrogate pair is shown as U+FFFD",
    ]),
  }
}
