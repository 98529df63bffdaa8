// These tests run `misplaced` through the real main, on a simulated machine.
import server/scenarios { CommandResult }
import ./testing/program { replay }
import ./testing/samples {
  answer, ask, did_change, did_close, did_open, initialize, lines, no_choice, part, publish, sketch,
  stream, whole,
}

const uri = "file:///a.txt"

// Gives the warnings of a message these wordings in turn, and the last to any others.
fn worded(body: Str, wordings: [Str]) -> Text {
  var text = "{body}"
  for wording in wordings { text = text.replace_first(`"look"`, "\"{wording}\"") }
  text.replace(`"look"`, "\"{wordings[wordings.size - 1]}\"")
}

fn typos(version: Int?, ranges: [Str]) -> Text { worded(publish(uri, version, ranges), ["typo"]) }

test "misplaced warnings are listed with where they belong, and those alike are folded"
    with scenarios {
  log = [
    initialize([]),
    no_choice,
    did_open(uri, 1, "ok teh\nrecieve"),
    did_change(uri, 2, [part("0:0-0:0", "🍰 ")]),
    typos(1, ["0:3-0:6", "1:0-1:7"]),
    did_change(uri, 3, [part("0:0-0:0", "my teh\n"), part("1:9-1:9", "!")]),
    typos(2, ["0:6-0:9"]),
    worded(publish(uri, 1, ["0:3-0:6"]), ["rare word"]),
    typos(3, ["1:6-1:9"]),
  ]

  expect replay("misplaced -", stream(log)) == CommandResult {
    exit_code: 1,
    stdout: lines([
      "session from message 1: columns count UTF-16 units, the default, since the helper chose nothing else",
      "",
      "message 5: file:///a.txt, version 1 (from message 3)",
      "  note: the editor had already sent version 2, in message 4",
      "  warning at 0:3-0:6: typo",
      `    covers "teh"`,
      "    | ok teh",
      "    |    ^^^",
      `    drawn on version 2 (from message 4): "ok "`,
      "    belongs at 0:6-0:9",
      "    and 1 more like it, the last in message 7",
      "",
      "message 8: file:///a.txt, version 1 (from message 3)",
      "  note: the editor had already sent version 3, in message 6",
      "  warning at 0:3-0:6: rare word",
      `    covers "teh"`,
      "    | ok teh",
      "    |    ^^^",
      `    drawn on version 3 (from message 6): "teh"`,
      "    belongs at 1:6-1:9",
      "",
      "3 misplaced, 2 in place, 0 unjudged",
    ]),
  }
}

test "edits, whole texts and reopenings are trimmed, so they leave warnings in place"
    with scenarios {
  log = [
    initialize([]),
    no_choice,
    did_open(uri, 1, "teh fo\nx"),
    did_change(uri, 2, [part("0:4-0:6", "food")]),
    did_change(uri, 3, [part("0:1-0:2", "e"), whole("teh food\nxyz")]),
    did_close(uri),
    did_open(uri, 7, "teh food\nxyz\n"),
    typos(1, ["0:0-0:3", "0:4-0:6"]),
    typos(none, ["1:0-1:3"]),
  ]

  expect replay("misplaced -", stream(log)) == CommandResult {
    stdout: lines([
      "session from message 1: columns count UTF-16 units, the default, since the helper chose nothing else",
      "",
      "assumed to be on time, since no version is named: 1",
      "0 misplaced, 3 in place, 0 unjudged",
    ]),
  }
}

test "text is overwritten for good, and an empty range moves with an insertion" with scenarios {
  items = samples.warnings(["0:2-0:5", "0:6-0:10", "0:10-0:10"])
  log = [
    initialize([]),
    no_choice,
    did_open(uri, 1, "a teh wich"),
    ask("2", uri),
    did_change(uri, 2, [whole("a the wich")]),
    did_change(uri, 3, [whole("a teh wich")]),
    did_change(uri, 4, [part("0:10-0:10", "?")]),
    worded(sketch("<'id':2,'result':<'kind':'full','items':{items}>>"), [
      "typo", "typo", "no full stop",
    ]).replace(`2,"message":"no full`, `4,"message":"no full`),
  ]

  expect replay("misplaced -", stream(log)) == CommandResult {
    exit_code: 1,
    stdout: lines([
      "session from message 1: columns count UTF-16 units, the default, since the helper chose nothing else",
      "",
      "message 8: file:///a.txt, version 1 (from message 3)",
      "  note: no version is named, so the newest at the request, in message 4, is assumed",
      "  note: the editor had already sent version 4, in message 7",
      "  warning at 0:2-0:5: typo",
      `    covers "teh"`,
      "    | a teh wich",
      "    |   ^^^",
      `    drawn on version 4 (from message 7): "teh"`,
      "    overwritten in message 5",
      "",
      "message 8: file:///a.txt, version 1 (from message 3)",
      "  note: no version is named, so the newest at the request, in message 4, is assumed",
      "  note: the editor had already sent version 4, in message 7",
      "  hint at 0:10-0:10: no full stop",
      `    covers ""`,
      "    | a teh wich",
      "    |           ^",
      `    drawn on version 4 (from message 7): ""`,
      "    belongs at 0:11-0:11",
      "",
      "2 misplaced, 1 in place, 0 unjudged",
    ]),
  }
}

test "without an agreement, a warning is drawn and belongs in the editor's unit" with scenarios {
  log = [
    initialize(["utf-16"]),
    answer("utf-8"),
    did_open(uri, 1, "é teh and\né🍰 x"),
    worded(publish(uri, 1, ["0:3-0:6", "1:0-1:2", "0:0-0:1"]), ["typo", "accent", "half"]),
  ]

  expect replay("misplaced -", stream(log)) == CommandResult {
    exit_code: 1,
    stdout: lines([
      "session from message 1: columns count UTF-16 units in edits but bytes in warnings, since the editor didn't offer the helper's choice",
      "",
      "message 4: file:///a.txt, version 1 (from message 3)",
      "  warning at 0:3-0:6: typo",
      `    covers "teh"`,
      "    | é teh and",
      "    |   ^^^",
      `    drawn on version 1 (from message 3): "eh "`,
      "    belongs at 0:2-0:5",
      "",
      "message 4: file:///a.txt, version 1 (from message 3)",
      "  warning at 1:0-1:2: accent",
      `    covers "é"`,
      "    | é🍰 x",
      "    | ^",
      `    drawn on version 1 (from message 3): position 1:2 is inside the character "🍰"`,
      "    belongs at 1:0-1:1",
      "",
      "message 4: file:///a.txt, version 1 (from message 3)",
      "  warning at 0:0-0:1: half",
      `    not quoted: position 0:1 is inside the character "é"`,
      "",
      `problem in message 2: the two sides didn't agree on the encoding "utf-8"`,
      "2 misplaced, 0 in place, 1 unjudged",
    ]),
  }
}

test "a warning that isn't judged says why, and one that can't be read is counted" with scenarios {
  log = [
    initialize([]),
    no_choice,
    did_open(uri, 1, "teh 🍰"),
    worded(publish(uri, 2, ["0:0-0:3"]), ["early"]),
    did_change(uri, 2, [part("0:6-0:6", "!")]),
    did_change(uri, 3, [part("0:5-0:5", "x"), whole("teh end")]),
    worded(publish(uri, 2, ["0:0-0:3"]), ["lost"]),
    did_close(uri),
    worded(publish(uri, 3, ["0:0-0:3"]), ["closed"])
      .replace("}]", `},{"severity":2,"message":"x"}]`),
  ]

  expect replay("misplaced -", stream(log)) == CommandResult {
    exit_code: 1,
    stdout: lines([
      "session from message 1: columns count UTF-16 units, the default, since the helper chose nothing else",
      "",
      "message 4: file:///a.txt, version 2 (from message 5)",
      "  note: this message comes before the version that it names",
      "  warning at 0:0-0:3: early",
      `    covers "teh"`,
      "    | teh 🍰!",
      "    | ^^^",
      "    not judged: it came before its version",
      "",
      "message 7: file:///a.txt, version 2 (from message 5)",
      "  note: the editor had already sent version 3, in message 6",
      "  warning at 0:0-0:3: lost",
      `    covers "teh"`,
      "    | teh 🍰!",
      "    | ^^^",
      "    not judged: a later text is unknown",
      "",
      "message 9: file:///a.txt, version 3 (from message 6)",
      "  warning at 0:0-0:3: closed",
      `    covers "teh"`,
      "    | teh end",
      "    | ^^^",
      "    not judged: the document was closed",
      "",
      `problem in message 6: edit 1 can't be applied: position 0:5 is inside the character "🍰"`,
      `problem in message 9: a warning can't be read: "params.diagnostics[1].range": is needed`,
      "0 misplaced, 0 in place, 4 unjudged",
    ]),
  }
}

test "an unreadable message leaves later warnings unjudged, and stray output doesn't"
    with scenarios {
  start = stream([initialize([]), no_choice, did_open(uri, 1, "teh")])
  warned = stream([typos(1, ["0:0-0:3"])])
  logged = start + "[info] checked\n"
  sound = logged + warned
  damaged = sound + "\{\"method\":\"textDocument/didCh\n"

  expect replay("misplaced -", damaged + warned + warned) == CommandResult {
    exit_code: 1,
    stdout: lines([
      "session from message 1: columns count UTF-16 units, the default, since the helper chose nothing else",
      "",
      "message 7: file:///a.txt, version 1 (from message 3)",
      "  note: message 6 can't be read, and may have been another version 1",
      "  warning at 0:0-0:3: typo",
      `    covers "teh"`,
      "    | teh",
      "    | ^^^",
      "    not judged: a later text is unknown",
      "    and 1 more like it, the last in message 8",
      "",
      "problem in message 4: bytes {start.size} to {logged.size} can't be read: there's no valid Content-Length header",
      "problem in message 6: bytes {sound.size} to {damaged.size} can't be read: there's no valid Content-Length header",
      "0 misplaced, 1 in place, 2 unjudged",
    ]),
  }
}

test "an edit that joins an LF to a warning's CR overwrites it" with scenarios {
  log = [
    initialize([]),
    no_choice,
    did_open(uri, 1, "ab\rcd"),
    did_change(uri, 2, [part("1:0-1:0", "\n")]),
    worded(publish(uri, 1, ["0:0-1:0", "1:0-1:2"]), ["long line", "typo"]),
  ]

  expect replay("misplaced -", stream(log)) == CommandResult {
    exit_code: 1,
    stdout: lines([
      "session from message 1: columns count UTF-16 units, the default, since the helper chose nothing else",
      "",
      "message 5: file:///a.txt, version 1 (from message 3)",
      "  note: the editor had already sent version 2, in message 4",
      "  warning at 0:0-1:0: long line",
      `    covers "ab\r"`,
      "    | ab",
      "    | ^^",
      `    drawn on version 2 (from message 4): "ab\r\n"`,
      "    overwritten in message 4",
      "",
      "1 misplaced, 1 in place, 0 unjudged",
    ]),
  }
}

test "--saw lists a warning that's in place, if another unit has the word" with scenarios {
  log = [
    initialize(["utf-8"]),
    answer("utf-8"),
    did_open(uri, 1, "teh one\n🍰🍰 teh and jam"),
    typos(1, ["0:0-0:3", "1:9-1:12"]),
    typos(1, ["0:0-0:3", "1:9-1:12"]),
  ]

  expect replay("misplaced - --saw an", stream(log)) == CommandResult {
    stdout: lines([
      "session from message 1: columns count bytes, as the two sides agreed",
      "",
      "message 4: file:///a.txt, version 1 (from message 3)",
      "  warning at 1:9-1:12: typo",
      `    covers "teh"`,
      "    | 🍰🍰 teh and jam",
      "    |      ^^^",
      `    drawn on version 1 (from message 3): "teh"`,
      `    if counted in UTF-16 units: "and"`,
      `    if counted in characters: "d j"`,
      "    belongs at 1:9-1:12",
      "    and 1 more like it, the last in message 5",
      "",
      "0 misplaced, 4 in place, 0 unjudged",
    ]),
  }
}

test "--saw looks only at the screen's own text, and keeps the closing lines" with scenarios {
  log = [
    did_open(uri, 1, "teh"),
    did_change(uri, 2, [part("0:0-0:0", "A\t😀")]),
    typos(1, ["0:0-0:3"]),
    did_close(uri),
    typos(2, ["0:0-0:7"]),
  ]

  heading = "session from message 1: columns count UTF-16 units, as --encoding says"
  closing = "1 misplaced, 0 in place, 1 unjudged"
  unseen = each("teh", "a", "t", "inside")
  expect replay("misplaced - --encoding utf-16 --saw {unseen}", stream(log))
    == CommandResult { exit_code: 1, stdout: lines([heading, "", closing]) }

  expect replay("misplaced - --encoding utf-16 --saw A", stream(log)).stdout.ends_with(lines([
    `    drawn on version 2 (from message 2): position 0:3 is inside the character "😀"`,
    `    if counted in characters: "A\t😀"`,
    "    belongs at 0:4-0:7",
    "",
    closing,
  ]))
}

test "a warning that's only assumed to be on time is pointed out, even with --saw" with scenarios {
  log = [
    initialize(["utf-8"]),
    answer("utf-8"),
    did_open(uri, 1, "é teh cat"),
    did_change(uri, 2, [part("0:0-0:0", "xxxx")]),
    typos(none, ["0:3-0:6"]),
  ]

  expect replay(each("misplaced -", "misplaced - --saw teh"), stream(log)) == CommandResult {
    stdout: lines([
      "session from message 1: columns count bytes, as the two sides agreed",
      "",
      "assumed to be on time, since no version is named: 1",
      "0 misplaced, 1 in place, 0 unjudged",
    ]),
  }
}

test "a warning isn't assumed to be on time if it was asked for, names a version or is unjudged"
    with scenarios {
  start = stream([
    initialize(["utf-8"]),
    answer("utf-8"),
    did_open(uri, 1, "é teh cat"),
    ask("2", uri),
    sketch("<'id':2,'result':<'kind':'full','items':{samples.warnings(["0:3-0:6"])}>>"),
    typos(1, ["0:3-0:6"]),
  ])

  logged = start + "checked\n"
  expect replay("misplaced -", logged + stream([typos(none, ["0:3-0:6", "0:1-0:2", "0:7-0:10"])]))
    == CommandResult {
      exit_code: 1,
      stdout: lines([
        "session from message 1: columns count bytes, as the two sides agreed",
        "",
        "message 8: file:///a.txt, version 1 (from message 3)",
        "  note: no version is named, so the newest at the time is assumed",
        "  warning at 0:1-0:2: typo",
        `    not quoted: position 0:1 is inside the character "é"`,
        "",
        "problem in message 7: bytes {start.size} to {logged.size} can't be read: there's no valid Content-Length header",
        "assumed to be on time, since no version is named: 2",
        "0 misplaced, 4 in place, 1 unjudged",
      ]),
    }
}

test "warnings on different versions of a long line are alike, in clangd's handshake"
    with scenarios {
  log = [
    sketch(
      "<'id':1,'method':'initialize','params':<'capabilities':<'offsetEncoding':['utf-8','utf-16']>>>"
    ),
    sketch("<'id':1,'result':<'capabilities':<>,'offsetEncoding':'utf-8'>>"),
    did_open(uri, 1, "é{"a".repeat(50)} teh {"b".repeat(50)}"),
    did_change(uri, 2, [part("0:0-0:0", "1")]),
    did_change(uri, 3, [part("0:0-0:0", "2")]),
    publish(uri, 2, ["0:54-0:57"]),
    publish(uri, 1, ["0:53-0:56"]),
  ]

  expect replay("misplaced -", stream(log)) == CommandResult {
    exit_code: 1,
    stdout: lines([
      "session from message 1: columns count bytes, as the two sides agreed",
      "",
      "message 6: file:///a.txt, version 2 (from message 4)",
      "  note: the editor had already sent version 3, in message 5",
      "  warning at 0:54-0:57: look",
      `    covers "teh"`,
      "    | …aaaaaaaaaaaaaaaaaaaaaaaaaaaaaaaaaaaaaaa teh bbbbbbbbbbbbbbbbbbbbbbbbbbbbbbbbbbbbbbb…",
      "    |                                          ^^^",
      `    drawn on version 3 (from message 5): " te"`,
      "    belongs at 0:55-0:58",
      "    and 1 more like it, the last in message 7",
      "",
      "2 misplaced, 0 in place, 0 unjudged",
    ]),
  }
}
