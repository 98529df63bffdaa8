// Restarts a helper in each way that the stream can show, and checks that no two runs are mixed.
import server/scenarios { CommandResult }
import ./conversation
import ./pairings
import ./testing/model { Unit }
import ./testing/program { replay }
import ./testing/readers { paired_texts, units }
import ./testing/samples {
  answer, ask, did_change, did_open, initialize, lines, offer_all, part, publish, sketch, stream,
  warn, whole,
}

test "a restart whose request can't be read still gets its own encoding" {
  expect units([initialize([]), answer("utf-16"), "?", answer("utf-8")]) == ["utf-16", "utf-8"]
}

test "a restart is noticed even if only the earlier helper's answer is left" {
  restart = [initialize(["utf-8", "utf-32"]), answer("utf-32")]
  expect units([answer("utf-8")] + restart) == ["utf-8", "utf-32"]
  expect units([answer("utf-8"), did_open("a", 1, "")] + restart) == ["utf-8", "utf-32"]
}

test "an answer may come before its request, as it can in a merged log" {
  expect units([answer("utf-8"), initialize(["utf-8"])]) == ["utf-8"]
}

test "an early answer stays with its request only if a document comes before the next answer" {
  start = [answer("utf-8"), initialize(["utf-8", "utf-32"])]
  opened = did_open("a", 1, "")
  expect units(start + [opened, answer("utf-32")]) == ["utf-8"]
  expect conversation.read(stream(start + [answer("utf-32"), opened])).sessions
      .map(session => (session.agreement().editor, session.documents.size))
    == [(:utf8, 0), (:utf32, 1)]
}

test "a run whose early answer was ignored doesn't take the next run's" {
  request = initialize(["utf-8", "utf-32"])
  opened = did_open("a", 1, "")
  restarted: List<Text> = [request, answer("utf-8"), opened, answer("utf-8"), request]
  expect units(restarted + [opened, answer("utf-32"), request]) == ["utf-8", "utf-16", "utf-16"]

  // With no document before it, the next answer is the request's own.
  expect units(restarted + [answer("utf-32"), opened]) == ["utf-8", "utf-32"]
}

test "a second answer is ignored if no request for it can have been lost" {
  first = [initialize(["utf-8", "utf-32"]), answer("utf-32")]
  expect units(first + [answer("utf-8")]) == ["utf-32"]
  expect units(first + ["?"] + first + [answer("utf-8")]) == ["utf-32", "utf-32"]
}

test "stray output can't be a lost request, so it allows no restart" {
  log = stream([initialize(["utf-8", "utf-32"]), answer("utf-32")])
    + "[info] ready\n"
    + stream([answer("utf-8")])
  expect conversation.read(log).sessions.map(session => session.agreement().editor) == [:utf32]
}

test "a restart whose request can't be read doesn't change the unit of a log that began midway" {
  log = [did_open("a", 1, "é"), publish("a", 1, ["0:0-0:1"]), "?", answer("utf-8")]
  expect units(log) == ["utf-16", "utf-8"]
}

test "a restarted helper knows nothing of the earlier session's documents" {
  expect paired_texts([did_open("a", 1, "one"), initialize([]), answer("utf-16"), warn("a", 1)])
    == ["4: the editor never opened this document"]
}

test "an earlier helper's warning isn't quoted from the next session's document" {
  expect paired_texts([warn("a", 1), initialize([]), answer("utf-16"), did_open("a", 1, "new")])
    == ["1: the editor never opened this document"]
}

test "an answer takes only the warnings before the first document for an earlier helper's" {
  log = [warn("a", 1), initialize([]), did_open("a", 1, "new"), warn("a", 1), answer("utf-16")]
  expect paired_texts(log) == ["1: the editor never opened this document", "4: new"]
}

test "all of the helper's messages may come before the editor's" {
  expect paired_texts([answer("utf-16"), warn("a", 1), initialize([]), did_open("a", 1, "one")])
    == ["2: one; this message comes before the version that it names"]
}

test "a helper's last warning may come after the editor has asked the next one to start" {
  start = [initialize([]), answer("utf-16"), did_open("a", 1, "old")]
  restart = [initialize([]), warn("a", 1), answer("utf-16"), did_open("a", 1, "new")]
  expect paired_texts(start[..] + restart) == ["5: old"]
}

test "a warning before a restart's answer is the new session's, once that has a document" {
  start = [initialize([]), answer("utf-16"), did_open("a", 1, "old")]
  restart = [initialize([]), did_open("a", 1, "new"), warn("a", 1), answer("utf-16")]
  expect paired_texts(start[..] + restart) == ["6: new"]
}

test "a warning after a restart's early answer is the new helper's, unless another answer is" {
  start: List<Text> = [initialize([]), answer("utf-16"), did_open("a", 1, "old")]
  restart = start + [answer("utf-16"), initialize([]), warn("a", 1)]
  expect paired_texts(restart + [did_open("a", 1, "new")])
    == ["6: new; this message comes before the version that it names"]

  expect paired_texts(restart + [answer("utf-16"), did_open("a", 1, "new")]) == ["6: old"]
}

test "a new helper's early warning with no version isn't given to the one before it" {
  log = [did_open("a", 1, "old"), initialize([]), warn("a", none), answer("utf-16")]
  expect paired_texts(log) == ["3: the editor never opened this document"]
}

test "a restart in a merged log leaves the run before it alone" with scenarios {
  request = initialize(["utf-8", "utf-16", "utf-32"])
  first = [
    answer("utf-8"),
    request,
    did_open("file:///a.txt", 1, "é teh cat"),
    did_change("file:///a.txt", 2, [part("0:3-0:6", "the")]),
    publish("file:///a.txt", 2, ["0:7-0:10"]),
  ]

  input = stream(first[..] + [answer("utf-16"), request])
  expect replay("warnings -", input) == CommandResult {
    stdout: lines([
      "session from message 1: columns count bytes, as the two sides agreed",
      "",
      "message 5: file:///a.txt, version 2 (from message 4)",
      "  warning at 0:7-0:10: look",
      `    covers "cat"`,
      "    | é the cat",
      "    |       ^^^",
      "session from message 7: columns count UTF-16 units, assumed, since the helper's answer to initialize is missing",
      "",
      "quoted 1 of 1 warning",
    ]),
  }

  expect replay("show - a.txt", input) == CommandResult { stdout: "é the cat" }

  cut = stream(first) + stream([request])[..40] + stream([answer("utf-16")])
  expect replay("show - a.txt", cut).stdout == "é the cat"
}

test "the old helper's last warning stays its own, if the restart's answer is cut off"
    with scenarios {
  start = stream([
    initialize(["utf-8"]),
    answer("utf-8"),
    did_open("file:///a.txt", 1, "é teh cat"),
    initialize(["utf-8"]),
    publish("file:///a.txt", 1, ["0:3-0:6"]),
  ])

  answered = stream([answer("utf-8")])
  cut = start + answered[..answered.size - 10]
  input = cut + stream([did_open("file:///a.txt", 1, "something else")])
  listed = lines([
    "session from message 1: columns count bytes, as the two sides agreed",
    "",
    "message 5: file:///a.txt, version 1 (from message 3)",
    "  warning at 0:3-0:6: look",
    `    covers "teh"`,
    "    | é teh cat",
    "    |   ^^^",
    "session from message 4: columns count UTF-16 units, assumed, since the helper's answer to initialize is missing",
    "",
  ])

  expect replay("warnings -", input) == CommandResult {
    exit_code: 1,
    stdout: listed + lines([
      "problem in message 6: bytes {start.size} to {cut.size} can't be read: another header starts before the length that this one gives",
      "quoted 1 of 1 warning",
    ]),
  }

  expect replay("warnings -", start) == CommandResult { stdout: listed + "quoted 1 of 1 warning\n" }
}

test "each restart in a merged log assumes UTF-16" with scenarios {
  log = [
    answer("utf-8"),
    offer_all,
    did_open("file:///a.txt", 1, "é teh cat"),
    did_change("file:///a.txt", 2, [part("0:3-0:6", "the")]),
    answer("utf-8"),
    offer_all,
    did_open("file:///a.txt", 1, "é teh cat"),
    answer("utf-32"),
    offer_all,
    did_open("file:///a.txt", 1, "something else"),
  ]

  expect replay("summary -", stream(log)) == CommandResult {
    stdout: lines([
      "10 messages",
      "session from message 1: columns count bytes, as the two sides agreed",
      "  file:///a.txt",
      "    from message 3: versions 1 to 2",
      "session from message 6: columns count UTF-16 units, assumed, since the helper's answer to initialize is missing",
      "  file:///a.txt",
      "    from message 7: version 1",
      "session from message 9: columns count UTF-16 units, assumed, since the helper's answer to initialize is missing",
      "  file:///a.txt",
      "    from message 10: version 1",
    ]),
  }
}

test "a request's own answer shows that what came before it was an earlier helper's"
    with scenarios {
  log = [
    answer("utf-8"),
    publish("file:///a.txt", 1, ["0:0-0:1"]),
    offer_all,
    answer("utf-32"),
    did_open("file:///a.txt", 1, "é teh cat"),
    answer("utf-16"),
    offer_all,
    publish("file:///a.txt", 1, ["0:6-0:9"]),
    answer("utf-8"),
    did_open("file:///a.txt", 1, "something else"),
  ]

  expect replay("warnings -", stream(log)) == CommandResult {
    exit_code: 1,
    stdout: lines([
      "session from message 1: columns count bytes, as the two sides agreed",
      "",
      "message 2: file:///a.txt",
      "  warning at 0:0-0:1: look",
      "    not quoted: the editor never opened this document",
      "session from message 3: columns count characters, as the two sides agreed",
      "",
      "message 8: file:///a.txt, version 1 (from message 5)",
      "  warning at 0:6-0:9: look",
      `    covers "cat"`,
      "    | é teh cat",
      "    |       ^^^",
      "session from message 7: columns count bytes, as the two sides agreed",
      "",
      "quoted 1 of 2 warnings",
    ]),
  }
}

// `overlaps` is true if the previous helper warns once more, right after the request. If the answer
// is late, this run's document and a warning on it come first. An early one precedes its request.
type Start =
  | whole(overlaps: Bool)
  | request_lost(overlaps: Bool)
  | answer_lost(overlaps: Bool)
  | answer_late(overlaps: Bool)
  | answer_early

test "each warning has its own run's text, and its own run's unit or else the default" (
  runs: List<(Start, Unit)>,
) {
  warning = publish("a", 1, ["0:0-0:1"])
  var bodies = List<Text>(), expected = Map<Int, Text>(), previous: Text? = none
  var follows_damage = false
  for index, (start, unit) in runs {
    if start is :answer_early { bodies.push(answer(unit.label)) }
    bodies.push(if start is :request_lost(_) { "?" } else { initialize([unit.label]) })
    if start is :whole(true) | :request_lost(true) | :answer_lost(true) | :answer_late(true)
        and previous is some(reading) {
      bodies.push(warning)
      expected[bodies.size] = reading
    }

    if start is not :answer_late(_) | :answer_early {
      bodies.push(if start is :answer_lost(_) { "?" } else { answer(unit.label) })
    }

    bodies.extend([did_open("a", 1, "run {index}"), warning])

    // An early answer is a second one to the run before, and is ignored unless that has damage.
    is_ignored = start is :answer_early and index > 0 and not follows_damage
    follows_damage = start is :answer_lost(_) or (start is :request_lost(_) and index == 0)
    own =
      "run {index} in {if start is :answer_lost(_) or is_ignored { "utf-16" } else { unit.label }}"
    expected[bodies.size] = own
    previous = own
    if start is :answer_late(_) { bodies.push(answer(unit.label)) }
  }

  expect read_warnings(bodies) == expected
}

type Route = published | workspace | asked

// Returns a warning on version 1 of "a". One that was asked for answers the id 2.
fn Route.body(self) -> Text {
  report = "<'kind':'full','uri':'a','version':1,'items':{samples.warnings(["0:0-0:1"])}>"
  match self {
    :published => publish("a", 1, ["0:0-0:1"])
    :workspace => sketch("<'id':3,'result':<'items':[{report}]>>")
    :asked => sketch("<'id':2,'result':{report}>")
  }
}

type Next = request | reply(Unit) | opening | warning | unreadable

test "a warning that comes right after a restart's request is the old helper's, whatever follows" (
  route: Route,
  following: List<Next>,
) {
  var bodies: List<Text> = [
    initialize(["utf-8"]),
    answer("utf-8"),
    did_open("a", 1, "old"),
    ask("2", "a"),
    initialize([]),
    route.body(),
  ]

  last_words = bodies.size
  for next in following {
    bodies.push(match next {
      :request => initialize([])
      :reply(unit) => answer(unit.label)
      :opening => did_open("a", 1, "new")
      :warning => route.body()
      :unreadable => "?"
    })
  }

  for size in last_words..=bodies.size {
    expect read_warnings(bodies[..size]).get(last_words) == "old in utf-8"
  }
}

// Returns the text and the unit that each message's warning is quoted in.
fn read_warnings(bodies: [Text]) -> Map<Int, Text> {
  var readings = Map<Int, Text>()
  for session in conversation.read(stream(bodies)).sessions {
    _ = pairings.visit_all(session, pairing => if pairing.source is :text(buffer) {
      readings[pairing.report.message] = "{buffer.text} in {session.agreement().helper.label}"
    })
  }

  readings
}
