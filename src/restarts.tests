// Restarts a helper in each way that the stream can show, and checks that no two runs are mixed.
import ./conversation
import ./testing/model { Unit }
import ./review
import ./testing/samples { answer, ask, did_open, initialize, publish, sketch, stream }

// `overlaps` is true if the previous helper warns once more, right after the request. If the answer
// is late, this run's document and a warning on it come first. An early one precedes its request.
type Start =
  | whole(overlaps: Bool)
  | request_lost(overlaps: Bool)
  | answer_lost(overlaps: Bool)
  | answer_late(overlaps: Bool)
  | answer_early

test "each warning has its own run's text, and its own run's unit or else the default" (
  runs: List<(Start, Unit)>,
) {
  warning = publish("a", 1, ["0:0-0:1"])
  var bodies = List<Text>(), expected = Map<Int, Text>(), previous: Text? = none
  var follows_damage = false
  for index, (start, unit) in runs {
    if start is :answer_early { bodies.push(answer(unit.label)) }
    bodies.push(if start is :request_lost(_) { "?" } else { initialize([unit.label]) })
    if start is :whole(true) | :request_lost(true) | :answer_lost(true) | :answer_late(true)
        and previous is some(reading) {
      bodies.push(warning)
      expected[bodies.size] = reading
    }

    if start is not :answer_late(_) | :answer_early {
      bodies.push(if start is :answer_lost(_) { "?" } else { answer(unit.label) })
    }

    bodies.extend([did_open("a", 1, "run {index}"), warning])

    // An early answer is a second one to the run before, and is ignored unless that has damage.
    is_ignored = start is :answer_early and index > 0 and not follows_damage
    follows_damage = start is :answer_lost(_) or (start is :request_lost(_) and index == 0)
    own =
      "run {index} in {if start is :answer_lost(_) or is_ignored { "utf-16" } else { unit.label }}"
    expected[bodies.size] = own
    previous = own
    if start is :answer_late(_) { bodies.push(answer(unit.label)) }
  }

  expect read_warnings(bodies) == expected
}

type Route = published | workspace | asked

// Returns a warning on version 1 of "a". One that was asked for answers the id 2.
fn Route.body(self) -> Text {
  report = "<'kind':'full','uri':'a','version':1,'items':{samples.warnings(["0:0-0:1"])}>"
  match self {
    :published => publish("a", 1, ["0:0-0:1"])
    :workspace => sketch("<'id':3,'result':<'items':[{report}]>>")
    :asked => sketch("<'id':2,'result':{report}>")
  }
}

type Next = request | reply(Unit) | opening | warning | unreadable

test "a warning that comes right after a restart's request is the old helper's, whatever follows" (
  route: Route,
  following: List<Next>,
) {
  var bodies: List<Text> = [
    initialize(["utf-8"]),
    answer("utf-8"),
    did_open("a", 1, "old"),
    ask("2", "a"),
    initialize([]),
    route.body(),
  ]

  last_words = bodies.size
  for next in following {
    bodies.push(match next {
      :request => initialize([])
      :reply(unit) => answer(unit.label)
      :opening => did_open("a", 1, "new")
      :warning => route.body()
      :unreadable => "?"
    })
  }

  for size in last_words..=bodies.size {
    expect read_warnings(bodies[..size]).get(last_words) == "old in utf-8"
  }
}

// Returns the text and the unit that each message's warning is quoted in.
fn read_warnings(bodies: [Text]) -> Map<Int, Text> {
  var readings = Map<Int, Text>()
  for session in conversation.read(stream(bodies)).sessions {
    _ = review.review(session, placed => if placed.source is :text(buffer) {
      readings[placed.report.message] = "{buffer.text} in {session.agreement().helper.label}"
    })
  }

  readings
}
