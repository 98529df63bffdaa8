// Restarts a helper in each way that the stream can show, and checks that no two runs are mixed.
import ./conversation
import ./model { Unit }
import ./review
import ./samples { answer, did_open, initialize, publish, stream }

// `overlaps` is true if the previous helper warns once more before this one answers. If the answer
// is late, this run's document and a warning on it come first. An early one precedes its request.
type Start =
  | whole(overlaps: Bool)
  | request_lost(overlaps: Bool)
  | answer_lost
  | answer_late
  | answer_early

test "each warning has its own run's text, and its own run's unit or else the default" (
  runs: List<(Start, Unit)>,
) {
  warning = publish("a", 1, ["0:0-0:1"])
  var bodies = List<Text>(), expected = Map<Int, Text>(), previous: Text? = none
  var follows_damage = false
  for index, (start, unit) in runs {
    if start is :answer_early { bodies.push(answer(unit.label)) }
    bodies.push(if start is :request_lost(_) { "?" } else { initialize([unit.label]) })
    if start is :whole(true) | :request_lost(true) and previous is some(reading) {
      bodies.push(warning)
      expected[bodies.size] = reading
    }

    if start is not :answer_late | :answer_early {
      bodies.push(if start is :answer_lost { "?" } else { answer(unit.label) })
    }

    bodies.extend([did_open("a", 1, "run {index}"), warning])

    // An early answer is a second one to the run before, and is ignored unless that has damage.
    is_ignored = start is :answer_early and index > 0 and not follows_damage
    follows_damage = start is :answer_lost or (start is :request_lost(_) and index == 0)
    own = "run {index} in {if start is :answer_lost or is_ignored { "utf-16" } else { unit.label }}"
    expected[bodies.size] = own
    previous = own
    if start is :answer_late { bodies.push(answer(unit.label)) }
  }

  var readings = Map<Int, Text>()
  for session in conversation.read(stream(bodies)).sessions {
    _ = review.review(session, placed => if placed.source is :text(buffer) {
      readings[placed.report.message] = "{buffer.text} in {session.agreement().helper.label}"
    })
  }

  expect readings == expected
}
