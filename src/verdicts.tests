import ./conversation
import ./testing/samples {
  answer, ask, did_change, did_close, did_open, initialize, part, publish, sketch, stream, whole,
}

// Returns the verdict on each warning, or the reason that it has none, in the stream's order.
fn outcomes(bodies: [Text]) -> List<Text> {
  var all = List<((Size, Size), Text)>()
  for session in conversation.read(stream(bodies)).sessions {
    _ = judge(
      session,
      (pairing, warning_index, _) => (pairing.report.message, warning_index),
      (order, outcome) => {
        all.push(
          (
            order,
            match outcome {
              :unjudged(doubt) => doubt.name
              :judged(screen) => "{outcome.verdict().name} on {screen.buffer.text}"
            },
          )
        )
      },
    )
  }

  all.sorted().map(entry => entry.1)
}

fn warn(version: Int?) -> Text { publish("a", version, ["0:0-0:3"]) }

test "each warning is judged on the newest text when it arrived, even if the words are equal" {
  log = [
    did_open("a", 1, "teh"),
    did_change("a", 2, [part("0:3-0:3", "!")]),
    warn(1),
    did_change("a", 3, [part("0:0-0:0", "teh ")]),
    did_open("b", 1, "other"),
    warn(3),
    warn(1),
    did_change("a", 4, [whole("")]),
  ]

  expect outcomes(log) == ["in_place on teh!", "in_place on teh teh!", "misplaced on teh teh!"]
}

test "an answer is carried from the time of its request" {
  report = sketch("<'id':7,'result':<'kind':'full','items':{samples.warnings(["0:0-0:3"])}>>")
  log = [did_open("a", 1, "teh"), ask("7", "a"), did_change("a", 2, [whole("a teh")]), report]
  expect outcomes(log) == ["misplaced on a teh"]
}

test "a reopening is an edit of everything, but a restart leaves the documents behind" {
  opened = [did_open("a", 1, "teh"), did_close("a")]
  expect outcomes(opened + [did_open("a", 5, "teh cat"), warn(1)]) == ["in_place on teh cat"]
  expect outcomes(opened + [did_open("a", 5, "a teh"), warn(1)]) == ["misplaced on a teh"]
  expect outcomes(opened + [initialize([]), did_open("a", 5, "teh"), warn(1)]) == ["unquoted"]
}

test "a warning is quoted in the helper's unit, and drawn in the editor's" {
  log = [
    initialize([]),
    answer("utf-8"),
    did_open("a", 1, "é teh"),
    publish("a", 1, ["0:3-0:6", "0:0-0:99", "0:0-0:1"]),
  ]

  expect outcomes(log) == ["misplaced on é teh", "in_place on é teh", "unquoted"]
}

test "the first reason that fits is given" {
  (opened, closed, lost) = (did_open("a", 1, "teh"), did_close("a"), did_change("a", 2, ["0"]))
  expect outcomes([warn(1), opened]) == ["early"]
  expect outcomes([warn(2), opened, lost]) == ["unquoted"]
  expect outcomes([opened, lost, closed, "?", warn(3), did_open("a", 3, "teh")]) == ["early"]
  expect outcomes([opened, lost, closed, "?", warn(1)]) == ["closed"]
  expect outcomes([opened, lost, warn(1)]) == ["unknown"]
  expect outcomes([opened, "?", warn(1)]) == ["unknown"]
}

test "damage before the screen's version casts no doubt, if the next edit is trusted" {
  damaged = [did_open("a", 1, "teh"), "?"]
  trusted = each(did_change("a", 2, [part("0:3-0:3", "!")]), did_change("a", 3, [whole("teh!")]))
  expect outcomes(damaged + [trusted, warn(1)]) == ["in_place on teh!"]
  expect outcomes(damaged + [did_change("a", 3, [part("0:3-0:3", "!")]), warn(1)]) == ["unknown"]
}
