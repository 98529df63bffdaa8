// Tries the whole replay against the slow models in src/testing.
import random
import ./conversation
import ./misplaced
import ./show
import ./summary
import ./testing/judge { Outcome, Verdict, judge, misplaced_entries, outcome }
import ./testing/listings { list_warnings }
import ./testing/model { Edit, Ends, Letter, Unit, model_edit, model_quote, spell }
import ./testing/readers { known_text }
import ./testing/recorder { Snapshot, record, record_typing }
import ./testing/samples { answer, did_change, did_open, initialize, publish, stream, warn }

type Step = edits(List<Edit>) | warn(version: u8, Ends)

test "every version and every quote matches the model" (
  unit: Unit,
  first: List<Letter>,
  steps: List<Step>,
) {
  var bodies: List<Text> = [
    initialize([unit.label]),
    answer(unit.label),
    did_open("a", 0, spell(first)),
  ]
  var versions: List<List<Letter>?> = [first], quotes = Map<Int, Text?>()
  for step in steps {
    match step {
      :edits(changes) => {
        var letters = versions[versions.size - 1]
        for change in changes { letters = model_edit(letters, change, unit) }
        bodies.push(did_change("a", versions.size, changes.map(change => change.json())))
        versions.push(letters)
      }
      :warn(choice, ends) => {
        version = Int(choice) % versions.size
        bodies.push(publish("a", version, [ends.range()]))
        quotes[bodies.size] = model_quote(versions[version], ends, unit)
      }
    }
  }

  replayed = conversation.read(stream(bodies))
  expect list_warnings(replayed).quotes() == quotes
  for version, letters in versions {
    draft = show.rebuild(replayed, show.Query { name: "a", version }).draft
    expect known_text(draft) == letters.map(known => spell(known))
  }
}

// Returns the messages in which `summary` reports a warning that can't be quoted.
fn read_unquotable(lines: [Text]) -> List<Int> {
  lines.filter_map(line => {
    (number, rest) = (try line.strip_prefix("problem in message ")).cut_text(": a warning on ")
    if rest is none { none } else { number.to_int() }
  })
}

test "every warning, version and verdict matches the model" (seed: u64) {
  var rng = random.new(seed)
  recorder = record(edit rng)
  replayed = conversation.read(recorder.stream)
  expect replayed.message_count == recorder.message

  expected = Map.of(recorder.remarks, remark => (remark.message, outcome(recorder, remark)))
  is_sound = not recorder.has_problem and expected.all((_, outcome) => outcome.quote is not none)
  listing = list_warnings(replayed)
  expect listing.is_sound == is_sound
  expect expected == Map.of_pairs(listing.entries.map((message, entry) => {
    (message, Outcome { source: entry.source(), quote: entry.quote() })
  }))

  var summarized = List<Text>()
  expect summary.print(replayed, line => summarized.push(line)) == is_sound
  expect read_unquotable(summarized) == recorder.remarks
    .map(remark => remark.message)
    .filter(number => expected[number].quote is none)

  for listed in [listing.lines, summarized] {
    expect listed.filter(line => line.ends_with("this save"))
      == recorder.save_notes.sorted().map(note => note.1)
  }

  for snapshot in recorder.snapshots {
    Snapshot { file, version, message, .. } = snapshot
    draft = show.rebuild(replayed, show.Query { name: file.uri, version, at: message }).draft
    expect known_text(draft) == snapshot.letters.map(known => spell(known))
  }
}

test "all that misplaced prints matches the model" (seed: u64, is_typing: Bool, seen: Letter?) {
  var rng = random.new(seed), lines = List<Text>()
  recorder = if is_typing { record_typing(edit rng) } else { record(edit rng) }
  replayed = conversation.read(recorder.stream)
  listing = list_warnings(replayed)

  verdicts = recorder.remarks.map(remark => judge(recorder, remark, false).verdict)
  counts = Verdict.all.map(verdict => {
    "{verdicts.count(given => given == verdict)} {verdict.name.replace("_", " ")}"
  })

  // What `warnings` assumes about a warning's time is never lost with an entry that isn't listed.
  assumed = recorder.remarks.count(remark => {
    judge(recorder, remark, false).verdict == :in_place
      and listing.entries[remark.message].lines.any(
        line => line.ends_with("at the time is assumed")
      )
  })

  var closing = List<Text>()
  if assumed > 0 {
    closing.push("assumed to be on time, since no version is named: {assumed}")
  }

  closing.push(counts.join(", "))

  is_sound = not recorder.has_problem and verdicts.all(verdict => verdict == :in_place)
  for saw in [none, seen.map(letter => "{letter.text}")] {
    var expected = List<Text>()
    for index, heading in listing.headings {
      expected.push(heading)
      expected.append(misplaced_entries(recorder, index + 1, listing, saw))
    }

    lines.clear()
    expect misplaced.print(replayed, saw, line => lines.push(line)) == is_sound
    expect lines == expected + [""] + listing.findings + closing
  }
}
