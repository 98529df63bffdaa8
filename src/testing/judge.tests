// Works out slowly what each warning of a recorded conversation covers, and where it belongs. It
// shares no code with the program.
import ./listings { Listing }
import ./model { Unit, model_edit, model_quote, spell }
import ./recorder { Recorder, Remark, Snapshot }

// The message that a warning's version came in, and the text that it covers.
pub data Outcome { source: Int? = none, quote: Text? = none }

fn find_source(recorder: Recorder, remark: Remark) -> Snapshot? {
  uses = recorder.snapshots.filter(
    use => use.session == remark.session
      and use.file == remark.file
      and remark.version == use.version
  )

  named = uses.last_where(use => use.message < remark.message) else uses.first()
  newest = recorder.snapshots.first_where(snapshot => snapshot.message == remark.newest?.message)
  if remark.version is none { copy newest } else { copy named }
}

pub fn outcome(recorder: Recorder, remark: Remark) -> Outcome {
  snapshot = find_source(recorder, remark) else return Outcome {}
  Outcome {
    source: snapshot.message,
    quote: model_quote(snapshot.letters, remark.ends, remark.unit),
  }
}

pub type Verdict = misplaced | in_place | unjudged

// `lines` are what `misplaced` adds to the entry, and `readings` are the screen's, in any unit.
pub data Judgment {
  verdict: Verdict = :unjudged,
  lines: List<Text> = [],
  readings: List<Text> = [],
}

fn not_judged(reason: Str) -> Judgment { Judgment { lines: ["    not judged: {reason}"] } }

pub fn judge(recorder: Recorder, remark: Remark, compare: Bool) -> Judgment {
  Remark { ends, editor, .. } = remark
  source = find_source(recorder, remark) else return Judgment {}
  var letters = source.letters else return Judgment {}
  var run = model.model_run(letters, ends, remark.unit) else return Judgment {}
  if source.message > remark.message { return not_judged("it came before its version") }
  screen = remark.screen else return not_judged("the document was closed")
  unknown = not_judged("a later text is unknown")
  if remark.last_cut > screen.message { return unknown }

  var overwritten: Int? = none
  for later in recorder.snapshots {
    if later.file != remark.file or not (source.message < later.message <= screen.message) {
      continue
    }

    for change in later.changes else return unknown {
      after = model_edit(letters, change, editor) else return unknown
      if overwritten is none {
        match model.model_carry(run, letters, change, editor) {
          some(carried) => run = carried
          none => overwritten = later.message
        }
      }

      letters = after
    }
  }

  drawn = model.model_reading(letters, ends, editor)
  var lines: List<Text> = [
    "    drawn on version {screen.version} (from message {screen.message}): {drawn}",
  ]
  for unit in Unit.all {
    other = model.model_reading(letters, ends, unit)
    if compare and other != drawn { lines.push("    if counted in {unit.plural}: {other}") }
  }

  if overwritten is some(message) {
    lines.push("    overwritten in message {message}")
  } else {
    if spell(letters[run.start..run.end]) != outcome(recorder, remark).quote {
      panic("the text was changed")
    }

    start = model.model_position(letters[..run.start], editor)
    lines.push("    belongs at {start}-{model.model_position(letters[..run.end], editor)}")
  }

  is_in_place = overwritten is none and model.model_run(letters, ends, editor) == run
  Judgment {
    verdict: if is_in_place { :in_place } else { :misplaced },
    lines,
    readings: Unit.all.filter_map(unit => model_quote(letters, ends, unit)),
  }
}

// Returns the lines of a session's entries.
pub fn misplaced_entries(
  recorder: Recorder,
  session: Int,
  listing: Listing,
  saw: Text?,
) -> List<Text> {
  chosen = recorder.remarks.filter(remark => {
    judgment = judge(recorder, remark, false)
    remark.session == session and match saw {
      none => judgment.verdict != :in_place
      some(text) => judgment.readings.any(reading => reading.contains(text))
    }
  })

  groups = chosen.group_by(remark => {
    quote = listing.entries[remark.message].quote_line()
    (copy remark.uri, judge(recorder, remark, false).verdict, quote)
  })

  var lines = List<Text>()
  for _, alike in groups {
    lines.extend(
      listing.entries[alike[0].message].lines + judge(recorder, alike[0], saw is not none).lines
    )
    if alike[1..].last() is some(last) {
      lines.push("    and {alike.size - 1} more like it, the last in message {last.message}")
    }
  }

  lines
}
