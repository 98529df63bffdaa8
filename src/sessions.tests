// Tries whole conversations against a model that's written from NOTES.md. They have restarts, two
// documents, versions that repeat or leap, sides that disagree, messages that are cut off, saves,
// and answers of each kind.
import random { Rng }
import ./conversation
import ./misplaced
import ./show
import ./summary
import ./testing/listings { Listing, list_warnings }
import ./testing/model { Edit, Ends, Letter, Unit, model_edit, model_quote, spell }
import ./testing/readers { known_text }
import ./testing/samples {
  answer, ask, did_change, did_close, did_open, did_save, initialize, no_choice, publish, sketch,
}

// The editor and the helper spell the second URI differently.
table File | uri: Str         | helper_uri: Str {
  first    | "file:///a"      | "file:///a"
  second   | "file:///c%3A/b" | "file:///C:/b"
}

data Snapshot {
  message: Int,
  session: Int,
  file: File,
  version: Int,
  letters: List<Letter>?,
  changes: List<Edit>?,  // what made it from the one before, unless some may be missing
}

data Remark {
  message: Int,
  session: Int,
  unit: Unit,
  editor: Unit,
  file: File,
  uri: Text,
  version: Int?,
  ends: Ends,
  newest: Snapshot?,  // what the editor had open when this was sent or asked for
  screen: Snapshot?,  // what it had open when this arrived
  last_cut: Int,
}

data Save { message: Int, letters: List<Letter> }

data Request { id: Int, token: Int, file: File, newest: Snapshot? }

// Writes a stream, and keeps what the replay should make of it.
data Recorder {
  stream: List<u8> = [],
  message: Int = 0,
  session: Int = 0,
  editor: Unit = :utf16,
  helper: Unit = :utf16,
  open: Map<File, Snapshot> = Map(),
  request: Request? = none,
  last_cut: Int = 0,
  has_problem: Bool = false,
  snapshots: List<Snapshot> = [],
  remarks: List<Remark> = [],
  saves_after_cut: Map<Int, Save> = Map(),  // the first for each snapshot, by its message
  save_notes: List<(Int, Text)> = [],
}

fn Recorder.write(edit self, body: Str, missing_bytes: Int = 0) {
  whole = samples.stream([body])
  @stream.extend(whole.bytes[..whole.size - missing_bytes])
  @message += 1
}

// Sends a message, and returns whether it arrived whole.
fn Recorder.send(edit self, edit rng: Rng, body: Str) -> Bool {
  is_cut = rng.below(20) == 0
  @write(body, if is_cut { 1 + rng.below(body.size) } else { 0 })
  if is_cut {
    @last_cut = @message
    @has_problem = true
  }

  not is_cut
}

fn Recorder.restart(edit self, edit rng: Rng) {
  offered = Unit.all.filter(_ => rng.below(4) > 0)
  choice = Unit.all.get(rng.below(4))
  @write(initialize(offered.map(unit => "{unit.label}")))
  @write(match choice {
    some(unit) => answer(unit.label)
    none => no_choice
  })

  @session += 1
  @helper = choice else :utf16
  @editor = if offered.has(@helper) { @helper } else { :utf16 }
  if @editor != @helper { @has_problem = true }
  @open.clear()
  @request = none
}

fn Recorder.keep(
  edit self,
  file: File,
  version: Int,
  take letters: List<Letter>?,
  take changes: List<Edit>?,
) {
  snapshot = Snapshot { message: @message, session: @session, file, version, letters, changes }
  @snapshots.push(snapshot)
  @open[file] = snapshot
}

fn Recorder.open_file(edit self, edit rng: Rng, file: File) {
  version = rng.below(2)
  letters = draw_letters(edit rng, 12)
  if @send(edit rng, did_open(file.uri, version, spell(letters))) {
    @keep(file, version, letters, some([:all(letters)]))
  }
}

fn Recorder.edit_file(edit self, edit rng: Rng, file: File) {
  version = (@open.get(file)?.version else 0) + [1, 1, 1, 1, 2, 3, 0, -1][rng.below(8)]
  changes = List.filled_by(rng.below(4), _ => draw_edit(edit rng))
  @send_edits(edit rng, file, version, changes)
}

fn Recorder.send_edits(edit self, edit rng: Rng, file: File, version: Int, changes: List<Edit>) {
  body = did_change(file.uri, version, changes.map(change => change.json()))
  if not @send(edit rng, body) { return }

  if @open.get(file) is some(saved) and version == saved.version + 1 {
    if @saves_after_cut.swap_remove(saved.message) is some(save) { @supply(file, save) }
  }

  previous = copy @open.get(file)
  var letters: List<Letter>? = none
  if previous is some(last) and (@last_cut < last.message or version == last.version + 1) {
    letters = last.letters
  } else {
    @has_problem = true
  }

  is_complete = letters is not none or (previous is not none and changes.first() is some(:all(_)))
  for change in changes {
    was_known = letters is not none
    letters = model_edit(letters, change, @editor)
    if was_known and letters is none { @has_problem = true }
  }

  @keep(file, version, letters, if is_complete { changes } else { none })
}

// The letters are drawn afresh, so they nearly always differ from a text that's known.
fn Recorder.save_file(edit self, edit rng: Rng, file: File) {
  letters = draw_letters(edit rng, 12)
  if not @send(edit rng, did_save(file.uri, spell(letters))) { return }
  Snapshot { message, letters: none, .. } = copy @open.get(file) else return
  save = Save { message: @message, letters }
  if @last_cut < message {
    @supply(file, save)
  } else if not @saves_after_cut.has(message) {
    @saves_after_cut[message] = save
  }
}

fn Recorder.supply(edit self, file: File, save: Save) {
  edit newest = @open[file]
  newest.letters = save.letters
  for edit snapshot in @snapshots {
    if snapshot.message == newest.message { snapshot.letters = save.letters }
  }

  detail = "the text of version {newest.version} is taken from this save"
  @save_notes.push((save.message, "note in message {save.message}: {detail}"))
}

fn Recorder.remark(
  edit self,
  file: File,
  uri: Str,
  version: Int?,
  ends: Ends,
  take newest: Snapshot?,
) {
  @remarks.push(Remark {
    message: @message,
    session: @session,
    unit: @helper,
    editor: @editor,
    file,
    uri,
    version,
    ends,
    newest,
    screen: copy @open.get(file),
    last_cut: @last_cut,
  })
}

fn Recorder.warn(edit self, edit rng: Rng, file: File) {
  ends = draw_ends(edit rng)
  newest = copy @open.get(file)
  version: Int? = if rng.below(3) > 0 { (newest?.version else 0) + 1 - rng.below(4) } else { none }
  if @send(edit rng, publish(file.helper_uri, version, [ends.range()])) {
    @remark(file, file.helper_uri, version, ends, newest)
  }
}

// Asks for a document's warnings, or answers the request that's waiting.
fn Recorder.ask_or_answer(edit self, edit rng: Rng, file: File) {
  if @request.take() is some(request) {
    ends = draw_ends(edit rng)
    report = "<'kind':'full','items':{samples.warnings([ends.range()])}>"
    if @send(edit rng, draw_answer(edit rng, request.id, request.token, report)) {
      @remark(request.file, request.file.uri, none, ends, request.newest)
    }
  } else {
    (id, token) = draw_names(edit rng)
    if @send(edit rng, ask("{id}", file.uri, "{token}")) {
      @request = Request { id, token, file, newest: copy @open.get(file) }
    }
  }
}

// Asks for the workspace's warnings and gets them, unless another request is waiting.
fn Recorder.ask_workspace(edit self, edit rng: Rng, file: File) {
  if @request is not none { return }
  (id, token) = draw_names(edit rng)
  params = "<'partialResultToken':{token}>"
  _ = @send(edit rng, sketch("<'id':{id},'method':'workspace/diagnostic','params':{params}>"))

  ends = draw_ends(edit rng)
  warned = samples.warnings([ends.range()])
  report = "<'items':[<'kind':'full','uri':'{file.helper_uri}','version':null,'items':{warned}>]>"
  if @send(edit rng, draw_answer(edit rng, id, token, report)) {
    @remark(file, file.helper_uri, none, ends, copy @open.get(file))
  }
}

// Returns a request's id and its token. There are few, so they're used again and for each other.
fn draw_names(edit rng: Rng) -> (Int, Int) { (rng.below(2), rng.below(2)) }

// Sends a report as the whole answer to a request, or as a part of it.
fn draw_answer(edit rng: Rng, id: Int, token: Int, report: Str) -> Text {
  if rng.below(2) == 0 { return sketch("<'id':{id},'result':{report}>") }
  sketch("<'method':'$/progress','params':<'token':{token},'value':{report}>>")
}

fn draw_letters(edit rng: Rng, max_count: Int) -> List<Letter> {
  List.filled_by(rng.below(max_count + 1), _ => Letter.all.get(rng.below(10)) else :plain)
}

fn draw_ends(edit rng: Rng) -> Ends {
  a = (rng.below(3), rng.below(7))
  b = (rng.below(3), rng.below(7))
  Ends { a, b, order: if rng.below(16) == 0 { 3 } else { 0 } }
}

fn draw_edit(edit rng: Rng) -> Edit {
  letters = draw_letters(edit rng, 8)
  if rng.below(5) == 0 { :all(letters) } else { :between(draw_ends(edit rng), letters) }
}

fn record(edit rng: Rng) -> Recorder {
  var recorder = Recorder {}
  for _ in 0..=rng.below(3) {
    recorder.restart(edit rng)
    recorder.open_file(edit rng, :first)
    for _ in 0..rng.below(16) {
      file = File.all[rng.below(2)]
      match rng.below(16) {
        0..=1 => recorder.open_file(edit rng, file)
        2 => if recorder.send(edit rng, did_close(file.uri)) { _ = recorder.open.swap_remove(file) }
        3..=6 => recorder.edit_file(edit rng, file)
        7..=10 => recorder.warn(edit rng, file)
        11..=12 => recorder.ask_workspace(edit rng, file)
        else => recorder.ask_or_answer(edit rng, file)
      }

      if rng.below(4) == 0 { recorder.save_file(edit rng, File.all[rng.below(2)]) }
    }
  }

  recorder
}

// The message that a warning's version came in, and the text that it covers.
data Outcome { source: Int? = none, quote: Text? = none }

fn Recorder.source(self, remark: Remark) -> Snapshot? {
  uses = @snapshots.filter(
    use => use.session == remark.session
      and use.file == remark.file
      and remark.version == use.version
  )

  named = uses.last_where(use => use.message < remark.message) else uses.first()
  newest = @snapshots.first_where(snapshot => snapshot.message == remark.newest?.message)
  if remark.version is none { copy newest } else { copy named }
}

fn Recorder.outcome(self, remark: Remark) -> Outcome {
  snapshot = @source(remark) else return Outcome {}
  Outcome {
    source: snapshot.message,
    quote: model_quote(snapshot.letters, remark.ends, remark.unit),
  }
}

// Returns the messages in which `summary` reports a warning that can't be quoted.
fn read_unquotable(lines: [Text]) -> List<Int> {
  lines.filter_map(line => {
    (number, rest) = (try line.strip_prefix("problem in message ")).cut_text(": a warning on ")
    if rest is none { none } else { number.to_int() }
  })
}

test "every warning, version and verdict matches the model" (seed: u64) {
  var rng = random.new(seed)
  recorder = record(edit rng)
  replayed = conversation.read(recorder.stream)
  expect replayed.message_count == recorder.message

  expected = Map.of(recorder.remarks, remark => (remark.message, recorder.outcome(remark)))
  is_sound = not recorder.has_problem and expected.all((_, outcome) => outcome.quote is not none)
  listing = list_warnings(replayed)
  expect listing.is_sound == is_sound
  expect expected == Map.of_pairs(listing.entries.map((message, entry) => {
    (message, Outcome { source: entry.source(), quote: entry.quote() })
  }))

  var summarized = List<Text>()
  expect summary.print(replayed, line => summarized.push(line)) == is_sound
  expect read_unquotable(summarized) == recorder.remarks
    .map(remark => remark.message)
    .filter(number => expected[number].quote is none)

  for listed in [listing.lines, summarized] {
    expect listed.filter(line => line.ends_with("this save"))
      == recorder.save_notes.sorted().map(note => note.1)
  }

  for snapshot in recorder.snapshots {
    Snapshot { file, version, message, .. } = snapshot
    draft = show.rebuild(replayed, show.Request { name: file.uri, version, at: message }).draft
    expect known_text(draft) == snapshot.letters.map(known => spell(known))
  }
}

// Makes many small edits to one text, whole or in ranges, with warnings that lag behind them. An
// edit that's refused is followed by a save.
fn record_typing(edit rng: Rng) -> Recorder {
  var recorder = Recorder {}
  recorder.restart(edit rng)
  for _ in 0..30 {
    (some(version), some(letters)) = (
      recorder.open.get(:first)?.version,
      copy recorder.open.get(:first)?.letters,
    ) else {
      recorder.open_file(edit rng, :first)
      continue
    }

    ends = draw_ends(edit rng)
    near = Ends { ..ends, b: (ends.a.0, ends.a.1 + rng.below(2)) }
    typed = Edit.between(near, draw_letters(edit rng, 2))
    after = model_edit(letters, typed, recorder.editor) else {
      recorder.send_edits(edit rng, :first, version + 1, [typed])
      recorder.warn(edit rng, :first)
      recorder.save_file(edit rng, :first)
      continue
    }

    change = if rng.below(3) == 0 { Edit.all(after) } else { typed }
    recorder.send_edits(edit rng, :first, version + 1, [change])
    recorder.warn(edit rng, :first)
  }

  recorder
}

type Verdict = misplaced | in_place | unjudged

// `lines` are what `misplaced` adds to the entry, and `readings` are the screen's, in any unit.
data Judgment { verdict: Verdict = :unjudged, lines: List<Text> = [], readings: List<Text> = [] }

fn not_judged(reason: Str) -> Judgment { Judgment { lines: ["    not judged: {reason}"] } }

fn Recorder.judge(self, remark: Remark, compare: Bool) -> Judgment {
  Remark { ends, editor, .. } = remark
  source = @source(remark) else return Judgment {}
  var letters = source.letters else return Judgment {}
  var run = model.model_run(letters, ends, remark.unit) else return Judgment {}
  if source.message > remark.message { return not_judged("it came before its version") }
  screen = remark.screen else return not_judged("the document was closed")
  unknown = not_judged("a later text is unknown")
  if remark.last_cut > screen.message { return unknown }

  var overwritten: Int? = none
  for later in @snapshots {
    if later.file != remark.file or not (source.message < later.message <= screen.message) {
      continue
    }

    for change in later.changes else return unknown {
      after = model_edit(letters, change, editor) else return unknown
      if overwritten is none {
        match model.model_carry(run, letters, change, editor) {
          some(carried) => run = carried
          none => overwritten = later.message
        }
      }

      letters = after
    }
  }

  drawn = model.model_reading(letters, ends, editor)
  var lines: List<Text> = [
    "    drawn on version {screen.version} (from message {screen.message}): {drawn}",
  ]
  for unit in Unit.all {
    other = model.model_reading(letters, ends, unit)
    if compare and other != drawn { lines.push("    if counted in {unit.plural}: {other}") }
  }

  if overwritten is some(message) {
    lines.push("    overwritten in message {message}")
  } else {
    if spell(letters[run.start..run.end]) != @outcome(remark).quote {
      panic("the text was changed")
    }

    start = model.model_position(letters[..run.start], editor)
    lines.push("    belongs at {start}-{model.model_position(letters[..run.end], editor)}")
  }

  is_in_place = overwritten is none and model.model_run(letters, ends, editor) == run
  Judgment {
    verdict: if is_in_place { :in_place } else { :misplaced },
    lines,
    readings: Unit.all.filter_map(unit => model_quote(letters, ends, unit)),
  }
}

// Returns the lines of a session's entries.
fn Recorder.entries(self, session: Int, listing: Listing, saw: Text?) -> List<Text> {
  chosen = @remarks.filter(remark => {
    judgment = @judge(remark, false)
    remark.session == session and match saw {
      none => judgment.verdict != :in_place
      some(text) => judgment.readings.any(reading => reading.contains(text))
    }
  })

  groups = chosen.group_by(remark => {
    quote = listing.entries[remark.message].quote_line()
    (copy remark.uri, @judge(remark, false).verdict, quote)
  })

  var lines = List<Text>()
  for _, alike in groups {
    lines.extend(listing.entries[alike[0].message].lines + @judge(alike[0], saw is not none).lines)
    if alike[1..].last() is some(last) {
      lines.push("    and {alike.size - 1} more like it, the last in message {last.message}")
    }
  }

  lines
}

test "all that misplaced prints matches the model" (seed: u64, is_typing: Bool, seen: Letter?) {
  var rng = random.new(seed), lines = List<Text>()
  recorder = if is_typing { record_typing(edit rng) } else { record(edit rng) }
  replayed = conversation.read(recorder.stream)
  listing = list_warnings(replayed)

  verdicts = recorder.remarks.map(remark => recorder.judge(remark, false).verdict)
  counts = Verdict.all.map(verdict => {
    "{verdicts.count(given => given == verdict)} {verdict.name.replace("_", " ")}"
  })

  // What `warnings` assumes about a warning's time is never lost with an entry that isn't listed.
  assumed = recorder.remarks.count(remark => {
    recorder.judge(remark, false).verdict == :in_place
      and listing.entries[remark.message].lines.any(
        line => line.ends_with("at the time is assumed")
      )
  })

  var closing = List<Text>()
  if assumed > 0 {
    closing.push("assumed to be on time, since no version is named: {assumed}")
  }

  closing.push(counts.join(", "))

  is_sound = not recorder.has_problem and verdicts.all(verdict => verdict == :in_place)
  for saw in [none, seen.map(letter => "{letter.text}")] {
    var expected = List<Text>()
    for index, heading in listing.headings {
      expected.push(heading)
      expected.append(recorder.entries(index + 1, listing, saw))
    }

    lines.clear()
    expect misplaced.print(replayed, saw, line => lines.push(line)) == is_sound
    expect lines == expected + [""] + listing.findings + closing
  }
}
