// Draws whole conversations, and keeps what the rules in README.md and NOTES.md make of them. They
// have restarts, two documents, versions that repeat or leap, sides that disagree, messages that
// are cut off, saves, and answers of each kind. It shares no code with the program.
import random { Rng }
import ./model { Edit, Ends, Letter, Unit, model_edit, spell }
import ./samples {
  answer, ask, did_change, did_close, did_open, did_save, initialize, no_choice, publish, sketch,
}

// The editor and the helper spell the second URI differently.
pub table File | uri: Str         | helper_uri: Str {
  first        | "file:///a"      | "file:///a"
  second       | "file:///c%3A/b" | "file:///C:/b"
}

pub data Snapshot {
  message: Int,
  session: Int,
  file: File,
  version: Int,
  letters: List<Letter>?,
  changes: List<Edit>?,  // what made it from the one before, unless some may be missing
}

pub data Remark {
  message: Int,
  session: Int,
  unit: Unit,
  editor: Unit,
  file: File,
  uri: Text,
  version: Int?,
  ends: Ends,
  newest: Snapshot?,  // what the editor had open when this was sent or asked for
  screen: Snapshot?,  // what it had open when this arrived
  last_cut: Int,
}

pub data Save { message: Int, letters: List<Letter> }

pub data Request { id: Int, token: Int, file: File, newest: Snapshot? }

// Writes a stream, and keeps what the replay should make of it.
pub data Recorder {
  stream: List<u8> = [],
  message: Int = 0,
  session: Int = 0,
  editor: Unit = :utf16,
  helper: Unit = :utf16,
  open: Map<File, Snapshot> = Map(),
  request: Request? = none,
  last_cut: Int = 0,
  has_problem: Bool = false,
  snapshots: List<Snapshot> = [],
  remarks: List<Remark> = [],
  saves_after_cut: Map<Int, Save> = Map(),  // the first for each snapshot, by its message
  save_notes: List<(Int, Text)> = [],
}

fn Recorder.write(edit self, body: Str, missing_bytes: Int = 0) {
  whole = samples.stream([body])
  @stream.extend(whole.bytes[..whole.size - missing_bytes])
  @message += 1
}

// Sends a message, and returns whether it arrived whole.
fn Recorder.send(edit self, edit rng: Rng, body: Str) -> Bool {
  is_cut = rng.below(20) == 0
  @write(body, if is_cut { 1 + rng.below(body.size) } else { 0 })
  if is_cut {
    @last_cut = @message
    @has_problem = true
  }

  not is_cut
}

fn Recorder.restart(edit self, edit rng: Rng) {
  offered = Unit.all.filter(_ => rng.below(4) > 0)
  choice = Unit.all.get(rng.below(4))
  @write(initialize(offered.map(unit => "{unit.label}")))
  @write(match choice {
    some(unit) => answer(unit.label)
    none => no_choice
  })

  @session += 1
  @helper = choice else :utf16
  @editor = if offered.has(@helper) { @helper } else { :utf16 }
  if @editor != @helper { @has_problem = true }
  @open.clear()
  @request = none
}

fn Recorder.keep(
  edit self,
  file: File,
  version: Int,
  take letters: List<Letter>?,
  take changes: List<Edit>?,
) {
  snapshot = Snapshot { message: @message, session: @session, file, version, letters, changes }
  @snapshots.push(snapshot)
  @open[file] = snapshot
}

fn Recorder.open_file(edit self, edit rng: Rng, file: File) {
  version = rng.below(2)
  letters = draw_letters(edit rng, 12)
  if @send(edit rng, did_open(file.uri, version, spell(letters))) {
    @keep(file, version, letters, some([:all(letters)]))
  }
}

fn Recorder.edit_file(edit self, edit rng: Rng, file: File) {
  version = (@open.get(file)?.version else 0) + [1, 1, 1, 1, 2, 3, 0, -1][rng.below(8)]
  changes = List.filled_by(rng.below(4), _ => draw_edit(edit rng))
  @send_edits(edit rng, file, version, changes)
}

fn Recorder.send_edits(edit self, edit rng: Rng, file: File, version: Int, changes: List<Edit>) {
  body = did_change(file.uri, version, changes.map(change => change.json()))
  if not @send(edit rng, body) { return }

  if @open.get(file) is some(saved) and version == saved.version + 1 {
    if @saves_after_cut.swap_remove(saved.message) is some(save) { @supply(file, save) }
  }

  previous = copy @open.get(file)
  var letters: List<Letter>? = none
  if previous is some(last) and (@last_cut < last.message or version == last.version + 1) {
    letters = last.letters
  } else {
    @has_problem = true
  }

  is_complete = letters is not none or (previous is not none and changes.first() is some(:all(_)))
  for change in changes {
    was_known = letters is not none
    letters = model_edit(letters, change, @editor)
    if was_known and letters is none { @has_problem = true }
  }

  @keep(file, version, letters, if is_complete { changes } else { none })
}

// The letters are drawn afresh, so they nearly always differ from a text that's known.
fn Recorder.save_file(edit self, edit rng: Rng, file: File) {
  letters = draw_letters(edit rng, 12)
  if not @send(edit rng, did_save(file.uri, spell(letters))) { return }
  Snapshot { message, letters: none, .. } = copy @open.get(file) else return
  save = Save { message: @message, letters }
  if @last_cut < message {
    @supply(file, save)
  } else if not @saves_after_cut.has(message) {
    @saves_after_cut[message] = save
  }
}

fn Recorder.supply(edit self, file: File, save: Save) {
  edit newest = @open[file]
  newest.letters = save.letters
  for edit snapshot in @snapshots {
    if snapshot.message == newest.message { snapshot.letters = save.letters }
  }

  detail = "the text of version {newest.version} is taken from this save"
  @save_notes.push((save.message, "note in message {save.message}: {detail}"))
}

fn Recorder.remark(
  edit self,
  file: File,
  uri: Str,
  version: Int?,
  ends: Ends,
  take newest: Snapshot?,
) {
  @remarks.push(Remark {
    message: @message,
    session: @session,
    unit: @helper,
    editor: @editor,
    file,
    uri,
    version,
    ends,
    newest,
    screen: copy @open.get(file),
    last_cut: @last_cut,
  })
}

fn Recorder.warn(edit self, edit rng: Rng, file: File) {
  ends = draw_ends(edit rng)
  newest = copy @open.get(file)
  version: Int? = if rng.below(3) > 0 { (newest?.version else 0) + 1 - rng.below(4) } else { none }
  if @send(edit rng, publish(file.helper_uri, version, [ends.range()])) {
    @remark(file, file.helper_uri, version, ends, newest)
  }
}

// Asks for a document's warnings, or answers the request that's waiting.
fn Recorder.ask_or_answer(edit self, edit rng: Rng, file: File) {
  if @request.take() is some(request) {
    ends = draw_ends(edit rng)
    report = "<'kind':'full','items':{samples.warnings([ends.range()])}>"
    if @send(edit rng, draw_answer(edit rng, request.id, request.token, report)) {
      @remark(request.file, request.file.uri, none, ends, request.newest)
    }
  } else {
    (id, token) = draw_names(edit rng)
    if @send(edit rng, ask("{id}", file.uri, "{token}")) {
      @request = Request { id, token, file, newest: copy @open.get(file) }
    }
  }
}

// Asks for the workspace's warnings and gets them, unless another request is waiting.
fn Recorder.ask_workspace(edit self, edit rng: Rng, file: File) {
  if @request is not none { return }
  (id, token) = draw_names(edit rng)
  params = "<'partialResultToken':{token}>"
  _ = @send(edit rng, sketch("<'id':{id},'method':'workspace/diagnostic','params':{params}>"))

  ends = draw_ends(edit rng)
  warned = samples.warnings([ends.range()])
  report = "<'items':[<'kind':'full','uri':'{file.helper_uri}','version':null,'items':{warned}>]>"
  if @send(edit rng, draw_answer(edit rng, id, token, report)) {
    @remark(file, file.helper_uri, none, ends, copy @open.get(file))
  }
}

// Returns a request's id and its token. There are few, so they're used again and for each other.
fn draw_names(edit rng: Rng) -> (Int, Int) { (rng.below(2), rng.below(2)) }

// Sends a report as the whole answer to a request, or as a part of it.
fn draw_answer(edit rng: Rng, id: Int, token: Int, report: Str) -> Text {
  if rng.below(2) == 0 { return sketch("<'id':{id},'result':{report}>") }
  sketch("<'method':'$/progress','params':<'token':{token},'value':{report}>>")
}

fn draw_letters(edit rng: Rng, max_count: Int) -> List<Letter> {
  List.filled_by(rng.below(max_count + 1), _ => Letter.all.get(rng.below(10)) else :plain)
}

fn draw_ends(edit rng: Rng) -> Ends {
  a = (rng.below(3), rng.below(7))
  b = (rng.below(3), rng.below(7))
  Ends { a, b, order: if rng.below(16) == 0 { 3 } else { 0 } }
}

fn draw_edit(edit rng: Rng) -> Edit {
  letters = draw_letters(edit rng, 8)
  if rng.below(5) == 0 { :all(letters) } else { :between(draw_ends(edit rng), letters) }
}

pub fn record(edit rng: Rng) -> Recorder {
  var recorder = Recorder {}
  for _ in 0..=rng.below(3) {
    recorder.restart(edit rng)
    recorder.open_file(edit rng, :first)
    for _ in 0..rng.below(16) {
      file = File.all[rng.below(2)]
      match rng.below(16) {
        0..=1 => recorder.open_file(edit rng, file)
        2 => if recorder.send(edit rng, did_close(file.uri)) { _ = recorder.open.swap_remove(file) }
        3..=6 => recorder.edit_file(edit rng, file)
        7..=10 => recorder.warn(edit rng, file)
        11..=12 => recorder.ask_workspace(edit rng, file)
        else => recorder.ask_or_answer(edit rng, file)
      }

      if rng.below(4) == 0 { recorder.save_file(edit rng, File.all[rng.below(2)]) }
    }
  }

  recorder
}

// Makes many small edits to one text, whole or in ranges, with warnings that lag behind them. An
// edit that's refused is followed by a save.
pub fn record_typing(edit rng: Rng) -> Recorder {
  var recorder = Recorder {}
  recorder.restart(edit rng)
  for _ in 0..30 {
    (some(version), some(letters)) = (
      recorder.open.get(:first)?.version,
      copy recorder.open.get(:first)?.letters,
    ) else {
      recorder.open_file(edit rng, :first)
      continue
    }

    ends = draw_ends(edit rng)
    near = Ends { ..ends, b: (ends.a.0, ends.a.1 + rng.below(2)) }
    typed = Edit.between(near, draw_letters(edit rng, 2))
    after = model_edit(letters, typed, recorder.editor) else {
      recorder.send_edits(edit rng, :first, version + 1, [typed])
      recorder.warn(edit rng, :first)
      recorder.save_file(edit rng, :first)
      continue
    }

    change = if rng.below(3) == 0 { Edit.all(after) } else { typed }
    recorder.send_edits(edit rng, :first, version + 1, [change])
    recorder.warn(edit rng, :first)
  }

  recorder
}
