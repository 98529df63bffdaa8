// Sorts a stream's messages into sessions, and into the documents of each.
import json
import ./agreement { Agreement, Answer, Handshake }
import ./columns { Encoding }
import ./documents { Document }
import ./drafts { Revision }
import ./findings { Finding, note, problem }
import ./frames { Frame }
import ./messages { Batch, Handle, Message }
import ./reports { Report }
import ./unanswered { Unanswered }

// One run of the helper. A stream has several if the helper was restarted.
pub data Session {
  first_message: Size,
  handshake: Handshake = Handshake {},
  late_request: LateRequest? = none,  // an `initialize` that came after the helper had spoken
  forced: Encoding? = none,           // the user's choice, which overrides the handshake
  documents: Map<Text, Document> = Map(),
  reports: List<Report> = [],
  requests: Map<Handle, WarningRequest> = Map(),
}

pub data LateRequest { message: Size, id: Text }

// The editor's request for a document's warnings.
pub data WarningRequest { message: Size, uri: Text }

pub fn Session.agreement(self) -> Agreement {
  claim match @forced {
    some(unit) => result.editor == unit and result.helper == unit
    none => result == @handshake.agreement()
  }

  encoding = @forced else return @handshake.agreement()
  Agreement { editor: encoding, helper: encoding, basis: :forced }
}

pub fn Session.heading(self) -> Text { "session from message {@first_message}: {@agreement()}" }

pub data Conversation {
  message_count: Size = 0,
  warning_count: Size = 0,  // includes those that can't be read, or whose request is missing
  sessions: List<Session> = [Session { first_message: 1 }],
  findings: List<Finding> = [],
  last_unreadable: Size? = none,
  unanswered: Unanswered = Unanswered(),
  has_spare_answer: Bool = false,  // one was ignored, and no document or `initialize` has followed
}

pub fn read(stream: [u8], forced: Encoding? = none) -> Conversation {
  // Every damaged stretch is reported as a problem, under its own number.
  claim result.message_count == frames.split(stream).size
  claim reports_damage(result.findings, frames.split(stream))
  claim every session in result.sessions { session.forced == forced }

  var conversation = Conversation {}
  for frame in frames.split(stream) { conversation.add_frame(frame) }
  for edit session in conversation.sessions { session.forced = forced }
  conversation
}

spec fn reports_damage(found: [Finding], all: [Frame]) -> Bool {
  every index, frame in all {
    if frame.content is :damaged(_, _) { has_problem(found, index + 1) }
  }
}

spec fn has_problem(found: [Finding], message: Int) -> Bool {
  any finding in found { finding.message == message and finding.level is :problem }
}

fn Conversation.add_frame(edit self, frame: Frame) {
  claim @message_count == old @message_count + 1 and (old @findings).is_prefix_of(@findings)
  claim if frame.content is :damaged(_, _)
      or messages.open failed _
      or messages.Envelope.parse failed _ {
    has_problem(@findings, @message_count)
  }

  claim if frame.content is :damaged(_, false)
      or messages.open failed _
      or messages.Envelope.parse failed _ {
    @last_unreadable == @message_count
  }

  // Stray output is numbered and reported, and leaves no other trace.
  claim if frame.content is :damaged(_, true) {
    identical(self, Conversation { ..old self, message_count: @message_count, findings: @findings })
  }

  // Once a run has its `initialize`, its answer and a document, no later message changes its unit.
  claim keeps_settled(old @sessions, @sessions)

  @message_count += 1
  match frame.content {
    :damaged(damage, true) => @report_damage(frame, damage.reason)
    :damaged(damage, false) => @add_unreadable(frame, damage.reason)
    :body(body) => {
      message = @parse(body) catch e {
        if e.edited is some(uri) { @skip_edit(uri) }
        return @add_unreadable(frame, e.reason)
      }

      has_half_pair = message is :opened(_, _, _) | :changed(_, _, _) | :saved(_, _)
        and json.has_lone_surrogate(body)

      // A save's note is left to the replay, since its text may not be used.
      if has_half_pair and message is not :saved(_, _) {
        @findings.push(note(@message_count, findings.half_pair))
      }

      @add(message, has_half_pair)
    }
  }
}

fn Conversation.parse(edit self, body: [u8]) -> Message {
  envelope = messages.open(body)
  answers_initialize = @unanswered.track(envelope.role)
  envelope.parse(answers_initialize)
}

spec fn keeps_settled(before: [Session], after: [Session]) -> Bool {
  every index, session in before {
    if session.handshake.offered is not none
        and session.handshake.answer is not :missing
        and session.documents.size > 0 {
      index < after.size
        and after[index].handshake == session.handshake
        and after[index].documents.size > 0
    }
  }
}

fn Conversation.add_unreadable(edit self, frame: Frame, reason: Str) {
  @report_damage(frame, reason)
  @last_unreadable = @message_count
}

fn Conversation.report_damage(edit self, frame: Frame, reason: Str) {
  detail = "bytes {frame.start} to {frame.end} can't be read: {reason}"
  @findings.push(problem(@message_count, detail))
}

fn Conversation.add(edit self, take message: Message, has_half_pair: Bool) {
  claim keeps_settled(old @sessions, @sessions)

  number = @message_count
  match take message {
    :initialize(id, offered) => @begin_session(id, offered)
    :initialized(answer) => @add_answer(answer)
    :opened(uri, version, text) =>
      @document(uri).open(Revision { message: number, version, changes: [:whole(text)] })
    :changed(uri, version, changes) =>
      @add_edit(uri, Revision { message: number, version, changes })
    :saved(uri, text) => @add_save(uri, text, has_half_pair)
    :closed(uri) => if edit @session().documents.get(uri) is some(document) {
      document.close(number)
    }
    :asked(handles, uri) => for handle in take handles {
      @session().requests[handle] = WarningRequest { message: number, uri }
    }
    :warned(answers, batches) => for batch in take batches { @add_batch(answers, batch) }
    :other => {}
  }
}

fn Conversation.session(self) -> edit Session { @sessions[@sessions.size - 1] }

fn Conversation.document(edit self, uri: Str) -> edit Document {
  @has_spare_answer = false

  // The first document shows that an answer before the session's request was the one to it.
  if @session().documents.is_empty()
      and @session().handshake.answer is not :missing
      and @session().late_request is some(request) {
    @unanswered.remove_initialize(request.id)
  }

  @session().documents.get_or_insert_by(uri, () => Document(uri))
}

fn Conversation.add_edit(edit self, uri: Str, take revision: Revision) {
  last_unreadable = @last_unreadable
  if @document(uri).change(revision, last_unreadable) is some(finding) { @findings.push(finding) }
}

fn Conversation.add_save(edit self, uri: Str, take text: Text, has_half_pair: Bool) {
  (message, last_unreadable) = (@message_count, @last_unreadable)
  if edit @session().documents.get(uri) is some(document) {
    document.save(message, text, has_half_pair, last_unreadable)
  }
}

fn Conversation.skip_edit(edit self, uri: Str) {
  message = @message_count
  if edit @session().documents.get(uri) is some(document) { document.skip_edit(message) }
}

fn Conversation.add_batch(edit self, answers: Handle?, take batch: Batch) {
  message = @message_count
  Batch { uri: named, version, warnings, unreadable } = take batch
  @warning_count += warnings.size + unreadable.size
  for reason in unreadable { @findings.push(problem(message, reason)) }
  if warnings.is_empty() { return }

  // A helper that has been sent no document knows no version. So a report that names one is the
  // last word of the helper before it.
  is_late = version is not none and @is_restarting()
  sender = @sessions.size - if is_late { 2 } else { 1 }
  request = if answers is some(handle) {
    @session().requests.get(handle) else @sessions[sender].requests.get(handle)
  } else {
    none
  }

  uri = named
    else request?.uri
    else return @findings.push(
      problem(message, "these warnings answer a request that isn't in the stream")
    )

  report = Report {
    message,
    uri,
    version,
    asked_in: request?.message,
    last_unreadable: @last_unreadable,
    warnings,
  }

  @sessions[sender].reports.push(report)
}

// True after a restart's request, until the new run has its answer or a document.
fn Conversation.is_restarting(self) -> Bool {
  @sessions.size > 1 and @session().handshake.answer is :missing and @session().documents.is_empty()
}

fn Conversation.begin_session(edit self, take id: Text, take offered: List<Text>) {
  number = @message_count
  answer: Answer = if replace(edit @has_spare_answer, false) { :ignored } else { :missing }
  if @session().has_begun() {
    @sessions.push(Session { first_message: number, handshake: Handshake { answer } })
  }

  edit session = @session()
  session.handshake.offered = offered
  if session.handshake.answer is not :missing or not session.reports.is_empty() {
    session.late_request = LateRequest { message: number, id }
  }
}

fn Session.has_begun(self) -> Bool { @handshake.offered is not none or not @documents.is_empty() }

// A request that seems late may only be out of order, as in a merged log. But if an answer follows
// it, what the helper said before any document was said by an earlier one, which this splits off.
fn Session.split_off_earlier(edit self) -> Session? {
  request = try @late_request.take()

  // An answer before the request is this session's own if a document came before the next answer.
  if @handshake.answer is not :missing and not @documents.is_empty() { return none }

  opened_in = @first_document_message()
  own = @reports.split_off(
    @reports.partition_point(report => opened_in is not some(first) or report.message < first)
  )

  Session {
    first_message: replace(edit @first_message, request.message),
    handshake: Handshake { answer: replace(edit @handshake.answer, :missing) },
    reports: replace(edit @reports, own),
  }
}

fn Session.first_document_message(self) -> Size? {
  for _, document in @documents { return document.revisions[0].message }
  none
}

// A helper answers `initialize` before it warns of any document that it was sent.
fn Session.has_had_helper(self) -> Bool {
  @handshake.answer is not :missing or not (@documents.is_empty() or @reports.is_empty())
}

// An answer that was ignored isn't the session's, if another comes before any document. The restart
// was then still under way, so the reports that name a version are the earlier helper's.
fn Conversation.drop_ignored_answer(edit self) {
  edit session = @session()
  if session.handshake.answer is not :ignored or not session.documents.is_empty() { return }
  session.handshake.answer = :missing
  session.late_request = none

  late = session.reports.filter(report => report.version is not none)
  session.reports.retain(report => report.version is none)
  @sessions[@sessions.size - 2].reports.append(late)
}

fn Conversation.add_answer(edit self, take answer: Answer) {
  claim keeps_settled(old @sessions, @sessions)

  @drop_ignored_answer()
  if @session().split_off_earlier() is some(earlier) {
    @sessions.insert(@sessions.size - 1, earlier)
  }

  // An answer from a second helper is a restart if its request may be an unreadable message.
  may_lack_request = @last_unreadable is some(unreadable) and unreadable >= @session().first_message
  if @session().has_had_helper() and may_lack_request {
    @sessions.push(Session { first_message: @message_count })
  }

  @has_spare_answer = @session().handshake.answer is not :missing
  if @has_spare_answer { return }
  @session().handshake.answer = answer

  agreement = @session().handshake.agreement()
  if agreement.basis.is_conflict and answer is :chose(label) {
    @findings.push(
      problem(@message_count, "the two sides didn't agree on the encoding \"{label}\"")
    )
  }
}
