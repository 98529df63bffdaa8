// Sorts a stream's messages into sessions, and into the documents of each.
import json
import ./agreement { Answer }
import ./columns { Encoding }
import ./drafts { Revision, Save }
import ./findings { Finding, problem }
import ./frames { Damage, Frame }
import ./messages { Batch, Handle, Message }
import ./reports { Report }
import ./restarts { Sessions }
import ./sessions { Session, WarningRequest }
import ./unanswered { Unanswered }

pub data Conversation {
  message_count: Size,
  warning_count: Size,  // includes those that can't be read, or whose request is missing
  sessions: List<Session>,
  findings: List<Finding>,
}

// A conversation that's still being read.
data Reader {
  message_count: Size = 0,
  warning_count: Size = 0,
  sessions: Sessions = Sessions(),
  findings: List<Finding> = [],
  last_unreadable: Size? = none,
  unanswered: Unanswered = Unanswered(),
}

pub fn read(stream: [u8], forced: Encoding? = none) -> Conversation {
  // Every damaged stretch is reported as a problem, under its own number.
  claim result.message_count == frames.split(stream).size
  claim reports_damage(result.findings, frames.split(stream))
  claim every session in result.sessions { session.forced == forced }

  var reader = Reader {}
  for frame in frames.split(stream) { reader.add_frame(frame) }

  var all = (take reader.sessions).into_list()
  for edit session in all { session.forced = forced }
  Conversation {
    message_count: reader.message_count,
    warning_count: reader.warning_count,
    sessions: all,
    findings: reader.findings,
  }
}

spec fn reports_damage(found: [Finding], all: [Frame]) -> Bool {
  every index, frame in all {
    if frame.content is :damaged(_) { has_problem(found, index + 1) }
  }
}

spec fn has_problem(found: [Finding], message: Int) -> Bool {
  any finding in found { finding.message == message and finding.level is :problem }
}

fn Reader.add_frame(edit self, frame: Frame) {
  claim @message_count == old @message_count + 1 and (old @findings).is_prefix_of(@findings)
  claim if frame.content is :damaged(_)
      or messages.open failed _
      or messages.Envelope.parse failed _ {
    has_problem(@findings, @message_count)
  }

  claim if (frame.content is :damaged(damage) and damage is not :stray_output)
      or messages.open failed _
      or messages.Envelope.parse failed _ {
    @last_unreadable == @message_count
  }

  // Stray output is numbered and reported, and leaves no other trace.
  claim if frame.content is :damaged(:stray_output) {
    identical(self, Reader { ..old self, message_count: @message_count, findings: @findings })
  }

  // Once a run has its `initialize`, its answer and a document, no later message changes its unit.
  claim @sessions.keeps_settled(old @sessions)

  @message_count += 1
  match frame.content {
    :damaged(:stray_output) => @report_damage(frame, Damage.stray_output.reason)
    :damaged(damage) => @add_unreadable(frame, damage.reason)
    :body(body) => {
      message = @parse(body) catch e {
        if e.edited is some(uri) { @skip_edit(uri) }
        return @add_unreadable(frame, e.reason)
      }

      // A save has its own note, which is left to the replay, since its text may not be used.
      if message is :opened(_, _, _) | :changed(_, _, _) and json.has_lone_surrogate(body) {
        @findings.push(findings.half_pair(@message_count))
      }

      @add(message)
    }
  }
}

fn Reader.parse(edit self, body: [u8]) -> Message {
  envelope = messages.open(body)
  answers_initialize = @unanswered.track(envelope.role)
  envelope.parse(answers_initialize)
}

fn Reader.add_unreadable(edit self, frame: Frame, reason: Str) {
  @report_damage(frame, reason)
  @last_unreadable = @message_count
}

fn Reader.report_damage(edit self, frame: Frame, reason: Str) {
  detail = "bytes {frame.start} to {frame.end} can't be read: {reason}"
  @findings.push(problem(@message_count, detail))
}

fn Reader.add(edit self, take message: Message) {
  claim @sessions.keeps_settled(old @sessions)

  number = @message_count
  match take message {
    :initialize(id, offered) => @sessions.add_initialize(number, id, offered)
    :initialized(answer) => @add_answer(answer)
    :opened(uri, version, text) => @sessions.add_document(uri, edit @unanswered)
      .open(Revision { message: number, version, changes: [:whole(text)] })
    :changed(uri, version, changes) =>
      @add_edit(uri, Revision { message: number, version, changes })
    :saved(uri, text, has_half_pair) => if edit @sessions.find_document(uri) is some(document) {
      document.save(Save { message: number, text, has_half_pair }, @last_unreadable)
    }
    :closed(uri) => if edit @sessions.find_document(uri) is some(document) {
      document.close(number)
    }
    :asked(handles, uri) => for handle in take handles {
      @sessions.add_request(handle, WarningRequest { message: number, uri })
    }
    :warned(answers, batches) => for batch in take batches { @add_batch(answers, batch) }
    :other => {}
  }
}

fn Reader.add_answer(edit self, take answer: Answer) {
  claim @sessions.keeps_settled(old @sessions)

  if not @sessions.add_answer(@message_count, answer, @last_unreadable) { return }
  handshake = @sessions.newest.handshake
  if handshake.agreement().basis.is_conflict and handshake.answer is :chose(label) {
    @findings.push(
      problem(@message_count, "the two sides didn't agree on the encoding \"{label}\"")
    )
  }
}

fn Reader.add_edit(edit self, uri: Str, take revision: Revision) {
  edit document = @sessions.add_document(uri, edit @unanswered)
  if document.check_version(revision) is some(finding) { @findings.push(finding) }
  document.change(revision, @last_unreadable)
}

fn Reader.skip_edit(edit self, uri: Str) {
  if edit @sessions.find_document(uri) is some(document) { document.skip_edit(@message_count) }
}

fn Reader.add_batch(edit self, answers: Handle?, take batch: Batch) {
  message = @message_count
  Batch { uri: named, version, warnings, unreadable } = take batch
  @warning_count += warnings.size + unreadable.size
  for reason in unreadable { @findings.push(problem(message, reason)) }
  if warnings.is_empty() { return }

  request = if answers is some(handle) { @sessions.find_request(handle, version) } else { none }
  uri = named
    else request?.uri
    else return @findings.push(
      problem(message, "these warnings answer a request that isn't in the stream")
    )

  report = Report {
    message,
    uri,
    version,
    asked_in: request?.message,
    last_unreadable: @last_unreadable,
    warnings,
  }

  @sessions.add_report(report)
}
