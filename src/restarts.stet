// Decides which session each message belongs to. The stream doesn't say who sent what, and a
// restart's messages may be lost or out of order, so this follows the rules in NOTES.md.
import ./agreement { Answer, Handshake }
import ./documents { Document }
import ./messages { Handle }
import ./reports { Report }
import ./sessions { Session, WarningRequest }
import ./unanswered { Unanswered }

// The sessions so far. A message belongs to the newest, unless its stage says otherwise.
pub type Sessions {
  earlier: List<Session> = [],
  pub readonly newest: Session = Session { first_message: 1 },
  stage: Stage = :unanswered,
}
  claim @newest.handshake.answer is :missing
    or @stage is :answered_early(_) | :answered | :answered_twice
  claim @newest.documents.is_empty() or @stage is not :answered_early(_) | :restarted_early(_)

// How far the newest session's handshake has come.
type Stage =
  | unanswered
  // A restart's request has come, but neither its answer nor a document.
  | restarting
  // The helper warned before the request, and hasn't answered.
  | warned_early(LateRequest)
  // An answer came before the request. A document will show that the two belong together, or
  // another answer that they don't.
  | answered_early(LateRequest)
  // The same, but that answer was ignored, as a second one to the session before.
  | restarted_early(LateRequest)
  | answered
  // A second answer was ignored, and neither a document nor a request has come since.
  | answered_twice

// An `initialize` that came after the helper had spoken.
data LateRequest { message: Size, id: Text }

fn Stage.awaits_answer(self) -> Bool { self is :unanswered | :restarting | :warned_early(_) }

pub fn Sessions.new() -> Sessions { Sessions {} }

pub fn Sessions.into_list(take self) -> List<Session> {
  claim identical(result, (old self).earlier + [(old self).newest])

  Sessions { earlier, newest, .. } = take self
  var all = earlier
  all.push(newest)
  all
}

pub fn Sessions.add_initialize(edit self, message: Size, take id: Text, take offered: List<Text>) {
  claim @keeps_settled(old self)

  request = LateRequest { message, id }
  if @newest.handshake.offered is not none or not @newest.documents.is_empty() {
    @start(message, if @stage is :answered_twice { :restarted_early(request) } else { :restarting })
  } else if not @stage.awaits_answer() {
    @stage = :answered_early(request)
  } else if not @newest.reports.is_empty() {
    @stage = :warned_early(request)
  }

  @newest.handshake.offered = offered
}

// Takes an answer to `initialize`, and returns false if it's ignored.
pub fn Sessions.add_answer(
  edit self,
  message: Size,
  take answer: Answer,
  last_unreadable: Size?,
) -> Bool {
  claim @keeps_settled(old self)

  // This answer is the late request's own, so what came early wasn't.
  match @stage {
    :warned_early(request) | :answered_early(request) => @split_before(request.message)
    :restarted_early(_) => @resume_restart()
    :unanswered | :restarting | :answered | :answered_twice => {}
  }

  // An answer from a second helper is a restart if its request may be an unreadable message.
  may_lack_request = last_unreadable is some(unreadable) and unreadable >= @newest.first_message
  if may_lack_request and @has_had_helper() { @start(message, :unanswered) }

  if not @stage.awaits_answer() {
    @stage = :answered_twice
    return false
  }

  @newest.handshake.answer = answer
  @stage = :answered
  true
}

// A helper answers `initialize` before it warns of any document that it was sent.
fn Sessions.has_had_helper(self) -> Bool {
  not @stage.awaits_answer() or not (@newest.documents.is_empty() or @newest.reports.is_empty())
}

// Takes an opening or an edit of this document, which shows that the newest session is under way.
pub fn Sessions.add_document(edit self, uri: Str, edit waiting: Unanswered) -> edit Document {
  match @stage {
    :restarting => @stage = :unanswered
    :answered_early(request) | :restarted_early(request) => {
      waiting.remove_initialize(request.id)
      @stage = :answered
    }
    :answered_twice => @stage = :answered
    :unanswered | :warned_early(_) | :answered => {}
  }

  @newest.documents.get_or_insert_by(uri, () => Document(uri))
}

pub fn Sessions.find_document(self, uri: Str) -> edit Document? { @newest.documents.get(uri) }

pub fn Sessions.add_request(edit self, take handle: Handle, take request: WarningRequest) {
  @newest.requests[handle] = request
}

// Returns the request that's answered by a report on this version.
pub fn Sessions.find_request(self, handle: Handle, version: Int?) -> read WarningRequest? {
  @newest.requests.get(handle) else @sender(version).requests.get(handle)
}

pub fn Sessions.add_report(edit self, take report: Report) {
  @sender(report.version).reports.push(report)
}

// A helper that has been sent no document knows no version. So during a restart, a report that
// names one is the last word of the helper before.
fn Sessions.sender(self, version: Int?) -> edit Session {
  if @stage is :restarting and version is not none { @earlier[@earlier.size - 1] } else { @newest }
}

fn Sessions.start(edit self, first_message: Size, take stage: Stage) {
  @earlier.push(replace(edit @newest, Session { first_message }))
  @stage = stage
}

// Gives what the helper said before any document to an earlier session. The newest then starts at
// its request.
fn Sessions.split_before(edit self, request: Size) {
  opened_in = first_document_message(@newest)
  own = @newest.reports.split_off(
    @newest.reports.partition_point(
      report => opened_in is not some(first) or report.message < first
    )
  )

  @earlier.push(Session {
    first_message: replace(edit @newest.first_message, request),
    handshake: Handshake { answer: replace(edit @newest.handshake.answer, :missing) },
    reports: replace(edit @newest.reports, own),
  })

  @stage = :unanswered
}

fn first_document_message(session: Session) -> Size? {
  for _, document in session.documents { return document.revisions[0].message }
  none
}

// The restart was under way all along, so the reports since its request are handed out again.
fn Sessions.resume_restart(edit self) {
  proved require @stage is :restarted_early(_)

  @stage = :restarting
  for report in take replace(edit @newest.reports, []) { @add_report(report) }
}

// True if each session that was settled in `before` still is, and has the same handshake.
pub spec fn Sessions.keeps_settled(self, before: Sessions) -> Bool {
  every index in 0..before.earlier.size + 1 {
    if before.is_settled(index) {
      @is_settled(index) and @at(index).handshake == before.at(index).handshake
    }
  }
}

// True if the session has its `initialize`, a document and its answer, or can't be given one.
spec fn Sessions.is_settled(self, index: Int) -> Bool {
  index <= @earlier.size
    and @at(index).handshake.offered is not none
    and @at(index).documents.size > 0
    and (@at(index).handshake.answer is not :missing
      or index < @earlier.size
      or @stage is :answered | :answered_twice)
}

spec fn Sessions.at(self, index: Int) -> Session { @earlier.get(index) else @newest }
