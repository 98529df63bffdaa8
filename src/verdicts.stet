// Judges whether each warning was drawn on the text that it's about. The screen is the newest
// version of the document when the warning arrived.
import ./buffer { Buffer }
import ./columns { Encoding }
import ./documents { Document }
import ./drafts { Draft, Revision }
import ./findings { Finding }
import ./marks { Mark, Spot, Tracker }
import ./pairings { Pairing, Source }
import ./positions { Range, Resolved, Span }
import ./quotes { Quote }
import ./reports { Report }
import ./sessions { Session }

pub type Verdict = misplaced | in_place | unjudged

pub type Outcome = judged(Screen) | unjudged(Doubt)

// The first that fits is given. A warning that isn't quoted has said why already.
pub table Doubt | reason: Str? {
  unquoted      | none
  early         | "it came before its version"
  closed        | "the document was closed"
  unknown       | "a later text is unknown"
}

// A warning on its screen. `encoding` is the editor's unit, in which `range` is drawn.
pub type Screen {
  pub readonly revision: read Revision,
  pub readonly buffer: read Buffer,
  pub readonly encoding: Encoding,
  pub readonly range: Range,
  pub readonly spot: Spot,                    // where the text that the warning covered was carried
  pub readonly covered: ProofOnly<List<u8>>,  // what the warning covered in its own version
}
  claim if @spot is :at(span) { span.fits(@buffer) and span.bytes_in(@buffer) == @covered }

pub fn Outcome.verdict(self) -> Verdict {
  // A warning that's said to be in place never underlines anything but the text that it covered.
  claim if result is :in_place {
    self is :judged(screen) and screen.is_covered_by(screen.range)
  }

  :judged(screen) = self else return :unjudged
  :at(span) = screen.spot else return :misplaced
  drawn = find(screen.buffer, screen.range, screen.encoding)
  if drawn == span { :in_place } else { :misplaced }
}

// True if this range covers, on the screen, exactly the text that the warning covered.
pub spec fn Screen.is_covered_by(self, range: Range) -> Bool {
  @spot is :at(span)
    and positions.covers(@buffer, range, @encoding, @buffer.text[span.start..span.end])
    and @buffer.text.bytes[span.start..span.end] == @covered
}

// True if the range contains this text on the screen, counted in any unit.
pub fn Screen.may_underline(self, text: Str) -> Bool {
  Encoding.all.any(encoding => {
    drawn = find(@buffer, @range, encoding) else return false
    @buffer.text[drawn.start..drawn.end].contains(text)
  })
}

fn find(buffer: Buffer, range: Range, encoding: Encoding) -> Span? {
  claim if result is some(span) {
    span.fits(buffer)
      and positions.covers(buffer, range, encoding, buffer.text[span.start..span.end])
  }

  claim (result is none) == positions.is_refused(buffer, range, encoding)

  positions.resolve(buffer, range, encoding).span catch _ { return none }
}

// A warning on the way to its screen. Every edit goes through them all, so the box keeps it small.
data Pending<T> { range: Range, description: Box<T> }

// Passes each warning's outcome to `visit`, in no set order, and returns what was found in the
// edits. Only one text is held at a time, so `describe` is first given the report, the warning's
// index in it and its quote. `visit` gets what it made of them.
pub fn judge<T: Owned>(
  session: Session,
  describe: fn(Pairing, Size, Quote) -> T,
  visit: fn(T, Outcome),
) -> List<Finding> {
  // A screen's text is that of its revision, with edits counted the editor's way.
  claim before settle(_, revision, draft, encoding) {
    encoding == session.agreement().editor and any _, document in session.documents {
      any index in 0..document.revisions.size {
        revision == document.revisions[index] and document.has_text(index, encoding, draft)
      }
    }
  }

  // What's carried is what the warning covers in its own version, counted the helper's way.
  claim before mark_warnings(pairing, _, _, encoding, _, _) {
    pairing.is_right(session) and encoding == session.agreement().helper
  }

  plan = pairings.make_plan(session)
  agreement = session.agreement()
  var found = List<Finding>()
  for uri, document in session.documents {
    var tracker = Tracker<Pending<T>>.new()
    for index, revision in document.revisions {
      invariant if index == 0 {
        tracker.draft is :unknown(_)
      } else {
        document.has_text(index - 1, agreement.editor, tracker.draft)
      }

      found.append(tracker.advance(revision, agreement.editor))

      var quoted = List<Mark<Pending<T>>>()
      plan.visit_revision(session, uri, index, tracker.draft, pairing => {
        invariant every mark in quoted { mark.is_true_of(tracker.draft) }

        quoted.append(mark_warnings(pairing, document, index, agreement.helper, describe, visit))
      })

      for mark in take quoted { tracker.add(mark) }
      for mark in tracker.take_due(revision.message) {
        visit(mark.item.description.value, settle(mark, revision, tracker.draft, agreement.editor))
      }
    }
  }

  plan.visit_unmatched(session, pairing => {
    for warning_index, warning in pairing.report.warnings {
      quote = quotes.find(pairing.source, warning.range, agreement.helper)
      visit(describe(pairing, warning_index, quote), :unjudged(:unquoted))
    }
  })

  found
}

// Returns a mark for each of a report's warnings that's to be carried, and visits the others.
fn mark_warnings<T: Owned>(
  pairing: Pairing,
  document: Document,
  index: Size,
  encoding: Encoding,
  describe: fn(Pairing, Size, Quote) -> T,
  visit: fn(T, Outcome),
) -> List<Mark<Pending<T>>> {
  claim every mark in result { starts_right(mark, pairing.source, encoding) }

  var quoted = List<Mark<Pending<T>>>()
  for warning_index, warning in pairing.report.warnings {
    quote = quotes.find(pairing.source, warning.range, encoding)
    description = describe(pairing, warning_index, quote)
    {
      :found(buffer, Resolved { span, .. }) = quote else fail Doubt.unquoted
      due = find_screen(pairing.report, document, index)
      quoted.push(Mark {
        item: Pending { range: warning.range, description: Box.of(description) },
        due,
        spot: :at(span),
        text: proof_only(span.bytes_in(buffer)),
      })
    } catch doubt {
      visit(description, :unjudged(doubt))
    }
  }

  quoted
}

// True if the mark is on just what its warning's range covers.
spec fn starts_right<T>(mark: Mark<Pending<T>>, source: Source, encoding: Encoding) -> Bool {
  source is :text(buffer)
    and mark.spot is some(:at(span))
    and span.fits(buffer)
    and span.bytes_in(buffer) == mark.text
    and positions.covers(buffer, mark.item.range, encoding, buffer.text[span.start..span.end])
}

// Returns the message that sent the screen, for a report about the revision at this index.
fn find_screen(report: Report, document: Document, index: Size) -> Size {
  // It's the last revision before the report, and never one from before the report's own.
  claim if succeeds {
    any newest in index..document.revisions.size {
      result == document.revisions[newest].message and every other, revision in document.revisions {
        (revision.message < report.message) == (other <= newest)
      }
    }
  }

  newest = document.find_newest(report.message) else fail Doubt.early
  if newest < index { fail Doubt.early }
  if not document.was_open_at(report.message) { fail Doubt.closed }

  screen = document.revisions[newest].message
  if report.last_unreadable is some(unreadable) and unreadable > screen { fail Doubt.unknown }
  screen
}

fn settle<T>(
  mark: Mark<Pending<T>>,
  revision: Revision,
  draft: Draft,
  encoding: Encoding,
) -> Outcome {
  proved require mark.is_true_of(draft)
  claim (result is :judged(_)) == (mark.spot is not none)
  claim if result is :judged(screen) {
    draft is :known(known)
      and screen.buffer == known
      and screen.revision == revision
      and screen.encoding == encoding
      and screen.range == mark.item.range
      and screen.covered == mark.text
  }

  spot = mark.spot else return :unjudged(:unknown)
  :known(buffer) = draft else panic("a mark is lost along with the text")
  :judged(Screen { revision, buffer, encoding, range: mark.item.range, spot, covered: mark.text })
}
