// Judges whether each warning was drawn on the text that it's about. The screen is the newest
// version of the document when the warning arrived.
import ./buffer { Buffer }
import ./columns { Encoding }
import ./conversation { Session }
import ./documents { Document }
import ./drafts { Draft, Revision }
import ./findings { Finding }
import ./marks { Mark, Tracker }
import ./positions { Range, Span }
import ./reports { Report }
import ./review { Placed, Source }
import ./splices { Stretch }

pub type Verdict = misplaced | in_place | unjudged

pub type Outcome = judged(Screen) | unjudged(Doubt)

// The first that fits is given. A warning that isn't quoted has said why already.
pub table Doubt | reason: Str? {
  unquoted      | none
  early         | "it came before its version"
  closed        | "the document was closed"
  unknown       | "a later text is unknown"
}

// A warning on its screen. `encoding` is the editor's unit, in which `range` is drawn.
pub data Screen {
  revision: read Revision,
  buffer: read Buffer,
  encoding: Encoding,
  range: Range,
  home: Home,
}

// Where the text that the warning covered was carried.
pub type Home = at(Stretch) | overwritten(message: Size)

pub fn Outcome.verdict(self) -> Verdict {
  :judged(screen) = self else return :unjudged
  :at(stretch) = screen.home else return :misplaced
  drawn = find(screen.buffer, screen.range, screen.encoding) else return :misplaced
  if drawn.start == stretch.start and drawn.end == stretch.end { :in_place } else { :misplaced }
}

// True if the range contains this text on the screen, counted in any unit.
pub fn Screen.may_underline(self, text: Str) -> Bool {
  Encoding.all.any(encoding => {
    drawn = find(@buffer, @range, encoding) else return false
    @buffer.text[drawn.start..drawn.end].contains(text)
  })
}

fn find(buffer: Buffer, range: Range, encoding: Encoding) -> Span? {
  positions.resolve(buffer, range, encoding) catch _ { return none }
}

// Passes each warning's outcome to `visit`, in no set order, and returns what was found in the
// edits. Only one text is held at a time, so `describe` is first given the report, the warning's
// index in it and its span if it can be quoted. `visit` gets what it made of them.
pub fn judge<T: Owned>(
  session: Session,
  describe: fn(Placed, Size, Span?) -> T,
  visit: fn(T, Outcome),
) -> List<Finding> {
  plan = review.make_plan(session)
  agreement = session.agreement()
  var found = List<Finding>()
  for uri, document in session.documents {
    var tracker = Tracker<(Range, T)>.new()
    for index, revision in document.revisions {
      found.append(tracker.advance(revision, agreement.editor))

      var quoted = List<(Stretch, Size, (Range, T))>()
      plan.visit_placed(session, uri, index, tracker.draft, placed => {
        for place, warning in placed.report.warnings {
          span = find_quoted(placed.source, warning.range, agreement.helper)
          item = describe(placed, place, span)
          {
            Span { start, end, .. } = span else fail Doubt.unquoted
            screen = find_screen(placed.report, document, index)
            quoted.push((Stretch { start, end }, screen, (warning.range, item)))
          } catch doubt {
            visit(item, :unjudged(doubt))
          }
        }
      })

      for (stretch, screen, item) in take quoted { tracker.mark(stretch, screen, item) }
      for mark in tracker.take_due(revision.message) {
        visit(mark.item.1, settle(mark, revision, tracker.draft, agreement.editor))
      }
    }
  }

  plan.visit_unplaced(session, placed => {
    for place in 0..placed.report.warnings.size {
      visit(describe(placed, place, none), :unjudged(:unquoted))
    }
  })

  found
}

fn find_quoted(source: Source, range: Range, encoding: Encoding) -> Span? {
  :text(buffer) = source else return none
  find(buffer, range, encoding)
}

// Returns the message that sent the screen, for a report about the revision at this index.
fn find_screen(report: Report, document: Document, index: Size) -> Size {
  newest = document.find_newest(report.message) else fail Doubt.early
  if newest < index { fail Doubt.early }
  if not document.was_open_at(report.message) { fail Doubt.closed }

  screen = document.revisions[newest].message
  if report.last_unreadable is some(unreadable) and unreadable > screen { fail Doubt.unknown }
  screen
}

fn settle<T>(
  mark: Mark<(Range, T)>,
  revision: Revision,
  draft: Draft,
  encoding: Encoding,
) -> Outcome {
  home: Home = match mark.spot {
    :at(stretch) => :at(stretch)
    :overwritten(message) => :overwritten(message)
    :lost => return :unjudged(:unknown)
  }

  :known(buffer) = draft else panic("a mark is lost along with the text")
  :judged(Screen { revision, buffer, encoding, range: mark.item.0, home })
}
