// A document's history, as the editor sent it. Only the changes are kept, and any version's text is
// rebuilt from them.
import ./columns { Encoding }
import ./drafts { Draft, Revision }
import ./findings { Finding, note }

// The revisions from an opening of the document up to its closing.
pub data Opening { first_revision: Size, closed_in: Size? = none }

pub type Document {
  pub readonly uri: Text,
  pub readonly revisions: List<Revision> = [],
  pub readonly openings: List<Opening> = [],
}

pub fn Document.new(take uri: Text) -> Document { Document { uri } }

pub fn Document.is_open(self) -> Bool {
  @openings.last() is some(opening) and opening.closed_in is none
}

pub fn Document.open(edit self, take revision: Revision) {
  @openings.push(Opening { first_revision: @revisions.size })
  @push(revision)
}

pub fn Document.close(edit self, message: Size) {
  if @is_open() { @openings[@openings.size - 1].closed_in = message }
}

// Records an edit. `last_unreadable` is the latest message so far that couldn't be read.
pub fn Document.change(edit self, take revision: Revision, last_unreadable: Size?) -> Finding? {
  if not @is_open() {
    revision.changes.insert(0, :lost("the document is edited while it isn't open"))
    @open(revision)
    return none
  }

  previous = @revisions[@revisions.size - 1]
  if last_unreadable is some(unreadable) and may_miss_edit(previous, unreadable, revision) {
    revision.changes.insert(
      0,
      :lost("message {unreadable} can't be read, and may have been an edit"),
    )
  }

  finding: Finding? = if revision.version <= previous.version {
    note(revision.message, "version {revision.version} follows version {previous.version}")
  } else {
    none
  }

  @push(revision)
  finding
}

// Each edit raises the version, so there's no room for one between consecutive numbers.
fn may_miss_edit(previous: Revision, unreadable: Size, next: Revision) -> Bool {
  unreadable > previous.message
    and previous.version.checked_add(1) != next.version
    and next.changes.first() is not some(:whole(_))
}

fn Document.push(edit self, take revision: Revision) { @revisions.push(revision) }

// Rebuilds each revision in turn, and passes `visit` its index and its text. Returns what was found
// on the way.
pub fn Document.replay<E>(
  self,
  encoding: Encoding,
  visit: fn(Size, Draft) fails E,
) -> List<Finding> {
  var draft = Draft(), found = List<Finding>()
  for index, revision in @revisions {
    found.append(draft.advance(revision, encoding))
    visit(index, draft)
  }

  found
}

// Returns the text of the revision at this index.
pub fn Document.rebuild(self, index: Size, encoding: Encoding) -> Draft {
  var draft = Draft()
  for revision in @revisions[..index + 1] { _ = draft.advance(revision, encoding) }
  draft
}
