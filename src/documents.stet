// A document's history, as the editor sent it. Only the changes are kept, and any version's text is
// rebuilt from them.
import ./columns { Encoding }
import ./drafts { Draft, Gap, Revision, Save, advances_to, agree, is_unsaved, keeps }
import ./findings { Finding, note }

// The revisions from an opening of the document up to its closing.
pub data Opening { first_revision: Size, closed_in: Size? = none }

pub type Document {
  pub readonly uri: Text,
  pub readonly revisions: List<Revision> = [],
  pub readonly openings: List<Opening> = [],
  last_skipped: Size? = none,  // the latest message that changed the text, but can't be read

  // A save of the newest revision, unless an unreadable message between them was an edit.
  doubted_save: Save? = none,

  // The indexes of the revisions that have each version number. There can be several, since an
  // editor may count from 1 again when it reopens a document.
  by_version: Map<Int, List<Size>> = Map(),
}
  claim every i in 0..@revisions.size {
    every j in 0..i { @revisions[j].message < @revisions[i].message }
  }
  claim every version, indexes in @by_version {
    indexes.size > 0
      and (every i in 0..indexes.size {
        every j in 0..i { indexes[j] < indexes[i] }
      })
      and every index in indexes {
        index < @revisions.size and @revisions[index].version == version
      }
  }
  claim every index, revision in @revisions {
    @by_version.get(revision.version) is some(indexes) and indexes.has(index)
  }
  claim every opening in @openings { opening.first_revision < @revisions.size }

pub fn Document.new(take uri: Text) -> Document { Document { uri } }

pub fn Document.is_open(self) -> Bool {
  @openings.last() is some(opening) and opening.closed_in is none
}

fn Document.newest(self) -> edit Revision { @revisions[@revisions.size - 1] }

pub fn Document.open(edit self, take revision: Revision) {
  claim @revisions == old @revisions + [old revision]

  @push(revision)
  @openings.push(Opening { first_revision: @revisions.size - 1 })
}

pub fn Document.close(edit self, message: Size) {
  claim @revisions == old @revisions

  if @is_open() { @openings[@openings.size - 1].closed_in = message }
}

// Records a save with the newest revision. Only the replay can tell whether its text is needed.
pub fn Document.save(edit self, take save: Save, last_unreadable: Size?) {
  // A save makes no version, and is given to none but the newest. It isn't given to that one either
  // if the document is closed, or an edit may have been lost since.
  claim if (old @openings).last() is some(Opening { closed_in: none, .. })
      and (old @revisions).last() is some(previous)
      and (last_unreadable else 0) <= previous.message {
    adds_save(old @revisions, old save, @revisions)
  } else {
    @revisions == old @revisions
  }

  if not @is_open() { return }
  edit newest = @newest()

  // An unreadable message may have been an edit, and then this is the text of a later version.
  if last_unreadable is some(unreadable) and unreadable > newest.message {
    if @doubted_save is none { @doubted_save = save }
  } else {
    newest.add_save(save)
  }
}

// True if `after` is `before` with the save on its last revision, unless that has one already.
spec fn adds_save(before: [Revision], save: Save, after: [Revision]) -> Bool {
  before.last() is some(bare)
    and after.last() is some(saved)
    and after[..after.size - 1] == before[..before.size - 1]
    and saved.message == bare.message
    and saved.version == bare.version
    and saved.gap == bare.gap
    and saved.changes == bare.changes
    and saved.save is some(kept)
    and kept.value == (bare.save?.value else save)
}

// Records that a message changed the text in some way that can't be read.
pub fn Document.skip_edit(edit self, message: Size) {
  claim @revisions == old @revisions and @last_skipped == message

  @last_skipped = message
}

// Records an edit. `last_unreadable` is the latest message so far that couldn't be read.
pub fn Document.change(edit self, take revision: Revision, last_unreadable: Size?) {
  // The changes are kept as they came, after a gap if the text under them is in doubt.
  claim @revisions.last() is some(added)
    and added.message == (old revision).message
    and added.version == (old revision).version
    and added.changes == (old revision).changes
    and added.save == (old revision).save
    and if (old self).is_in_doubt(old revision, last_unreadable) {
      added.gap is not none
    } else {
      added.gap == (old revision).gap
    }

  // Earlier revisions stay as they were, but for a doubted save that this edit shows to be sound.
  claim not @revisions.is_empty()
    and if (old self).clears_doubt(old revision, last_unreadable)
        and old @doubted_save is some(save) {
          adds_save(old @revisions, save, @revisions[..@revisions.size - 1])
        } else {
          @revisions[..@revisions.size - 1] == old @revisions
        }

  if @is_open() {
    @follow(revision, last_unreadable)
  } else {
    revision.gap = :not_open
    @open(revision)
  }
}

// Adds an edit to an open document. A whole new text needs nothing from before a gap.
fn Document.follow(edit self, take revision: Revision, last_unreadable: Size?) {
  match @find_gap(revision.version, last_unreadable) {
    none => @release_doubted_save()
    some(gap) => if revision.changes.first() is not some(:whole(_)) { revision.gap = gap }
  }

  @push(revision)
}

fn Document.release_doubted_save(edit self) {
  if @doubted_save.take() is some(save) { @newest().add_save(save) }
}

// Returns a note if an edit's version doesn't rise.
pub fn Document.check_version(self, next: Revision) -> Finding? {
  if not @is_open() or next.version > @newest().version { return none }
  note(next.message, "version {next.version} follows version {@newest().version}")
}

spec fn Document.is_in_doubt(self, next: Revision, last_unreadable: Size?) -> Bool {
  if @openings.last() is not some(Opening { closed_in: none, .. }) { return true }
  if next.changes.first() is some(:whole(_)) { return false }
  previous = @revisions.last() else return false
  if @last_skipped is some(skipped) and previous.message < skipped { return true }
  last_unreadable is some(unreadable)
    and previous.message < unreadable
    and next.version != previous.version + 1
}

spec fn Document.clears_doubt(self, next: Revision, last_unreadable: Size?) -> Bool {
  @openings.last() is some(Opening { closed_in: none, .. })
    and @revisions.last() is some(previous)
    and (@last_skipped else 0) <= previous.message
    and ((last_unreadable else 0) <= previous.message or next.version == previous.version + 1)
}

// Says why an edit may be missing before the one that makes this version, if one may.
fn Document.find_gap(self, version: Int, last_unreadable: Size?) -> Gap? {
  previous = @newest()
  if @last_skipped is some(skipped) and skipped > previous.message { return :skipped_edit(skipped) }

  // Each edit raises the version, so there's no room for one between consecutive numbers.
  unreadable = try last_unreadable
  if unreadable <= previous.message or previous.version.checked_add(1) == version { return none }

  :possible_edit(unreadable)
}

fn Document.push(edit self, take revision: Revision) {
  require @revisions.is_empty() or @revisions[@revisions.size - 1].message < revision.message

  @by_version.get_or_insert(revision.version, []).push(@revisions.size)
  @revisions.push(revision)
  @doubted_save = none
}

// Returns the index of the revision that a message means by a version number.
pub fn Document.find_version(self, version: Int, message: Size) -> Size? {
  // It's always the version that was named, however many newer ones there are.
  claim if result is some(index) {
    index < @revisions.size and @revisions[index].version == version
  }

  claim (result is none) == @revisions.all(revision => revision.version != version)

  // If the number was used more than once, it's the last use before the message.
  claim if result is some(index) {
    every other, revision in @revisions {
      if revision.version == version and revision.message < message {
        other <= index and @revisions[index].message < message
      }
    }
  }

  indexes = try @by_version.get(version)
  earlier = @count_uses(version, message)

  // A stream that was merged from two logs can have a warning ahead of its version.
  indexes[if earlier > 0 { earlier - 1 } else { 0 }]
}

// Returns how many revisions before a message had this version number.
pub fn Document.count_uses(self, version: Int, message: Size) -> Size {
  indexes = @by_version.get(version) else return 0
  indexes.partition_point(index => @revisions[index].message < message)
}

// Returns the index of the last revision before a message.
pub fn Document.find_newest(self, message: Size) -> Size? {
  claim every index, revision in @revisions {
    (revision.message < message) == (result is some(newest) and index <= newest)
  }

  claim if result is some(newest) { newest < @revisions.size }

  Size.of(@revisions.partition_point(revision => revision.message < message) - 1)
}

pub fn Document.was_open_at(self, message: Size) -> Bool {
  count = @openings.partition_point(opening => @revisions[opening.first_revision].message < message)
  @openings.get(count - 1) is some(opening) and message <= (opening.closed_in else message)
}

// Rebuilds each revision in turn, and passes `visit` its index and its text. Returns what was found
// on the way.
pub fn Document.replay<E>(
  self,
  encoding: Encoding,
  visit: fn(Size, Draft) fails E,
) -> List<Finding> {
  claim before visit_revision(index, draft, _) {
    index == visit_revision.calls.size and @has_text(index, encoding, draft)
  }

  claim if succeeds { visit_revision.calls.size == @revisions.size }

  var draft = Draft(), found = List<Finding>()
  for index, revision in @revisions {
    invariant results_in(@revisions[..index], encoding, draft)

    found.append(draft.advance(revision, encoding))
    visit_revision(index, draft, visit)
  }

  found
}

// A claim can't name a parameter's calls, so `replay` makes them through this.
fn visit_revision<E>(index: Size, draft: Draft, visit: fn(Size, Draft) fails E) {
  visit(index, draft)
}

// Returns the text of the revision at this index, and what was found on the way.
pub fn Document.rebuild(self, index: Size, encoding: Encoding) -> (Draft, List<Finding>) {
  require index < @revisions.size
  claim @has_text(index, encoding, result.0)

  var draft = Draft(), found = List<Finding>()
  for revision in @revisions[..index + 1] { found.append(draft.advance(revision, encoding)) }
  (draft, found)
}

// True if the draft is the text of the revision at this index: the result of every change up to and
// including that revision's, and of no later one.
pub spec fn Document.has_text(self, index: Int, encoding: Encoding, draft: Draft) -> Bool {
  0 <= index < @revisions.size and results_in(@revisions[..index + 1], encoding, draft)
}

spec fn results_in(revisions: [Revision], encoding: Encoding, draft: Draft) -> Bool {
  last = revisions.last() else return draft is :unknown(_)
  any before: Draft {
    results_in(revisions[..revisions.size - 1], encoding, before)
      and advances_to(before, last, encoding, draft)
  }
}

// A revision has just one text, so every command that's claimed to use it uses the same one.
pub proof fn one_text(revisions: [Revision], encoding: Encoding, x: Draft, y: Draft) {
  require results_in(revisions, encoding, x), results_in(revisions, encoding, y)
  claim agree(x, y)

  if revisions.last() is some(last) {
    earlier = revisions[..revisions.size - 1]
    prove every p: Draft {
      every q: Draft {
        if results_in(earlier, encoding, p)
            and advances_to(p, last, encoding, x)
            and results_in(earlier, encoding, q)
            and advances_to(q, last, encoding, y) {
          agree(x, y)
        }
      }
    } by {
      one_text(earlier, encoding, p, q)
      drafts.one_outcome(p, q, last, encoding, x, y)
    }
  }
}

// A save never changes a text that's known without it, in its own revision or any later one. `bare`
// is the same history with no saves.
pub proof fn saves_keep_text(
  revisions: [Revision],
  bare: [Revision],
  encoding: Encoding,
  x: Draft,
  y: Draft,
) {
  require bare.size == revisions.size
  require every index, revision in revisions { is_unsaved(bare[index], revision) }

  require results_in(revisions, encoding, x), results_in(bare, encoding, y)
  claim keeps(x, y)

  if revisions.last() is some(last) {
    count = revisions.size - 1
    prove every p: Draft {
      every q: Draft {
        if results_in(revisions[..count], encoding, p)
            and advances_to(p, last, encoding, x)
            and results_in(bare[..count], encoding, q)
            and advances_to(q, bare[count], encoding, y) {
          keeps(x, y)
        }
      }
    } by {
      saves_keep_text(revisions[..count], bare[..count], encoding, p, q)
      drafts.saves_only_add(p, q, last, bare[count], encoding, x, y)
    }
  }
}
