// Applies the editor's changes to a document's text, or says why the text is no longer known.
import ./buffer { Buffer, same_lines }
import ./columns { Encoding }
import ./findings { Finding, note, problem }
import ./positions { Range, is_at, is_refused }

// What one message did to a document, and what other messages say of the version that it made.
pub data Revision {
  message: Size,
  version: Int,
  gap: Gap? = none,
  changes: List<Change>,

  // This counts only if the changes leave the text unknown. It's boxed, since few revisions have
  // one.
  save: Box<Save>? = none,
}

// The first save leaves the text known, so a later one could never be used.
pub fn Revision.add_save(edit self, take save: Save) {
  if @save is none { @save = Box.of(save) }
}

// One of a message's edits.
pub type Change = whole(Text) | part(Range, Text) | unreadable(reason: Text)

// Why edits may be missing before a message's own.
pub type Gap = not_open | skipped_edit(message: Size) | possible_edit(message: Size)

pub Gap is Shown {
  fn text(self) -> Text {
    match self {
      :not_open => "the document is edited while it isn't open"
      :skipped_edit(message) => "message {message} changed the document, and can't be read"
      :possible_edit(message) => "message {message} can't be read, and may have been an edit"
    }
  }
}

// The text that a later message gave for a version, when the editor saved it.
pub data Save { message: Size, text: Text, has_half_pair: Bool }

// A document's text at some point in the replay.
pub type Draft = known(Buffer) | unknown(Loss)

// Where the replay lost track of the text.
pub data Loss { message: Size, reason: Text }

pub Loss is Shown {
  fn text(self) -> Text { "the text is unknown since message {@message}: {@reason}" }
}

pub fn Draft.new() -> Draft { :unknown(Loss { message: 0, reason: "it hasn't been sent" }) }

// Applies a message's changes in order, each to the text that the one before it left.
pub fn Draft.advance(edit self, revision: Revision, encoding: Encoding) -> List<Finding> {
  claim advances_to(old self, revision, encoding, self)

  // The text is never lost in silence.
  claim if old self is :known(_) and self is :unknown(_) {
    any finding in result { finding.level is :problem }
  }

  @advance_by(revision, encoding, Draft.apply)
}

// Does the same, for a caller that has more to do at each change. `apply` has to make the change.
pub fn Draft.advance_by(
  edit self,
  revision: Revision,
  encoding: Encoding,
  apply: fn(edit Draft, Change, Step, Encoding) -> List<Finding>,
) -> List<Finding> {
  claim advances_to(old self, revision, encoding, self)

  var found = List<Finding>()
  if revision.gap is some(gap) { found.push(@lose(revision.message, "{gap}")) }

  spec start = self
  for index, change in revision.changes {
    invariant leads_to(start, revision.changes[..index], encoding, self)

    step = Step { message: revision.message, number: index + 1 }
    found.append(apply(edit self, change, step, encoding))
  }

  if revision.save is some(save) { found.append(@recover(save.value, revision.version)) }
  found
}

// Which edit of which message is being applied. Both count from 1.
pub data Step { message: Size, number: Size }

pub fn Draft.apply(edit self, change: Change, step: Step, encoding: Encoding) -> List<Finding> {
  claim is_step(old self, change, encoding, self)
  claim if change is :whole(text) { self is :known(after) and after.text == text }

  // Text is never guessed at. Only a whole new text or a save makes it known again.
  claim if change is :unreadable(_) {
    self is :unknown(_) and result is [found] and found.level is :problem
  }

  claim if change is :part(_, _) and old self is :unknown(_) { self is :unknown(_) }

  claim if change is :part(range, text) and old self is :known(before) {
    match self {
      :known(after) =>
        not is_refused(before, range, encoding) and is_edit(before, after, range, text, encoding)
      :unknown(_) =>
        is_refused(before, range, encoding) and result is [found] and found.level is :problem
    }
  }

  match change {
    :whole(text) => self = :known(Buffer(text))
    :unreadable(reason) => return [@lose(step.message, reason)]
    :part(range, text) => if edit self is :known(buffer) {
      replaced = positions.replace(edit buffer, range, text, encoding) catch fault {
        return [@lose(step.message, "edit {step.number} can't be applied: {fault.describe(range)}")]
      }

      if replaced.is_past_end {
        return [note(step.message, "edit {step.number}: {positions.describe_past_end(range)}")]
      }
    }
  }

  []
}

fn Draft.recover(edit self, save: Save, version: Int) -> List<Finding> {
  // A save supplies a text that's unknown, and says so. Otherwise it leaves no trace.
  claim if old self is :known(_) {
    self == old self and result.is_empty()
  } else {
    self is :known(after)
      and after.text == save.text
      and not result.is_empty()
      and every found in result { found.level is :note and found.message == save.message }
  }

  if self is :known(_) { return [] }
  self = :known(Buffer(save.text))
  taken = note(save.message, "the text of version {version} is taken from this save")
  if save.has_half_pair { [findings.half_pair(save.message), taken] } else { [taken] }
}

fn Draft.lose(edit self, message: Size, reason: Str) -> Finding {
  claim self is :unknown(_) and result.level is :problem

  self = :unknown(Loss { message, reason })
  problem(message, reason)
}

// True if the revision takes `before` to `after`: first its gap, then its changes, then its save.
pub spec fn advances_to(
  before: Draft,
  revision: Revision,
  encoding: Encoding,
  after: Draft,
) -> Bool {
  any start: Draft {
    any edited: Draft {
      is_past_gap(before, revision.gap, start)
        and leads_to(start, revision.changes, encoding, edited)
        and is_past_save(edited, revision.save, after)
    }
  }
}

spec fn is_past_gap(before: Draft, gap: Gap?, after: Draft) -> Bool {
  if gap is none { after == before } else { after is :unknown(_) }
}

spec fn is_past_save(before: Draft, save: Box<Save>?, after: Draft) -> Bool {
  if before is :unknown(_) and save is some(used) {
    after is :known(buffer) and buffer.text == used.text
  } else {
    after == before
  }
}

// True if making the changes to `before`, one after another, leaves `after`.
spec fn leads_to(before: Draft, changes: [Change], encoding: Encoding, after: Draft) -> Bool {
  last = changes.last() else return after == before
  any middle: Draft {
    leads_to(before, changes[..changes.size - 1], encoding, middle)
      and is_step(middle, last, encoding, after)
  }
}

spec fn is_step(before: Draft, change: Change, encoding: Encoding, after: Draft) -> Bool {
  opaque
  match change {
    :whole(text) => after is :known(buffer) and buffer.text == text
    :unreadable(_) => after is :unknown(_)
    :part(range, text) => if before is :known(source) and not is_refused(source, range, encoding) {
      after is :known(buffer) and is_edit(source, buffer, range, text, encoding)
    } else {
      after is :unknown(_)
    }
  }
}

// True if the change takes one known text to another.
pub spec fn changes_to(before: Buffer, change: Change, encoding: Encoding, after: Buffer) -> Bool {
  match change {
    :whole(text) => after.text == text
    :unreadable(_) => false
    :part(range, text) =>
      not is_refused(before, range, encoding) and is_edit(before, after, range, text, encoding)
  }
}

// True if `after` is `before` with just the range replaced.
spec fn is_edit(
  before: Buffer,
  after: Buffer,
  range: Range,
  text: Str,
  encoding: Encoding,
) -> Bool {
  any start in 0..before.text.size + 1 {
    any end in start..before.text.size + 1 {
      is_at(before, range.start, encoding, start)
        and is_at(before, range.end, encoding, end)
        and after.text.bytes == before.text.bytes[..start] + text.bytes + before.text.bytes[end..]
    }
  }
}

// True if both have the same text, or neither is known.
pub spec fn agree(a: Draft, b: Draft) -> Bool { a == b or (a is :unknown(_) and b is :unknown(_)) }

// True if `fuller` has the same text as `draft`, or `draft` is unknown.
pub spec fn keeps(fuller: Draft, draft: Draft) -> Bool { draft is :unknown(_) or fuller == draft }

// True if the two have the same edits, and `bare` has no save.
pub spec fn is_unsaved(bare: Revision, revision: Revision) -> Bool {
  bare.gap == revision.gap and bare.changes == revision.changes and bare.save is none
}

// A save can only make known a text that's unknown without it.
pub proof fn saves_only_add(
  a: Draft,
  b: Draft,
  revision: Revision,
  bare: Revision,
  encoding: Encoding,
  x: Draft,
  y: Draft,
) {
  require keeps(a, b), is_unsaved(bare, revision)
  require advances_to(a, revision, encoding, x), advances_to(b, bare, encoding, y)
  claim keeps(x, y)

  prove every p: Draft {
    every q: Draft {
      every edited: Draft {
        if keeps(p, q)
            and leads_to(p, revision.changes, encoding, edited)
            and leads_to(q, revision.changes, encoding, y) {
          keeps(edited, y)
        }
      }
    }
  } by {
    changes_keep(p, q, revision.changes, encoding, edited, y)
  }
}

// A revision leaves no choice of text.
pub proof fn one_outcome(
  a: Draft,
  b: Draft,
  revision: Revision,
  encoding: Encoding,
  x: Draft,
  y: Draft,
) {
  require agree(a, b), advances_to(a, revision, encoding, x), advances_to(b, revision, encoding, y)
  claim agree(x, y)

  prove every p: Draft {
    every q: Draft {
      every u: Draft {
        every v: Draft {
          if agree(p, q)
              and leads_to(p, revision.changes, encoding, u)
              and leads_to(q, revision.changes, encoding, v) {
            agree(u, v)
          }
        }
      }
    }
  } by {
    changes_keep(p, q, revision.changes, encoding, u, v)
    changes_keep(q, p, revision.changes, encoding, v, u)
  }

  if x is :known(left) and y is :known(right) and left.text == right.text {
    same_lines(left, right)
  }
}

// The same changes make no more of a text known from `b` than from `a`, which keeps it.
proof fn changes_keep(
  a: Draft,
  b: Draft,
  changes: [Change],
  encoding: Encoding,
  x: Draft,
  y: Draft,
) {
  require keeps(a, b), leads_to(a, changes, encoding, x), leads_to(b, changes, encoding, y)
  claim keeps(x, y)

  if changes.last() is some(last) {
    earlier = changes[..changes.size - 1]
    prove every p: Draft {
      every q: Draft {
        if leads_to(a, earlier, encoding, p)
            and is_step(p, last, encoding, x)
            and leads_to(b, earlier, encoding, q)
            and is_step(q, last, encoding, y) {
          keeps(x, y)
        }
      }
    } by {
      changes_keep(a, b, earlier, encoding, p, q)
      step_keeps(p, q, last, encoding, x, y)
    }
  }
}

proof fn step_keeps(a: Draft, b: Draft, change: Change, encoding: Encoding, x: Draft, y: Draft) {
  require keeps(a, b), is_step(a, change, encoding, x), is_step(b, change, encoding, y)
  claim keeps(x, y)

  if agree(a, b) { one_step(a, b, change, encoding, x, y) }
  if x is :known(left) and y is :known(right) and change is :whole(_) { same_lines(left, right) }
}

proof fn one_step(a: Draft, b: Draft, change: Change, encoding: Encoding, x: Draft, y: Draft) {
  require agree(a, b), is_step(a, change, encoding, x), is_step(b, change, encoding, y)
  claim agree(x, y)

  if a is :known(source) and change is :part(range, _) {
    positions.one_offset(source, range.start, encoding)
    positions.one_offset(source, range.end, encoding)
  }

  if x is :known(left) and y is :known(right) { same_lines(left, right) }
}
