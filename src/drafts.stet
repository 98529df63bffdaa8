// Applies the editor's changes to a document's text, or says why the text is no longer known.
import ./buffer { Buffer, same_lines }
import ./columns { Encoding }
import ./findings { Finding, note, problem }
import ./positions { Range, is_at, is_refused }

pub type Change =
  | whole(Text)
  | part(Range, Text)
  | lost(reason: Text)  // an edit that can't be read
  | gap(reason: Text)  // marks that edits may be missing before a message's own
  | saved(Save)  // comes after a message's own, and counts only if they leave the text unknown

// The text that a later message gave for a version, when the editor saved it.
pub data Save { message: Size, version: Int, text: Text, has_half_pair: Bool }

// What one message did to a document, and any saves of the version that it made.
pub data Revision { message: Size, version: Int, changes: List<Change> }

// A document's text at some point in the replay.
pub type Draft = known(Buffer) | unknown(Loss)

// Where the replay lost track of the text.
pub data Loss { message: Size, reason: Text }

pub Loss is Shown {
  fn text(self) -> Text { "the text is unknown since message {@message}: {@reason}" }
}

pub fn Draft.new() -> Draft { :unknown(Loss { message: 0, reason: "it hasn't been sent" }) }

// Applies a message's changes in order, each to the text that the one before it left.
pub fn Draft.advance(edit self, revision: Revision, encoding: Encoding) -> List<Finding> {
  claim leads_to(old self, revision.changes, encoding, self)

  // The text is never lost in silence.
  claim if old self is :known(_) and self is :unknown(_) {
    any finding in result { finding.level is :problem }
  }

  var found = List<Finding>(), step = Step { message: revision.message, number: 0 }
  for change in revision.changes {
    step.count(change)
    found.append(@apply(change, step, encoding))
  }

  found
}

// Which edit of which message is being applied. Both count from 1.
pub data Step { message: Size, number: Size }

// Goes on to this change. The mark of a gap isn't one of the message's edits, and nor is a save.
pub fn Step.count(edit self, change: Change) {
  if change is not :gap(_) | :saved(_) { @number += 1 }
}

pub fn Draft.apply(edit self, change: Change, step: Step, encoding: Encoding) -> List<Finding> {
  claim is_step(old self, change, encoding, self)
  claim if change is :whole(text) { self is :known(after) and after.text == text }

  // Text is never guessed at. Only a whole new text or a save makes it known again.
  claim if change is :lost(_) | :gap(_) {
    self is :unknown(_) and result is [found] and found.level is :problem
  }

  // A save supplies a text that's unknown, and says so. Otherwise it leaves no trace.
  claim if change is :saved(save) {
    if old self is :known(_) {
      self == old self and result.is_empty()
    } else {
      self is :known(after)
        and after.text == save.text
        and not result.is_empty()
        and every found in result { found.level is :note and found.message == save.message }
    }
  }

  claim if change is :part(_, _) and old self is :unknown(_) { self is :unknown(_) }

  claim if change is :part(range, text) and old self is :known(before) {
    match self {
      :known(after) =>
        not is_refused(before, range, encoding) and is_edit(before, after, range, text, encoding)
      :unknown(_) =>
        is_refused(before, range, encoding) and result is [found] and found.level is :problem
    }
  }

  match change {
    :whole(text) => self = :known(Buffer(text))
    :lost(reason) | :gap(reason) => return [@lose(step.message, reason)]
    :saved(save) => if self is :unknown(_) {
      self = :known(Buffer(save.text))
      return save.notes()
    }
    :part(range, text) => if edit self is :known(buffer) {
      span = positions.replace(edit buffer, range, text, encoding) catch fault {
        return [@lose(step.message, "edit {step.number} can't be applied: {fault.describe(range)}")]
      }

      if span.is_past_end {
        return [note(step.message, "edit {step.number}: {positions.describe_past_end(range)}")]
      }
    }
  }

  []
}

fn Save.notes(self) -> List<Finding> {
  taken = note(@message, "the text of version {@version} is taken from this save")
  if @has_half_pair { [note(@message, findings.half_pair), taken] } else { [taken] }
}

fn Draft.lose(edit self, message: Size, reason: Str) -> Finding {
  self = :unknown(Loss { message, reason })
  problem(message, reason)
}

// True if making the changes to `before`, one after another, leaves `after`.
pub spec fn leads_to(before: Draft, changes: [Change], encoding: Encoding, after: Draft) -> Bool {
  last = changes.last() else return after == before
  any middle: Draft {
    leads_to(before, changes[..changes.size - 1], encoding, middle)
      and is_step(middle, last, encoding, after)
  }
}

spec fn is_step(before: Draft, change: Change, encoding: Encoding, after: Draft) -> Bool {
  opaque
  match change {
    :whole(text) => after is :known(buffer) and buffer.text == text
    :lost(_) | :gap(_) => after is :unknown(_)
    :saved(save) => match before {
      :known(_) => after == before
      :unknown(_) => after is :known(buffer) and buffer.text == save.text
    }
    :part(range, text) => if before is :known(source) and not is_refused(source, range, encoding) {
      after is :known(buffer) and is_edit(source, buffer, range, text, encoding)
    } else {
      after is :unknown(_)
    }
  }
}

// True if the change takes one known text to another.
pub spec fn changes_to(before: Buffer, change: Change, encoding: Encoding, after: Buffer) -> Bool {
  match change {
    :whole(text) => after.text == text
    :lost(_) | :gap(_) => false
    :saved(_) => after == before
    :part(range, text) =>
      not is_refused(before, range, encoding) and is_edit(before, after, range, text, encoding)
  }
}

// True if `after` is `before` with just the range replaced.
spec fn is_edit(
  before: Buffer,
  after: Buffer,
  range: Range,
  text: Str,
  encoding: Encoding,
) -> Bool {
  any start in 0..before.text.size + 1 {
    any end in start..before.text.size + 1 {
      is_at(before, range.start, encoding, start)
        and is_at(before, range.end, encoding, end)
        and after.text.bytes == before.text.bytes[..start] + text.bytes + before.text.bytes[end..]
    }
  }
}

// True if both have the same text, or neither is known.
pub spec fn agree(a: Draft, b: Draft) -> Bool { a == b or (a is :unknown(_) and b is :unknown(_)) }

// True if `fuller` has the same text as `draft`, or `draft` is unknown.
pub spec fn keeps(fuller: Draft, draft: Draft) -> Bool { draft is :unknown(_) or fuller == draft }

pub spec fn without_saves(changes: [Change]) -> [Change] {
  last = changes.last() else return []
  earlier = without_saves(changes[..changes.size - 1])
  if last is :saved(_) { earlier } else { earlier + [last] }
}

// Saves among the changes can only make known a text that's unknown without them.
pub proof fn saves_only_add(
  a: Draft,
  b: Draft,
  changes: [Change],
  encoding: Encoding,
  x: Draft,
  y: Draft,
) {
  require keeps(a, b), leads_to(a, changes, encoding, x)
  require leads_to(b, without_saves(changes), encoding, y)
  claim keeps(x, y)

  if changes.last() is some(last) {
    earlier = changes[..changes.size - 1]
    if last is :saved(_) {
      prove every p: Draft {
        if leads_to(a, earlier, encoding, p) and is_step(p, last, encoding, x) { keeps(x, y) }
      } by {
        saves_only_add(a, b, earlier, encoding, p, y)
      }
    } else {
      prove every p: Draft {
        every q: Draft {
          if leads_to(a, earlier, encoding, p)
              and is_step(p, last, encoding, x)
              and leads_to(b, without_saves(earlier), encoding, q)
              and is_step(q, last, encoding, y) {
            keeps(x, y)
          }
        }
      } by {
        saves_only_add(a, b, earlier, encoding, p, q)
        step_keeps(p, q, last, encoding, x, y)
      }
    }
  }
}

proof fn step_keeps(a: Draft, b: Draft, change: Change, encoding: Encoding, x: Draft, y: Draft) {
  require change is not :saved(_), keeps(a, b)
  require is_step(a, change, encoding, x), is_step(b, change, encoding, y)
  claim keeps(x, y)

  if agree(a, b) { one_step(a, b, change, encoding, x, y) }
  if x is :known(left) and y is :known(right) and change is :whole(_) { same_lines(left, right) }
}

// The changes leave no choice of text.
pub proof fn one_outcome(
  a: Draft,
  b: Draft,
  changes: [Change],
  encoding: Encoding,
  x: Draft,
  y: Draft,
) {
  require agree(a, b), leads_to(a, changes, encoding, x), leads_to(b, changes, encoding, y)
  claim agree(x, y)

  if changes.last() is some(last) {
    earlier = changes[..changes.size - 1]
    prove every p: Draft {
      every q: Draft {
        if leads_to(a, earlier, encoding, p)
            and is_step(p, last, encoding, x)
            and leads_to(b, earlier, encoding, q)
            and is_step(q, last, encoding, y) {
          agree(x, y)
        }
      }
    } by {
      one_outcome(a, b, earlier, encoding, p, q)
      one_step(p, q, last, encoding, x, y)
    }
  }
}

proof fn one_step(a: Draft, b: Draft, change: Change, encoding: Encoding, x: Draft, y: Draft) {
  require agree(a, b), is_step(a, change, encoding, x), is_step(b, change, encoding, y)
  claim agree(x, y)

  if a is :known(source) and change is :part(range, _) {
    positions.one_offset(source, range.start, encoding)
    positions.one_offset(source, range.end, encoding)
  }

  if x is :known(left) and y is :known(right) { same_lines(left, right) }
}
