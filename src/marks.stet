// Replays a document while it follows marked spans of its text through the edits.
import ./columns { Encoding }
import ./drafts { Change, Draft, Revision, Step }
import ./findings { Finding }
import ./positions { Span }
import ./splices

// Where a marked text has been carried.
pub type Spot = at(Span) | overwritten(message: Size)

pub data Mark<T> {
  item: T,
  due: Size,                  // the message up to which it's followed
  spot: Spot?,                // none if the document's text was unknown at any point
  text: ProofOnly<List<u8>>,  // what was marked
}

pub type Tracker<T> { pub readonly draft: Draft, marks: List<Mark<T>> = [] }
  claim every mark in @marks { mark.is_true_of(@draft) }

// A mark that's still somewhere is on exactly the text that was marked.
pub spec fn Mark.is_true_of(self, draft: Draft) -> Bool {
  @spot is not some(:at(span))
    or (draft is :known(buffer) and span.fits(buffer) and span.bytes_in(buffer) == @text)
}

pub fn Tracker.new() -> Tracker<T> { Tracker { draft: Draft() } }

pub fn Tracker.add(edit self, take mark: Mark<T>) {
  proved require mark.is_true_of(@draft)
  claim @draft == old @draft and identical(@marks, old @marks + [old mark])

  @marks.push(mark)
}

// Applies a message's changes, and carries the marks through each.
pub fn Tracker.advance(edit self, revision: Revision, encoding: Encoding) -> List<Finding> {
  claim drafts.advances_to(old @draft, revision, encoding, @draft)

  // Only a mark's spot changes.
  claim @marks.size == (old @marks).size and every index, mark in @marks {
    identical(mark, Mark { ..(old @marks)[index], spot: mark.spot })
  }

  if revision.gap is not none { lose_all(edit @marks) }
  @draft.advance_by(revision, encoding, (edit draft, change, step, unit) => {
    apply(edit draft, edit @marks, change, step, unit)
  })
}

fn apply<T>(
  edit draft: Draft,
  edit marks: List<Mark<T>>,
  change: Change,
  step: Step,
  encoding: Encoding,
) -> List<Finding> {
  splice = match draft {
    :known(before) if not marks.is_empty() => splices.of_change(before, change, encoding)
    else => none
  }

  found = draft.apply(change, step, encoding)
  match draft {
    :unknown(_) => lose_all(edit marks)
    :known(after) => if splice is some(made) {
      for edit mark in marks {
        some(:at(span)) = mark.spot else continue
        mark.spot = match made.carry(span, after) {
          some(carried) => :at(carried)
          none => :overwritten(step.message)
        }
      }
    }
  }

  found
}

fn lose_all<T>(edit marks: List<Mark<T>>) {
  for edit mark in marks { mark.spot = none }
}

// Removes and returns the marks that are due at this message.
pub fn Tracker.take_due(edit self, message: Size) -> List<Mark<T>> {
  claim @draft == old @draft
  claim every mark in result { mark.due == message and mark.is_true_of(@draft) }
  claim every mark in result {
    any kept in old @marks { identical(kept, mark) }
  }

  claim every mark in @marks { mark.due != message }
  claim result.size + @marks.size == (old @marks).size

  var due = List<Mark<T>>()
  for index in reverse 0..@marks.size {
    if @marks[index].due == message { due.push(@marks.swap_remove(index)) }
  }

  due
}
