// Replays a document while it follows marked stretches of its text through the edits.
import ./columns { Encoding }
import ./drafts { Change, Draft, Revision, Step }
import ./findings { Finding }
import ./splices { Stretch }

// What has become of a marked text. It's lost if the document's text was unknown at any point.
pub type Spot = at(Stretch) | overwritten(message: Size) | lost

// `due` is the message up to which the mark is followed.
pub data Mark<T> { item: T, due: Size, spot: Spot }

pub type Tracker<T> { pub readonly draft: Draft, marks: List<Mark<T>> = [] }

pub fn Tracker.new() -> Tracker<T> { Tracker { draft: Draft() } }

// Marks a stretch of the text as it is now.
pub fn Tracker.mark(edit self, stretch: Stretch, due: Size, take item: T) {
  @marks.push(Mark { item, due, spot: :at(stretch) })
}

// Applies a message's changes as `Draft.advance` does, and carries the marks through each.
pub fn Tracker.advance(edit self, revision: Revision, encoding: Encoding) -> List<Finding> {
  var found = List<Finding>(), step = Step { message: revision.message, number: 0 }
  for change in revision.changes {
    step.count(change)
    if @apply(change, step, encoding) is some(finding) { found.push(finding) }
  }

  found
}

fn Tracker.apply(edit self, change: Change, step: Step, encoding: Encoding) -> Finding? {
  splice = match @draft {
    :known(before) if not @marks.is_empty() => splices.of_change(before, change, encoding)
    else => none
  }

  finding = @draft.apply(change, step, encoding)
  match @draft {
    :unknown(_) => for edit mark in @marks { mark.spot = :lost }
    :known(after) => if splice is some(made) {
      for edit mark in @marks {
        :at(stretch) = mark.spot else continue
        mark.spot = match made.carry(stretch, after) {
          some(carried) => :at(carried)
          none => :overwritten(step.message)
        }
      }
    }
  }

  finding
}

// Removes and returns the marks that are due at this message.
pub fn Tracker.take_due(edit self, message: Size) -> List<Mark<T>> {
  var due = List<Mark<T>>()
  for index in reverse 0..@marks.size {
    if @marks[index].due == message { due.push(@marks.swap_remove(index)) }
  }

  due
}
