import ./drafts { Gap }
import ./testing/changes { in_first_line }

// Marks "teh" in "a teh b", and follows it through messages that are numbered from 2.
fn follow(messages: [List<Change>], gap_before: Size? = none) -> Spot? {
  var tracker = Tracker<Int>.new()
  _ = tracker.advance(Revision { message: 1, version: 1, changes: [:whole("a teh b")] }, :utf16)
  tracker.add(Mark {
    item: 0,
    due: 9,
    spot: :at(Span { start: 2, end: 5 }),
    text: proof_only("teh".bytes),
  })

  for index, changes in messages {
    message = index + 2
    gap: Gap? = if message == gap_before { :not_open } else { none }
    _ = tracker.advance(Revision { message, version: message, gap, changes }, :utf16)
  }

  tracker.take_due(9)[0].spot
}

test "a mark is carried through each edit of each message" {
  expect follow([[in_first_line(0, 0, "😀"), in_first_line(4, 4, "x")], [], [:whole("a xteh b")]])
    == :at(Span { start: 3, end: 6 })
}

test "a mark stays overwritten, even if its text comes back" {
  expect follow([[], [:whole("a the b")], [:whole("a teh b")], [in_first_line(0, 7, "")]])
    == :overwritten(3)
  expect follow([[in_first_line(3, 4, ""), in_first_line(3, 3, "e")]]) == :overwritten(2)
}

test "a mark is lost if the text is unknown even for a moment, or after an overwrite" {
  loss = each(Change.unreadable("gone"), in_first_line(1, 0, "backwards"))
  expect follow([[loss, :whole("a teh b")]]) is none
  expect follow([[:whole("")], [loss]]) is none
}

test "a mark is lost at a gap too" {
  expect follow([[:whole("a teh b")]], gap_before: 2) is none
  expect follow([[:whole("")], []], gap_before: 3) is none
}

test "each mark is handed back once, when it's due" {
  var tracker = Tracker<Int>.new()
  _ = tracker.advance(Revision { message: 1, version: 1, changes: [:whole("")] }, :utf16)
  for item, due in [2, 3, 2, 2, 3] {
    tracker.add(Mark { item, due, spot: :at(Span { start: 0, end: 0 }), text: proof_only([]) })
  }

  for (message, items) in [(1, List<Int>()), (2, [0, 2, 3]), (2, []), (3, [1, 4])] {
    expect tracker.take_due(message).map(mark => mark.item).sorted() == items
  }
}
