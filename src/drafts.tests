import ./positions { Position }

// An edit of the first line.
fn part(start: Size, end: Size, text: Str) -> Change {
  :part(
    Range { start: Position { line: 0, column: start }, end: Position { line: 0, column: end } },
    text,
  )
}

// Returns the text after one message with these changes, if it's known, and what was found.
fn outcome(take changes: List<Change>) -> (Text?, List<Text>) {
  var draft = Draft()
  found = draft.advance(Revision { message: 7, version: 1, changes }, :utf16)
  text: Text? = if draft is :known(buffer) { buffer.text } else { none }
  (text, found.map(finding => "{finding}"))
}

test "each edit sees what the one before it left" {
  expect outcome([:whole("abc"), part(0, 0, "😀"), part(2, 3, "X")]) == ("😀Xbc", [])
  expect outcome([:whole("abc"), part(2, 3, "X"), part(0, 0, "😀")]) == ("😀abX", [])
}

test "an edit inside a character is reported, and later edits aren't guessed at" {
  expect outcome([:whole("😀"), part(1, 1, "x"), part(0, 0, "y")])
    == (
      none,
      [`problem in message 7: edit 2 can't be applied: position 0:1 is inside the character "😀"`],
    )
}

test "a backwards edit is reported" {
  expect outcome([:whole("abc"), part(2, 1, "")])
    == (
      none,
      ["problem in message 7: edit 2 can't be applied: range 0:2-0:1 ends before it starts"],
    )
}

test "an edit past the end of its line is applied, with a note" {
  expect outcome([:whole("a\nb"), part(5, 5, "!")])
    == (
      "a!\nb",
      [
        "note in message 7: edit 2: range 0:5-0:5 passes the end of a line or of the document, and stops there",
      ],
    )
}

test "a whole text makes a lost document known again" {
  expect outcome([:whole("a"), :lost("gone"), :whole("b"), part(1, 1, "c")])
    == ("bc", ["problem in message 7: gone"])
}
