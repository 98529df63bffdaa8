import ./testing/changes { in_first_line }
import ./testing/readers { known_text }

// Returns the text after one message with these changes, if it's known, and what was found.
fn outcome(take changes: List<Change>) -> (Text?, List<Text>) {
  var draft = Draft()
  found = draft.advance(Revision { message: 7, version: 1, changes }, :utf16)
  (known_text(draft), found.map(finding => "{finding}"))
}

test "each edit sees what the one before it left" {
  expect outcome([:whole("abc"), in_first_line(0, 0, "😀"), in_first_line(2, 3, "X")])
    == ("😀Xbc", [])
  expect outcome([:whole("abc"), in_first_line(2, 3, "X"), in_first_line(0, 0, "😀")])
    == ("😀abX", [])
}

test "an edit inside a character is reported, and later edits aren't guessed at" {
  expect outcome([:whole("😀"), in_first_line(1, 1, "x"), in_first_line(0, 0, "y")])
    == (
      none,
      [`problem in message 7: edit 2 can't be applied: position 0:1 is inside the character "😀"`],
    )
}

test "a backwards edit is reported" {
  expect outcome([:whole("abc"), in_first_line(2, 1, "")])
    == (
      none,
      ["problem in message 7: edit 2 can't be applied: range 0:2-0:1 ends before it starts"],
    )
}

test "an edit past the end of its line is applied, with a note" {
  expect outcome([:whole("a\nb"), in_first_line(5, 5, "!")])
    == (
      "a!\nb",
      [
        "note in message 7: edit 2: range 0:5-0:5 passes the end of a line or of the document, and stops there",
      ],
    )
}

test "a whole text makes a lost document known again" {
  expect outcome([:whole("a"), :unreadable("gone"), :whole("b"), in_first_line(1, 1, "c")])
    == ("bc", ["problem in message 7: gone"])
}
