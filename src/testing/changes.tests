// Builds changes for the tests that apply them without a stream.
import ../drafts { Change }
import ../positions { Position, Range }

pub fn in_first_line(start: Size, end: Size, text: Str) -> Change {
  :part(
    Range { start: Position { line: 0, column: start }, end: Position { line: 0, column: end } },
    text,
  )
}
