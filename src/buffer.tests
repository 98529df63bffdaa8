fn Buffer.lines(self) -> List<Text> {
  List.filled_by(@line_starts.size, number => "{@line(number)}")
}

test "lines end with LF, CR LF or CR" {
  expect Buffer("a\nb\r\nc\rd").lines() == ["a", "b", "c", "d"]
  expect Buffer("\n\r\r\n").lines() == ["", "", "", ""]
  expect Buffer("").lines() == [""]
}

test "other separators don't end a line" {
  expect Buffer("a\u{2028}b\u{85}c\u{c}d").line_starts == [0]
}

test "an edit can join a CR to an LF, or part them" {
  var buffer = Buffer("a\rx\nb")
  buffer.replace(2, 3, "")
  expect buffer.lines() == ["a", "b"]
  buffer.replace(2, 2, "y")
  expect buffer.lines() == ["a", "y", "b"]
}

table Piece | text: Str {
  letter    | "a"
  cr        | "\r"
  lf        | "\n"
}

test "edits leave the same index as a fresh start" (edits: List<(u8, u8, List<Piece>)>) {
  var buffer = Buffer("")
  for (a, b, pieces) in edits {
    start = Int(a) % (buffer.text.size + 1)
    end = start + Int(b) % (buffer.text.size - start + 1)
    buffer.replace(start, end, pieces.map(piece => piece.text).join(""))
    expect buffer.line_starts == Buffer(buffer.text).line_starts
  }
}
