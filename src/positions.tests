fn range(start: (Size, Size), end: (Size, Size)) -> Range {
  Range {
    start: Position { line: start.0, column: start.1 },
    end: Position { line: end.0, column: end.1 },
  }
}

fn covered(text: Str, range: Range, encoding: Encoding) -> Text {
  span = resolve(Buffer(text), range, encoding).span
  text[span.start..span.end]
}

test "one range covers different text in each encoding" {
  expect covered("😀abcdef", range((0, 4), (0, 6)), :utf8) == "ab"
  expect covered("😀abcdef", range((0, 4), (0, 6)), :utf16) == "cd"
  expect covered("😀abcdef", range((0, 4), (0, 6)), :utf32) == "de"
}

test "a range can span lines" {
  expect covered("ab\r\ncd\ref", range((0, 1), (2, 1)), :utf16) == "b\r\ncd\re"
}

test "a position past the end means that end, and leaves the line break out" {
  buffer = Buffer("ab\r\ncd")
  expect resolve(buffer, range((0, 0), (0, 2)), :utf16)
    == Resolved { span: Span { start: 0, end: 2 }, is_past_end: false }
  expect resolve(buffer, range((0, 0), (0, 3)), :utf16)
    == Resolved { span: Span { start: 0, end: 2 }, is_past_end: true }
  expect resolve(buffer, range((1, 0), (2, 0)), :utf16)
    == Resolved { span: Span { start: 4, end: 6 }, is_past_end: true }
}

test "either end of a range is refused inside a character" {
  position = Position { line: 0, column: 2 }
  expect covered(
    "a😀b",
    each(range((0, 0), (0, 2)), range((0, 2), (0, 4))),
    :utf16,
  ) fails Fault.inside_character(position, "😀")
}

test "a range that runs backwards is refused" {
  expect covered("ab\ncd", range((1, 0), (0, 1)), :utf16) fails Fault.backwards
}

test "a backwards range is refused even if both of its positions mean the same end" {
  backwards = each(range((0, 9), (0, 5)), range((0, 4), (0, 3)), range((2, 0), (1, 0)))
  expect covered("abc", backwards, each(Encoding.all)) fails Fault.backwards
}

test "an edit replaces just its range" {
  var buffer = Buffer("a😀b\ncd")
  _ = replace(edit buffer, range((0, 3), (1, 1)), "é", :utf16)
  expect buffer.text == "a😀éd"
}

test "the range between two offsets is counted in the given unit" {
  (encoding, expected) = each((Encoding.utf8, 4), (Encoding.utf16, 2), (Encoding.utf32, 1))
  expect range_between(Buffer("a\r\n😀b\r"), 7, 9, encoding) == range((1, expected), (2, 0))
}

test "an offset has a position unless it's inside a character or a CR LF" {
  buffer = Buffer("é\r\n\n\r")
  expect [0, 1, 2, 3, 4, 5, 6, 7].filter(offset => buffer.has_position(offset)) == [0, 2, 4, 5, 6]
}
