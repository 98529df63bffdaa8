// Turns the protocol's lines and columns into byte offsets in a document's text.
import ./buffer { Buffer, is_line_end, is_within_line }
import ./columns { Encoding }

// Stands for every line or column that's too large to mean anything but "to the end".
pub const past_every_end: Size = Size.largest()

// Both count from 0.
pub data Position { line: Size, column: Size }

pub data Range { start: Position, end: Position }

pub Position is Shown {
  fn text(self) -> Text { "{coordinate_text(@line)}:{coordinate_text(@column)}" }
}

fn coordinate_text(number: Size) -> Text {
  if number == past_every_end { "max" } else { "{number}" }
}

pub Range is Shown {
  fn text(self) -> Text { "{@start}-{@end}" }
}

// Part of a text, in bytes.
pub data Span { start: Size, end: Size }

// What a range covers. The protocol says that a position past the end of its line, or of the
// document, means that end. `is_past_end` tells when that rule was used.
pub data Resolved { span: Span, is_past_end: Bool }

// Why a range covers no text.
pub type Fault = inside_character(Position, character: Text) | backwards

pub fn Fault.describe(self, range: Range) -> Text {
  match self {
    :inside_character(position, character) =>
      "position {position} is inside the character \"{character}\""
    :backwards => "range {range} ends before it starts"
  }
}

pub fn describe_past_end(range: Range) -> Text {
  "range {range} passes the end of a line or of the document, and stops there"
}

// Returns the byte offset of a position, and whether the position is past the end.
fn locate(buffer: Buffer, position: Position, encoding: Encoding) -> (Size, Bool) {
  claim if succeeds { is_at(buffer, position, encoding, result.0) }
  claim fails == splits_character(buffer, position, encoding)

  line_start = buffer.line_starts.get(position.line) else return (buffer.text.size, true)
  line = buffer.line(position.line)
  match columns.find(line, position.column, encoding) {
    :at(offset) => (line_start + offset, false)
    :past_end => (line_start + line.size, true)
    :inside(start, end) => fail Fault.inside_character(position, line[start..end])
  }
}

pub fn resolve(buffer: Buffer, range: Range, encoding: Encoding) -> Resolved {
  claim if succeeds {
    result.span.start <= result.span.end
      and is_at(buffer, range.start, encoding, result.span.start)
      and is_at(buffer, range.end, encoding, result.span.end)
  }

  // A position inside a character is never rounded, and that's the reason given. Any other range
  // is refused exactly when it runs backwards.
  claim if splits_range(buffer, range, encoding) {
    fails Fault.inside_character(_, _)
  } else if is_forwards(range) {
    succeeds
  } else {
    fails Fault.backwards
  }

  (start, start_is_past) = locate(buffer, range.start, encoding)
  (end, end_is_past) = locate(buffer, range.end, encoding)

  // The offsets can't tell, since two positions that are past an end have the same one.
  if (range.start.line, range.start.column) > (range.end.line, range.end.column) {
    fail Fault.backwards
  }

  proof keeps_order(buffer, range, encoding, start, end)
  Resolved { span: Span { start, end }, is_past_end: start_is_past or end_is_past }
}

// Returns the range that covers the text between two byte offsets.
pub fn range_between(buffer: Buffer, start: Size, end: Size, encoding: Encoding) -> Range {
  require start <= end, buffer.has_position(start), buffer.has_position(end)
  claim covers(buffer, result, encoding, buffer.text[start..end])

  range = Range {
    start: position_at(buffer, start, encoding),
    end: position_at(buffer, end, encoding),
  }

  prove if range.start.line == range.end.line { range.start.column <= range.end.column } by {
    line_start = buffer.line_starts[range.start.line]
    columns.widths_add_up(
      buffer.text[line_start..end],
      start - line_start,
      end - line_start,
      encoding,
    )
  }

  range
}

fn position_at(buffer: Buffer, offset: Size, encoding: Encoding) -> Position {
  require buffer.has_position(offset)
  claim is_at(buffer, result, encoding, offset) and not splits_character(buffer, result, encoding)
  claim result.line < buffer.line_starts.size
    and result.column == encoding.width(buffer.text[buffer.line_starts[result.line]..offset])

  line = buffer.line_starts.partition_point(start => start <= offset) - 1
  line_start = buffer.line_starts[line]
  proof columns.never_splits(buffer.line(line), offset - line_start, encoding)
  Position { line, column: encoding.width(buffer.text[line_start..offset]) }
}

// Replaces the text in a range, and returns where that text was.
pub fn replace(edit buffer: Buffer, range: Range, new_text: Str, encoding: Encoding) -> Resolved {
  claim if succeeds {
    result.span.start <= result.span.end
      and is_at(old buffer, range.start, encoding, result.span.start)
      and is_at(old buffer, range.end, encoding, result.span.end)
      and buffer.text.bytes
        == (old buffer).text.bytes[..result.span.start]
          + new_text.bytes
          + (old buffer).text.bytes[result.span.end..]
  }

  claim fails == is_refused(old buffer, range, encoding)

  resolved = resolve(buffer, range, encoding)
  buffer.replace(resolved.span.start, resolved.span.end, new_text)
  resolved
}

// True if some range of the text has just this span.
pub spec fn Span.fits(self, buffer: Buffer) -> Bool {
  @start <= @end <= buffer.text.size and buffer.has_position(@start) and buffer.has_position(@end)
}

pub spec fn Span.bytes_in(self, buffer: Buffer) -> [u8] {
  buffer.text.bytes.slice(@start, @end) else []
}

// True if the position means this offset, as the protocol defines it.
pub spec fn is_at(buffer: Buffer, position: Position, encoding: Encoding, offset: Int) -> Bool {
  if position.line >= buffer.line_starts.size { return offset == buffer.text.size }
  line_start = buffer.line_starts[position.line]
  if not is_within_line(buffer.text, line_start, offset) { return false }
  width = encoding.width(buffer.text[line_start..offset])
  width == position.column or (width < position.column and is_line_end(buffer.text, offset))
}

// True if this is exactly the text between the range's positions.
pub spec fn covers(buffer: Buffer, range: Range, encoding: Encoding, text: Str) -> Bool {
  not is_refused(buffer, range, encoding) and any start in 0..buffer.text.size + 1 {
    any end in start..buffer.text.size + 1 {
      is_at(buffer, range.start, encoding, start)
        and is_at(buffer, range.end, encoding, end)
        and text.bytes == buffer.text.bytes[start..end]
    }
  }
}

// True if a character of the position's line begins before its column and ends after it.
pub spec fn splits_character(buffer: Buffer, position: Position, encoding: Encoding) -> Bool {
  position.line < buffer.line_starts.size
    and columns.splits(buffer.line(position.line), position.column, encoding)
}

pub spec fn splits_range(buffer: Buffer, range: Range, encoding: Encoding) -> Bool {
  splits_character(buffer, range.start, encoding) or splits_character(buffer, range.end, encoding)
}

pub spec fn is_refused(buffer: Buffer, range: Range, encoding: Encoding) -> Bool {
  splits_range(buffer, range, encoding) or not is_forwards(range)
}

pub spec fn is_forwards(range: Range) -> Bool {
  range.start.line < range.end.line
    or (range.start.line == range.end.line and range.start.column <= range.end.column)
}

proof fn keeps_order(buffer: Buffer, range: Range, encoding: Encoding, start: Size, end: Size) {
  require is_forwards(range)
  require is_at(buffer, range.start, encoding, start), is_at(buffer, range.end, encoding, end)
  claim start <= end

  if range.start.line == range.end.line < buffer.line_starts.size and end < start {
    line_start = buffer.line_starts[range.start.line]
    line = buffer.text[line_start..start]
    columns.widths_add_up(line, end - line_start, line.size, encoding)
  }
}

// A position never means two offsets.
pub proof fn one_offset(buffer: Buffer, position: Position, encoding: Encoding) {
  claim every a in 0..buffer.text.size + 1 {
    every b in 0..buffer.text.size + 1 {
      if is_at(buffer, position, encoding, a) and is_at(buffer, position, encoding, b) { a <= b }
    }
  } by {
    keeps_order(buffer, Range { start: position, end: position }, encoding, a, b)
  }
}
