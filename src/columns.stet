// Finds a column in one line of text, in each of the units that columns can be counted in.
import cli

pub table Encoding | label: Str | units: Str {
  utf8             | "utf-8"    | "bytes"
  utf16            | "utf-16"   | "UTF-16 units"
  utf32            | "utf-32"   | "characters"
}

pub Encoding is cli.Cli { utf8 as "utf-8", utf16 as "utf-16", utf32 as "utf-32" }

// Looks an encoding up by the name that the protocol gives it.
pub fn Encoding.from_label(label: Str) -> Encoding? {
  Encoding.all.first_where(encoding => encoding.label == label)
}

// Returns the number of columns that the text takes.
pub fn Encoding.width(self, text: Str) -> Size {
  match self {
    :utf8 => text.size
    :utf16 => text.utf16_size()
    :utf32 => text.char_count()
  }
}

// Where a column falls in a line. The numbers are byte offsets.
pub type Location =
  | at(Size)
  | inside(start: Size, end: Size)  // within the character that has these bytes
  | past_end

pub fn find(line: Str, column: Size, encoding: Encoding) -> Location {
  // A column is found only between two characters, with exactly that many units before it.
  claim if result is :at(offset) {
    line.is_boundary(offset) and encoding.width(line[..offset]) == column
  }

  claim if result is :inside(start, end) {
    is_one_character(line, start, end)
      and encoding.width(line[..start]) < column < encoding.width(line[..end])
  }

  claim (result is :past_end) == (encoding.width(line) < column)
  claim (result is :inside(_, _)) == splits(line, column, encoding) by {
    widths_grow(line, encoding)
  }

  var start: Size = 0, left = column
  while left > 0 {
    invariant line.is_boundary(start) and encoding.width(line[..start]) + left == column

    if start == line.size { return :past_end }

    // No text has more units than bytes, so a step of `left` bytes can't pass the column. That
    // crosses a long line in a few steps. Only a step of a single character can go too far.
    end = step_end(line, start, left)
    width = encoding.width(line[start..end])
    proof widths_add_up(line, end, line.size, encoding)
    if width > left { return :inside(start, end) }
    start = end
    left -= width
  }

  :at(start)
}

// Returns the end of the whole characters from `start` that fit in `max_bytes`, or of the first
// character if none fits.
fn step_end(line: Str, start: Size, max_bytes: Size) -> Size {
  require line.is_boundary(start), start < line.size, max_bytes > 0
  claim start < result and line.is_boundary(result)
  claim result - start <= max_bytes or is_one_character(line, start, result)

  var end = min(start + max_bytes, line.size)
  while not line.is_boundary(end) { end -= 1 }
  if end > start { return end }

  end = start + 1
  while not line.is_boundary(end) { end += 1 }
  end
}

pub spec fn is_one_character(text: Str, start: Int, end: Int) -> Bool {
  start < end
    and text.is_boundary(start)
    and text.is_boundary(end)
    and every i in start + 1..end { not text.is_boundary(i) }
}

// True if some character begins before the column and ends after it.
pub spec fn splits(line: Str, column: Int, encoding: Encoding) -> Bool {
  any start in 0..line.size {
    any end in 0..line.size + 1 {
      is_one_character(line, start, end)
        and encoding.width(line[..start]) < column < encoding.width(line[..end])
    }
  }
}

// The column of an offset between two characters isn't inside any.
pub proof fn never_splits(line: Str, offset: Int, encoding: Encoding) {
  require line.is_boundary(offset)
  claim not splits(line, encoding.width(line[..offset]), encoding)

  widths_grow(line, encoding)
}

proof fn widths_grow(line: Str, encoding: Encoding) {
  claim every end in 0..line.size + 1 {
    every start in 0..end + 1 {
      if line.is_boundary(start) and line.is_boundary(end) {
        encoding.width(line[..start]) <= encoding.width(line[..end])
      }
    }
  } by {
    widths_add_up(line, start, end, encoding)
  }
}

pub proof fn widths_add_up(line: Str, start: Int, end: Int, encoding: Encoding) {
  require start <= end, line.is_boundary(start), line.is_boundary(end)
  claim encoding.width(line[..end])
    == encoding.width(line[..start]) + encoding.width(line[start..end])

  utf16_join(line[..start], line[start..end])
}
