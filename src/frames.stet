// Splits a saved stream into its messages. Each is a header, a blank line, and a body of as many
// bytes as the header's Content-Length says.

const length_name = "content-length:"
const hyphen_offset = 7  // in length_name
const blank = ascii_set(" \t\r\n")
const padding = ascii_set(" \t\r")
const digits = ascii_set("0123456789")
const name_characters = ascii_set_where(c => c is 'a'..='z' | 'A'..='Z' | '0'..='9' | '-' | '_')

// A stretch of the stream, from `start` up to `end`.
pub data Frame { start: Size, end: Size, content: Content }

pub type Content = body([u8]) | damaged(Damage)

pub table Damage | reason: Str {
  no_header      | "there's no valid Content-Length header"
  cut_short      | "the stream ends before the length that the header gives"
  cut_off        | "another header starts before the length that this one gives"
}

pub fn split(stream: [u8]) -> List<Frame> {
  // Only whitespace is passed over. Every other byte is in a message, or is reported as damage.
  claim covers(result, stream, stream.size)

  var frames = List<Frame>(), at = stream.skip(0, blank)
  while at < stream.size {
    frame = read_frame(stream, at)
    at = stream.skip(frame.end, blank)
    frames.push(frame)
  }

  frames
}

spec fn covers(frames: [Frame], stream: [u8], end: Int) -> Bool {
  0 <= end <= stream.size and every at in 0..end {
    blank.has(stream[at]) or any frame in frames { frame.start <= at < frame.end }
  }
}

fn read_frame(stream: [u8], start: Size) -> Frame {
  require start < stream.size
  claim result.start == start and start < result.end <= stream.size

  (body_start, length) =
    read_header(stream, start) else return damage(stream, start, start + 1, :no_header)

  if length > stream.size - body_start { return damage(stream, start, body_start, :cut_short) }
  end = body_start + length
  if has_length_field(stream, body_start, end) {
    return damage(stream, start, body_start, :cut_off)
  }

  Frame { start, end, content: :body(stream[body_start..end]) }
}

// Damage lasts until the first thing from `resume` on that looks like a header.
fn damage(stream: [u8], start: Size, resume: Size, kind: Damage) -> Frame {
  Frame { start, end: find_length_name(stream, resume), content: :damaged(kind) }
}

// True if a whole Content-Length line starts between the offsets, though it may end after them. In
// JSON that name could only be in a string, where there's never a line break. So such a line shows
// that a body was cut off, and that its length reaches into the next message.
fn has_length_field(stream: [u8], from: Size, to: Size) -> Bool {
  var at = find_length_name(stream, from)
  while at < to {
    if read_length_field(stream, at) is not none { return true }
    at = find_length_name(stream, at + 1)
  }

  false
}

// Returns where the body starts, and its length.
fn read_header(stream: [u8], start: Size) -> (Size, Int)? {
  require start <= stream.size
  claim if result is some((body_start, length)) {
    start < body_start <= stream.size and length >= 0
  }

  var at = start, length: Int? = none
  loop {
    if skip_line_end(stream, at) is some(body_start) { return (body_start, try length) }

    if is_length_name(stream, at) {
      if length is not none { return none }
      (next_line, value) = try read_length_field(stream, at)
      at = next_line
      length = value
    } else {
      at = try skip_other_field(stream, at)
    }
  }
}

// Returns where the next line starts, and the length. The field's name has to be at `start`.
fn read_length_field(stream: [u8], start: Size) -> (Size, Int)? {
  digits_start = stream.skip(start + length_name.size, padding)
  digits_end = stream.skip(digits_start, digits)
  length = try stream[digits_start..digits_end].parse_digits(10)
  (try skip_line_end(stream, digits_end), length)
}

// Passes over a field such as Content-Type, and returns where the next line starts.
fn skip_other_field(stream: [u8], start: Size) -> Size? {
  if stream.get(stream.skip(start, name_characters)) != ':' { return none }
  end = start + try stream[start..].find('\n')

  // A line with a length further along it is stray output that ran into a real header.
  if find_length_name(stream[..end], start) < end { return none }
  end + 1
}

fn skip_line_end(stream: [u8], at: Size) -> Size? {
  end = stream.skip(at, padding)
  if stream.get(end) == '\n' { end + 1 } else { none }
}

fn is_length_name(stream: [u8], at: Size) -> Bool {
  stream.slice(at, at + length_name.size) is some(name) and name.equals_no_case_ascii(length_name)
}

// Returns the stream's size if there's none.
fn find_length_name(stream: [u8], from: Size) -> Size {
  // Every body is searched, so this leaps from one hyphen to the next.
  var at = from
  while at + length_name.size <= stream.size {
    at += stream[at + hyphen_offset..].find_or_end('-')
    if is_length_name(stream, at) { return at }
    at += 1
  }

  stream.size
}
