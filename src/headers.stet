// Reads the header that comes before each message's body, and finds where the next one may start.

pub const length_name = "content-length:"
const hyphen_offset = 7  // in length_name
pub const type_name = "content-type:"
pub const padding = ascii_set(" \t\r")
const digits = ascii_set("0123456789")
const name_characters = ascii_set_where(c => c is 'a'..='z' | 'A'..='Z' | '0'..='9' | '-' | '_')

// Returns where the body starts, and its length.
pub fn read_header(stream: [u8], start: Size) -> (Size, Int)? {
  require start <= stream.size
  claim if result is some((body_start, length)) {
    start < body_start <= stream.size and length >= 0 and leads_to_length(stream, start)
  }

  claim if standard_header(stream, start) is not none { result is not none }
  claim if result is some(header) {
    every at in start..header.0 {
      if standard_header(stream, at) is some(standard) { standard == header }
    }
  }

  var at = start, length: Int? = none
  loop {
    invariant start <= at <= stream.size and (at > start or length is none)
    invariant if length is not none or names_length(stream, at) { leads_to_length(stream, start) }

    invariant every earlier in start..at {
      if standard_header(stream, earlier) is some(header) {
        header_end(stream, at) == header.0 and length == header.1
      }
    }

    if skip_line_end(stream, at) is some(body_start) { return (body_start, try length) }

    if is_length_name(stream, at) {
      if length is not none { return none }
      (next_line, value) = try read_length_field(stream, at)
      at = next_line
      length = value
    } else {
      // A log line can look like any other field, so only Content-Type may lead a header. If there
      // are two, the first is what's left of a message that was cut off.
      if length is none and (at > start or not is_lone_type_line(stream, at)) { return none }
      at = try skip_other_field(stream, at)
    }
  }
}

// Returns where the next line starts, and the length. The field's name has to be at `start`.
fn read_length_field(stream: [u8], start: Size) -> (Size, Int)? {
  proved require names_length(stream, start)
  claim if result is some((next_line, length)) {
    is_length_line(stream, start)
      and start < next_line <= stream.size
      and length >= 0
      and every at in start + 1..next_line { not names_length(stream, at) }
  }

  claim if standard_header(stream, start) is some(header) {
    result is some((next_line, length))
      and header_end(stream, next_line) == header.0
      and length == header.1
  }

  digits_start = stream.skip(start + length_name.size, padding)
  digits_end = stream.skip(digits_start, digits)
  length = try stream[digits_start..digits_end].parse_digits(10)
  (try skip_line_end(stream, digits_end), length)
}

// True if a Content-Type line starts here, and no other has run into it. Only such a line may lead
// a header, and any other is a sign of a cut.
pub fn is_lone_type_line(stream: [u8], start: Size) -> Bool {
  require start <= stream.size
  claim if result and stream[start..].find('\n') is some(size) {
    names_type(stream, start)
      and every inner in start + 1..start + size { not names_type(stream, inner) }
  }

  if not stream[start..].starts_with_no_case_ascii(type_name) { return false }
  end = start + stream[start..].find_or_end('\n')

  // Another name would have a colon, which is much quicker to look for.
  if not stream[start + type_name.size..end].has(':') { return true }
  for at in start + 1..end {
    // The first letter is much quicker to test.
    if stream[at] is 'C' | 'c' and stream[at..].starts_with_no_case_ascii(type_name) {
      return false
    }
  }

  true
}

// Passes over a field such as Content-Type, and returns where the next line starts.
fn skip_other_field(stream: [u8], start: Size) -> Size? {
  require start <= stream.size
  claim if result is some(next_line) {
    start < next_line <= stream.size
      and stream[start..].find('\n') == next_line - start - 1
      and every at in start..next_line { not names_length(stream, at) }
  }

  claim if header_end(stream, start) is some(end) and not appears_at(stream, "\r\n", start) {
    result is some(next_line) and header_end(stream, next_line) == end
  }

  if stream.get(stream.skip(start, name_characters)) != ':' { return none }
  end = start + try stream[start..].find('\n')

  prove every at in start..end {
    if names_length(stream[..end], at) { names_length(stream, at) }
  }

  // A line with a length further along it is other output that ran into a real header.
  if find_length_name(stream[..end], start) < end { return none }
  end + 1
}

fn skip_line_end(stream: [u8], at: Size) -> Size? {
  end = stream.skip(at, padding)
  if stream.get(end) == '\n' { end + 1 } else { none }
}

fn is_length_name(stream: [u8], at: Size) -> Bool {
  claim result == names_length(stream, at)

  stream.slice(at, at + length_name.size) is some(name) and name.equals_no_case_ascii(length_name)
}

// Returns the stream's size if there's none.
pub fn find_length_name(stream: [u8], from: Size) -> Size {
  claim result == stream.size or (from <= result and names_length(stream, result))
  claim every at in from..result { not names_length(stream, at) }

  // Every body is searched, so this leaps from one hyphen to the next.
  var at = from
  while at + length_name.size <= stream.size {
    at += stream[at + hyphen_offset..].find_or_end('-')
    if is_length_name(stream, at) { return at }
    at += 1
  }

  stream.size
}

// True if a whole Content-Length line starts between the offsets, though it may end after them. In
// JSON that name could only be in a string, where there's never a line break. So such a line shows
// that a body was cut off, and that its length reaches into the next message.
pub fn has_length_field(stream: [u8], from: Size, to: Size) -> Bool {
  require from <= to <= stream.size
  claim if result {
    any at in from..to { is_length_line(stream, at) }
  }

  claim if not result {
    every at in from..to { standard_header(stream, at) is none }
  }

  var at = find_length_name(stream, from)
  while at < to {
    invariant from <= at <= stream.size and (at == stream.size or names_length(stream, at))

    if read_length_field(stream, at) is not none { return true }
    at = find_length_name(stream, at + 1)
  }

  false
}

// Returns where the body starts and its length, if there's a header here that's written as the
// protocol has it.
pub spec fn standard_header(stream: [u8], at: Int) -> (Int, Int)? {
  opaque

  claim if result is some((body_start, length)) {
    names_length(stream, at)
      and is_length_line(stream, at)
      and at < body_start <= stream.size
      and length >= 0
  }

  name = "Content-Length: "
  if not appears_at(stream, name, at) { return none }
  digits_end = stream.skip(at + name.size, digits)
  length = try stream[at + name.size..digits_end].parse_digits(10)
  if not appears_at(stream, "\r\n", digits_end) { return none }
  (try header_end(stream, digits_end + 2), length)
}

// Passes over any Content-Type lines, and then a blank one.
spec fn header_end(stream: [u8], at: Int) -> Int? {
  decreases stream.size - at
  claim if result is some(end) { at < end <= stream.size }

  if appears_at(stream, "\r\n", at) { return at + 2 }
  if not appears_at(stream, "Content-Type:", at) { return none }
  line_end = at + try stream[at..].find('\n')
  if any inner in at..line_end { names_length(stream, inner) } { return none }
  header_end(stream, line_end + 1)
}

// True if Content-Length is named here, or after one Content-Type line that no other has run into.
pub spec fn leads_to_length(stream: [u8], at: Int) -> Bool {
  if names_length(stream, at) { return true }
  names_type(stream, at)
    and stream[at..].find('\n') is some(size)
    and names_length(stream, at + size + 1)
    and every inner in at + 1..at + size { not names_type(stream, inner) }
}

spec fn names_type(stream: [u8], at: Int) -> Bool {
  0 <= at <= stream.size and stream[at..].starts_with_no_case_ascii(type_name)
}

// True if the name is followed by nothing but digits and spaces on its line, as it never is in
// JSON.
pub spec fn is_length_line(stream: [u8], at: Int) -> Bool {
  names_length(stream, at) and any end in at + length_name.size..stream.size {
    stream[end] == '\n'
      and every i in at + length_name.size..end { stream[i] is '0'..='9' | ' ' | '\t' | '\r' }
  }
}

spec fn names_length(stream: [u8], at: Int) -> Bool {
  0 <= at <= stream.size - length_name.size
    and every i in 0..length_name.size { stream[at + i].lower_ascii() == length_name[i] }
}
