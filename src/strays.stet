// Tells stray output, such as a helper's log, from damage that may be what's left of a message.
import ./headers { length_name, padding, type_name }

const braces = ascii_set("\{}")

pub fn is_stray_output(stretch: [u8]) -> Bool {
  if not stretch.ends_with("\n") or stretch.find_in(braces) is not none { return false }
  lower = stretch.lower_ascii()
  not lower.contains("content-length") and not has_cut_header(lower)
}

fn has_cut_header(lower: [u8]) -> Bool {
  var from = 0
  while lower[from..].find_bytes(type_name) is some(distance) {
    at = from + distance
    if shows_cut(lower[..at], lower[at..]) { return true }
    from = at + type_name.size
  }

  false
}

// `rest` begins with the name Content-Type. A log may mention that, but a field's name that runs
// into it was cut off. So was a line that starts with it, unless that's the next header's.
fn shows_cut(before: [u8], rest: [u8]) -> Bool {
  if ends_inside(before, type_name) or ends_inside(before, length_name) { return true }
  starts_line = before.is_empty() or before.trim_end_chars(padding).ends_with("\n")
  starts_line and not leads_next_header(rest)
}

// A stretch lasts until the next Content-Length, so it may end with the one line that a header can
// have before that.
fn leads_next_header(rest: [u8]) -> Bool {
  rest.find('\n') == rest.size - 1 and headers.is_lone_type_line(rest, 0)
}

// True if the bytes end with the first part of the name.
fn ends_inside(bytes: [u8], name: Str) -> Bool {
  for size in 1..name.size {
    if bytes.ends_with(name.bytes[..size]) { return true }
  }

  false
}
