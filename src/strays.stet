// Tells stray output, such as a helper's log, from damage that may be what's left of a message.
import ./headers { length_name, padding, type_name }

const braces = ascii_set("\{}")

pub fn is_stray_output(stretch: [u8]) -> Bool {
  if not stretch.ends_with("\n") or stretch.find_in(braces) is not none { return false }
  lower = stretch.lower_ascii()
  not lower.contains("content-length") and not has_cut_header(lower)
}

// A stretch may end with the next header's Content-Type line, and a log may mention that name. But
// any other line that starts with it was cut off, and so was a field's name that runs into it.
fn has_cut_header(lower: [u8]) -> Bool {
  pieces = lower.split_bytes(type_name)
  for index in 1..pieces.size {
    (before, after) = (pieces[index - 1], pieces[index])
    if ends_inside(before, type_name) or ends_inside(before, length_name) { return true }

    starts_line =
      (index == 1 and before.is_empty()) or before.trim_end_chars(padding).ends_with("\n")
    ends_stretch = index == pieces.size - 1 and after.find('\n') == after.size - 1
    if starts_line and not ends_stretch { return true }
  }

  false
}

// True if the bytes end with the first part of the name.
fn ends_inside(bytes: [u8], name: Str) -> Bool {
  for size in 1..name.size {
    if bytes.ends_with(name.bytes[..size]) { return true }
  }

  false
}
