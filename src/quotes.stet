// Writes the lines about a warning that `warnings` and `misplaced` share.
import ./buffer { Buffer }
import ./columns { Encoding }
import ./display
import ./excerpt
import ./pairings { Pairing, Source }
import ./positions { Range, Resolved, Span }
import ./reports { Warning }

pub fn print_heading<E>(pairing: Pairing, print_line: fn(Str) fails E) {
  version = match pairing.revision {
    some(revision) => ", version {revision.version} (from message {revision.message})"
    none => ""
  }

  print_line("")
  print_line("message {pairing.report.message}: {pairing.report.uri}{version}")
  for note in pairing.notes { print_line("  note: {note}") }
}

pub fn print_warning<E>(warning: Warning, print_line: fn(Str) fails E) {
  print_line("  {warning.severity?.name else "diagnostic"} at {warning.range}: {warning.text}")
}

// Prints the text that the range covers, or else why it can't and returns false.
pub fn print_quote<E>(
  source: Source,
  range: Range,
  encoding: Encoding,
  print_line: fn(Str) fails E,
) -> Bool {
  // A warning goes unquoted only if its text is missing or its range is refused.
  claim if succeeds {
    result == (source is :text(known) and not positions.is_refused(known, range, encoding))
      and print_covered.calls.size == Int(result)
  }

  buffer = match source {
    :text(buffer) => buffer
    :missing(reason) => {
      print_line("    not quoted: {reason}")
      return false
    }
  }

  resolved = positions.resolve(buffer, range, encoding) catch fault {
    print_line("    not quoted: {fault.describe(range)}")
    return false
  }

  print_resolved(buffer, range, resolved, print_line)
  true
}

// Prints the quote for a range that's been resolved.
pub fn print_resolved<E>(
  buffer: Buffer,
  range: Range,
  resolved: Resolved,
  print_line: fn(Str) fails E,
) {
  Resolved { span, is_past_end } = resolved
  print_covered(buffer.text[span.start..span.end], print_line)
  (line, carets) = underline_first_line(buffer, range, span)
  print_line("    | {line}")
  print_line("    | {carets}")
  if is_past_end { print_line("    note: {positions.describe_past_end(range)}") }
}

pub fn print_covered<E>(text: Str, print_line: fn(Str) fails E) {
  print_line("    covers {display.quote(text)}")
}

fn underline_first_line(buffer: Buffer, range: Range, span: Span) -> (Text, Text) {
  number = min(range.start.line, buffer.line_starts.size - 1)
  line_start = buffer.line_starts[number]
  excerpt.underline(buffer.line(number), span.start - line_start, span.end - line_start)
}

// Shows what a side that counted in another unit would have underlined, where that differs.
pub fn print_other_readings<E>(
  buffer: Buffer,
  range: Range,
  encoding: Encoding,
  print_line: fn(Str) fails E,
) {
  actual = reading(buffer, range, encoding)
  for other in Encoding.all {
    alternative = reading(buffer, range, other)
    if alternative != actual { print_line("    if counted in {other.units}: {alternative}") }
  }
}

pub fn reading(buffer: Buffer, range: Range, encoding: Encoding) -> Text {
  Resolved { span, .. } = positions.resolve(buffer, range, encoding) catch fault {
    return fault.describe(range)
  }

  display.quote(buffer.text[span.start..span.end])
}
