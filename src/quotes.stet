// Writes the lines about a warning that `warnings` and `misplaced` share.
import ./buffer { Buffer }
import ./columns { Encoding }
import ./display
import ./excerpt
import ./pairings { Pairing, Source }
import ./positions { Fault, Range, Resolved, Span }
import ./reports { Warning }

pub fn print_heading<E>(pairing: Pairing, print_line: fn(Str) fails E) {
  version = match pairing.revision {
    some(revision) => ", version {revision.version} (from message {revision.message})"
    none => ""
  }

  print_line("")
  print_line("message {pairing.report.message}: {pairing.report.uri}{version}")
  for note in pairing.notes { print_line("  note: {note}") }
}

pub fn print_warning<E>(warning: Warning, print_line: fn(Str) fails E) {
  print_line("  {warning.severity?.name else "diagnostic"} at {warning.range}: {warning.text}")
}

// What a warning's range covers in its own version, or why that can't be said.
pub type Quote = found(read Buffer, Resolved) | no_text(reason: Str) | refused(Fault)

pub fn find(source: Source, range: Range, encoding: Encoding) -> Quote {
  match source {
    :text(buffer) => :found(buffer, positions.resolve(buffer, range, encoding) catch fault {
      return :refused(fault)
    })
    :missing(reason) => :no_text(reason)
  }
}

// Returns the `covers` or `not quoted` line.
pub fn Quote.line(self, range: Range) -> Text {
  match self {
    :found(buffer, Resolved { span, .. }) => covers_line(buffer.text[span.start..span.end])
    :no_text(reason) => "    not quoted: {reason}"
    :refused(fault) => "    not quoted: {fault.describe(range)}"
  }
}

pub fn covers_line(text: Str) -> Text { "    covers {display.quote(text)}" }

// Prints the lines that go under a `covers` line.
pub fn Quote.print_excerpt<E>(self, range: Range, print_line: fn(Str) fails E) {
  :found(buffer, Resolved { span, is_past_end }) = self else return
  (line, carets) = underline_first_line(buffer, range, span)
  print_line("    | {line}")
  print_line("    | {carets}")
  if is_past_end { print_line("    note: {positions.describe_past_end(range)}") }
}

fn underline_first_line(buffer: Buffer, range: Range, span: Span) -> (Text, Text) {
  number = min(range.start.line, buffer.line_starts.size - 1)
  line_start = buffer.line_starts[number]
  excerpt.underline(buffer.line(number), span.start - line_start, span.end - line_start)
}

// Shows what a side that counted in another unit would have underlined, where that differs.
pub fn print_other_readings<E>(
  buffer: Buffer,
  range: Range,
  encoding: Encoding,
  print_line: fn(Str) fails E,
) {
  actual = reading(buffer, range, encoding)
  for other in Encoding.all {
    alternative = reading(buffer, range, other)
    if alternative != actual { print_line("    if counted in {other.units}: {alternative}") }
  }
}

pub fn reading(buffer: Buffer, range: Range, encoding: Encoding) -> Text {
  Resolved { span, .. } = positions.resolve(buffer, range, encoding) catch fault {
    return fault.describe(range)
  }

  display.quote(buffer.text[span.start..span.end])
}
