// Cuts off an edit in its header, whichever way the headers are written.
import ./conversation
import ./testing/readers { known_text }
import ./testing/samples { did_open, prepend, stream, type_line }

type Fields = length_only | type_first | type_last

data Style { fields: Fields, is_lower_case: Bool, is_bare_lf: Bool }

fn Style.spell(self, lines: Str) -> Text {
  text = if @is_bare_lf { lines.replace("\r", "") } else { "{lines}" }
  if @is_lower_case { text.lower_ascii() } else { text }
}

fn Style.header(self, body: Str) -> Text {
  length_line = "Content-Length: {body.size}\r\n"
  @spell(match @fields {
    :length_only => "{length_line}\r\n"
    :type_first => "{type_line}{length_line}\r\n"
    :type_last => "{length_line}{type_line}\r\n"
  })
}

// Puts text between versions 1 and 3. Returns whether it's reported, and version 3 if it's known.
fn replay(between: Str, next: Style) -> (Bool, Text?) {
  replayed = conversation.read(
    stream([did_open("a", 1, "1")]) + between + next.header(prepend(3, "3")) + prepend(3, "3")
  )

  (draft, _) = replayed.sessions[0].documents["a"].rebuild(1, :utf16)
  is_reported = replayed.findings.any(finding => finding.level is :problem)
  (is_reported, known_text(draft))
}

type Log = silent | plain | like_a_name | about_a_type

table text(log: Log) -> Str {
  :silent       => ""
  :plain        => "checked\n"
  :like_a_name  => "Content\n"
  :about_a_type => "sent Content-Type: a, got Content-Type: b\n"
}

test "a cut at any byte of a header is reported, and gives no text" (
  log: Log,
  cut: Style,
  next: Style,
) {
  header = cut.header(prepend(2, "2"))
  for size in 1..=header.size {
    // README.md's limit: this can't be told from the start of the next header.
    is_hidden = header[..size] == cut.spell(type_line) and next.fields != :type_first
    expect replay(text(log) + header[..size], next)
      == if is_hidden { (log != :silent, some("31")) } else { (true, none) }
  }
}

test "so are several cuts in a row" (first: (Style, u8), more: List<(Style, u8)>, next: Style) {
  left = ([first, first] + more).map(((cut, size)) => {
    header = cut.header(prepend(2, "2"))
    "{header[..1 + size % header.size]}"
  })

  expect replay(left.join(""), next) == (true, none)
}

test "a log line after a cut doesn't hide it, once the header's first name is whole" (
  cut: Style,
  next: Style,
) {
  header = cut.header(prepend(2, "2"))
  for size in header.find_or_end(':') + 1..=header.size {
    // README.md's limit again, since the log line ends the Content-Type line.
    is_hidden =
      cut.fields == :type_first and not header[..size].has('\n') and next.fields != :type_first

    expect replay(header[..size] + text(:plain), next)
      == if is_hidden { (false, some("31")) } else { (true, none) }
  }
}

test "log lines before a whole header cost no text" (logs: List<Log>, next: Style) {
  between = logs.map(log => text(log)).join("")
  expect replay(between, next) == (between != "", some("31"))
}
