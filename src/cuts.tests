// Cuts off an edit in its header, whichever way the headers are written.
import server/scenarios { CommandResult }
import ./conversation
import ./testing/program { replay }
import ./testing/readers { known_text }
import ./testing/samples {
  answer, did_change, did_open, initialize, lines, part, prepend, publish, stream, type_line,
}

// Frames each message with its Content-Type line first.
fn typed(bodies: [Text]) -> Text { bodies.map(body => type_line + stream([body])).join("") }

test "a message that's cut off in a leading Content-Type line is reported" with scenarios {
  start = typed([initialize(["utf-8"]), answer("utf-8"), did_open("file:///a.txt", 1, "abc")])
  cut = start + "Content-Type: applic"
  input = cut + typed([did_change("file:///a.txt", 3, [part("0:0-0:1", "y")])])

  expect replay("summary -", input) == CommandResult {
    exit_code: 1,
    stdout: lines([
      "5 messages",
      "session from message 1: columns count bytes, as the two sides agreed",
      "  file:///a.txt",
      "    from message 3: versions 1, 3",
      "problem in message 4: bytes {start.size} to {cut.size + type_line.size} can't be read: there's no valid Content-Length header",
      "problem in message 5: message 4 can't be read, and may have been an edit",
    ]),
  }

  shown = replay("show - a.txt 3", input)
  expect shown.exit_code == 1 and shown.stdout == ""
}

test "the start of a header may have been an edit, and a log line can't" with scenarios {
  start = typed([initialize(["utf-8"]), answer("utf-8"), did_open("file:///a.txt", 1, "abc")])
  logged = start + "checked\n"
  edited = logged + typed([
    did_change("file:///a.txt", 5, [part("0:0-0:0", "x")]),
    publish("file:///a.txt", 5, ["0:0-0:2"]),
  ])

  cut = edited + "Conte"
  input = cut + typed([
    did_change("file:///a.txt", 7, [part("0:0-0:1", "y")]),
    publish("file:///a.txt", 7, ["0:0-0:2"]),
  ])

  reason = "can't be read: there's no valid Content-Length header"
  expect replay("warnings -", input) == CommandResult {
    exit_code: 1,
    stdout: lines([
      "session from message 1: columns count bytes, as the two sides agreed",
      "",
      "message 6: file:///a.txt, version 5 (from message 5)",
      "  warning at 0:0-0:2: look",
      `    covers "xa"`,
      "    | xabc",
      "    | ^^",
      "",
      "message 9: file:///a.txt, version 7 (from message 8)",
      "  warning at 0:0-0:2: look",
      "    not quoted: the text is unknown since message 8: message 7 can't be read, and may have been an edit",
      "",
      "problem in message 4: bytes {start.size} to {logged.size + type_line.size} {reason}",
      "problem in message 7: bytes {edited.size} to {cut.size + type_line.size} {reason}",
      "problem in message 8: message 7 can't be read, and may have been an edit",
      "quoted 1 of 2 warnings",
    ]),
  }
}

type Fields = length_only | type_first | type_last

data Style { fields: Fields, is_lower_case: Bool, is_bare_lf: Bool }

fn Style.spell(self, lines: Str) -> Text {
  text = if @is_bare_lf { lines.replace("\r", "") } else { "{lines}" }
  if @is_lower_case { text.lower_ascii() } else { text }
}

fn Style.header(self, body: Str) -> Text {
  length_line = "Content-Length: {body.size}\r\n"
  @spell(match @fields {
    :length_only => "{length_line}\r\n"
    :type_first => "{type_line}{length_line}\r\n"
    :type_last => "{length_line}{type_line}\r\n"
  })
}

// Puts text between versions 1 and 3. Returns whether it's reported, and version 3 if it's known.
fn after_damage(between: Str, next: Style) -> (Bool, Text?) {
  replayed = conversation.read(
    stream([did_open("a", 1, "1")]) + between + next.header(prepend(3, "3")) + prepend(3, "3")
  )

  (draft, _) = replayed.sessions[0].documents["a"].rebuild(1, :utf16)
  is_reported = replayed.findings.any(finding => finding.level is :problem)
  (is_reported, known_text(draft))
}

type Log = silent | plain | like_a_name | about_a_type

table text(log: Log) -> Str {
  :silent       => ""
  :plain        => "checked\n"
  :like_a_name  => "Content\n"
  :about_a_type => "sent Content-Type: a, got Content-Type: b\n"
}

test "a cut at any byte of a header is reported, and gives no text" (
  log: Log,
  cut: Style,
  next: Style,
) {
  header = cut.header(prepend(2, "2"))
  for size in 1..=header.size {
    // README.md's limit: this can't be told from the start of the next header.
    is_hidden = header[..size] == cut.spell(type_line) and next.fields != :type_first
    expect after_damage(text(log) + header[..size], next)
      == if is_hidden { (log != :silent, some("31")) } else { (true, none) }
  }
}

test "so are several cuts in a row" (first: (Style, u8), more: List<(Style, u8)>, next: Style) {
  left = ([first, first] + more).map(((cut, size)) => {
    header = cut.header(prepend(2, "2"))
    "{header[..1 + size % header.size]}"
  })

  expect after_damage(left.join(""), next) == (true, none)
}

test "a log line after a cut doesn't hide it, once the header's first name is whole" (
  cut: Style,
  next: Style,
) {
  header = cut.header(prepend(2, "2"))
  for size in header.find_or_end(':') + 1..=header.size {
    // README.md's limit again, since the log line ends the Content-Type line.
    is_hidden =
      cut.fields == :type_first and not header[..size].has('\n') and next.fields != :type_first

    expect after_damage(header[..size] + text(:plain), next)
      == if is_hidden { (false, some("31")) } else { (true, none) }
  }
}

test "log lines before a whole header cost no text" (logs: List<Log>, next: Style) {
  between = logs.map(log => text(log)).join("")
  expect after_damage(between, next) == (between != "", some("31"))
}
