// Puts text between whole messages, as a helper does if it logs to its standard output.
import server/scenarios { CommandResult }
import ./conversation { Conversation }
import ./testing/listings { list_warnings }
import ./testing/model { Unit }
import ./testing/program { replay }
import ./testing/readers { known_text }
import ./testing/samples {
  answer, did_change, did_close, did_open, initialize, lines, part, publish, stream,
}

test "a helper's log lines are reported, and cost no text" with scenarios {
  start = stream([initialize([]), answer("utf-16"), did_open("file:///a.txt", 1, "teh cat")])
  first_log = "DEBUG: checking a.txt\n"
  edited = start + first_log + stream([did_change("file:///a.txt", 5, [part("0:0-0:0", "A ")])])
  second_log = "[info] checked\nINFO: 1 warning\n"
  input = edited
    + second_log
    + stream([publish("file:///a.txt", 5, ["0:2-0:5"])])
    + "Content-Type: application/vscode-jsonrpc; charset=utf-8\r\n"
    + stream([did_close("file:///a.txt")])

  reason = "can't be read: there's no valid Content-Length header"
  expect replay("warnings -", input) == CommandResult {
    exit_code: 1,
    stdout: lines([
      "session from message 1: columns count UTF-16 units, as the two sides agreed",
      "",
      "message 7: file:///a.txt, version 5 (from message 5)",
      "  warning at 0:2-0:5: look",
      `    covers "teh"`,
      "    | A teh cat",
      "    |   ^^^",
      "",
      "problem in message 4: bytes {start.size} to {start.size + first_log.size} {reason}",
      "problem in message 6: bytes {edited.size} to {edited.size + second_log.size} {reason}",
      "quoted 1 of 1 warning",
    ]),
  }
}

test "an edit that has lost its header isn't taken for a log line" with scenarios {
  input = stream([initialize([]), answer("utf-16"), did_open("file:///a.txt", 1, "teh cat")])
    + lines([did_change("file:///a.txt", 3, [part("0:0-0:0", "B ")])])
    + stream([did_change("file:///a.txt", 5, [part("0:0-0:0", "A ")])])

  result = replay("show - a.txt 5", input)
  expect result.exit_code == 1 and result.stdout == ""
  expect result.stderr.contains("the text is unknown since message 5")
}

// The first few can be in stray output, and the others show that a message may have been lost.
table Piece | text: Str                | is_plain: Bool {
  word      | "checked"                | true
  field     | "DEBUG: a.txt"           | true
  colon     | ":"                      | true
  accent    | "é"                      | true
  space     | " "                      | true
  lf        | "\n"                     | true
  crlf      | "\r\n"                   | true
  near_type | "Content-Types: a"       | true
  near_name | "Content Length: 2"      | true
  opening   | "\{"                     | false
  closing   | "}"                      | false
  name      | "Content-Length\n"       | false
  loud_name | "CONTENT-LENGTH is bad." | false
}

fn spell(pieces: [Piece]) -> Text { pieces.map(piece => piece.text).join("") }

test "whatever lies between messages is reported, and only stray output leaves no doubt" (
  drawn: List<Piece>,
) {
  // Each piece is also tried by itself, as a whole line, since most long lists hold a brace.
  var choices: List<List<Piece>> = [drawn, drawn + [:lf]]
  for piece in drawn { choices.push([piece, :lf]) }
  for pieces in choices {
    between = spell(pieces)
    replayed = conversation.read(
      stream([did_open("a", 1, "x")]) + between + stream([did_change("a", 3, [])])
    )

    is_damage = not between.is_blank()
    is_stray = between.ends_with("\n") and pieces.all(piece => piece.is_plain)
    expect replayed.findings.map(finding => (finding.message, finding.level))
      == if is_damage { [(2, :problem)] } else { [] }

    (draft, _) = replayed.sessions[0].documents["a"].rebuild(1, :utf16)
    expect (draft is :known(_)) == (is_stray or not is_damage)
  }
}

type Version = Int where 1 <= it <= 4

type Event =
  | request
  | reply(Unit)
  | opening(Version)
  | insertion(Version)
  | closing
  | warning(Version?)
  | unreadable

fn Event.body(self) -> Text {
  match self {
    :request => initialize(["utf-8", "utf-32"])
    :reply(unit) => answer(unit.label)
    :opening(version) => did_open("a", version, "éa😀bc")
    :insertion(version) => did_change("a", version, [part("0:2-0:2", "{version}")])
    :closing => did_close("a")
    :warning(version) => publish("a", version, ["0:0-0:99"])
    :unreadable => "?"
  }
}

// Returns the text of every version, where it's known, and then every quote.
fn texts_and_quotes(replayed: Conversation) -> List<Text?> {
  var texts = List<Text?>()
  for session in replayed.sessions {
    for _, document in session.documents {
      _ = document.replay(session.agreement().editor, (_, draft) => {
        texts.push(known_text(draft))
      })
    }
  }

  for line in list_warnings(replayed).lines {
    if line.starts_with("    covers ") { texts.push(line) }
  }

  texts
}

test "stray output takes a number, and changes no text, quote, note or session" (
  steps: List<(List<Piece>?, Bool, Event)>,
) {
  // `padded` has a message that means nothing wherever `noisy` has stray output.
  start = stream([did_open("a", 1, "éa😀bc")])
  var clean = copy start, noisy = copy start, padded = copy start
  for (output, has_type, event) in steps {
    if output is some(pieces) {
      noisy.add("{spell(pieces.filter(piece => piece.is_plain))}log\n")
      padded.add(stream([`{"method":"window/logMessage"}`]))
    }

    message = (if has_type { "Content-Type: a/b\r\n" } else { "" }) + stream([event.body()])
    clean.add(message)
    noisy.add(message)
    padded.add(message)
  }

  replayed = conversation.read(noisy)
  expect texts_and_quotes(replayed) == texts_and_quotes(conversation.read(clean))

  // Only the problems that give a place in the stream may differ.
  printed = [noisy, padded].map(input => {
    list_warnings(conversation.read(input)).lines.filter(line => not line.contains(": bytes "))
  })

  expect printed[0] == printed[1]
}
