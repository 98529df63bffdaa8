// Puts text between whole messages, as a helper does if it logs to its standard output.
import ./conversation { Conversation }
import ./testing/listings { list_warnings }
import ./testing/model { Unit }
import ./testing/readers { known_text }
import ./testing/samples {
  answer, did_change, did_close, did_open, initialize, part, publish, stream,
}

// The first few can be in stray output, and the others show that a message may have been lost.
table Piece | text: Str                | is_plain: Bool {
  word      | "checked"                | true
  field     | "DEBUG: a.txt"           | true
  colon     | ":"                      | true
  accent    | "é"                      | true
  space     | " "                      | true
  lf        | "\n"                     | true
  crlf      | "\r\n"                   | true
  near_type | "Content-Types: a"       | true
  near_name | "Content Length: 2"      | true
  opening   | "\{"                     | false
  closing   | "}"                      | false
  name      | "Content-Length\n"       | false
  loud_name | "CONTENT-LENGTH is bad." | false
}

fn spell(pieces: [Piece]) -> Text { pieces.map(piece => piece.text).join("") }

test "whatever lies between messages is reported, and only stray output leaves no doubt" (
  drawn: List<Piece>,
) {
  // Each piece is also tried by itself, as a whole line, since most long lists hold a brace.
  var choices: List<List<Piece>> = [drawn, drawn + [:lf]]
  for piece in drawn { choices.push([piece, :lf]) }
  for pieces in choices {
    between = spell(pieces)
    replayed = conversation.read(
      stream([did_open("a", 1, "x")]) + between + stream([did_change("a", 3, [])])
    )

    is_damage = not between.is_blank()
    is_stray = between.ends_with("\n") and pieces.all(piece => piece.is_plain)
    expect replayed.findings.map(finding => (finding.message, finding.level))
      == if is_damage { [(2, :problem)] } else { [] }

    (draft, _) = replayed.sessions[0].documents["a"].rebuild(1, :utf16)
    expect (draft is :known(_)) == (is_stray or not is_damage)
  }
}

type Version = Int where 1 <= it <= 4

type Event =
  | request
  | reply(Unit)
  | opening(Version)
  | insertion(Version)
  | closing
  | warning(Version?)
  | unreadable

fn Event.body(self) -> Text {
  match self {
    :request => initialize(["utf-8", "utf-32"])
    :reply(unit) => answer(unit.label)
    :opening(version) => did_open("a", version, "éa😀bc")
    :insertion(version) => did_change("a", version, [part("0:2-0:2", "{version}")])
    :closing => did_close("a")
    :warning(version) => publish("a", version, ["0:0-0:99"])
    :unreadable => "?"
  }
}

// Returns the text of every version, where it's known, and then every quote.
fn texts_and_quotes(replayed: Conversation) -> List<Text?> {
  var texts = List<Text?>()
  for session in replayed.sessions {
    for _, document in session.documents {
      _ = document.replay(session.agreement().editor, (_, draft) => {
        texts.push(known_text(draft))
      })
    }
  }

  for line in list_warnings(replayed).lines {
    if line.starts_with("    covers ") { texts.push(line) }
  }

  texts
}

test "stray output takes a number, and changes no text, quote, note or session" (
  steps: List<(List<Piece>?, Bool, Event)>,
) {
  // `padded` has a message that means nothing wherever `noisy` has stray output.
  start = stream([did_open("a", 1, "éa😀bc")])
  var clean = copy start, noisy = copy start, padded = copy start
  for (output, has_type, event) in steps {
    if output is some(pieces) {
      noisy.add("{spell(pieces.filter(piece => piece.is_plain))}log\n")
      padded.add(stream([`{"method":"window/logMessage"}`]))
    }

    message = (if has_type { "Content-Type: a/b\r\n" } else { "" }) + stream([event.body()])
    clean.add(message)
    noisy.add(message)
    padded.add(message)
  }

  replayed = conversation.read(noisy)
  expect texts_and_quotes(replayed) == texts_and_quotes(conversation.read(clean))

  // Only the problems that give a place in the stream may differ.
  printed = [noisy, padded].map(input => {
    list_warnings(conversation.read(input)).lines.filter(line => not line.contains(": bytes "))
  })

  expect printed[0] == printed[1]
}
