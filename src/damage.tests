// Cuts and corrupts whole streams, and checks what's reported and what's left.
import tasks
import server/scenarios { CommandResult }
import ./conversation
import ./misplaced
import ./summary
import ./testing/listings { list_warnings }
import ./testing/program { replay }
import ./testing/samples {
  answer, did_change, did_close, did_open, initialize, lines, part, publish, stream, whole,
}
import ./warnings

test "damage is reported with its place in the stream" with scenarios {
  input = stream(["[]", "\{"]) + "Content-Length: 9\r\n\r\n"
  expect replay("summary -", input) == CommandResult {
    exit_code: 1,
    stdout: lines([
      "3 messages",
      "session from message 1: columns count UTF-16 units, assumed, since the helper's answer to initialize is missing",
      "problem in message 1: bytes 0 to 23 can't be read: must be an object",
      "problem in message 2: bytes 23 to 45 can't be read: must be JSON, but ends too soon",
      "problem in message 3: bytes 45 to 66 can't be read: the stream ends before the length that the header gives",
    ]),
  }
}

// Returns the quotes in the order that they're printed, whatever their messages' numbers.
fn quotes_in(input: [u8]) -> List<Text?> {
  list_warnings(conversation.read(input)).quotes().values()
}

// A session that no damage before or after it may hide. Its one warning covers `word`.
fn intact_session(word: Str) -> Text {
  stream([
    initialize(["utf-32"]),
    answer("utf-32"),
    did_open("z", 1, "😀{word}"),
    publish("z", 1, ["0:1-0:{1 + word.size}"]),
  ])
}

test "a message that's cut at any byte costs only what was built on it" {
  messages = [
    did_open("a", 1, "é one"),
    did_change("a", 2, [part("0:2-0:5", "two")]),
    did_open("b", 1, "€ bee"),
    did_change("a", 3, [part("0:0-0:1", "😀")]),
    publish("a", 1, ["0:2-0:5"]),
    publish("a", 3, ["0:0-0:6"]),
    publish("b", 1, ["0:2-0:5"]),
  ].map(body => stream([body]))

  // For each message that's cut, what messages 5, 6 and 7 quote. A dash is a warning with no quote.
  (index, expected) = each(
    (0, "5 -, 6 -, 7 bee"),
    (1, "5 one, 6 -, 7 bee"),
    (2, "5 one, 6 😀 two, 7 -"),
    (3, "5 one, 6 -, 7 bee"),
    (4, "6 😀 two, 7 bee"),
    (5, "5 one, 7 bee"),
    (6, "5 one, 6 😀 two"),
  )

  before = messages[..index].join("")
  for kept in 1..messages[index].size {
    input = concat([before, messages[index].bytes[..kept], messages[index + 1..].join("")])
    replayed = conversation.read(input)
    quotes = list_warnings(replayed).quotes().map((message, quote) => "{message} {quote else "-"}")
    expect quotes.sorted().join(", ") == expected
    expect replayed.message_count == messages.size

    [finding] = replayed.findings else panic("there's just the one finding")
    expect "{finding}".starts_with("problem in message {index + 1}: bytes {before.size} to ")
    expect not summary.print(replayed, _ => {})
  }
}

// Each change replaces one byte, or with none cuts the stream there.
test "damage neither crashes nor hangs a listing, nor hides the sessions around it" (
  changes: List<(u16, u8?)>,
) {
  var input = stream([
    initialize(["utf-8"]),
    answer("utf-8"),
    did_open("a", 1, "é😀\r\nb"),
    did_change("a", 2, [part("0:2-1:0", "x"), whole("€\n")]),
    publish("a", 1, ["0:2-0:6", "1:0-2:0"]),
    did_close("a"),
    publish("a", none, ["0:0-0:3"]),
  ]).into_bytes()

  for (position, new_byte) in changes.first_items(3) {
    index = Int(position) % input.size
    if new_byte is some(byte) { input[index] = byte } else { input.truncate(index + 1) }
  }

  tasks.isolated(limits: tasks.Limits { cpu: :total(5s), memory: 1 << 28 }, () => {
    replayed = conversation.read(input)
    _ = warnings.print(replayed, true, _ => {})
    _ = summary.print(replayed, _ => {})
    _ = misplaced.print(replayed, none, _ => {})
  })

  expect quotes_in(concat([intact_session("first"), input])).has("first")
  expect quotes_in(concat([input, intact_session("last")])).last() == some(some("last"))
}
