// Tries the whole replay against the slow model, and on damaged streams.
import tasks
import ./conversation as conversations
import ./misplaced
import ./show
import ./summary
import ./testing/listings { list_warnings }
import ./testing/model { Edit, Ends, Letter, Unit, model_edit, model_quote, spell }
import ./testing/readers { known_text }
import ./testing/samples {
  answer, did_change, did_close, did_open, initialize, part, publish, stream, warn, whole,
}

type Step = edits(List<Edit>) | warn(version: u8, Ends)

test "every version and every quote matches the model" (
  unit: Unit,
  first: List<Letter>,
  steps: List<Step>,
) {
  var bodies: List<Text> = [
    initialize([unit.label]),
    answer(unit.label),
    did_open("a", 0, spell(first)),
  ]
  var versions: List<List<Letter>?> = [first], quotes = Map<Int, Text?>()
  for step in steps {
    match step {
      :edits(changes) => {
        var letters = versions[versions.size - 1]
        for change in changes { letters = model_edit(letters, change, unit) }
        bodies.push(did_change("a", versions.size, changes.map(change => change.json())))
        versions.push(letters)
      }
      :warn(choice, ends) => {
        version = Int(choice) % versions.size
        bodies.push(publish("a", version, [ends.range()]))
        quotes[bodies.size] = model_quote(versions[version], ends, unit)
      }
    }
  }

  conversation = conversations.read(stream(bodies))
  expect list_warnings(conversation).quotes() == quotes
  for version, letters in versions {
    draft = show.rebuild(conversation, show.Request { name: "a", version }).draft
    expect known_text(draft) == letters.map(known => spell(known))
  }
}

// Returns the quotes in the order that they're printed, whatever their messages' numbers.
fn quotes_in(input: [u8]) -> List<Text?> {
  list_warnings(conversations.read(input)).quotes().values()
}

// A session that no damage before or after it may hide. Its one warning covers `word`.
fn intact_session(word: Str) -> Text {
  stream([
    initialize(["utf-32"]),
    answer("utf-32"),
    did_open("z", 1, "😀{word}"),
    publish("z", 1, ["0:1-0:{1 + word.size}"]),
  ])
}

test "a message that's cut at any byte costs only what was built on it" {
  messages = [
    did_open("a", 1, "é one"),
    did_change("a", 2, [part("0:2-0:5", "two")]),
    did_open("b", 1, "€ bee"),
    did_change("a", 3, [part("0:0-0:1", "😀")]),
    publish("a", 1, ["0:2-0:5"]),
    publish("a", 3, ["0:0-0:6"]),
    publish("b", 1, ["0:2-0:5"]),
  ].map(body => stream([body]))

  // For each message that's cut, what messages 5, 6 and 7 quote. A dash is a warning with no quote.
  (index, expected) = each(
    (0, "5 -, 6 -, 7 bee"),
    (1, "5 one, 6 -, 7 bee"),
    (2, "5 one, 6 😀 two, 7 -"),
    (3, "5 one, 6 -, 7 bee"),
    (4, "6 😀 two, 7 bee"),
    (5, "5 one, 7 bee"),
    (6, "5 one, 6 😀 two"),
  )

  before = messages[..index].join("")
  for kept in 1..messages[index].size {
    input = concat([before, messages[index].bytes[..kept], messages[index + 1..].join("")])
    conversation = conversations.read(input)
    quotes =
      list_warnings(conversation).quotes().map((message, quote) => "{message} {quote else "-"}")
    expect quotes.sorted().join(", ") == expected
    expect conversation.message_count == messages.size

    [finding] = conversation.findings else panic("there's just the one finding")
    expect "{finding}".starts_with("problem in message {index + 1}: bytes {before.size} to ")
    expect not summary.print(conversation, _ => {})
  }
}

// Each change replaces one byte, or with none cuts the stream there.
test "damage neither crashes nor hangs a listing, nor hides the sessions around it" (
  changes: List<(u16, u8?)>,
) {
  var input = stream([
    initialize(["utf-8"]),
    answer("utf-8"),
    did_open("a", 1, "é😀\r\nb"),
    did_change("a", 2, [part("0:2-1:0", "x"), whole("€\n")]),
    publish("a", 1, ["0:2-0:6", "1:0-2:0"]),
    did_close("a"),
    publish("a", none, ["0:0-0:3"]),
  ]).into_bytes()

  for (position, new_byte) in changes.first_items(3) {
    index = Int(position) % input.size
    if new_byte is some(byte) { input[index] = byte } else { input.truncate(index + 1) }
  }

  tasks.isolated(limits: tasks.Limits { cpu: :total(5s), memory: 1 << 28 }, () => {
    conversation = conversations.read(input)
    _ = print(conversation, true, _ => {})
    _ = summary.print(conversation, _ => {})
    _ = misplaced.print(conversation, none, _ => {})
  })

  expect quotes_in(concat([intact_session("first"), input])).has("first")
  expect quotes_in(concat([input, intact_session("last")])).last() == some(some("last"))
}
