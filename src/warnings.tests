// Tries the whole replay against a slow model, which keeps every version as a list of characters
// and shares no code with the program.
import json
import tasks
import ./conversation as conversations
import ./samples {
  answer, did_change, did_close, did_open, initialize, part, publish, stream, whole,
}
import ./show
import ./summary

table Letter | text: Str | bytes: Int | utf16_units: Int {
  plain      | "a"       | 1          | 1
  accented   | "é"       | 2          | 1
  euro       | "€"       | 3          | 1
  emoji      | "😀"      | 4          | 2
  cr         | "\r"      | 1          | 1
  lf         | "\n"      | 1          | 1
}

table Unit   | label: Str {
  bytes      | "utf-8"
  utf16      | "utf-16"
  characters | "utf-32"
}

type Line = Int where 0 <= it <= 3
type Column = Int where 0 <= it <= 9
type Point = (Line, Column)
type Edit = all(List<Letter>) | between(Ends, List<Letter>)
type Step = edits(List<Edit>) | warn(version: u8, Ends)

// Most ranges are put in order, or few documents would stay known for long.
data Ends { a: Point, b: Point, order: Order }
type Order = Int where 0 <= it <= 3

fn Ends.points(self) -> (Point, Point) {
  if @order == 3 { (max(@a, @b), min(@a, @b)) } else { (min(@a, @b), max(@a, @b)) }
}

// Returns how many letters come before a point, or none if it's inside one.
fn model_index(letters: [Letter], point: Point, unit: Unit) -> Int? {
  var line = 0, column = 0
  for index, letter in letters {
    if line == point.0 {
      if column > point.1 { return none }
      if column == point.1 or letter is :cr | :lf { return index }
      column += match unit {
        :bytes => letter.bytes
        :utf16 => letter.utf16_units
        :characters => 1
      }
    } else if letter == :lf or (letter == :cr and letters.get(index + 1) != :lf) {
      line += 1
    }
  }

  if column > point.1 { none } else { letters.size }
}

// Splits the letters into those before, in and after the range between two points.
fn model_cut(
  letters: [Letter],
  ends: Ends,
  unit: Unit,
) -> (List<Letter>, List<Letter>, List<Letter>)? {
  (a, b) = ends.points()
  if a > b { return none }
  start = try model_index(letters, a, unit)
  end = try model_index(letters, b, unit)
  (letters[..start], letters[start..end], letters[end..])
}

fn model_edit(letters: List<Letter>?, change: Edit, unit: Unit) -> List<Letter>? {
  match change {
    :all(new) => new
    :between(ends, new) => {
      (before, _, after) = try model_cut(try letters, ends, unit)
      before + new + after
    }
  }
}

fn model_quote(letters: List<Letter>?, ends: Ends, unit: Unit) -> Text? {
  spell((try model_cut(try letters, ends, unit)).1)
}

fn spell(letters: [Letter]) -> Text { letters.map(letter => letter.text).join("") }

fn Ends.range(self) -> Text {
  (start, end) = @points()
  "{start.0}:{start.1}-{end.0}:{end.1}"
}

fn Edit.json(self) -> Text {
  match self {
    :all(new) => whole(spell(new))
    :between(ends, new) => part(ends.range(), spell(new))
  }
}

// Reads the command's output back: the text that each message's one warning covers, if it's quoted.
fn printed_quotes(conversation: Conversation) -> Map<Int, Text?> {
  var quotes = Map<Int, Text?>(), message = 0
  _ = print(conversation, false, line => {
    if line.strip_prefix("message ") is some(rest) {
      message = rest.cut(':').0.to_int() else panic("a heading has a number")
    } else if line.strip_prefix("    covers ") is some(quoted) {
      quotes[message] = json.unquote(quoted) else panic("a quote is a JSON string")
    } else if line.starts_with("    not quoted: ") {
      quotes[message] = none
    }
  })

  quotes
}

test "every version and every quote matches the model" (
  unit: Unit,
  first: List<Letter>,
  steps: List<Step>,
) {
  var bodies: List<Text> = [
    initialize([unit.label]),
    answer(unit.label),
    did_open("a", 0, spell(first)),
  ]
  var versions: List<List<Letter>?> = [first], quotes = Map<Int, Text?>()
  for step in steps {
    match step {
      :edits(changes) => {
        var letters = versions[versions.size - 1]
        for change in changes { letters = model_edit(letters, change, unit) }
        bodies.push(did_change("a", versions.size, changes.map(change => change.json())))
        versions.push(letters)
      }
      :warn(choice, ends) => {
        version = Int(choice) % versions.size
        bodies.push(publish("a", version, [ends.range()]))
        quotes[bodies.size] = model_quote(versions[version], ends, unit)
      }
    }
  }

  conversation = conversations.read(stream(bodies))
  expect printed_quotes(conversation) == quotes
  for version, letters in versions {
    draft = show.rebuild(conversation, show.Request { name: "a", version }).draft
    shown: Text? = if draft is :known(buffer) { buffer.text } else { none }
    expect shown == letters.map(known => spell(known))
  }
}

// Returns the quotes in the order that they're printed, whatever their messages' numbers.
fn quotes_in(input: [u8]) -> List<Text?> { printed_quotes(conversations.read(input)).values() }

// A session that no damage before or after it may hide. Its one warning covers `word`.
fn intact_session(word: Str) -> Text {
  stream([
    initialize(["utf-32"]),
    answer("utf-32"),
    did_open("z", 1, "😀{word}"),
    publish("z", 1, ["0:1-0:{1 + word.size}"]),
  ])
}

test "a message that's cut at any byte costs only what was built on it" {
  messages = [
    did_open("a", 1, "é one"),
    did_change("a", 2, [part("0:2-0:5", "two")]),
    did_open("b", 1, "€ bee"),
    did_change("a", 3, [part("0:0-0:1", "😀")]),
    publish("a", 1, ["0:2-0:5"]),
    publish("a", 3, ["0:0-0:6"]),
    publish("b", 1, ["0:2-0:5"]),
  ].map(body => stream([body]))

  // For each message that's cut, what messages 5, 6 and 7 quote. A dash is a warning with no quote.
  (index, expected) = each(
    (0, "5 -, 6 -, 7 bee"),
    (1, "5 one, 6 -, 7 bee"),
    (2, "5 one, 6 😀 two, 7 -"),
    (3, "5 one, 6 -, 7 bee"),
    (4, "6 😀 two, 7 bee"),
    (5, "5 one, 7 bee"),
    (6, "5 one, 6 😀 two"),
  )

  before = messages[..index].join("")
  for kept in 1..messages[index].size {
    input = concat([before, messages[index].bytes[..kept], messages[index + 1..].join("")])
    conversation = conversations.read(input)
    quotes = printed_quotes(conversation).map((message, quote) => "{message} {quote else "-"}")
    expect quotes.sorted().join(", ") == expected
    expect conversation.message_count == messages.size

    [finding] = conversation.findings else panic("there's just the one finding")
    expect "{finding}".starts_with("problem in message {index + 1}: bytes {before.size} to ")
    expect not summary.print(conversation, _ => {})
  }
}

// Each change replaces one byte, or with none cuts the stream there.
test "damage neither crashes nor hangs a listing, nor hides the sessions around it" (
  changes: List<(u16, u8?)>,
) {
  var input = stream([
    initialize(["utf-8"]),
    answer("utf-8"),
    did_open("a", 1, "é😀\r\nb"),
    did_change("a", 2, [part("0:2-1:0", "x"), whole("€\n")]),
    publish("a", 1, ["0:2-0:6", "1:0-2:0"]),
    did_close("a"),
    publish("a", none, ["0:0-0:3"]),
  ]).into_bytes()

  for (position, new_byte) in changes.first_items(3) {
    index = Int(position) % input.size
    if new_byte is some(byte) { input[index] = byte } else { input.truncate(index + 1) }
  }

  tasks.isolated(limits: tasks.Limits { cpu: :total(5s), memory: 1 << 28 }, () => {
    conversation = conversations.read(input)
    _ = print(conversation, true, _ => {})
    _ = summary.print(conversation, _ => {})
  })

  expect quotes_in(concat([intact_session("first"), input])).has("first")
  expect quotes_in(concat([input, intact_session("last")])).last() == some(some("last"))
}
