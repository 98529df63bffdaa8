import server/scenarios { CommandResult }
import ./conversation
import ./testing/program { replay }
import ./testing/readers { texts, units }
import ./testing/samples {
  answer, did_change, did_open, initialize, lines, part, prepend, publish, stream,
}

type Digit = Int where 0 <= it <= 9
type Shift = Int where -3 <= it <= 3

type Notation =
  | integer
  | quoted  // as JavaScript sends an integer that it can't hold
  | fraction
  | scientific(Shift)  // with the point moved this far from its usual place
  | negative

// Writes a number that has these digits before its point.
fn Notation.write(self, digits: Str) -> Text {
  match self {
    :integer => digits
    :quoted => "\"{digits}\""
    :fraction => "{digits}.5"
    :negative => "-{digits}"
    :scientific(shift) => if shift < 0 {
      "0.{"0".repeat(-shift - 1)}{digits}E{digits.size - 1 - shift}"
    } else {
      padded = "{digits}0000"
      "{padded[..1 + shift]}.{padded[1 + shift..]}e{digits.size - 1 - shift}"
    }
  }
}

// Reads a warning that ends at this line and this column.
fn read_batch(line: Str, column: Str) -> Batch {
  body = publish("a", 1, ["0:0-L:C"]).replace(":L", ":{line}").replace(":C", ":{column}")
  :warned(_, [batch]) = open(body).parse(answers_initialize: false)
    else panic("the message has one document's warnings")
  batch
}

// Returns how a position with this number as its line and its column is printed, if it's read.
fn printed(number: Str) -> Text? {
  "{(try read_batch(number, number).warnings.first()).range.end}"
}

// Returns why this value is refused as a line, and as a column.
fn reasons(value: Str) -> List<Text> {
  (read_batch(value, "0").unreadable + read_batch("0", value).unreadable).map(
    problem => "{problem.cut_text(`": `).1 else panic("a problem has a path")}"
  )
}

const not_plain: Text = "must be a plain whole number, 0 or more"

test "a line or column is max if it's 10^16 or more, however it's written" (
  notation: Notation,
  drawn: List<Digit>,
  fill: Digit,
) {
  // Most of the digits are the same, as they are on either side of a power of ten.
  all = "{max(fill, 1)}" + drawn.map(digit => "{digit}").join("") + "{fill}".repeat(23)
  for size in 1..=24 {
    digits = all[..size]

    // The JSON reader takes an integer in quotes from 2^53 on.
    is_integer = notation is :integer
      or (notation is :quoted and digits.to_int() is some(number) and number >= 1 << 53)

    expected: Text? = if size > 16 and notation is not :negative {
      "max:max"
    } else if is_integer {
      "{digits}:{digits}"
    } else {
      none
    }

    expect printed(notation.write(digits)) == expected
    expect reasons(notation.write(digits)) == List.filled(2 * Int(expected is none), not_plain)
  }
}

test "the bound is exact, even where a float would round or overflow" {
  expect printed(each("10000000000000000", "1e16", "1E+400", "1e99999999999999999999")) == "max:max"
  expect printed("9999999999999999") == "9999999999999999:9999999999999999"
  expect printed(each("9999999999999999.9", "0e99", "-1e400", "1e-99999999999999999999")) is none
}

test "text that only looks like a huge number isn't read" {
  expect printed(each(`"1e20"`, `"max"`, `"010000000000000000"`, `"Infinity"`, "null")) is none
}

test "any other value gets the same reason, and a missing one doesn't" {
  expect reasons(each("1.0", "-1e400", `"3"`, "true", "[]")) == [not_plain, not_plain]
  expect reasons("null") == ["is needed", "is needed"]
}

test "a bad position's problem gives no false limit" with scenarios {
  log = [
    initialize(["utf-8"]),
    answer("utf-8"),
    did_open("file:///a.txt", 1, "abc"),
    publish("file:///a.txt", 1, ["0:N-0:1", "0:0-0:100000000000000000000"]).replace(":N", ":-1"),
    did_change("file:///a.txt", 2, [part("1.5:0-2:0", "x")]),
  ]

  reason = "must be a plain whole number, 0 or more"
  expect replay("summary -", stream(log)) == CommandResult {
    exit_code: 1,
    stdout: lines([
      "5 messages",
      "session from message 1: columns count bytes, as the two sides agreed",
      "  file:///a.txt",
      "    from message 3: versions 1 to 2",
      "problem in message 4: a warning can't be read: \"params.diagnostics[0].range.start.character\": {reason}",
      "problem in message 5: an edit can't be read: \"params.contentChanges[0].range.start.line\": {reason}",
    ]),
  }
}

test "a malformed edit isn't taken for a whole text" {
  bad = prepend(2, "y").replace(`"line":0`, each(`"line":-1`, `"line":"0"`, `"row":0`))
  [_, second] = texts([did_open("a", 1, "x"), bad]) else panic("there are two revisions")
  expect second.starts_with("2: an edit can't be read: ")
  expect second.contains("contentChanges[0].range.start.line")
}

test "an edit's rangeLength is ignored" {
  change = part("0:0-0:1", "y").replace(`"text"`, `"rangeLength":3,"text"`)
  expect texts([did_open("a", 1, "xxx"), did_change("a", 2, [change])]) == ["xxx", "yxx"]
}

test "half of a surrogate pair keeps later positions in place" {
  half = did_open("a", 1, "?ab").replace("?", `\ud83d`)
  expect texts([half, did_change("a", 2, [part("0:1-0:2", "X")])]) == ["\u{fffd}ab", "\u{fffd}Xb"]
}

test "a name that's repeated in an object doesn't cost the message, and its last value counts" {
  repeat = each(`"hoverProvider":true,"hoverProvider":true`, `"positionEncoding":"utf-32"`)
  body = answer("utf-8").replace(`"positionEncoding"`, repeat + `,"positionEncoding"`)
  expect units([initialize(["utf-8", "utf-32"]), body]) == ["utf-8"]
}

test "a field that isn't read may be nested to any depth" {
  deep = `"data":` + "[".repeat(500) + "]".repeat(500)
  expect texts([did_open("a", 1, "x").replace(`"params"`, deep + `,"params"`)]) == ["x"]
}

test "a malformed warning is reported, and doesn't hide the others" {
  body = publish("a", 1, ["0:0-0:1", "7:0-0:1"]).replace(`"line":7`, `"line":-1`)
  read = conversation.read(stream([body]))
  expect read.sessions[0].reports[0].warnings.size == 1
  expect read.findings.map(finding => finding.level) == [:problem]
  expect read.findings[0].detail.contains("diagnostics[1].range.start.line")
}
