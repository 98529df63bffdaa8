import ./testing/samples { publish }

type Digit = Int where 0 <= it <= 9
type Shift = Int where -3 <= it <= 3

type Notation =
  | integer
  | quoted  // as JavaScript sends an integer that it can't hold
  | fraction
  | scientific(Shift)  // with the point moved this far from its usual place
  | negative

// Writes a number that has these digits before its point.
fn Notation.write(self, digits: Str) -> Text {
  match self {
    :integer => digits
    :quoted => "\"{digits}\""
    :fraction => "{digits}.5"
    :negative => "-{digits}"
    :scientific(shift) => if shift < 0 {
      "0.{"0".repeat(-shift - 1)}{digits}E{digits.size - 1 - shift}"
    } else {
      padded = "{digits}0000"
      "{padded[..1 + shift]}.{padded[1 + shift..]}e{digits.size - 1 - shift}"
    }
  }
}

// Reads a warning that ends at this line and this column.
fn read_batch(line: Str, column: Str) -> Batch {
  body = publish("a", 1, ["0:0-L:C"]).replace(":L", ":{line}").replace(":C", ":{column}")
  var waiting = Unanswered()
  :warned(_, [batch]) =
    parse(body, edit waiting) else panic("the message has one document's warnings")
  batch
}

// Returns how a position with this number as its line and its column is printed, if it's read.
fn printed(number: Str) -> Text? {
  "{(try read_batch(number, number).warnings.first()).range.end}"
}

// Returns why this value is refused as a line, and as a column.
fn reasons(value: Str) -> List<Text> {
  (read_batch(value, "0").unreadable + read_batch("0", value).unreadable).map(
    problem => "{problem.cut_text(`": `).1 else panic("a problem has a path")}"
  )
}

const not_plain: Text = "must be a plain whole number, 0 or more"

test "a line or column is max if it's 10^16 or more, however it's written" (
  notation: Notation,
  drawn: List<Digit>,
  fill: Digit,
) {
  // Most of the digits are the same, as they are on either side of a power of ten.
  all = "{max(fill, 1)}" + drawn.map(digit => "{digit}").join("") + "{fill}".repeat(23)
  for size in 1..=24 {
    digits = all[..size]

    // The JSON reader takes an integer in quotes from 2^53 on.
    is_integer = notation is :integer
      or (notation is :quoted and digits.to_int() is some(number) and number >= 1 << 53)

    expected: Text? = if size > 16 and notation is not :negative {
      "max:max"
    } else if is_integer {
      "{digits}:{digits}"
    } else {
      none
    }

    expect printed(notation.write(digits)) == expected
    expect reasons(notation.write(digits)) == List.filled(2 * Int(expected is none), not_plain)
  }
}

test "the bound is exact, even where a float would round or overflow" {
  expect printed(each("10000000000000000", "1e16", "1E+400", "1e99999999999999999999")) == "max:max"
  expect printed("9999999999999999") == "9999999999999999:9999999999999999"
  expect printed(each("9999999999999999.9", "0e99", "-1e400", "1e-99999999999999999999")) is none
}

test "text that only looks like a huge number isn't read" {
  expect printed(each(`"1e20"`, `"max"`, `"010000000000000000"`, `"Infinity"`, "null")) is none
}

test "any other value gets the same reason, and a missing one doesn't" {
  expect reasons(each("1.0", "-1e400", `"3"`, "true", "[]")) == [not_plain, not_plain]
  expect reasons("null") == ["is needed", "is needed"]
}
