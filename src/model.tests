// A slow model of a document, which keeps its text as a list of characters and shares no code with
// the program.
import ./samples { part, whole }

pub table Letter | text: Str | bytes: Int | utf16_units: Int {
  plain          | "a"       | 1          | 1
  accented       | "é"       | 2          | 1
  euro           | "€"       | 3          | 1
  emoji          | "😀"      | 4          | 2
  cr             | "\r"      | 1          | 1
  lf             | "\n"      | 1          | 1
}

pub table Unit | label: Str {
  bytes        | "utf-8"
  utf16        | "utf-16"
  characters   | "utf-32"
}

// The last line and the last column stand for a huge number, which is past every end.
const huge_line = 4
const huge_column = 10
const huge = Int.max_value()

pub type Line = Int where 0 <= it <= huge_line
pub type Column = Int where 0 <= it <= huge_column
type Point = (Int, Int)
pub type Edit = all(List<Letter>) | between(Ends, List<Letter>)

// Most ranges are put in order, or few documents would stay known for long.
pub data Ends { a: (Line, Column), b: (Line, Column), order: Order }
pub type Order = Int where 0 <= it <= 3

fn Ends.points(self) -> (Point, Point) {
  (a, b) = (to_point(@a.0, @a.1), to_point(@b.0, @b.1))
  if @order == 3 { (max(a, b), min(a, b)) } else { (min(a, b), max(a, b)) }
}

fn to_point(line: Line, column: Column) -> Point {
  (if line == huge_line { huge } else { line }, if column == huge_column { huge } else { column })
}

// Returns how many letters come before a point, or none if it's inside one.
fn model_index(letters: [Letter], point: Point, unit: Unit) -> Int? {
  var line = 0, column = 0
  for index, letter in letters {
    if line == point.0 {
      if column > point.1 { return none }
      if column == point.1 or letter is :cr | :lf { return index }
      column += match unit {
        :bytes => letter.bytes
        :utf16 => letter.utf16_units
        :characters => 1
      }
    } else if letter == :lf or (letter == :cr and letters.get(index + 1) != :lf) {
      line += 1
    }
  }

  if column > point.1 { none } else { letters.size }
}

// Splits the letters into those before, in and after the range between two points.
fn model_cut(
  letters: [Letter],
  ends: Ends,
  unit: Unit,
) -> (List<Letter>, List<Letter>, List<Letter>)? {
  (a, b) = ends.points()
  if a > b { return none }
  start = try model_index(letters, a, unit)
  end = try model_index(letters, b, unit)
  (letters[..start], letters[start..end], letters[end..])
}

pub fn model_edit(letters: List<Letter>?, change: Edit, unit: Unit) -> List<Letter>? {
  match change {
    :all(new) => new
    :between(ends, new) => {
      (before, _, after) = try model_cut(try letters, ends, unit)
      before + new + after
    }
  }
}

pub fn model_quote(letters: List<Letter>?, ends: Ends, unit: Unit) -> Text? {
  spell((try model_cut(try letters, ends, unit)).1)
}

pub fn spell(letters: [Letter]) -> Text { letters.map(letter => letter.text).join("") }

pub fn Ends.range(self) -> Text {
  (start, end) = @points()

  // All huge numbers are equal, so it mustn't matter that the start's is written larger.
  from = "{start.0}:{start.1}".replace("{huge}", "1.7976931348623157e+308")
  to = "{end.0}:{end.1}".replace("{huge}", "10000000000000000")
  "{from}-{to}"
}

pub fn Edit.json(self) -> Text {
  match self {
    :all(new) => whole(spell(new))
    :between(ends, new) => part(ends.range(), spell(new))
  }
}
