// A slow model of a document, which keeps its text as a list of characters and shares no code with
// the program.
import json
import ./samples { part, whole }

pub table Letter | text: Str | bytes: Int | utf16_units: Int {
  plain          | "a"       | 1          | 1
  accented       | "é"       | 2          | 1
  euro           | "€"       | 3          | 1
  emoji          | "😀"      | 4          | 2
  cr             | "\r"      | 1          | 1
  lf             | "\n"      | 1          | 1
}

pub table Unit | label: Str | plural: Str {
  bytes        | "utf-8"    | "bytes"
  utf16        | "utf-16"   | "UTF-16 units"
  characters   | "utf-32"   | "characters"
}

fn Letter.width(self, unit: Unit) -> Int {
  match unit {
    :bytes => @bytes
    :utf16 => @utf16_units
    :characters => 1
  }
}

// The last line and the last column stand for a huge number, which is past every end.
const huge_line = 4
const huge_column = 10
const huge = Int.max_value()

pub type Line = Int where 0 <= it <= huge_line
pub type Column = Int where 0 <= it <= huge_column
type Point = (Int, Int)
pub type Edit = all(List<Letter>) | between(Ends, List<Letter>)

// Most ranges are put in order, or few documents would stay known for long.
pub data Ends { a: (Line, Column), b: (Line, Column), order: Order }
pub type Order = Int where 0 <= it <= 3

fn Ends.points(self) -> (Point, Point) {
  (a, b) = (to_point(@a.0, @a.1), to_point(@b.0, @b.1))
  if @order == 3 { (max(a, b), min(a, b)) } else { (min(a, b), max(a, b)) }
}

fn to_point(line: Line, column: Column) -> Point {
  (if line == huge_line { huge } else { line }, if column == huge_column { huge } else { column })
}

// Returns how many letters come before a point, or none if it's inside one.
fn model_index(letters: [Letter], point: Point, unit: Unit) -> Int? {
  var line = 0, column = 0
  for index, letter in letters {
    if line == point.0 {
      if column > point.1 { return none }
      if column == point.1 or letter is :cr | :lf { return index }
      column += letter.width(unit)
    } else if letter == :lf or (letter == :cr and letters.get(index + 1) != :lf) {
      line += 1
    }
  }

  if column > point.1 { none } else { letters.size }
}

// Splits the letters into those before, in and after the range between two points.
fn model_cut(
  letters: [Letter],
  ends: Ends,
  unit: Unit,
) -> (List<Letter>, List<Letter>, List<Letter>)? {
  (a, b) = ends.points()
  if a > b { return none }
  start = try model_index(letters, a, unit)
  end = try model_index(letters, b, unit)
  (letters[..start], letters[start..end], letters[end..])
}

pub fn model_edit(letters: List<Letter>?, change: Edit, unit: Unit) -> List<Letter>? {
  match change {
    :all(new) => new
    :between(ends, new) => {
      (before, _, after) = try model_cut(try letters, ends, unit)
      before + new + after
    }
  }
}

pub fn model_quote(letters: List<Letter>?, ends: Ends, unit: Unit) -> Text? {
  spell((try model_cut(try letters, ends, unit)).1)
}

pub fn spell(letters: [Letter]) -> Text { letters.map(letter => letter.text).join("") }

pub fn Ends.range(self) -> Text {
  (start, end) = @points()

  // All huge numbers are equal, so it mustn't matter that the start's is written larger.
  from = "{start.0}:{start.1}".replace("{huge}", "1.7976931348623157e+308")
  to = "{end.0}:{end.1}".replace("{huge}", "10000000000000000")
  "{from}-{to}"
}

pub fn Edit.json(self) -> Text {
  match self {
    :all(new) => whole(spell(new))
    :between(ends, new) => part(ends.range(), spell(new))
  }
}

// Some of a text's letters, by their indexes.
pub data Run { start: Int, end: Int }

pub fn model_run(letters: [Letter], ends: Ends, unit: Unit) -> Run? {
  (before, inside, _) = try model_cut(letters, ends, unit)
  Run { start: before.size, end: before.size + inside.size }
}

// Returns where an edit that can be applied leaves a run, or none if it overwrites it.
pub fn model_carry(run: Run, letters: List<Letter>, change: Edit, unit: Unit) -> Run? {
  (replaced, added) = match change {
    :all(new) => (Run { start: 0, end: letters.size }, new)
    :between(ends, new) => (model_run(letters, ends, unit) else panic("the edit applies"), new)
  }

  var start = replaced.start, end = replaced.end, rest = copy added
  while start < end and rest.first() == letters[start] {
    start += 1
    rest.remove(0)
  }

  while start < end and rest.last() == letters[end - 1] {
    end -= 1
    rest.pop()
  }

  if start == end and rest.is_empty() { return run }
  if end > run.start and start < run.end { return none }

  shift = if end <= run.start { rest.size - (end - start) } else { 0 }
  after = letters[..start] + rest + letters[end..]
  if [run.start, run.end].any(
    at => after.get(at + shift - 1) == :cr and after.get(at + shift) == :lf
  ) {
    return none
  }

  Run { start: run.start + shift, end: run.end + shift }
}

// Returns the line and column after these letters, as in "1:4".
pub fn model_position(letters: [Letter], unit: Unit) -> Text {
  var line = 0, column = 0
  for index, letter in letters {
    column += letter.width(unit)
    if letter == :lf or (letter == :cr and letters.get(index + 1) != :lf) {
      line += 1
      column = 0
    }
  }

  "{line}:{column}"
}

// Returns the words for what a range covers. It mustn't run backwards.
pub fn model_reading(letters: List<Letter>, ends: Ends, unit: Unit) -> Text {
  if model_quote(letters, ends, unit) is some(text) { return json.quote(text) }

  (start, end) = ends.points()
  (line, column) = if model_index(letters, start, unit) is none { start } else { end }
  split = [1, 2, 3].filter_map(back => model_index(letters, (line, max(column - back, 0)), unit))[0]
  "position {line}:{column} is inside the character \"{letters[split].text}\""
}
