// What the replay has to tell its user about the stream.

// A problem means that some text may be missing or wrong. A note is only worth knowing.
pub type Level = note | problem

// Messages are numbered from 1, and a damaged stretch of the stream counts as one.
pub data Finding {
  message: Size,
  level: Level,
  detail: Text,
  alters_text: Bool = false,  // true if a text isn't shown just as it was sent
}

pub fn note(message: Size, take detail: Text) -> Finding {
  Finding { message, level: :note, detail }
}

pub fn problem(message: Size, take detail: Text) -> Finding {
  Finding { message, level: :problem, detail }
}

pub fn half_pair(message: Size) -> Finding {
  Finding { ..note(message, "half of a surrogate pair is shown as U+FFFD"), alters_text: true }
}

pub Finding is Shown {
  fn text(self) -> Text { "{@level.name} in message {@message}: {@detail}" }
}

// Prints the findings in the stream's order, and returns whether none is a problem.
pub fn print<E>(take found: List<Finding>, print_line: fn(Str) fails E) -> Bool {
  claim if succeeds {
    result == every finding in old found { finding.level is :note }
  }

  found.sort_by(finding => finding.message)
  for finding in found { print_line("{finding}") }
  found.all(finding => finding.level is :note)
}
