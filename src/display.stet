// Makes a stream's text safe and plain to show in a terminal.

// Returns the text as one line of output, with an escape for each character that a terminal would
// act on.
pub fn line(text: Str) -> Text {
  var shown = ""
  for character in text.chars {
    match character {
      '\n' => shown.add("\\n")
      '\r' => shown.add("\\r")
      '\t' => shown.add("\\t")
      _ if character.is_unsafe_to_print() => shown.add("\\u{Int(character).hex(4)}")
      else => shown.push_char(character)
    }
  }

  shown + "\n"
}

expect line("é\r\n\t\u{1b}[2J\u{202e}") == `é\r\n\t\u001b[2J\u202e` + "\n"
