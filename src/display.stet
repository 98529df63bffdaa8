// Makes a stream's text safe and plain to show in a terminal.

// Puts an escape in place of each character that a terminal would act on.
pub fn escape(text: Str) -> Text {
  var shown = ""
  for character in text.chars {
    match character {
      '\n' => shown.add("\\n")
      '\r' => shown.add("\\r")
      '\t' => shown.add("\\t")
      _ if character.is_unsafe_to_print() => shown.add("\\u{Int(character).hex(4)}")
      else => shown.push_char(character)
    }
  }

  shown
}

// Returns the text as a JSON string, so that it can be read back exactly.
pub fn quote(text: Str) -> Text {
  "\"" + escape(text.replace("\\", "\\\\").replace("\"", "\\\"")) + "\""
}

expect escape("é\r\n\t\u{1b}[2J\u{202e}") == `é\r\n\t\u001b[2J\u202e`
expect quote(`say "\n"` + "\n") == `"say \"\\n\"\n"`
