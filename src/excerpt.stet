// Shows a range in its line, with carets under it.
import unicode
import ./display

// A line can be a whole minified file, so only this much of it is shown.
const max_context_bytes = 40
const max_marked_bytes = 80

// Returns the line and the carets. The offsets are bytes, and `end` may be past the line's end.
pub fn underline(line: Str, start: Size, end: Size) -> (Text, Text) {
  before = line[..start].last_bytes(max_context_bytes)
  marked = line[start..min(end, line.size)].first_bytes(max_marked_bytes)
  rest = line[start + marked.size..]
  after = rest.first_bytes(if start + marked.size < end { 0 } else { max_context_bytes })

  lead = (if before.size < start { "…" } else { "" }) + display.escape(before.trim_start())
  shown = display.escape(marked)
  tail = display.escape(after) + if after.size < rest.size { "…" } else { "" }

  // An empty range still gets one caret.
  carets = "^".repeat(max(unicode.display_width(shown), 1))
  (lead + shown + tail, " ".repeat(unicode.display_width(lead)) + carets)
}

expect underline("\t日本 語 x", 8, 11) == ("日本 語 x", "     ^^")
expect underline("a\tb", 2, 2) == (`a\tb`, "   ^")
expect underline("ab", 1, 9) == ("ab", " ^")

test "a long line is cut around the range" {
  line = "x".repeat(1000)
  expect underline(line, 500, 501) == ("…{line[..81]}…", " ".repeat(41) + "^")
  expect underline(line, 0, 900) == ("{line[..80]}…", "^".repeat(80))
}
