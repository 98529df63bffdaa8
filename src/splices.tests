// Takes a text whose span is in brackets, and gives the new text in the same way.
fn carried(marked: Str, new_text: Str) -> Text {
  start = marked.bytes.find('[') else panic("the span has a start")
  end = (marked.bytes.find(']') else panic("the span has an end")) - 1
  before = Buffer(marked.replace("[", "").replace("]", ""))
  splice = of_change(before, :whole(new_text), :utf16) else return "skipped"
  moved = splice.carry(Span { start, end }, Buffer(new_text)) else return "overwritten"
  "{new_text[..moved.start]}[{new_text[moved.start..moved.end]}]{new_text[moved.end..]}"
}

test "an edit is trimmed at its start first, and then at its end" {
  expect trim("teh fo", 4, 6, "food") == Splice { start: 6, end: 6, new_size: 2 }
  expect trim("aa", 0, 2, "aaa") == Splice { start: 2, end: 2, new_size: 1 }
  expect trim("a teh b", 0, 7, "a the b") == Splice { start: 3, end: 5, new_size: 2 }
  expect trim("the same", 4, 8, "same") is none
}

test "an edit is trimmed in whole characters, even if they share bytes" {
  expect trim("é", 0, 2, each("è", "©")) == Splice { start: 0, end: 2, new_size: 2 }
}

test "an edit that only touches a span moves it or leaves it" {
  expect carried("a [teh] b", "a xteh b") == "a x[teh] b"
  expect carried("a [teh] b", "teh b") == "[teh] b"
  expect carried("a [teh] b", "a tehx b") == "a [teh]x b"
  expect carried("a [teh] b", "a teh") == "a [teh]"
}

test "an empty span is moved by an insertion there, and left by a deletion from there" {
  expect carried("a[]b", "axb") == "ax[]b"
  expect carried("a[]b", "a") == "a[]"
  expect carried("a[]b", "") == "overwritten"
}

test "an edit within a span, or across an end, overwrites it" {
  expect carried("a [teh] b", each("a txeh b", "a te", "eh b", "")) == "overwritten"
}

test "an edit that leaves an end between CR and LF overwrites the span" {
  expect carried("[a\r]b", "a\r\nb") == "overwritten"
  expect carried("a[\nb]", "a\r\nb") == "overwritten"
  expect carried("\r[]x\n", "\r\n") == "overwritten"
  expect carried("a\r[b]", "a\r\nb") == "a\r\n[b]"
}
