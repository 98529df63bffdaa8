// These characters take 1, 2, 3 and 4 bytes, and the last takes two UTF-16 units.
const line = "aé€😀z"

test "the same place has a different column in each encoding" {
  expect find(line, 10, :utf8) == :at(10)
  expect find(line, 5, :utf16) == :at(10)
  expect find(line, 4, :utf32) == :at(10)
}

test "a column inside a character names that character" {
  expect find(line, 2, :utf8) == :inside(1, 3)
  expect find(line, each(7, 8, 9), :utf8) == :inside(6, 10)
  expect find(line, 4, :utf16) == :inside(6, 10)
}

test "a line's end is a place, and what follows it isn't" {
  expect find(line, 6, :utf16) == :at(11)
  expect find(line, 7, :utf16) == :past_end
  expect find(line, 2147483647, each(Encoding.all)) == :past_end
  expect find("", 0, each(Encoding.all)) == :at(0)
}

test "a combining accent is a character of its own" {
  expect find("e\u{301}", 1, each(Encoding.all)) == :at(1)
}

test "encodings have the protocol's names" {
  expect Encoding.from_label("utf-8") == :utf8
  expect Encoding.from_label("utf-16") == :utf16
  expect Encoding.from_label("utf-32") == :utf32
  expect Encoding.from_label("latin-1") is none
}
