import ./testing/readers { texts }
import ./testing/samples { did_change, did_close, did_open, part, prepend, whole }

test "an unreadable message may have been an edit, unless the versions leave no room for one" {
  expect texts([did_open("a", 1, "x"), "?", prepend(2, "y"), prepend(9, "z")]) == ["x", "yx", "zyx"]
  expect texts([did_open("a", 1, "x"), "?", did_change("a", 3, [whole("y")])]) == ["x", "y"]
  expect texts([did_open("a", 1, "x"), "?", prepend(3, "y")])
    == ["x", "3: message 2 can't be read, and may have been an edit"]
}

test "an edit to a document that isn't open has nothing to build on" {
  expect texts([prepend(2, "y")]) == ["1: the document is edited while it isn't open"]
  expect texts([did_open("a", 1, "x"), did_close("a"), prepend(2, "y"), did_open("a", 1, "z")])
    == ["x", "3: the document is edited while it isn't open", "z"]
}

test "versions at the ends of the range don't overflow" {
  expect texts([did_open("a", Int.max_value(), "x"), "?", prepend(Int.min_value(), "y")]).size == 2
}

test "an edit with no version isn't passed over, though it leaves no gap in the numbers" {
  unnumbered = prepend(0, "y").replace(`"version":0`, `"version":null`)
  expect texts([did_open("a", 1, "x"), unnumbered, prepend(2, "z")])
    == ["x", "3: message 2 changed the document, and can't be read"]
}

test "an edit keeps its number in a message to a document that isn't open" {
  expect texts([did_change("a", 2, [whole("😀"), part("0:1-0:1", "x")])])
    == [`1: edit 2 can't be applied: position 0:1 is inside the character "😀"`]
}
