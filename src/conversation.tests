import ./testing/readers { texts, units }
import ./testing/samples {
  answer, did_change, did_close, did_open, initialize, part, prepend, whole,
}

test "an unreadable message may have been an edit, unless the versions leave no room for one" {
  expect texts([did_open("a", 1, "x"), "?", prepend(2, "y"), prepend(9, "z")]) == ["x", "yx", "zyx"]
  expect texts([did_open("a", 1, "x"), "?", did_change("a", 3, [whole("y")])]) == ["x", "y"]
  expect texts([did_open("a", 1, "x"), "?", prepend(3, "y")])
    == ["x", "3: message 2 can't be read, and may have been an edit"]
}

test "an edit to a document that isn't open has nothing to build on" {
  expect texts([prepend(2, "y")]) == ["1: the document is edited while it isn't open"]
  expect texts([did_open("a", 1, "x"), did_close("a"), prepend(2, "y"), did_open("a", 1, "z")])
    == ["x", "3: the document is edited while it isn't open", "z"]
}

test "a malformed edit isn't taken for a whole text" {
  bad = prepend(2, "y").replace(`"line":0`, each(`"line":-1`, `"line":"0"`, `"row":0`))
  [_, second] = texts([did_open("a", 1, "x"), bad]) else panic("there are two revisions")
  expect second.starts_with("2: an edit can't be read: ")
  expect second.contains("contentChanges[0].range.start.line")
}

test "an edit's rangeLength is ignored" {
  change = part("0:0-0:1", "y").replace(`"text"`, `"rangeLength":3,"text"`)
  expect texts([did_open("a", 1, "xxx"), did_change("a", 2, [change])]) == ["xxx", "yxx"]
}

test "half of a surrogate pair keeps later positions in place" {
  half = did_open("a", 1, "?ab").replace("?", `\ud83d`)
  expect texts([half, did_change("a", 2, [part("0:1-0:2", "X")])]) == ["\u{fffd}ab", "\u{fffd}Xb"]
}

test "versions at the ends of the range don't overflow" {
  expect texts([did_open("a", Int.max_value(), "x"), "?", prepend(Int.min_value(), "y")]).size == 2
}

test "positionEncoding wins over clangd's offsetEncoding" {
  both = "<'id':1,'result':<'capabilities':<'positionEncoding':'utf-32'>,'offsetEncoding':'utf-8'>>"
  expect units([initialize(["utf-8", "utf-32"]), samples.sketch(both)]) == ["utf-32"]
}

test "an edit with no version isn't passed over, though it leaves no gap in the numbers" {
  unnumbered = prepend(0, "y").replace(`"version":0`, `"version":null`)
  expect texts([did_open("a", 1, "x"), unnumbered, prepend(2, "z")])
    == ["x", "3: message 2 changed the document, and can't be read"]
}

test "a name that's repeated in an object doesn't cost the message, and its last value counts" {
  repeat = each(`"hoverProvider":true,"hoverProvider":true`, `"positionEncoding":"utf-32"`)
  body = answer("utf-8").replace(`"positionEncoding"`, repeat + `,"positionEncoding"`)
  expect units([initialize(["utf-8", "utf-32"]), body]) == ["utf-8"]
}

test "a field that isn't read may be nested to any depth" {
  deep = `"data":` + "[".repeat(500) + "]".repeat(500)
  expect texts([did_open("a", 1, "x").replace(`"params"`, deep + `,"params"`)]) == ["x"]
}

test "an edit keeps its number in a message to a document that isn't open" {
  expect texts([did_change("a", 2, [whole("😀"), part("0:1-0:1", "x")])])
    == [`1: edit 2 can't be applied: position 0:1 is inside the character "😀"`]
}
