import ./testing/readers { paired_texts }
import ./testing/samples { did_change, did_close, did_open, warn, whole }

test "a warning gets the version that it names, even after newer edits and a close" {
  log = [
    did_open("a", 1, "one"),
    did_change("a", 2, [whole("two")]),
    warn("a", 1),
    did_close("a"),
    warn("a", 2),
    warn("a", 3),
  ]

  expect paired_texts(log) == [
    "3: one; the editor had already sent version 2, in message 2",
    "5: two",
    "6: the stream has no version 3 of this document",
  ]
}

test "a warning with no version gets the newest at the time, if the document was open" {
  log = [
    did_open("a", 1, "one"),
    warn("a", none),
    did_change("a", 2, [whole("two")]),
    did_close("a"),
    warn("a", none),
  ]

  expect paired_texts(log) == [
    "2: one; no version is named, so the newest at the time is assumed",
    "5: no version is named, and the document wasn't open",
  ]
}

test "a version that comes late or twice is pointed out" {
  log = [
    warn("a", 1),
    did_open("a", 1, "one"),
    did_close("a"),
    did_open("a", 1, "two"),
    warn("a", 1),
  ]
  expect paired_texts(log) == [
    "1: one; this message comes before the version that it names",
    "5: two; version 1 was used more than once, so its last use is assumed",
  ]
}

test "a warning with no version says when the newest may be an unreadable message" {
  assumed = "no version is named, so the newest at the time is assumed"
  expect paired_texts([did_open("a", 1, "one"), "?", warn("a", none), warn("a", 1)]) == [
    "3: one; {assumed}; message 2 can't be read, and may have been a newer edit",
    "4: one; message 2 can't be read, and may have been another version 1",
  ]
}

test "a warning says when an unreadable message may have been the version that it names" {
  doubt = "can't be read, and may have been another version 1"
  expect paired_texts([did_open("a", 1, "old"), did_close("a"), "?", warn("a", 1)])
    == ["4: old; message 3 {doubt}"]

  expect paired_texts(["?", warn("a", 1), did_close("a"), did_open("a", 1, "later")])
    == ["2: later; this message comes before the version that it names; message 1 {doubt}"]
}
