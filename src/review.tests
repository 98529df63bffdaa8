import ./conversation
import ./testing/readers { placements }
import ./testing/samples {
  ask, did_change, did_close, did_open, publish, sketch, stream, warn, warnings, whole,
}

test "a warning gets the version that it names, even after newer edits and a close" {
  log = [
    did_open("a", 1, "one"),
    did_change("a", 2, [whole("two")]),
    warn("a", 1),
    did_close("a"),
    warn("a", 2),
    warn("a", 3),
  ]

  expect placements(log) == [
    "3: one; the editor had already sent version 2, in message 2",
    "5: two",
    "6: the stream has no version 3 of this document",
  ]
}

test "a warning with no version gets the newest at the time, if the document was open" {
  log = [
    did_open("a", 1, "one"),
    warn("a", none),
    did_change("a", 2, [whole("two")]),
    did_close("a"),
    warn("a", none),
  ]

  expect placements(log) == [
    "2: one; no version is named, so the newest at the time is assumed",
    "5: no version is named, and the document wasn't open",
  ]
}

test "a version that comes late or twice is pointed out" {
  log = [
    warn("a", 1),
    did_open("a", 1, "one"),
    did_close("a"),
    did_open("a", 1, "two"),
    warn("a", 1),
  ]
  expect placements(log) == [
    "1: one; this message comes before the version that it names",
    "5: two; version 1 was used more than once, so its last use is assumed",
  ]
}

test "the helper may spell a URI its own way, as long as only one document fits" {
  first = did_open("file:///c%3A/a", 1, "one")
  expect placements([first, warn("file:///C:/a", 1)]) == ["2: one"]

  both = [first, did_open("file:///c:/a", 1, "two")]
  expect placements(both + [warn("file:///c:/a", 1), warn("file:///C:/a", 1)]) == [
    "3: two; the editor also opened file:///c%3A/a, which may be meant",
    "4: the document could be any of file:///c%3A/a, file:///c:/a",
  ]
}

test "a malformed warning is reported, and doesn't hide the others" {
  body = publish("a", 1, ["0:0-0:1", "7:0-0:1"]).replace(`"line":7`, `"line":-1`)
  read = conversation.read(stream([body]))
  expect read.sessions[0].reports[0].warnings.size == 1
  expect read.findings.map(finding => finding.level) == [:problem]
  expect read.findings[0].detail.contains("diagnostics[1].range.start.line")
}

fn full_report(more: Str = "") -> Text { "<'kind':'full','items':{warnings(["0:0-0:1"])}{more}>" }

test "warnings that the editor asked for are about the text as it was then" {
  log = [
    did_open("a", 1, "one"),
    did_open("b", 1, "bee"),
    ask("7", "a"),
    ask("'7'", "b"),
    did_change("a", 2, [whole("two")]),
    sketch("<'id':7,'result':<'items':[<'label':'a completion','kind':1>]>>"),
    sketch("<'id':7,'result':{full_report(",'relatedDocuments':<'b':{full_report()}>")}>"),
    sketch("<'id':'7','result':<'kind':'unchanged'>>"),
  ]

  assumed = "no version is named, so the newest at the request, in message 3, is assumed"
  expect placements(log) == [
    "7: one; {assumed}; the editor had already sent version 2, in message 5",
    "7: bee; {assumed}",
  ]
}

test "a related document that's named twice has only its last report" {
  log = [did_open("a", 1, "one"), did_open("b", 1, "bee")]
  (last, expected) =
    each((full_report(",'version':1"), "3: one, 3: bee"), ("<'kind':'unchanged'>", "3: bee"))
  related = "<'a':{full_report()},'b':{full_report(",'version':1")},'a':{last}>"
  body = sketch("<'id':7,'result':<'kind':'unchanged','relatedDocuments':{related}>>")
  expect placements(log[..] + [body]).join(", ") == expected
}

test "a workspace's warnings name their versions, in an answer or a part of one" {
  items = "<'items':[{full_report(",'uri':'a','version':1")}]>"
  body = each("<'id':3,'result':{items}>", "<'method':'$/progress','params':<'value':{items}>>")
  expect placements([did_open("a", 1, "one"), sketch(body)]) == ["2: one"]
}

test "an answer whose request is missing is reported" {
  read = conversation.read(stream([sketch("<'id':7,'result':{full_report()}>")]))
  expect read.findings.map(finding => "{finding}")
    == ["problem in message 1: these warnings answer a request that isn't in the stream"]
}

test "a warning with no version says when the newest may be an unreadable message" {
  assumed = "no version is named, so the newest at the time is assumed"
  expect placements([did_open("a", 1, "one"), "?", warn("a", none), warn("a", 1)]) == [
    "3: one; {assumed}; message 2 can't be read, and may have been a newer edit",
    "4: one; message 2 can't be read, and may have been another version 1",
  ]
}

test "a workspace's answer isn't taken for that of an earlier request with its id" {
  log = [
    did_open("a", 1, "old"),
    ask("7", "a"),
    sketch("<'id':7,'result':<'kind':'unchanged'>>"),
    did_change("a", 2, [whole("new")]),
    sketch("<'id':7,'method':'workspace/diagnostic','params':<>>"),
    sketch("<'id':7,'result':<'items':[{full_report(",'uri':'a','version':null")}]>>"),
  ]

  expect placements(log) == ["6: new; no version is named, so the newest at the time is assumed"]
}

test "a document's warnings may come as a part of the answer, under the request's token" {
  log = [
    did_open("a", 1, "one"),
    did_open("b", 1, "bee"),
    ask("7", "a", token: "8"),
    ask("8", "b"),
    sketch("<'method':'$/progress','params':<'token':8,'value':{full_report()}>>"),
  ]

  expect placements(log)
    == ["5: one; no version is named, so the newest at the request, in message 3, is assumed"]
}

test "a warning says when an unreadable message may have been the version that it names" {
  doubt = "can't be read, and may have been another version 1"
  expect placements([did_open("a", 1, "old"), did_close("a"), "?", warn("a", 1)])
    == ["4: old; message 3 {doubt}"]

  expect placements(["?", warn("a", 1), did_close("a"), did_open("a", 1, "later")])
    == ["2: later; this message comes before the version that it names; message 1 {doubt}"]
}

test "a warning says when the editor has opened its document under another spelling too" {
  log = [
    did_open("file:///C:/a", 1, "old"),
    did_close("file:///C:/a"),
    did_open("file:///c%3A/a", 1, "new"),
    warn("file:///C:/a", 1),
  ]

  expect placements(log) == ["4: old; the editor also opened file:///c%3A/a, which may be meant"]
}

test "the helper may spell a URI its own way even if the file's name isn't UTF-8" {
  expect placements([did_open("file:///caf%e9", 1, "one"), warn("file:///caf%E9", 1)]) == ["2: one"]
}
