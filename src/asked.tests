// Warnings that the editor asked for, in a whole answer or in parts.
import ./conversation
import ./testing/readers { placements }
import ./testing/samples { ask, did_change, did_open, sketch, stream, warnings, whole }

fn full_report(more: Str = "") -> Text { "<'kind':'full','items':{warnings(["0:0-0:1"])}{more}>" }

test "warnings that the editor asked for are about the text as it was then" {
  log = [
    did_open("a", 1, "one"),
    did_open("b", 1, "bee"),
    ask("7", "a"),
    ask("'7'", "b"),
    did_change("a", 2, [whole("two")]),
    sketch("<'id':7,'result':<'items':[<'label':'a completion','kind':1>]>>"),
    sketch("<'id':7,'result':{full_report(",'relatedDocuments':<'b':{full_report()}>")}>"),
    sketch("<'id':'7','result':<'kind':'unchanged'>>"),
  ]

  assumed = "no version is named, so the newest at the request, in message 3, is assumed"
  expect placements(log) == [
    "7: one; {assumed}; the editor had already sent version 2, in message 5",
    "7: bee; {assumed}",
  ]
}

test "a related document that's named twice has only its last report" {
  log = [did_open("a", 1, "one"), did_open("b", 1, "bee")]
  (last, expected) =
    each((full_report(",'version':1"), "3: one, 3: bee"), ("<'kind':'unchanged'>", "3: bee"))
  related = "<'a':{full_report()},'b':{full_report(",'version':1")},'a':{last}>"
  body = sketch("<'id':7,'result':<'kind':'unchanged','relatedDocuments':{related}>>")
  expect placements(log[..] + [body]).join(", ") == expected
}

test "a workspace's warnings name their versions, in an answer or a part of one" {
  items = "<'items':[{full_report(",'uri':'a','version':1")}]>"
  body = each("<'id':3,'result':{items}>", "<'method':'$/progress','params':<'value':{items}>>")
  expect placements([did_open("a", 1, "one"), sketch(body)]) == ["2: one"]
}

test "an answer whose request is missing is reported" {
  read = conversation.read(stream([sketch("<'id':7,'result':{full_report()}>")]))
  expect read.findings.map(finding => "{finding}")
    == ["problem in message 1: these warnings answer a request that isn't in the stream"]
}

test "a workspace's answer isn't taken for that of an earlier request with its id" {
  log = [
    did_open("a", 1, "old"),
    ask("7", "a"),
    sketch("<'id':7,'result':<'kind':'unchanged'>>"),
    did_change("a", 2, [whole("new")]),
    sketch("<'id':7,'method':'workspace/diagnostic','params':<>>"),
    sketch("<'id':7,'result':<'items':[{full_report(",'uri':'a','version':null")}]>>"),
  ]

  expect placements(log) == ["6: new; no version is named, so the newest at the time is assumed"]
}

test "a document's warnings may come as a part of the answer, under the request's token" {
  log = [
    did_open("a", 1, "one"),
    did_open("b", 1, "bee"),
    ask("7", "a", token: "8"),
    ask("8", "b"),
    sketch("<'method':'$/progress','params':<'token':8,'value':{full_report()}>>"),
  ]

  expect placements(log)
    == ["5: one; no version is named, so the newest at the request, in message 3, is assumed"]
}
