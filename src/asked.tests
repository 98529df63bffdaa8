// Warnings that the editor asked for, in a whole answer or in parts.
import server/scenarios { CommandResult }
import ./conversation
import ./testing/program { replay }
import ./testing/readers { paired_texts }
import ./testing/samples {
  answer, ask, did_change, did_open, initialize, lines, offer_all, part, sketch, stream, warnings,
  whole,
}

fn full_report(more: Str = "") -> Text { "<'kind':'full','items':{warnings(["0:0-0:1"])}{more}>" }

test "warnings that the editor asked for are about the text as it was then" {
  log = [
    did_open("a", 1, "one"),
    did_open("b", 1, "bee"),
    ask("7", "a"),
    ask("'7'", "b"),
    did_change("a", 2, [whole("two")]),
    sketch("<'id':7,'result':<'items':[<'label':'a completion','kind':1>]>>"),
    sketch("<'id':7,'result':{full_report(",'relatedDocuments':<'b':{full_report()}>")}>"),
    sketch("<'id':'7','result':<'kind':'unchanged'>>"),
  ]

  assumed = "no version is named, so the newest at the request, in message 3, is assumed"
  expect paired_texts(log) == [
    "7: one; {assumed}; the editor had already sent version 2, in message 5",
    "7: bee; {assumed}",
  ]
}

test "a related document that's named twice has only its last report" {
  log = [did_open("a", 1, "one"), did_open("b", 1, "bee")]
  (last, expected) =
    each((full_report(",'version':1"), "3: one, 3: bee"), ("<'kind':'unchanged'>", "3: bee"))
  related = "<'a':{full_report()},'b':{full_report(",'version':1")},'a':{last}>"
  body = sketch("<'id':7,'result':<'kind':'unchanged','relatedDocuments':{related}>>")
  expect paired_texts(log[..] + [body]).join(", ") == expected
}

test "a workspace's warnings name their versions, in an answer or a part of one" {
  items = "<'items':[{full_report(",'uri':'a','version':1")}]>"
  body = each("<'id':3,'result':{items}>", "<'method':'$/progress','params':<'value':{items}>>")
  expect paired_texts([did_open("a", 1, "one"), sketch(body)]) == ["2: one"]
}

test "an answer whose request is missing is reported" {
  read = conversation.read(stream([sketch("<'id':7,'result':{full_report()}>")]))
  expect read.findings.map(finding => "{finding}")
    == ["problem in message 1: these warnings answer a request that isn't in the stream"]
}

test "a workspace's answer isn't taken for that of an earlier request with its id" {
  log = [
    did_open("a", 1, "old"),
    ask("7", "a"),
    sketch("<'id':7,'result':<'kind':'unchanged'>>"),
    did_change("a", 2, [whole("new")]),
    sketch("<'id':7,'method':'workspace/diagnostic','params':<>>"),
    sketch("<'id':7,'result':<'items':[{full_report(",'uri':'a','version':null")}]>>"),
  ]

  expect paired_texts(log) == ["6: new; no version is named, so the newest at the time is assumed"]
}

test "a document's warnings may come as a part of the answer, under the request's token" {
  log = [
    did_open("a", 1, "one"),
    did_open("b", 1, "bee"),
    ask("7", "a", token: "8"),
    ask("8", "b"),
    sketch("<'method':'$/progress','params':<'token':8,'value':{full_report()}>>"),
  ]

  expect paired_texts(log)
    == ["5: one; no version is named, so the newest at the request, in message 3, is assumed"]
}

test "a part, its related document and a workspace's answer are listed by document" with scenarios {
  (own, related) =
    (warnings(["0:3-0:6"]), "<'file:///b.txt':<'kind':'full','items':{warnings(["0:0-0:4"])}>>")
  first_part = "<'kind':'full','items':{own},'relatedDocuments':{related}>"
  in_workspace = "<'kind':'full','uri':'file:///a.txt','version':null,'items':{own}>"
  log: List<Text> = [
    offer_all,
    answer("utf-8"),
    did_open("file:///a.txt", 1, "é teh cat"),
    did_open("file:///b.txt", 4, "wich one"),
    ask("2", "file:///a.txt", token: "'t'"),
    did_change("file:///a.txt", 2, [part("0:3-0:6", "the")]),
    sketch("<'method':'$/progress','params':<'token':'t','value':{first_part}>>"),
    sketch("<'id':2,'result':<'kind':'unchanged'>>"),
    sketch("<'id':3,'method':'workspace/diagnostic','params':<>>"),
    sketch("<'id':3,'result':<'items':[{in_workspace}]>>"),
  ]

  expect replay("warnings -", stream(log)) == CommandResult {
    stdout: lines([
      "session from message 1: columns count bytes, as the two sides agreed",
      "",
      "message 7: file:///a.txt, version 1 (from message 3)",
      "  note: no version is named, so the newest at the request, in message 5, is assumed",
      "  note: the editor had already sent version 2, in message 6",
      "  warning at 0:3-0:6: look",
      `    covers "teh"`,
      "    | é teh cat",
      "    |   ^^^",
      "",
      "message 10: file:///a.txt, version 2 (from message 6)",
      "  note: no version is named, so the newest at the time is assumed",
      "  warning at 0:3-0:6: look",
      `    covers "the"`,
      "    | é the cat",
      "    |   ^^^",
      "",
      "message 7: file:///b.txt, version 4 (from message 4)",
      "  note: no version is named, so the newest at the request, in message 5, is assumed",
      "  warning at 0:0-0:4: look",
      `    covers "wich"`,
      "    | wich one",
      "    | ^^^^",
      "",
      "quoted 3 of 3 warnings",
    ]),
  }
}

test "an answer lacks its request if it comes first, or names no version during a restart" {
  (request, reply) = (ask("7", "a"), sketch("<'id':7,'result':{full_report()}>"))
  (log, number) =
    each<(List<Text>, Int)>(([reply, request], 2), ([request, initialize([]), reply], 4))
  read = conversation.read(stream([did_open("a", 1, "one")] + log))
  expect read.findings.map(finding => "{finding}")
    == ["problem in message {number}: these warnings answer a request that isn't in the stream"]
}
