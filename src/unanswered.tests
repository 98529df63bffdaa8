// Mixes other requests and their answers into a conversation, under ids that initialize uses too.
import server/scenarios { CommandResult }
import ./conversation
import ./testing/listings { list_warnings }
import ./testing/model { Unit }
import ./testing/program { replay }
import ./testing/readers { units }
import ./testing/samples {
  answer, ask, command, did_change, did_open, initialize, lines, part, publish, sketch, stream,
}

type Id = Int where 1 <= it <= 2  // Every initialize has the first.

table Reply       | json: Str {
  nothing         | "'result':null"
  error           | "'error':<'code':1,'message':'no'>"
  capabilities    | "'result':<'capabilities':<'format':true>>"
  with_encoding   | "'result':<'capabilities':<'positionEncoding':'utf-32'>>"
  with_bad_choice | "'result':<'capabilities':<'positionEncoding':8>>"
}

fn Reply.body(self, id: Int) -> Text { sketch("<'id':{id},{@json}>") }

type Start = whole | merged | request_lost

type Event = restart(Start, Unit) | request(Id) | reply(Id, Reply) | warning | unreadable

test "other requests and their answers change no session, text or quote" (
  first: Start,
  events: List<Event>,
) {
  var bodies = List<Text>(), others = Set<Int>(), waiting = List<Int>()
  for index, event in [Event.restart(first, :bytes)] + events {
    match event {
      :restart(start, unit) => {
        // README.md's limit: an answer needs its initialize before it, if its id is in use.
        while start != :whole and waiting.find(1) is some(at) {
          others.add(bodies.size)
          bodies.push(Reply.nothing.body(waiting.remove(at)))
        }

        (request, reply) = (initialize([unit.label]), answer(unit.label))
        bodies.extend(match start {
          :whole => [request, reply]
          :merged => [reply, request]
          :request_lost => ["?", reply]
        })

        bodies.push(did_open("a", 1, "é😀 {index}"))
      }
      :request(id) => {
        waiting.push(id)
        others.add(bodies.size)
        bodies.push(command("{id}"))
      }
      :reply(id, reply) => if waiting.find(id) is some(at) {
        others.add(bodies.size)
        bodies.push(reply.body(waiting.remove(at)))
      }
      :warning => bodies.push(publish("a", 1, ["0:0-0:99"]))
      :unreadable => bodies.push("?")
    }
  }

  var quiet = copy bodies
  for at in others { quiet[at] = `{"method":"window/logMessage"}` }

  // Only the bytes that damage is at may differ.
  printed = [bodies, quiet].map(log => {
    list_warnings(conversation.read(stream(log))).lines.map(line => "{line.cut_text(": bytes ").0}")
  })

  expect printed[0] == printed[1]
}

test "an answer is a restart's unless only other requests wait for its id" {
  start: List<Text> = [initialize([]), answer("utf-16"), did_open("a", 1, ""), "?"]
  (other, done, restart) = (command("1"), Reply.nothing.body(1), answer("utf-16"))
  expect units(start + [other, restart]).size == 1
  expect units(start + [other, other, done, restart]).size == 1
  expect units(start + [other, done, restart]).size == 2
  expect units(start + [other, restart, restart]).size == 2
  expect units(start + [restart, other]).size == 2
  expect units(start + [command(each("2", "'1'", "null")), restart]).size == 2
}

test "an initialize waits until it's answered, even if it can't be read" {
  (other, chosen) = (command("1"), answer("utf-8"))
  unreadable =
    sketch("<'id':1,'method':'initialize','params':<'capabilities':<'offsetEncoding':8>>>")
  expect units([unreadable, other, chosen]) == ["utf-8"]

  not_offered: Text = "utf-16, utf-8"
  expect units([initialize([]), other, chosen]) == [not_offered]
  expect units([initialize([]), other, Reply.nothing.body(1), other, chosen]) == [not_offered]
  expect units([initialize([]), Reply.nothing.body(1), other, chosen]) == [not_offered]
  expect units([initialize([]), Reply.error.body(1), other, chosen]) == ["utf-16"]
  expect units([answer("utf-32"), initialize([]), other, chosen]) == ["utf-32", not_offered]
}

test "warnings that were asked for are read, though their answer has capabilities" {
  report = "<'kind':'full','capabilities':<>,'items':{samples.warnings(["0:0-0:1"])}>"
  log = [did_open("a", 1, "x"), ask("2", "a"), sketch("<'id':2,'result':{report}>")]
  expect list_warnings(conversation.read(stream(log))).lines.has(`    covers "x"`)
}

test "a command's answer doesn't start a session, though it has capabilities" with scenarios {
  start =
    stream([initialize(["utf-8"]), answer("utf-8"), did_open("file:///a.txt", 1, "é teh cat")])

  logged = start + sketch("config <>\n")
  input = logged + stream([
    command("2"),
    sketch("<'id':2,'result':<'capabilities':<'format':true>>>"),
    did_change("file:///a.txt", 2, [part("0:3-0:6", "the")]),
    publish("file:///a.txt", 2, ["0:7-0:10"]),
  ])

  expect replay("warnings -", input) == CommandResult {
    exit_code: 1,
    stdout: lines([
      "session from message 1: columns count bytes, as the two sides agreed",
      "",
      "message 8: file:///a.txt, version 2 (from message 7)",
      "  warning at 0:7-0:10: look",
      `    covers "cat"`,
      "    | é the cat",
      "    |       ^^^",
      "",
      "problem in message 4: bytes {start.size} to {logged.size} can't be read: there's no valid Content-Length header",
      "quoted 1 of 1 warning",
    ]),
  }
}
