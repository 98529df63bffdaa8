// Mixes other requests and their answers into a conversation, under ids that initialize uses too.
import ./columns { Encoding }
import ./conversation
import ./testing/model { Unit }
import ./testing/samples { answer, ask, command, did_open, initialize, publish, sketch, stream }
import ./testing/listings { list_warnings }

type Id = Int where 1 <= it <= 2  // Every initialize has the first.

table Reply       | json: Str {
  nothing         | "'result':null"
  error           | "'error':<'code':1,'message':'no'>"
  capabilities    | "'result':<'capabilities':<'format':true>>"
  with_encoding   | "'result':<'capabilities':<'positionEncoding':'utf-32'>>"
  with_bad_choice | "'result':<'capabilities':<'positionEncoding':8>>"
}

fn Reply.body(self, id: Int) -> Text { sketch("<'id':{id},{@json}>") }

type Start = whole | merged | request_lost

type Event = restart(Start, Unit) | request(Id) | reply(Id, Reply) | warning | unreadable

test "other requests and their answers change no session, text or quote" (
  first: Start,
  events: List<Event>,
) {
  var bodies = List<Text>(), others = Set<Int>(), waiting = List<Int>()
  for index, event in [Event.restart(first, :bytes)] + events {
    match event {
      :restart(start, unit) => {
        // README.md's limit: an answer needs its initialize before it, if its id is in use.
        while start != :whole and waiting.find(1) is some(at) {
          others.add(bodies.size)
          bodies.push(Reply.nothing.body(waiting.remove(at)))
        }

        (request, reply) = (initialize([unit.label]), answer(unit.label))
        bodies.extend(match start {
          :whole => [request, reply]
          :merged => [reply, request]
          :request_lost => ["?", reply]
        })

        bodies.push(did_open("a", 1, "é😀 {index}"))
      }
      :request(id) => {
        waiting.push(id)
        others.add(bodies.size)
        bodies.push(command("{id}"))
      }
      :reply(id, reply) => if waiting.find(id) is some(at) {
        others.add(bodies.size)
        bodies.push(reply.body(waiting.remove(at)))
      }
      :warning => bodies.push(publish("a", 1, ["0:0-0:99"]))
      :unreadable => bodies.push("?")
    }
  }

  var quiet = copy bodies
  for at in others { quiet[at] = `{"method":"window/logMessage"}` }

  // Only the bytes that damage is at may differ.
  printed = [bodies, quiet].map(log => {
    list_warnings(conversation.read(stream(log))).lines.map(line => "{line.cut_text(": bytes ").0}")
  })

  expect printed[0] == printed[1]
}

fn session_count(bodies: [Text]) -> Size { conversation.read(stream(bodies)).sessions.size }

test "an answer is a restart's unless only other requests wait for its id" {
  start: List<Text> = [initialize([]), answer("utf-16"), did_open("a", 1, ""), "?"]
  (other, done, restart) = (command("1"), Reply.nothing.body(1), answer("utf-16"))
  expect session_count(start + [other, restart]) == 1
  expect session_count(start + [other, other, done, restart]) == 1
  expect session_count(start + [other, done, restart]) == 2
  expect session_count(start + [other, restart, restart]) == 2
  expect session_count(start + [restart, other]) == 2
  expect session_count(start + [command(each("2", "'1'", "null")), restart]) == 2
}

test "an initialize waits until it's answered, even if it can't be read" {
  (other, chosen) = (command("1"), answer("utf-8"))
  unreadable =
    sketch("<'id':1,'method':'initialize','params':<'capabilities':<'offsetEncoding':8>>>")
  expect helper_units([each(initialize([]), unreadable), other, chosen]) == [:utf8]
  expect helper_units([initialize([]), other, Reply.nothing.body(1), other, chosen]) == [:utf8]
  expect helper_units([initialize([]), Reply.nothing.body(1), other, chosen]) == [:utf8]
  expect helper_units([initialize([]), Reply.error.body(1), other, chosen]) == [:utf16]
  expect helper_units([answer("utf-32"), initialize([]), other, chosen]) == [:utf32, :utf8]
}

fn helper_units(bodies: [Text]) -> List<Encoding> {
  conversation.read(stream(bodies)).sessions.map(session => session.agreement().helper)
}

test "warnings that were asked for are read, though their answer has capabilities" {
  report = "<'kind':'full','capabilities':<>,'items':{samples.warnings(["0:0-0:1"])}>"
  log = [did_open("a", 1, "x"), ask("2", "a"), sketch("<'id':2,'result':{report}>")]
  expect list_warnings(conversation.read(stream(log))).lines.has(`    covers "x"`)
}
