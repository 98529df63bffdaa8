// Sends warnings in every way that a helper can, and counts them.
import ./conversation
import ./misplaced
import ./testing/listings { list_warnings }
import ./testing/samples { answer, ask, did_open, initialize, sketch, stream }

type Item = sound | backwards | no_message | no_range | not_an_object

fn Item.json(self) -> Text {
  sound = samples.warnings(["0:0-0:1"]).trim_prefix("[").trim_suffix("]")
  match self {
    :sound => sound
    :backwards => sound.replace("'line':0,'character':0", "'line':1,'character':0")
    :no_message => sound.replace("'message'", "'was'")
    :no_range => sound.replace("'range'", "'was'")
    :not_an_object => "null"
  }
}

type Route =
  | published
  | never_opened
  | answered
  | in_part
  | never_asked
  | related
  | workspace
  | unreadable

fn Route.body(self, items: [Item]) -> Text {
  list = "[{items.map(item => item.json()).join(",")}]"
  report = "<'kind':'full','uri':'a','items':{list}>"
  publish = "'method':'textDocument/publishDiagnostics'"
  sketch(match self {
    :published => "<{publish},'params':<'uri':'a','diagnostics':{list}>>"
    :never_opened => "<{publish},'params':<'uri':'b','diagnostics':{list}>>"
    :answered => "<'id':7,'result':{report}>"
    :in_part => "<'method':'$/progress','params':<'token':8,'value':{report}>>"
    :never_asked => "<'id':9,'result':{report}>"
    :related => "<'id':7,'result':<'kind':'unchanged','relatedDocuments':<'a':{report}>>>"
    :workspace => "<'id':9,'result':<'items':[{report}]>>"
    :unreadable => "<'id':9,'result':<'items':[{report},<'kind':'full'>]>>"
  })
}

test "the closing total counts each warning in the readable messages once" (
  sessions: List<List<(Route, List<Item>)>>,
) {
  var bodies = List<Text>(), total = 0, quoted = 0, in_place = 0, assumed = 0
  for sent in sessions {
    bodies.extend([initialize([]), answer("utf-16"), did_open("a", 1, "x"), ask("7", "a", "8")])
    var is_damaged = false
    for (route, items) in sent {
      bodies.push(route.body(items))
      if route is :unreadable {
        is_damaged = true
        continue
      }

      total += items.size
      if route is :never_opened | :never_asked { continue }
      sound = items.count(item => item is :sound)
      quoted += sound
      if is_damaged { continue }
      in_place += sound  // Nothing is edited, so none is misplaced.
      if route is :published | :workspace { assumed += sound }  // None of these names a version.
    }
  }

  expect list_warnings(conversation.read(stream(bodies))).closing()
    == "quoted {quoted.with_commas()} of {total.with_noun("warning", "warnings")}"

  var lines = List<Text>()
  _ = misplaced.print(conversation.read(stream(bodies)), none, line => lines.push(line))
  expect lines[lines.size - 1]
    == "0 misplaced, {in_place.with_commas()} in place, {(total - in_place).with_commas()} unjudged"

  expect lines[lines.size - 2].strip_prefix("assumed to be on time, since no version is named: ")
    == if assumed > 0 { some(assumed.with_commas()[..]) } else { none }
}

test "both counts of the closing line have commas from 1,000" {
  bodies = [did_open("a", 1, "x"), Route.published.body(List.filled(1000, Item.sound))]
  expect list_warnings(conversation.read(stream(bodies))).closing()
    == "quoted 1,000 of 1,000 warnings"
}

test "the count of warnings that are assumed to be on time has commas too" {
  bodies = [did_open("a", 1, "x"), Route.published.body(List.filled(1000, Item.sound))]
  var lines = List<Text>()
  _ = misplaced.print(conversation.read(stream(bodies)), none, line => lines.push(line))
  expect lines.has("assumed to be on time, since no version is named: 1,000")
}
