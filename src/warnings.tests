// Tries the whole replay against the slow model.
import ./conversation as conversations
import ./show
import ./testing/listings { list_warnings }
import ./testing/model { Edit, Ends, Letter, Unit, model_edit, model_quote, spell }
import ./testing/readers { known_text }
import ./testing/samples { answer, did_change, did_open, initialize, publish, stream, warn }

type Step = edits(List<Edit>) | warn(version: u8, Ends)

test "every version and every quote matches the model" (
  unit: Unit,
  first: List<Letter>,
  steps: List<Step>,
) {
  var bodies: List<Text> = [
    initialize([unit.label]),
    answer(unit.label),
    did_open("a", 0, spell(first)),
  ]
  var versions: List<List<Letter>?> = [first], quotes = Map<Int, Text?>()
  for step in steps {
    match step {
      :edits(changes) => {
        var letters = versions[versions.size - 1]
        for change in changes { letters = model_edit(letters, change, unit) }
        bodies.push(did_change("a", versions.size, changes.map(change => change.json())))
        versions.push(letters)
      }
      :warn(choice, ends) => {
        version = Int(choice) % versions.size
        bodies.push(publish("a", version, [ends.range()]))
        quotes[bodies.size] = model_quote(versions[version], ends, unit)
      }
    }
  }

  conversation = conversations.read(stream(bodies))
  expect list_warnings(conversation).quotes() == quotes
  for version, letters in versions {
    draft = show.rebuild(conversation, show.Request { name: "a", version }).draft
    expect known_text(draft) == letters.map(known => spell(known))
  }
}
