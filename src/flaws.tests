// Spoils some of an editor's messages, and compares the replay with what the editor really had.
import ./conversation
import ./pairings
import ./show
import ./testing/samples { did_change, did_close, did_open, did_save, part, publish, stream, whole }

type Action = opening | replacement | insertion
type Field = uri | version | text | changes
type Flaw = cut | missing(Field) | null(Field) | mistyped(Field)

data Step { action: Action, flaw: Flaw? }

table key(field: Field) -> Str {
  :uri     => `"uri":`
  :version => `"version":`
  :text    => `"text":`
  :changes => `"contentChanges":`
}

fn spoil(body: Str, flaw: Flaw?) -> Text {
  match flaw {
    none => body
    some(:cut) => body[..body.size - 1]
    some(:missing(field)) => body.replace(key(field), `"was":`)
    some(:null(field)) => body.replace(key(field), key(field) + `null,"was":`)
    some(:mistyped(field)) => body.replace(key(field), key(field) + `true,"was":`)
  }
}

// Returns the editor's version and text after a step that types this word.
fn Step.after(self, version: Int, text: Str, word: Str) -> (Int, Text) {
  // An editor needn't use up a number on a message that doesn't give one.
  is_numbered = @flaw is not some(:missing(:version) | :null(:version) | :mistyped(:version))
  (version + Int(is_numbered), if @action == :insertion { word + text } else { word })
}

fn Action.body(self, version: Int, word: Str) -> Text {
  match self {
    :opening => did_open("a", version, word)
    :replacement => did_change("a", version, [whole(word)])
    :insertion => did_change("a", version, [part("0:0-0:0", word)])
  }
}

test "a text that's shown is the editor's, and is shown if all its messages are whole" (
  steps: List<Step>,
) {
  var bodies: List<Text> = [did_open("a", 1, "")], text = "", version = 1, is_whole = true
  for index, step in steps {
    (version, text) = step.after(version, text, "{index} ")
    body = step.action.body(version, "{index} ")
    sent = spoil(body, step.flaw)
    bodies.push(sent)
    is_whole = sent == body and (is_whole or step.action != :insertion)
    if sent != body { continue }

    draft = show.rebuild(conversation.read(stream(bodies)), show.Query { name: "a" }).draft
    match draft {
      :known(buffer) => expect buffer.text == text
      :unknown(_) => expect not is_whole
    }
  }
}

test "a save never puts the editor's text under another version, or changes one that's known" (
  steps: List<(Step, Bool, Flaw?)>,
) {
  // The log begins with the document open. `unsaved` has an empty message for each readable save.
  var saved = List<Text>(), unsaved = List<Text>(), had = Map<Int, Text>()
  var text = "first", version = 1
  for index, (step, saves, flaw_in_save) in steps {
    (version, text) = step.after(version, text, "{index} ")
    body = spoil(step.action.body(version, "{index} "), step.flaw)
    saved.push(body)
    unsaved.push(body)
    had[saved.size] = text
    if saves {
      saved.push(spoil(did_save("a", text), flaw_in_save))
      unsaved.push(spoil("\{}", flaw_in_save))
    }
  }

  without = known_texts(unsaved)
  shown = known_texts(saved)
  expect shown.all((message, known) => known == had[message])
  expect without.all((message, known) => shown.get(message) == known)
}

// Returns each version's text, by its message, if it's known.
fn known_texts(bodies: [Text]) -> Map<Int, Text> {
  var texts = Map<Int, Text>()
  for _, document in conversation.read(stream(bodies)).sessions[0].documents {
    _ = document.replay(:utf16, (index, draft) => {
      if draft is :known(buffer) { texts[document.revisions[index].message] = buffer.text }
    })
  }

  texts
}

// What the editor does to one file, whose URI it has two spellings for, or what the helper does.
type Event = reopen(is_escaped: Bool) | replace | warn(names_version: Bool)

test "a quote is from the text that the helper had, or has a note of why it may not be" (
  events: List<(Event, Flaw?)>,
) {
  var uri: Str = "file:///C:/a", version = 1, text = "first"
  var bodies: List<Text> = [did_open(uri, version, text)], meant = Map<Int, Text>()
  for index, (event, flaw) in events {
    match event {
      :reopen(is_escaped) => {
        bodies.push(did_close(uri))
        uri = if is_escaped { "file:///c%3A/a" } else { "file:///C:/a" }
        version = 1
        text = "{index}"
        bodies.push(spoil(did_open(uri, version, text), flaw))
      }
      :replace => {
        version += 1
        text = "{index}"
        bodies.push(spoil(did_change(uri, version, [whole(text)]), flaw))
      }
      :warn(names_version) => {
        named: Int? = if names_version { version } else { none }
        bodies.push(publish("file:///C:/a", named, ["0:0-0:1"]))
        meant[bodies.size] = text
      }
    }
  }

  _ = pairings.visit_all(conversation.read(stream(bodies)).sessions[0], pairing => {
    :text(buffer) = pairing.source else return
    if buffer.text != meant[pairing.report.message] {
      expect pairing.notes.any(note => note.contains(" may "))
    }
  })
}

test "a problem names an edit by its place in the message, whatever came before it" (
  choices: List<u8>,
) {
  opened = [did_open("a", 1, ""), "?"][..each(0..=2)]
  kinds = [whole("x"), part("0:0-0:0", "x"), part("0:1-0:0", "backwards"), `"not an edit"`]
  changes = choices.map(choice => kinds[choice % 4]) + [whole("😀"), part("0:1-0:1", "x")]
  replayed = conversation.read(stream(opened + [did_change("a", 5, changes)]))
  draft = show.rebuild(replayed, show.Query { name: "a" }).draft
  expect draft is :unknown(loss) and loss.reason.starts_with("edit {changes.size} can't be applied")
}
