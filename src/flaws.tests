// Spoils some of an editor's messages, and compares the replay with what the editor really had.
import ./conversation
import ./review
import ./samples { did_change, did_close, did_open, part, publish, stream, whole }
import ./show

type Action = opening | replacement | insertion
type Field = uri | version | text | changes
type Flaw = cut | missing(Field) | null(Field) | mistyped(Field)

data Step { action: Action, flaw: Flaw? }

table key(field: Field) -> Str {
  :uri     => `"uri":`
  :version => `"version":`
  :text    => `"text":`
  :changes => `"contentChanges":`
}

fn spoil(body: Str, flaw: Flaw?) -> Text {
  match flaw {
    none => body
    some(:cut) => body[..body.size - 1]
    some(:missing(field)) => body.replace(key(field), `"was":`)
    some(:null(field)) => body.replace(key(field), key(field) + `null,"was":`)
    some(:mistyped(field)) => body.replace(key(field), key(field) + `true,"was":`)
  }
}

test "a text that's shown is the editor's, and is shown if all its messages are whole" (
  steps: List<Step>,
) {
  var bodies: List<Text> = [did_open("a", 1, "")], text = "", version = 1, is_whole = true
  for index, step in steps {
    // An editor needn't use up a number on a message that doesn't give one.
    if step.flaw is not some(:missing(:version) | :null(:version) | :mistyped(:version)) {
      version += 1
    }

    word = "{index} "
    body = match step.action {
      :opening => did_open("a", version, word)
      :replacement => did_change("a", version, [whole(word)])
      :insertion => did_change("a", version, [part("0:0-0:0", word)])
    }

    sent = spoil(body, step.flaw)
    bodies.push(sent)
    text = if step.action == :insertion { word + text } else { word }
    is_whole = sent == body and (is_whole or step.action != :insertion)
    if sent != body { continue }

    draft = show.rebuild(conversation.read(stream(bodies)), show.Request { name: "a" }).draft
    match draft {
      :known(buffer) => expect buffer.text == text
      :unknown(_) => expect not is_whole
    }
  }
}

// What the editor does to one file, whose URI it has two spellings for, or what the helper does.
type Event = reopen(is_escaped: Bool) | replace | warn(names_version: Bool)

test "a quote is from the text that the helper had, or has a note of why it may not be" (
  events: List<(Event, Flaw?)>,
) {
  var uri: Str = "file:///C:/a", version = 1, text = "first"
  var bodies: List<Text> = [did_open(uri, version, text)], meant = Map<Int, Text>()
  for index, (event, flaw) in events {
    match event {
      :reopen(is_escaped) => {
        bodies.push(did_close(uri))
        uri = if is_escaped { "file:///c%3A/a" } else { "file:///C:/a" }
        version = 1
        text = "{index}"
        bodies.push(spoil(did_open(uri, version, text), flaw))
      }
      :replace => {
        version += 1
        text = "{index}"
        bodies.push(spoil(did_change(uri, version, [whole(text)]), flaw))
      }
      :warn(names_version) => {
        named: Int? = if names_version { version } else { none }
        bodies.push(publish("file:///C:/a", named, ["0:0-0:1"]))
        meant[bodies.size] = text
      }
    }
  }

  _ = review.review(conversation.read(stream(bodies)).sessions[0], placed => {
    :text(buffer) = placed.source else return
    if buffer.text != meant[placed.report.message] {
      expect placed.notes.any(note => note.contains(" may "))
    }
  })
}

test "a problem names an edit by its place in the message, whatever came before it" (
  choices: List<u8>,
) {
  opened = [did_open("a", 1, ""), "?"][..each(0..=2)]
  kinds = [whole("x"), part("0:0-0:0", "x"), part("0:1-0:0", "backwards"), `"not an edit"`]
  changes = choices.map(choice => kinds[choice % 4]) + [whole("😀"), part("0:1-0:1", "x")]
  replayed = conversation.read(stream(opened + [did_change("a", 5, changes)]))
  draft = show.rebuild(replayed, show.Request { name: "a" }).draft
  expect draft is :unknown(loss) and loss.reason.starts_with("edit {changes.size} can't be applied")
}
