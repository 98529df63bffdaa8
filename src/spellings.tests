// Has the editor, the helper and the user each spell a document's name in their own way.
import ./conversation
import ./review
import ./testing/samples { did_open, publish, stream }
import ./show

// No two of these are the same file.
table File    | host: Str | drive: Str? | rest: Str {
  on_c        | ""        | "c"         | "x/a b"
  on_d        | ""        | "d"         | "x/a b"
  capital     | ""        | "c"         | "X/a b"
  no_drive    | ""        | none        | "y/a b"
  not_a_drive | ""        | none        | "Y/a b"
  on_host     | "y"       | none        | "a b"
}

data Spelling { is_short: Bool, is_capital: Bool, escapes_colon: Bool, escapes_space: Bool }

fn File.path(self, spelling: Spelling) -> Text {
  rest = @rest.replace(" ", if spelling.escapes_space { "%20" } else { " " })
  drive = @drive else return rest
  letter = if spelling.is_capital { drive.upper_ascii() } else { drive.lower_ascii() }
  "{letter}{if spelling.escapes_colon { "%3A" } else { ":" }}/{rest}"
}

fn File.uri(self, spelling: Spelling) -> Text {
  authority = if spelling.is_short and @host.is_empty() { "" } else { "//{@host}" }
  "file:{authority}/{@path(spelling)}"
}

// Returns the text that `show` finds by this name, if it finds any.
fn shown(bodies: [Text], name: Str) -> Text? {
  rebuilt = show.rebuild(conversation.read(stream(bodies)), show.Request { name }) catch _ {
    return none
  }

  if rebuilt.draft is :known(buffer) { buffer.text } else { panic("no text was lost") }
}

test "every spelling of a URI finds its own document, and no other" (
  editor: Spelling,
  other: Spelling,
) {
  opened = File.all.map(file => did_open(file.uri(editor), 1, file.name))
  for file in File.all {
    expect shown(opened, file.uri(other)) == file.name

    var quoted = List<Text>()
    replayed = conversation.read(stream(opened + [publish(file.uri(other), 1, ["0:0-0:1"])]))
    _ = review.review(replayed.sessions[0], placed => if placed.source is :text(buffer) {
      quoted.push(buffer.text)
    })

    expect quoted == [file.name]
  }
}

test "a path finds its document with its drive letter in either case" (
  editor: Spelling,
  is_capital: Bool,
) {
  local = File.all.filter(file => file.host.is_empty())
  opened = local.map(file => did_open(file.uri(editor), 1, file.name))
  as_sent = Spelling { ..editor, is_capital }
  unescaped = Spelling { ..as_sent, escapes_colon: false, escapes_space: false }
  for file in local {
    for name in [file.path(as_sent), file.path(unescaped), "/" + file.path(unescaped)] {
      expect shown(opened, name) == file.name
    }
  }
}
