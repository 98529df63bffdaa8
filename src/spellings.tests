// Has the editor, the helper and the user each spell a document's name in their own way.
import server/scenarios { CommandResult }
import ./conversation
import ./pairings
import ./show
import ./testing/program { replay }
import ./testing/readers { paired_texts }
import ./testing/samples { answer, did_close, did_open, initialize, lines, publish, stream, warn }

// No two of these are the same file.
table File    | host: Str | drive: Str? | rest: Str {
  on_c        | ""        | "c"         | "x/a b"
  on_d        | ""        | "d"         | "x/a b"
  capital     | ""        | "c"         | "X/a b"
  no_drive    | ""        | none        | "y/a b"
  not_a_drive | ""        | none        | "Y/a b"
  on_host     | "y"       | none        | "a b"
}

data Spelling { is_short: Bool, is_capital: Bool, escapes_colon: Bool, escapes_space: Bool }

fn File.path(self, spelling: Spelling) -> Text {
  rest = @rest.replace(" ", if spelling.escapes_space { "%20" } else { " " })
  drive = @drive else return rest
  letter = if spelling.is_capital { drive.upper_ascii() } else { drive.lower_ascii() }
  "{letter}{if spelling.escapes_colon { "%3A" } else { ":" }}/{rest}"
}

fn File.uri(self, spelling: Spelling) -> Text {
  authority = if spelling.is_short and @host.is_empty() { "" } else { "//{@host}" }
  "file:{authority}/{@path(spelling)}"
}

// Returns the text that `show` finds by this name, if it finds any.
fn shown(bodies: [Text], name: Str) -> Text? {
  rebuilt = show.rebuild(conversation.read(stream(bodies)), show.Query { name }) catch _ {
    return none
  }

  if rebuilt.draft is :known(buffer) { buffer.text } else { panic("no text was lost") }
}

test "every spelling of a URI finds its own document, and no other" (
  editor: Spelling,
  other: Spelling,
) {
  opened = File.all.map(file => did_open(file.uri(editor), 1, file.name))
  for file in File.all {
    expect shown(opened, file.uri(other)) == file.name

    var quoted = List<Text>()
    replayed = conversation.read(stream(opened + [publish(file.uri(other), 1, ["0:0-0:1"])]))
    _ = pairings.visit_all(replayed.sessions[0], pairing => if pairing.source is :text(buffer) {
      quoted.push(buffer.text)
    })

    expect quoted == [file.name]
  }
}

test "a path finds its document with its drive letter in either case" (
  editor: Spelling,
  is_capital: Bool,
) {
  local = File.all.filter(file => file.host.is_empty())
  opened = local.map(file => did_open(file.uri(editor), 1, file.name))
  as_sent = Spelling { ..editor, is_capital }
  unescaped = Spelling { ..as_sent, escapes_colon: false, escapes_space: false }
  for file in local {
    for name in [file.path(as_sent), file.path(unescaped), "/" + file.path(unescaped)] {
      expect shown(opened, name) == file.name
    }
  }
}

test "the helper may spell a URI its own way, as long as only one document fits" {
  first = did_open("file:///c%3A/a", 1, "one")
  expect paired_texts([first, warn("file:///C:/a", 1)]) == ["2: one"]

  both = [first, did_open("file:///c:/a", 1, "two")]
  expect paired_texts(both + [warn("file:///c:/a", 1), warn("file:///C:/a", 1)]) == [
    "3: two; the editor also opened file:///c%3A/a, which may be meant",
    "4: the document could be any of file:///c%3A/a, file:///c:/a",
  ]
}

test "the helper may spell a URI its own way even if the file's name isn't UTF-8" {
  expect paired_texts([did_open("file:///caf%e9", 1, "one"), warn("file:///caf%E9", 1)])
    == ["2: one"]
}

test "a warning says when the editor has opened its document under another spelling too" {
  log = [
    did_open("file:///C:/a", 1, "old"),
    did_close("file:///C:/a"),
    did_open("file:///c%3A/a", 1, "new"),
    warn("file:///C:/a", 1),
  ]

  expect paired_texts(log) == ["4: old; the editor also opened file:///c%3A/a, which may be meant"]
}

test "a warning on file:/a.txt is about file:///a.txt" with scenarios {
  log = [
    initialize([]),
    answer("utf-16"),
    did_open("file:///a.txt", 1, "teh cat"),
    publish("file:/a.txt", 1, ["0:0-0:3"]),
  ]

  expect replay("warnings -", stream(log)) == CommandResult {
    stdout: lines([
      "session from message 1: columns count UTF-16 units, as the two sides agreed",
      "",
      "message 4: file:/a.txt, version 1 (from message 3)",
      "  warning at 0:0-0:3: look",
      `    covers "teh"`,
      "    | teh cat",
      "    | ^^^",
      "",
      "quoted 1 of 1 warning",
    ]),
  }
}

test "show takes an exact URI over the other spellings of it" with scenarios {
  log = [
    initialize([]),
    answer("utf-16"),
    did_open("file:///c%3A/a.txt", 1, "one"),
    did_open("file:///C:/a.txt", 1, "two"),
  ]

  input = stream(log)
  expect replay("show - file:///c%3A/a.txt", input) == CommandResult { stdout: "one" }
  expect replay("show - file:///C:/a.txt", input) == CommandResult { stdout: "two" }
  expect replay("show - file:/C:/a.txt", input) == CommandResult {
    exit_code: 2,
    stderr: "replay: file:/C:/a.txt could be any of file:///c%3A/a.txt, file:///C:/a.txt\n",
  }
}
