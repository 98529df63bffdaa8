// Builds streams for tests.
import json

pub const type_line = "Content-Type: application/vscode-jsonrpc; charset=utf-8\r\n"

pub fn stream(bodies: [Text]) -> Text {
  bodies.map(body => "Content-Length: {body.size}\r\n\r\n{body}").join("")
}

// Lets a test write its JSON with ' for " and < > for braces, which need no escapes.
pub fn sketch(text: Str) -> Text { text.replace("'", "\"").replace("<", "\{").replace(">", "}") }

pub fn initialize(offered: [Text]) -> Text {
  labels = offered.map(label => json.quote(label)).join(",")
  capabilities = "<'general':<'positionEncodings':[{labels}]>>"
  sketch("<'id':1,'method':'initialize','params':<'capabilities':{capabilities}>>")
}

pub const offer_all = initialize(["utf-8", "utf-16", "utf-32"])

pub fn answer(label: Str) -> Text {
  sketch("<'id':1,'result':<'capabilities':<'positionEncoding':'{label}'>>>")
}

// An answer to `initialize` that chooses no unit.
pub const no_choice = sketch("<'id':1,'result':<'capabilities':<>>>")

pub fn command(id: Str) -> Text {
  sketch("<'id':{id},'method':'workspace/executeCommand','params':<'command':'c'>>")
}

pub fn lines(texts: [Str]) -> Text { texts.map(text => "{text}\n").join("") }

pub fn did_open(uri: Str, version: Int, text: Str) -> Text {
  notify(
    "didOpen",
    sketch("<'textDocument':<'uri':'{uri}','version':{version},'text':TEXT>>")
      .replace("TEXT", json.quote(text)),
  )
}

pub fn did_change(uri: Str, version: Int, changes: [Text]) -> Text {
  params = sketch("<'textDocument':<'uri':'{uri}','version':{version}>,'contentChanges':[LIST]>")
  notify("didChange", params.replace("LIST", changes.join(",")))
}

// Puts text at the start of the document "a".
pub fn prepend(version: Int, text: Str) -> Text {
  did_change("a", version, [part("0:0-0:0", text)])
}

pub fn did_save(uri: Str, text: Str) -> Text {
  params = sketch("<'textDocument':<'uri':'{uri}'>,'text':TEXT>")
  notify("didSave", params.replace("TEXT", json.quote(text)))
}

pub fn did_close(uri: Str) -> Text {
  notify("didClose", sketch("<'textDocument':<'uri':'{uri}'>>"))
}

fn notify(method: Str, params: Str) -> Text {
  sketch("<'jsonrpc':'2.0','method':'textDocument/{method}','params':PARAMS>")
    .replace("PARAMS", params)
}

pub fn whole(text: Str) -> Text { json.object().put("text", "{text}").finish() }

// Takes a range such as "0:1-0:3".
pub fn part(range: Str, text: Str) -> Text {
  sketch("<'range':{range_json(range)},'text':TEXT>").replace("TEXT", json.quote(text))
}

fn range_json(range: Str) -> Text {
  [a, b, c, d] = range.split_in(ascii_set(":-")) else panic("a range has four numbers")
  "<'start':<'line':{a},'character':{b}>,'end':<'line':{c},'character':{d}>>"
}

pub fn publish(uri: Str, version: Int?, ranges: [Str]) -> Text {
  named = if version is some(number) { "'version':{number}," } else { "" }
  notify("publishDiagnostics", sketch("<'uri':'{uri}',{named}'diagnostics':{warnings(ranges)}>"))
}

// Publishes one warning, on the document's first column.
pub fn warn(uri: Str, version: Int?) -> Text { publish(uri, version, ["0:0-0:1"]) }

pub fn ask(id: Str, uri: Str, token: Str? = none) -> Text {
  partial = if token is some(value) { ",'partialResultToken':{value}" } else { "" }
  params = "<'textDocument':<'uri':'{uri}'>{partial}>"
  sketch("<'id':{id},'method':'textDocument/diagnostic','params':{params}>")
}

pub fn warnings(ranges: [Str]) -> Text {
  items = ranges.map(range => "<'range':{range_json(range)},'severity':2,'message':'look'>")
  "[{items.join(",")}]"
}
