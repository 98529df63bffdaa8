// Builds streams for tests.
import json

pub fn stream(bodies: [Text]) -> Text {
  bodies.map(body => "Content-Length: {body.size}\r\n\r\n{body}").join("")
}

// Lets a test write its JSON with ' for " and < > for braces, which need no escapes.
pub fn sketch(text: Str) -> Text { text.replace("'", "\"").replace("<", "\{").replace(">", "}") }

pub fn initialize(offered: [Text]) -> Text {
  labels = offered.map(label => json.quote(label)).join(",")
  capabilities = "<'general':<'positionEncodings':[{labels}]>>"
  sketch("<'id':1,'method':'initialize','params':<'capabilities':{capabilities}>>")
}

pub fn answer(label: Str) -> Text {
  sketch("<'id':1,'result':<'capabilities':<'positionEncoding':'{label}'>>>")
}

pub fn lines(texts: [Str]) -> Text { texts.map(text => "{text}\n").join("") }
