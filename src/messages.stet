// Reads a message's JSON, and keeps what bears on documents and their warnings.
import decimal
import json { Node }
import ./agreement { Answer }
import ./drafts { Change }
import ./positions { Position, Range }
import ./reports { Severity, Warning }
import ./unanswered { Role, Shape }

// Editors read JSON that repeats a name or is nested very deep, so this does too.
const any_json = json.Options { allow_duplicates: true, keep_deeper_raw: true }

// A line or column of 10^16 or more lies past every end.
const huge_power = 16
const least_huge = 10.pow(huge_power)

pub type Message =
  | initialize(id: Text, offered: List<Text>)
  | initialized(Answer)
  | opened(uri: Text, version: Int, text: Text)
  | changed(uri: Text, version: Int, changes: List<Change>)
  | saved(uri: Text, text: Text, has_half_pair: Bool)
  | closed(uri: Text)
  | asked(handles: List<Handle>, uri: Text)         // a request for a document's warnings
  | warned(answers: Handle?, batches: List<Batch>)  // an answer to one, or any other warnings
  | other

// What an answer calls its request: a whole answer has its id, and a part has its token.
pub type Handle = id(Text) | token(Text)

// A document's warnings. `unreadable` says what's wrong with each one that had to be left out.
pub data Batch {
  uri: Text?,  // An answer leaves out the document that its request named.
  version: Int?,
  warnings: List<Warning> = [],
  unreadable: List<Text> = [],
}

// `edited` is the document that the message opened or changed, if that much can be read.
pub data Unreadable { reason: Text, edited: Text? = none }

type Method =
  | initialize
  | did_open
  | did_change
  | did_save
  | did_close
  | publish
  | ask
  | progress
  | other

table method_named(name: Str) -> Method {
  "initialize"                      => :initialize
  "textDocument/didOpen"            => :did_open
  "textDocument/didChange"          => :did_change
  "textDocument/didSave"            => :did_save
  "textDocument/didClose"           => :did_close
  "textDocument/publishDiagnostics" => :publish
  "textDocument/diagnostic"         => :ask
  "$/progress"                      => :progress
  else                              => :other
}

// A message whose role is known, but whose other fields are still to be read. How an answer is read
// depends on what it's for, and a request waits for its answer even if it can't be read.
pub type Envelope { body: [u8], doc: json.Doc, method: Method?, pub readonly role: Role }

pub fn open(body: [u8]) -> Envelope {
  doc = json.parse_with(body, any_json) catch e { fail Unreadable { reason: "{e}" } }
  method = parse_method(doc.root()) catch e { fail Unreadable { reason: "{e}" } }
  role = parse_role(doc.root(), method)
  Envelope { body, doc, method, role }
}

pub fn Envelope.parse(take self, answers_initialize: Bool) -> Message {
  Envelope { body, doc, method, role } = take self
  root = doc.root()
  {
    match take role {
      :initialize(id) => parse_initialize(id, root)
      :answer(_, _) if answers_initialize => :initialized(parse_answer(root.at("result")))
      :answer(id, _) => parse_pulled(:id(id), root.at("result"))
      else => parse_call(body, root, method else panic("only an answer has no method"))
    }
  } catch e {
    fail Unreadable { reason: "{e}", edited: edited_uri(root, method) }
  }
}

// An answer has no method.
fn parse_method(root: Node) -> Method? {
  method = root.at("method")
  if method.as_text() is some(name) { return method_named(name) }
  if root.as_object() is none { fail root.error("must be an object") }
  _ = method.opt_text()  // This fails unless it's missing or null.
  none
}

fn parse_role(root: Node, method: Method?) -> Role {
  id = root.at("id")
  if method is none { return :answer(id.json(), shape(root)) }
  if not id.has_value() { return :notification }
  if method == :initialize { :initialize(id.json()) } else { :other_request(id.json()) }
}

fn shape(response: Node) -> Shape {
  if response.at("result").at("capabilities").as_object() is not none { return :capabilities }
  if response.at("error").has_value() { :error } else { :other }
}

fn edited_uri(root: Node, method: Method?) -> Text? {
  if method is not some(:did_open | :did_change) { return none }
  try root.at("params").at("textDocument").at("uri").as_text()
}

// Reads a request or a notification.
fn parse_call(body: [u8], root: Node, method: Method) -> Message {
  params = root.at("params")
  document = params.at("textDocument")
  match method {
    :initialize => parse_initialize(root.at("id").json(), root)  // It has no id, so it never waits.
    :did_open =>
      :opened(document.at("uri").text(), document.at("version").int(), document.at("text").text())
    :did_change => :changed(
      document.at("uri").text(),
      document.at("version").int(),
      params.at("contentChanges").items().map(parse_change),
    )
    :did_save => parse_save(body, params) else :other
    :did_close => :closed(document.at("uri").text())
    :publish => :warned(none, [parse_batch(params.at("uri").text(), params, "diagnostics")])
    :ask if root.at("id").has_value() => :asked(parse_handles(root), document.at("uri").text())
    :progress => parse_pulled(:token(params.at("token").json()), params.at("value"))
    :ask | :other => :other
  }
}

fn parse_initialize(take id: Text, root: Node) -> Message {
  :initialize(id, parse_offer(root.at("params").at("capabilities")))
}

// A save needn't have a text, and changes no document, so one that lacks a field isn't damage.
fn parse_save(body: [u8], params: Node) -> Message? {
  uri = try params.at("textDocument").at("uri").as_text()
  :saved(uri, try params.at("text").as_text(), json.has_lone_surrogate(body))
}

fn parse_handles(request: Node) -> List<Handle> {
  var handles: List<Handle> = [:id(request.at("id").json())]
  token = request.at("params").at("partialResultToken")
  if token.has_value() { handles.push(:token(token.json())) }
  handles
}

// Returns the warnings in an answer to textDocument/diagnostic or workspace/diagnostic, or in a
// part of one. Any other answer has none, and nor does one that says they're unchanged.
fn parse_pulled(take handle: Handle, answer: Node) -> Message {
  var batches = List<Batch>()
  if is_full_report(answer) { batches.push(parse_batch(none, answer, "items")) }

  // The Map keeps just the last value of a name that's repeated.
  related = answer.at("relatedDocuments").as_object() else json.no_members
  for uri, report in Map.of(related.list(), member => (member.name, member.value)) {
    if is_full_report(report) { batches.push(parse_batch(uri, report, "items")) }
  }

  if not batches.is_empty() { return :warned(handle, batches) }

  // A workspace's answer has nothing to do with a document's request, even one that had its id.
  for item in answer.at("items").as_list() else json.no_items {
    if is_full_report(item) {
      batches.push(parse_batch(item.at("uri").text(), item, "items"))
    }
  }

  :warned(none, batches)
}

fn is_full_report(node: Node) -> Bool { node.at("kind").as_text() == "full" }

// `offsetEncoding` is clangd's extension, from before the protocol had `positionEncoding`.
fn parse_offer(capabilities: Node) -> List<Text> {
  parse_texts(capabilities.at("general").at("positionEncodings"))
    + parse_texts(capabilities.at("offsetEncoding"))
}

fn parse_answer(answer: Node) -> Answer {
  label = answer.at("capabilities").at("positionEncoding").opt_text()
    else answer.at("offsetEncoding").opt_text()

  :chose(label else return :no_choice)
}

fn parse_texts(node: Node) -> List<Text> { node.opt_list(f: item => item.text()) else [] }

// A bad change costs only its own document's text, so it doesn't fail the whole message.
fn parse_change(change: Node) -> Change {
  {
    text = change.at("text").text()
    range = change.at("range")
    if range.has_value() { Change.part(parse_range(range), text) } else { Change.whole(text) }
  } catch e {
    :unreadable("an edit can't be read: {e}")
  }
}

fn parse_range(range: Node) -> Range {
  Range { start: parse_position(range.at("start")), end: parse_position(range.at("end")) }
}

fn parse_position(position: Node) -> Position {
  Position {
    line: parse_coordinate(position.at("line")),
    column: parse_coordinate(position.at("character")),
  }
}

fn parse_coordinate(node: Node) -> Size {
  // Nearly every number is ordinary, and this way is much quicker.
  if node.as_int() is some(number) and 0 <= number < least_huge { return number }
  if is_huge(node) { return positions.past_every_end }

  // The library's reason would give an upper limit, and there's none.
  node.int(0, Size.largest()) catch e {
    fail if node.has_value() { node.error("must be a plain whole number, 0 or more") } else { e }
  }
}

// Goes by the digits, since a float would round some smaller numbers up, and can't hold the
// largest.
fn is_huge(node: Node) -> Bool {
  text = match node.value() {
    :number(text) => text

    // `int` reads a large integer in quotes, as JavaScript sends it, so that's a number here too.
    :text(text) if text.bytes.all(byte => byte.is_digit()) and not text.starts_with("0") => text
    else => return false
  }

  number = decimal.split(text) else return false
  (digits, scale) = number.significant()
  not number.is_negative and not digits.is_empty() and digits.size + scale > huge_power
}

fn parse_batch(take uri: Text?, holder: Node, list_name: Str) -> Batch {
  var batch = Batch { uri, version: holder.at("version").opt_int() }
  list = holder.at(list_name)
  if not list.has_value() { return batch }  // Helpers that are written in Go send null for [].

  for item in list.items() {
    batch.warnings.push(parse_warning(item) catch e {
      batch.unreadable.push("a warning can't be read: {e}")
      continue
    })
  }

  batch
}

fn parse_warning(warning: Node) -> Warning {
  message = warning.at("message")
  text = if message.as_object() is none { message.text() } else { message.at("value").text() }
  Warning {
    range: parse_range(warning.at("range")),
    severity: severity(warning.at("severity").as_int()),
    text,
  }
}

table severity(code: Int?) -> Severity? {
  some(1) => :error
  some(2) => :warning
  some(3) => :information
  some(4) => :hint
  else    => none
}
