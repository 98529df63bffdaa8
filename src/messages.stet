// Reads a message's JSON, and keeps what bears on documents and their warnings.
import json { Node }
import ./agreement { Answer }

pub type Message = initialize(offered: List<Text>) | initialized(Answer) | other

pub fn parse(body: [u8]) -> Message {
  doc = json.parse(body)
  root = doc.root()
  if root.as_object() is none { fail root.error("must be an object") }

  params = root.at("params")
  match root.at("method").opt_text() else return parse_response(root) {
    "initialize" => :initialize(parse_offer(params.at("capabilities")))
    else => :other
  }
}

// Each side numbers its own requests, and the stream doesn't say who sent what. So an id doesn't
// tell what a response answers, but its shape does.
fn parse_response(response: Node) -> Message {
  answer = response.at("result")
  if answer.at("capabilities").as_object() is not none { return :initialized(parse_answer(answer)) }
  :other
}

// `offsetEncoding` is clangd's extension, from before the protocol had `positionEncoding`.
fn parse_offer(capabilities: Node) -> List<Text> {
  parse_texts(capabilities.at("general").at("positionEncodings"))
    + parse_texts(capabilities.at("offsetEncoding"))
}

fn parse_answer(answer: Node) -> Answer {
  label = answer.at("capabilities").at("positionEncoding").opt_text()
    else answer.at("offsetEncoding").opt_text()

  :chose(label else return :no_choice)
}

fn parse_texts(node: Node) -> List<Text> { node.opt_list(f: item => item.text()) else [] }
