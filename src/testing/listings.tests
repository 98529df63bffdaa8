// Reads back what `warnings` prints.
import json
import ../conversation { Conversation }
import ../warnings

pub data Listing {
  is_sound: Bool,
  lines: List<Text>,
  headings: List<Text> = [],         // one for each session
  entries: Map<Int, Entry> = Map(),  // by message
  findings: List<Text> = [],
}

// The lines about one message's warnings.
pub data Entry { lines: List<Text> }

// No message may have warnings for more than one document.
pub fn list_warnings(conversation: Conversation) -> Listing {
  var lines = List<Text>(), message = 0
  is_sound = warnings.print(conversation, false, line => lines.push(line))

  var listing = Listing { is_sound, lines }
  for line in lines[..lines.size - 1] {
    if line.starts_with("session ") {
      listing.headings.push(line)
    } else if line.strip_prefix("message ") is some(rest) {
      message = rest.cut(':').0.to_int() else panic("a heading has a number")
      if listing.entries.has(message) { panic("message {message} is listed twice") }
      listing.entries[message] = Entry { lines: ["", line] }
    } else if line.starts_with(" ") {
      listing.entries[message].lines.push(line)
    } else if line != "" {
      listing.findings.push(line)
    }
  }

  listing
}

pub fn Listing.closing(self) -> Text { @lines[@lines.size - 1] }

// Returns the text that each message's last warning covers, if it's quoted.
pub fn Listing.quotes(self) -> Map<Int, Text?> {
  Map.of_pairs(@entries.map((message, entry) => (message, entry.quote())))
}

// Returns the message that the version came in.
pub fn Entry.source(self) -> Int? {
  @lines[1].cut_text("(from message ").1?.trim_suffix(")").to_int()
}

pub fn Entry.quote_line(self) -> Text {
  @lines.last_where(line => line.starts_with("    covers ") or line.starts_with("    not quoted: "))
    else panic("a warning is quoted, or says why it isn't")
}

pub fn Entry.quote(self) -> Text? {
  json.unquote(try @quote_line().strip_prefix("    covers ")) else panic("a quote is a JSON string")
}
