// The show command: finds the version that the user asked for, and rebuilds it.
import ./agreement { Agreement }
import ./conversation { Conversation }
import ./documents { Document }
import ./drafts { Draft }
import ./uris

pub data Request { name: Text, version: Int? = none, at: Size? = none }

// The request names no version, or more than one.
pub data NoMatch { reason: Text }

pub data Rebuilt { draft: Draft, agreement: Agreement }

data Candidate { document: read Document, index: Size, message: Size, agreement: Agreement }

pub fn rebuild(conversation: Conversation, request: Request) -> Rebuilt {
  uri = find_uri(conversation, request.name)
  var candidates = List<Candidate>()
  for session in conversation.sessions {
    document = session.documents.get(uri) else continue
    agreement = session.agreement()
    for index, revision in document.revisions {
      if request.allows(revision.version, revision.message) {
        candidates.push(Candidate { document, index, message: revision.message, agreement })
      }
    }
  }

  chosen = candidates.last() else fail NoMatch { reason: "{uri} has no {request.wanted()}" }
  if candidates.size > 1 and request.version is not none and request.at is none {
    messages = candidates.map(candidate => "{candidate.message}").join(", ")
    fail NoMatch {
      reason: "{uri} has a {request.wanted()} in each of messages {messages}; choose one with --at",
    }
  }

  draft = chosen.document.rebuild(chosen.index, chosen.agreement.editor)
  Rebuilt { draft, agreement: chosen.agreement }
}

fn Request.allows(self, version: Int, message: Size) -> Bool {
  (@version else version) == version and message <= (@at else message)
}

fn Request.wanted(self) -> Text {
  version = if @version is some(number) { "version {number}" } else { "version" }
  if @at is some(message) { "{version} by message {message}" } else { version }
}

fn find_uri(conversation: Conversation, name: Str) -> Text {
  var matches = Set<Text>()
  for session in conversation.sessions {
    for uri, _ in session.documents {
      if uri == name { return uri }
      if uris.ends_with_name(uri, name) { matches.add(uri) }
    }
  }

  match matches.keys() {
    [] => fail NoMatch { reason: "the stream has no document named {name}" }
    [uri] => uri
    several => fail NoMatch { reason: "{name} could be any of {several.join(", ")}" }
  }
}
