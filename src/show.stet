// The show command: finds the version that the user asked for, and rebuilds it.
import ./agreement { Agreement }
import ./conversation { Conversation }
import ./drafts { Draft }
import ./findings { Finding }
import ./sessions { Session }
import ./uris

// The document and the version that the user asked for.
pub data Query { name: Text, version: Int? = none, at: Size? = none }

// The query names no version, or more than one.
pub data NoMatch { reason: Text }

// `notes` are for halves of surrogate pairs in the saves that were used.
pub data Rebuilt { draft: Draft, agreement: Agreement, notes: List<Finding> }

// A revision, by its session's index and its own.
data Candidate { session: Size, index: Size, message: Size }

pub fn rebuild(conversation: Conversation, query: Query) -> Rebuilt {
  // It's the text of the last revision that fits the query, with edits counted the editor's way.
  claim if succeeds {
    find_uri(conversation, query.name) returns uri
      and any number, session in conversation.sessions {
        session.documents.get(uri) is some(document) and any index in 0..document.revisions.size {
          is_last_fit(conversation.sessions, uri, query, number, index)
            and document.has_text(index, session.agreement().editor, result.draft)
        }
      }
  }

  // A query that something fits is refused only if it names a version that was used twice.
  claim if find_uri(conversation, query.name) returns uri {
    succeeds
      == (has_fit(conversation.sessions, uri, query)
        and not (query.version is not none
          and query.at is none
          and has_two_fits(conversation.sessions, uri, query)))
  }

  uri = find_uri(conversation, query.name)
  candidates = find_candidates(conversation.sessions, uri, query)
  chosen = candidates.last() else fail NoMatch { reason: "{uri} has no {query.wanted()}" }
  if candidates.size > 1 and query.version is not none and query.at is none {
    messages = candidates.map(candidate => "{candidate.message}").join(", ")
    fail NoMatch {
      reason: "{uri} has a {query.wanted()} in each of messages {messages}; choose one with --at",
    }
  }

  session = conversation.sessions[chosen.session]
  agreement = session.agreement()
  (draft, found) = session.documents[uri].rebuild(chosen.index, agreement.editor)
  Rebuilt { draft, agreement, notes: found.filter(finding => finding.alters_text) }
}

fn find_candidates(sessions: [Session], uri: Str, query: Query) -> List<Candidate> {
  claim lists_fits(result, sessions, uri, query, sessions.size, 0)

  var candidates = List<Candidate>()
  for number, session in sessions {
    document = session.documents.get(uri) else continue
    for index, revision in document.revisions {
      invariant lists_fits(candidates, sessions, uri, query, number, index)

      if query.allows(revision.version, revision.message) {
        candidates.push(Candidate { session: number, index, message: revision.message })
      }
    }
  }

  candidates
}

fn Query.allows(self, version: Int, message: Size) -> Bool {
  (@version else version) == version and message <= (@at else message)
}

fn Query.wanted(self) -> Text {
  version = if @version is some(number) { "version {number}" } else { "version" }
  if @at is some(message) { "{version} by message {message}" } else { version }
}

fn find_uri(conversation: Conversation, name: Str) -> Text {
  // A document can always be named by its exact URI, whatever else that name could mean.
  claim if conversation.sessions.any(session => session.documents.has(name)) {
    succeeds and result == name
  }

  var matches = Set<Text>()
  for session in conversation.sessions {
    for uri, _ in session.documents {
      if uri == name { return uri }
      if uris.ends_with_name(uri, name) { matches.add(uri) }
    }
  }

  match matches.keys() {
    [] => fail NoMatch { reason: "the stream has no document named {name}" }
    [uri] => uri
    several => fail NoMatch { reason: "{name} could be any of {several.join(", ")}" }
  }
}

// True if the session has such a revision of the document, and it's one that the query asks for.
spec fn fits(sessions: [Session], uri: Str, query: Query, number: Int, index: Int) -> Bool {
  0 <= number < sessions.size
    and sessions[number].documents.get(uri) is some(document)
    and document.revisions.get(index) is some(revision)
    and (query.version is none or query.version == revision.version)
    and (query.at is not some(at) or revision.message <= at)
}

spec fn is_last_fit(sessions: [Session], uri: Str, query: Query, number: Int, index: Int) -> Bool {
  fits(sessions, uri, query, number, index) and every other: Size {
    every other_index: Size {
      if fits(sessions, uri, query, other, other_index) { (other, other_index) <= (number, index) }
    }
  }
}

spec fn has_fit(sessions: [Session], uri: Str, query: Query) -> Bool {
  any number: Size {
    any index: Size { fits(sessions, uri, query, number, index) }
  }
}

spec fn has_two_fits(sessions: [Session], uri: Str, query: Query) -> Bool {
  any number: Size {
    any index: Size {
      fits(sessions, uri, query, number, index)
        and not is_last_fit(sessions, uri, query, number, index)
    }
  }
}

// True if the candidates are, in order, the revisions that fit and come before the given one.
spec fn lists_fits(
  candidates: [Candidate],
  sessions: [Session],
  uri: Str,
  query: Query,
  number: Int,
  index: Int,
) -> Bool {
  (every i, found in candidates {
    fits(sessions, uri, query, found.session, found.index)
      and (found.session, found.index) < (number, index)
      and every earlier in candidates[..i] {
        (earlier.session, earlier.index) < (found.session, found.index)
      }
  })
    and every other: Size {
      every other_index: Size {
        if fits(sessions, uri, query, other, other_index)
            and (other, other_index) < (number, index) {
          any found in candidates { found.session == other and found.index == other_index }
        }
      }
    }
}
