// Replays a session, and pairs each of its reports with the text that it's about.
import ./buffer { Buffer }
import ./drafts { Draft, Revision }
import ./findings { Finding }
import ./reports { Report, NoRevision }
import ./sessions { Session }
import ./uris

// A report, with the revision that it's about and that revision's text, if they're known.
pub data Pairing {
  number: Size,  // the report's index in its session
  report: read Report,
  revision: read Revision? = none,
  notes: List<Text> = [],
  source: Source,
}

pub type Source = text(read Buffer) | missing(reason: Text)

// Passes every report to `visit`, and returns what was found in the edits. Reports come in order of
// document and revision, so each document is replayed once and only one text is held at a time.
// Those that have no revision come last.
pub fn visit_all<E>(session: Session, visit: fn(Pairing) fails E) -> List<Finding> {
  plan = make_plan(session)
  encoding = session.agreement().editor
  var found = List<Finding>()
  for uri, document in session.documents {
    found.append(document.replay(encoding, (index, draft) => {
      plan.visit_revision(session, uri, index, draft, visit)
    }))
  }

  plan.visit_unmatched(session, visit)
  found
}

// Where each report belongs. Reports are given by their indexes in the session.
pub type Plan {
  spellings: Map<List<u8>, List<Text>>,            // the editor's URIs, by their canonical form
  matched: Map<(Text, Size), List<Size>> = Map(),  // by URI and revision index
  unmatched: List<(Size, Text)> = [],              // with the reason
}

// Visits the reports that are about one revision of a document. `draft` is that revision's text.
pub fn Plan.visit_revision<E>(
  self,
  session: Session,
  uri: Str,
  index: Size,
  draft: Draft,
  visit: fn(Pairing) fails E,
) {
  for number in @matched.get((uri, index)) else return {
    document = session.documents[uri]
    report = session.reports[number]
    source: Source = match draft {
      :known(buffer) => :text(buffer)
      :unknown(loss) => :missing("{loss}")
    }

    notes = report.notes(document, index) + @spelling_notes(uri)
    visit(Pairing { number, report, revision: document.revisions[index], notes, source })
  }
}

pub fn Plan.visit_unmatched<E>(self, session: Session, visit: fn(Pairing) fails E) {
  for (number, reason) in @unmatched {
    visit(Pairing { number, report: session.reports[number], source: :missing(reason) })
  }
}

fn Plan.spelling_notes(self, uri: Str) -> List<Text> {
  @spellings[uris.canonical(uri)]
    .filter(other => other != uri)
    .map(other => "the editor also opened {other}, which may be meant")
}

pub fn make_plan(session: Session) -> Plan {
  claim every key, numbers in result.matched {
    every number in numbers {
      number < session.reports.size and is_match(session, session.reports[number], key.0, key.1)
    }
  }

  claim every entry in result.unmatched {
    entry.0 < session.reports.size and not names_known_version(session, session.reports[entry.0])
  }

  var plan = Plan { spellings: session.documents.keys().group_by(uri => uris.canonical(uri)) }
  for number, report in session.reports {
    {
      uri = if session.documents.has(report.uri) {
        report.uri
      } else {
        respell(report.uri, plan.spellings)
      }

      plan.matched.get_or_insert((uri, report.find_revision(session.documents[uri])), [])
        .push(number)
    } catch e {
      plan.unmatched.push((number, e.reason))
    }
  }

  plan
}

// Returns the editor's spelling of a URI that the helper spells another way.
fn respell(uri: Str, spellings: Map<List<u8>, List<Text>>) -> Text {
  match spellings.get(uris.canonical(uri)) {
    none => fail NoRevision { reason: "the editor never opened this document" }
    some([only]) => only
    some(several) => fail NoRevision { reason: "the document could be any of {several.join(", ")}" }
  }
}

// True if this is a report of the session, paired with the revision that it's about and with that
// revision's text. One that names a version in the stream is never left without its revision.
pub spec fn Pairing.is_right(self, session: Session) -> Bool {
  session.reports.any(report => identical(report, @report)) and match @revision {
    none => @source is :missing(_) and not names_known_version(session, @report)
    some(revision) => any uri, document in session.documents {
      any index in 0..document.revisions.size {
        is_match(session, @report, uri, index)
          and revision == document.revisions[index]
          and any draft: Draft {
            document.has_text(index, session.agreement().editor, draft) and match @source {
              :text(buffer) => draft is :known(known) and known == buffer
              :missing(_) => draft is :unknown(_)
            }
          }
      }
    }
  }
}

spec fn is_match(session: Session, report: Report, uri: Str, index: Int) -> Bool {
  is_same_document = if session.documents.has(report.uri) {
    uri == report.uri
  } else {
    uris.canonical(uri) == uris.canonical(report.uri)
  }

  is_same_document
    and session.documents.get(uri) is some(document)
    and report.is_about(document, index)
}

spec fn names_known_version(session: Session, report: Report) -> Bool {
  session.documents.get(report.uri) is some(document)
    and any revision in document.revisions { report.version == revision.version }
}
