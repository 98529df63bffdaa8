// The summary command: what a stream holds, and what's wrong with it.
import ./columns { Encoding }
import ./conversation { Conversation }
import ./documents { Document }
import ./drafts { Revision }
import ./findings { Finding, problem }
import ./pairings { Pairing }
import ./positions

// Prints the summary, and returns whether the stream has no problems.
pub fn print<E>(conversation: Conversation, print_line: fn(Str) fails E) -> Bool {
  // A stream that has a problem is never called sound.
  claim if succeeds and result {
    every finding in conversation.findings { finding.level is :note }
  }

  // A warning is checked against the text that it's about, with columns counted the helper's way.
  claim before check_warnings(pairing, encoding) {
    any session in conversation.sessions {
      pairing.is_right(session) and encoding == session.agreement().helper
    }
  }

  print_line(conversation.message_count.with_noun("message", "messages"))
  var found = conversation.findings
  for session in conversation.sessions {
    print_line(session.heading())
    for uri, document in session.documents {
      print_line("  {uri}")
      print_openings(document, print_line)
    }

    encoding = session.agreement().helper
    in_edits =
      pairings.visit_all(session, pairing => found.append(check_warnings(pairing, encoding)))
    found.append(in_edits)
  }

  findings.print(found, print_line)
}

fn check_warnings(pairing: Pairing, encoding: Encoding) -> List<Finding> {
  // There's a problem exactly when the text is missing, or a warning's range is refused in it.
  claim every finding in result { finding.level is :problem }
  claim result.is_empty()
    == (pairing.source is :text(buffer) and every warning in pairing.report.warnings {
      not positions.is_refused(buffer, warning.range, encoding)
    })

  report = pairing.report
  reasons: List<Text> = match pairing.source {
    :missing(reason) => [reason]
    :text(buffer) => report.warnings.filter_map(warning => {
      _ = positions.resolve(buffer, warning.range, encoding) catch fault {
        return fault.describe(warning.range)
      }

      none
    })
  }

  reasons.map(
    reason => problem(report.message, "a warning on {report.uri} can't be quoted: {reason}")
  )
}

fn print_openings<E>(document: Document, print_line: fn(Str) fails E) {
  for index, opening in document.openings {
    end = document.openings.get(index + 1)?.first_revision else document.revisions.size
    revisions = document.revisions[opening.first_revision..end]
    noun = if revisions.size == 1 { "version" } else { "versions" }
    closing = if opening.closed_in is some(message) { ", closed in message {message}" } else { "" }
    print_line(
      "    from message {revisions[0].message}: {noun} {list_versions(revisions)}{closing}"
    )
  }
}

// Shortens each run of consecutive numbers, as in "1 to 4, 7".
fn list_versions(revisions: [Revision]) -> Text {
  var runs = List<(Int, Int)>()
  for revision in revisions {
    if edit runs.last() is some(run) and run.1.checked_add(1) == revision.version {
      run.1 = revision.version
    } else {
      runs.push((revision.version, revision.version))
    }
  }

  runs
    .map(((first, last)) => if first == last { "{first}" } else { "{first} to {last}" })
    .join(", ")
}
