// The summary command: what a stream holds, and what's wrong with it.
import ./conversation { Conversation }
import ./documents { Document }
import ./drafts { Revision }

// Prints the summary, and returns whether the stream has no problems.
pub fn print<E>(conversation: Conversation, print_line: fn(Str) fails E) -> Bool {
  print_line(conversation.message_count.with_noun("message", "messages"))
  var found = conversation.findings
  for session in conversation.sessions {
    agreement = session.handshake.agreement()
    print_line("session from message {session.first_message}: {agreement}")
    for uri, document in session.documents {
      print_line("  {uri}")
      print_openings(document, print_line)
      found.append(document.replay(agreement.editor, (_, _) => {}))
    }
  }

  found.sort_by(finding => finding.message)
  for finding in found { print_line("{finding}") }
  found.all(finding => finding.level is :note)
}

fn print_openings<E>(document: Document, print_line: fn(Str) fails E) {
  for index, opening in document.openings {
    end = document.openings.get(index + 1)?.first_revision else document.revisions.size
    revisions = document.revisions[opening.first_revision..end]
    noun = if revisions.size == 1 { "version" } else { "versions" }
    closing = if opening.closed_in is some(message) { ", closed in message {message}" } else { "" }
    print_line(
      "    from message {revisions[0].message}: {noun} {list_versions(revisions)}{closing}"
    )
  }
}

// Shortens each run of consecutive numbers, as in "1 to 4, 7".
fn list_versions(revisions: [Revision]) -> Text {
  var runs = List<(Int, Int)>()
  for revision in revisions {
    if edit runs.last() is some(run) and run.1.checked_add(1) == revision.version {
      run.1 = revision.version
    } else {
      runs.push((revision.version, revision.version))
    }
  }

  runs
    .map(((first, last)) => if first == last { "{first}" } else { "{first} to {last}" })
    .join(", ")
}
