// Replays messages, and says in a few words what was made of them.
import ../conversation
import ../drafts { Draft }
import ../pairings
import ./samples { stream }

pub fn known_text(draft: Draft) -> Text? {
  if draft is :known(buffer) { buffer.text } else { none }
}

// Returns each session's unit. If the two sides differ, it's the editor's and then the helper's.
pub fn units(bodies: [Text]) -> List<Text> {
  conversation.read(stream(bodies)).sessions.map(session => {
    (editor, helper) = (session.agreement().editor.label, session.agreement().helper.label)
    if editor == helper { "{editor}" } else { "{editor}, {helper}" }
  })
}

// Returns the text of each revision of the document "a", or why it's unknown.
pub fn texts(bodies: [Text]) -> List<Text> {
  var all = List<Text>()
  _ = conversation.read(stream(bodies)).sessions[0].documents["a"].replay(:utf16, (_, draft) => {
    all.push(match draft {
      :known(buffer) => buffer.text
      :unknown(loss) => "{loss.message}: {loss.reason}"
    })
  })

  all
}

// Returns each report's message number, its text or the reason that it has none, and its notes.
pub fn paired_texts(bodies: [Text]) -> List<Text> {
  var all = List<Text>()
  for session in conversation.read(stream(bodies)).sessions {
    _ = pairings.visit_all(session, pairing => {
      source: Text = match pairing.source {
        :text(buffer) => buffer.text
        :missing(reason) => reason
      }

      all.push((["{pairing.report.message}: {source}"] + pairing.notes).join("; "))
    })
  }

  all
}
