// The summary command: what a stream holds, and what's wrong with it.
import ./conversation { Conversation }

// Prints the summary, and returns whether the stream has no problems.
pub fn print<E>(conversation: Conversation, print_line: fn(Str) fails E) -> Bool {
  print_line(conversation.message_count.with_noun("message", "messages"))
  for session in conversation.sessions {
    print_line("session from message {session.first_message}: {session.handshake.agreement()}")
  }

  for finding in conversation.findings { print_line("{finding}") }
  conversation.findings.all(finding => finding.level is :note)
}
