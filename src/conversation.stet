// Sorts a stream's messages into sessions.
import ./agreement { Answer, Handshake }
import ./findings { Finding, problem }
import ./frames { Frame }
import ./messages { Message }

// One run of the helper. A stream has several if the helper was restarted.
pub data Session { first_message: Size, handshake: Handshake = Handshake {} }

pub data Conversation {
  message_count: Size = 0,
  sessions: List<Session> = [Session { first_message: 1 }],
  findings: List<Finding> = [],
}

pub fn read(stream: [u8]) -> Conversation {
  var conversation = Conversation {}
  for frame in frames.split(stream) { conversation.add_frame(frame) }
  conversation
}

fn Conversation.add_frame(edit self, frame: Frame) {
  @message_count += 1
  match frame.content {
    :damaged(damage) => @add_unreadable(frame, damage.reason)
    :body(body) => @add(messages.parse(body) catch e { return @add_unreadable(frame, "{e}") })
  }
}

fn Conversation.add_unreadable(edit self, frame: Frame, reason: Str) {
  detail = "bytes {frame.start} to {frame.end} can't be read: {reason}"
  @findings.push(problem(@message_count, detail))
}

fn Conversation.add(edit self, take message: Message) {
  match take message {
    :initialize(offered) => @begin_session(offered)
    :initialized(answer) => @add_answer(answer)
    :other => {}
  }
}

fn Conversation.session(self) -> edit Session { @sessions[@sessions.size - 1] }

fn Conversation.begin_session(edit self, take offered: List<Text>) {
  if @session().has_begun() { @sessions.push(Session { first_message: @message_count }) }
  @session().handshake.offered = offered
}

fn Session.has_begun(self) -> Bool { @handshake.offered is not none }

fn Conversation.add_answer(edit self, take answer: Answer) {
  if @session().handshake.answer is not :missing { return }
  @session().handshake.answer = answer

  agreement = @session().handshake.agreement()
  if agreement.basis.is_conflict and answer is :chose(label) {
    @findings.push(
      problem(@message_count, "the two sides didn't agree on the encoding \"{label}\"")
    )
  }
}
