// Splits a saved stream into its messages. Each is a header, a blank line, and a body of as many
// bytes as the header's Content-Length says.
import ./headers {
  find_length_name, has_length_field, is_length_line, leads_to_length, read_header, standard_header,
}
import ./strays

const blank = ascii_set(" \t\r\n")

// A stretch of the stream, from `start` up to `end`.
pub data Frame { start: Size, end: Size, content: Content }

pub type Content = body([u8]) | damaged(Damage)

const no_header_reason: Str = "there's no valid Content-Length header"

// Stray output, such as a helper's log, is the only kind that can't be what's left of a message.
pub table Damage | reason: Str {
  stray_output   | no_header_reason
  no_header      | no_header_reason
  stream_ended   | "the stream ends before the length that the header gives"
  header_inside  | "another header starts before the length that this one gives"
}

pub fn split(stream: [u8]) -> List<Frame> {
  // Only whitespace is passed over. Every other byte is in a message, or is reported as damage.
  claim covers(result, stream, stream.size)

  // Nothing hides in front of a message: at most one Content-Type field comes before its length.
  claim every frame in result {
    if frame.content is :body(_) { leads_to_length(stream, frame.start) }
  }

  // The frames are in the stream's order, and no byte is read twice.
  claim every i in 0..result.size {
    result[i].start < result[i].end and every j in 0..i { result[j].end <= result[i].start }
  }

  // No damage hides a whole message, wherever that damage is and whatever length it gives.
  claim finds_messages(result, stream, stream.size)

  var frames = List<Frame>(), at = stream.skip(0, blank)
  while at < stream.size {
    invariant every frame in frames { frame.start < frame.end <= at }
    invariant finds_messages(frames, stream, at)

    frame = read_frame(stream, at)
    at = stream.skip(frame.end, blank)
    frames.push(frame)
  }

  frames
}

fn read_frame(stream: [u8], start: Size) -> Frame {
  require start < stream.size
  claim result.start == start and start < result.end <= stream.size
  claim if result.content is :body(_) { leads_to_length(stream, start) }
  claim every at in start..result.end {
    if is_whole_message(stream, at) { holds_message(result, stream, at) }
  }

  (body_start, length) =
    read_header(stream, start) else return damage(stream, start, start + 1, :no_header)

  if length > stream.size - body_start { return damage(stream, start, body_start, :stream_ended) }
  end = body_start + length
  if has_length_field(stream, body_start, end) {
    return damage(stream, start, body_start, :header_inside)
  }

  Frame { start, end, content: :body(stream[body_start..end]) }
}

// Damage lasts until the first thing from `resume` on that looks like a header.
fn damage(stream: [u8], start: Size, resume: Size, kind: Damage) -> Frame {
  end = find_length_name(stream, resume)
  is_stray = kind is :no_header and strays.is_stray_output(stream[start..end])
  Frame { start, end, content: :damaged(if is_stray { :stray_output } else { kind }) }
}

spec fn covers(frames: [Frame], stream: [u8], end: Int) -> Bool {
  0 <= end <= stream.size and every at in 0..end {
    blank.has(stream[at]) or any frame in frames { frame.start <= at < frame.end }
  }
}

spec fn finds_messages(frames: [Frame], stream: [u8], end: Int) -> Bool {
  every at in 0..end {
    if is_whole_message(stream, at) {
      any frame in frames { holds_message(frame, stream, at) }
    }
  }
}

// True if the frame is the message whose Content-Length line is at this offset.
spec fn holds_message(frame: Frame, stream: [u8], at: Int) -> Bool {
  standard_header(stream, at) is some((body_start, length))
    and frame.start <= at < body_start <= frame.end <= stream.size
    and frame.end == body_start + length
    and frame.content is :body(body)
    and body == stream[body_start..frame.end]
}

// True if there's a header here, and then as many bytes as it says, in which no other one starts.
spec fn is_whole_message(stream: [u8], at: Int) -> Bool {
  standard_header(stream, at) is some((body_start, length))
    and body_start + length <= stream.size
    and every inner in body_start..body_start + length { not is_length_line(stream, inner) }
}
