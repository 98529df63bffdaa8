import json
import ./headers { length_name }
import ./testing/samples

// Returns each body, or the name of the damage in its place.
fn contents(stream: [u8]) -> List<Text> {
  split(stream).map(frame => match frame.content {
    :body(body) => body.utf8_lossy()
    :damaged(damage) => "{damage.name} {frame.start}-{frame.end}"
  })
}

const good = "Content-Length: 2\r\n\r\nok"

test "a length counts bytes" {
  expect contents("Content-Length: 4\r\n\r\n😀{good}") == ["😀", "ok"]
  expect contents("").is_empty()
}

test "other fields, other cases, bare LFs and blank lines between messages are accepted" {
  expect contents("Content-Type: a/b; charset=utf-8\r\n{good}") == ["ok"]
  expect contents("content-length:2\nContent-Type: a/b\n\nhi\n\n{good}\n") == ["hi", "ok"]
}

test "only one Content-Type may come before the length, and any field may come after it" {
  expect contents("{each("content-type:a\n", "CONTENT-TYPE: b\r\n")}{good}") == ["ok"]
  expect contents("content-type:a\nCONTENT-TYPE: b\r\n{good}") == ["no_header 0-32", "ok"]
  expect contents("Content-Length: 2\r\nContent-Type: a\r\nContent-Type: b\r\n\r\nok") == ["ok"]
  expect contents("Content-Length: 2\r\nDate: today\r\n\r\nok") == ["ok"]

  (lead, kind) = each(
    ("Date: today\r\n", "stray_output"),
    ("Content-Type: a\nDate: today\n", "no_header"),
    ("Date: today\nContent-Type: a\n", "stray_output"),
  )

  expect contents("{lead}{good}") == ["{kind} 0-{lead.size}", "ok"]
}

test "a bad header is reported, and reading goes on at the next one" {
  expect contents("{good}starting up\n{good}") == ["ok", "stray_output 23-35", "ok"]

  bad = each(
    "error: oops",
    "Content-Length: -1\r\n\r\n",
    "Content-Length: 2x\r\n\r\nno",
    "Content-Length: 99999999999999999999\r\n\r\n",
    "Content-Length: 5\r\n",
    "Content-Type: a/b\r\n\r\nno",
  )

  expect contents("{good}{bad}{good}") == ["ok", "no_header 23-{23 + bad.size}", "ok"]
}

test "a length that passes the stream's end is reported" {
  expect contents("{good}Content-Length: 9\r\n\r\nab") == ["ok", "stream_ended 23-46"]
  expect contents("Content-Length: 9223372036854775807\r\n\r\n{good}")
    == ["stream_ended 0-39", "ok"]
}

test "any JSON reads back, even if it quotes a whole message" (texts: List<Text>) {
  bodies = (texts + ["{good}"]).map(text => "[\r\n{json.quote(text)}\n]")
  expect contents(samples.stream(bodies)) == bodies
}

test "any other bodies read back too, unless they have a header in them" (texts: List<Text>) {
  bodies = texts.filter(text => not text.lower_ascii().contains(length_name))
  expect contents(samples.stream(bodies)) == bodies
}

test "a message that's cut off doesn't take the following ones with it" {
  // The length reaches every byte of the messages that follow, in turn.
  length = each(3..=2 + 3 * good.size)
  cut = "Content-Length: {length}\r\n\r\nab"
  expect contents("{good}{cut}{good.repeat(3)}")
    == ["ok", "header_inside 23-{23 + cut.size}", "ok", "ok", "ok"]
}

test "a message is cut off by a header in any accepted form, even with none of its body left" {
  next = each("{good}", "CONTENT-LENGTH:2\n\nok", "content-length:\t2 \nContent-Type: a\n\nok")
  expect contents("Content-Length: {next.size}\r\n\r\n{next}") == ["header_inside 0-22", "ok"]
}

test "a cut message counts once, whatever comes before its length" {
  cut = "Content-Type: a/b\r\nContent-Length: 9\r\n\r\nab"
  expect contents(cut) == ["stream_ended 0-42"]
  expect contents("{cut}{good}") == ["header_inside 0-42", "ok"]
}

test "a stream that's cut anywhere keeps its whole messages, and reports the rest" {
  size = each(0..3 * good.size)
  frames = split(good.repeat(3)[..size])
  expect frames.count(frame => frame.content is :body(_)) == size / good.size
  expect frames.count(frame => frame.content is :damaged(_)) == Int(size % good.size > 0)
}
