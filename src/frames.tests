// Returns each body, or the name of the damage in its place.
fn contents(stream: [u8]) -> List<Text> {
  split(stream).map(frame => match frame.content {
    :body(body) => body.utf8_lossy()
    :damaged(damage) => "{damage.name} {frame.start}-{frame.end}"
  })
}

const good = "Content-Length: 2\r\n\r\nok"

test "a length counts bytes" {
  expect contents("Content-Length: 4\r\n\r\n😀{good}") == ["😀", "ok"]
  expect contents("").is_empty()
}

test "other fields, other cases, bare LFs and blank lines between messages are accepted" {
  expect contents("Content-Type: a/b; charset=utf-8\r\n{good}") == ["ok"]
  expect contents("content-length:2\nContent-Type: a/b\n\nhi\n\n{good}\n") == ["hi", "ok"]
}

test "a bad header is reported, and reading goes on at the next one" {
  bad = each(
    "starting up\n",
    "error: oops",
    "Content-Length: -1\r\n\r\n",
    "Content-Length: 2x\r\n\r\nno",
    "Content-Length: 99999999999999999999\r\n\r\n",
    "Content-Length: 5\r\n",
    "Content-Type: a/b\r\n\r\nno",
  )

  expect contents("{good}{bad}{good}") == ["ok", "no_header 23-{23 + bad.size}", "ok"]
}

test "a length that passes the stream's end is reported" {
  expect contents("{good}Content-Length: 9\r\n\r\nab") == ["ok", "cut_short 23-46"]
  expect contents("Content-Length: 9223372036854775807\r\n\r\n{good}") == ["cut_short 0-39", "ok"]
}

test "any bodies read back, even one that looks like a header" (bodies: List<Text>) {
  all = bodies + ["{good}"]
  expect contents(all.map(body => "Content-Length: {body.size}\r\n\r\n{body}").join("")) == all
}

test "a stream that's cut anywhere keeps its whole messages, and reports the rest" {
  size = each(0..3 * good.size)
  frames = split(good.repeat(3)[..size])
  expect frames.count(frame => frame.content is :body(_)) == size / good.size
  expect frames.count(frame => frame.content is :damaged(_)) == Int(size % good.size > 0)
}
