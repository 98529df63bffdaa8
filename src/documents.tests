// Versions 1, 2 and 3 come in messages 10, 20 and 30. After a close, version 1 comes again in 50.
fn reopened() -> Document {
  var document = Document("a")
  document.open(Revision { message: 10, version: 1, changes: [] })
  document.change(Revision { message: 20, version: 2, changes: [] }, none)
  document.change(Revision { message: 30, version: 3, changes: [] }, none)
  document.close(40)
  document.open(Revision { message: 50, version: 1, changes: [] })
  document
}

test "a version is found before, while and after it's the newest" {
  expect reopened().find_version(2, each(5, 25, 35, 45, 55)) == 1
  expect reopened().find_version(each(0, 4), 55) is none
}

test "a number that was used twice means its last use so far" {
  expect reopened().find_version(1, each(5, 15, 45)) == 0
  expect reopened().find_version(1, 55) == 3
}

test "the newest revision, and whether the document was open, depend on the moment" {
  document = reopened()
  expect [5, 25, 45, 55].map(message => document.find_newest(message)) == [none, 1, 2, 3]
  expect [5, 25, 45, 55].map(message => document.was_open_at(message)) == [false, true, false, true]
}
