fn agree(take offered: List<Text>?, take answer: Answer) -> Agreement {
  Handshake { offered, answer }.agreement()
}

test "the helper's choice wins, whatever the editor prefers" {
  expect agree(["utf-8", "utf-32"], :chose("utf-32"))
    == Agreement { editor: :utf32, helper: :utf32, basis: :agreed }
}

test "an offer alone changes nothing" {
  expect agree(["utf-8"], :no_choice) == by_default(:no_choice)
  expect agree(["utf-8"], :missing) == by_default(:no_answer)
}

test "UTF-16 needs no offer" {
  expect agree(["utf-8"], :chose("utf-16")) == by_default(:agreed)
}

test "the helper is believed if the request is missing" {
  expect agree(none, :chose("utf-8")) == Agreement { editor: :utf8, helper: :utf8, basis: :agreed }
}

test "a choice that wasn't offered leaves each side with its own unit" {
  expect agree([], :chose("utf-8"))
    == Agreement { editor: :utf16, helper: :utf8, basis: :not_offered }
}

test "an unknown choice is a conflict, even if it was offered" {
  expect agree(["utf-7"], :chose("utf-7")) == by_default(:unknown)
}
