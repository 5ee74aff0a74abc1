// Whether `text` may go at `offset`, with "abc" at 10 and an empty request at 20 already there.
fn has_room(text: Str, offset: Size) -> Bool {
  var layout = Layout.new()
  layout.add(Request { offset: 10, bytes: "abc".bytes })
  layout.add(Request { offset: 20, bytes: [] })
  layout.add(Request { offset, bytes: text.bytes }) catch _ { return false }
  true
}

test "requests may touch, but may not share a byte" {
  expect has_room("de", each(0, 8, 13))
  expect not has_room("de", each(9..=12))
  expect not has_room(each("abc", "around", "x"), 10) and not has_room("around", 9)
}

test "an empty request is in nobody's way" {
  expect has_room("", each(9..=13)) and has_room("de", each(18..=20))
}

test "the next request follows the latest one, and not the highest" {
  var layout = Layout.new()
  expect layout.next_offset() == 1000
  layout.add(Request { offset: 50, bytes: "abc".bytes })
  layout.add(Request { offset: 7, bytes: "de".bytes })
  expect layout.next_offset() == 9
}

expect Layout.end_to_end(["abc", "", "de"]).requests.map(request => request.offset)
  == [1000, 1003, 1003]
