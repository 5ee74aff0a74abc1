import ./flight { Reason }
import ./format { Tag }

fn tag(attempt: Size) -> Tag { Tag { request: 0, attempt } }

fn write(attempt: Size, offset: Size, text: Str) -> Write {
  Write { tag: tag(attempt), offset, bytes: text.bytes }
}

fn abandoned(attempt: Size, reason: Reason) -> Report {
  Report { tag: tag(attempt), ending: :abandoned(reason) }
}

// Returns a client that posted "abcdefgh" for offset 100 at tick 0.
fn started() -> Client {
  var client = Client.new([Request { offset: 100, bytes: "abcdefgh".bytes }])
  expect client.poll(0, false) is none
  expect client.poll(0, true) == :post(:write(write(0, 100, "abcdefgh")))
  client
}

fn Client.told(edit self, attempt: Size, count: Size) -> Reaction {
  @receive(Completion { tag: tag(attempt), count })
}

test "each resubmission starts after all the bytes completed so far" {
  var client = started()
  expect client.told(0, 3) == :resubmits(write(1, 103, "defgh"))
  expect client.poll(1, true) == :post(:write(write(1, 103, "defgh")))
  expect client.told(1, 4) == :resubmits(write(2, 107, "h"))
  expect client.poll(2, true) == :post(:write(write(2, 107, "h")))
  expect client.told(2, 1) == :report(Report { tag: tag(2), ending: :completed })
  expect client.is_done()
  expect client.close().is_empty()
}

test "a repeated completion counts once, and one for a write that isn't posted not at all" {
  var client = started()
  _ = client.told(0, 3)
  expect client.told(0, 3) == :ignored and client.told(1, 5) == :ignored
  expect client.poll(1, true) == :post(:write(write(1, 103, "defgh")))
  expect client.told(0, 3) == :ignored
  expect client.close() == [abandoned(1, :closed)]
}

test "silence brings three queries and then a report, but never a second write" {
  var client = started()
  for now in [8, 16, 24] {
    expect client.poll(now - 1, true) is none and client.poll(now, false) is none
    expect client.poll(now, true) == :post(:query(tag(0)))
  }

  expect client.poll(31, true) is none
  expect client.poll(32, false) == :report(abandoned(0, :no_answer))
  expect client.told(0, 8) == :ignored
  expect client.close().is_empty()
}

test "a request is abandoned after three empty completions in a row" {
  var client = started()
  for attempt, count in [0, 0, 1, 0, 0] {
    expect client.told(attempt, count) is :resubmits(_)
    _ = client.poll(0, true)
  }

  expect client.told(5, 0) == :report(abandoned(5, :no_progress))
  expect client.close().is_empty()
}

test "a count that's more than was submitted isn't believed" {
  var client = started()
  _ = client.told(0, 3)
  _ = client.poll(1, true)
  expect client.told(1, 6) == :report(abandoned(1, :bad_count))
  expect client.close().is_empty()
}

test "an empty request completes" {
  var client = Client.new([Request { offset: 5, bytes: [] }])
  expect client.poll(0, true) == :post(:write(write(0, 5, "")))
  expect client.told(0, 0) == :report(Report { tag: tag(0), ending: :completed })
  expect client.close().is_empty()
}
