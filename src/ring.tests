fn tag(request: Size) -> Tag { Tag { request, attempt: 0 } }

fn write(request: Size) -> Entry {
  :write(Write { tag: tag(request), offset: request * 10, bytes: copy "hello".bytes })
}

// Posts and serves one write for each fault, all at tick 0.
fn ring_after(faults: [Fault]) -> Ring {
  var ring = Ring.new()
  for request, fault in faults {
    ring.post(write(request))
    _ = ring.serve(0, fault)
  }

  ring
}

fn Ring.reap_all(edit self, now: Int) -> Text {
  var reaped = List<Text>()
  while @reap(now) is some(completion) { reaped.push("{completion.tag}={completion.count}") }
  reaped.join(" ")
}

fn Ring.stored(self) -> Text {
  var text = ""
  for offset in 0..10 { text.add(@storage.written_at(offset).utf8_lossy()) }
  text
}

test "a write stores its first bytes, and reports how many" {
  (cut, stored) = each((none, "hello"), (some(3), "hel"), (some(0), ""), (some(99), "hello"))
  var ring = ring_after([Fault { cut: cut.map(count => Size(count)) }])
  expect ring.stored() == stored
  expect ring.reap_all(0) == "A1={stored.size}" and ring.is_idle()
}

test "a delayed completion waits for its tick" {
  var ring = ring_after([Fault { delivery: :delayed(3) }, no_fault])
  expect ring.reap_all(2) == "B1=5" and not ring.is_idle()
  expect ring.reap_all(3) == "A1=5" and ring.is_idle()
}

test "reordered completions follow the one that overtakes them, last first" {
  var ring = ring_after([Fault { delivery: :reordered }, Fault { delivery: :reordered }])
  expect ring.reap_all(100) == "" and ring.undelivered().size == 2
  ring.post(write(2))
  _ = ring.serve(100, no_fault)
  expect ring.reap_all(100) == "C1=5 B1=5 A1=5"
}

test "a query recovers a dropped completion, and stores nothing" {
  var ring = ring_after([Fault { cut: 2, delivery: :dropped }, no_fault])
  expect ring.reap_all(0) == "B1=5"
  for request in [0, 7] {
    ring.post(:query(tag(request)))
    _ = ring.serve(1, Fault { cut: 1 })
  }

  expect ring.reap_all(1) == "A1=2 H1=0" and ring.stored() == "he"
}

test "a stall holds up the next entry, but not the completion" {
  var ring = ring_after([Fault { stall: 2 }])
  ring.post(write(1))
  expect ring.reap_all(0) == "A1=5"
  expect not ring.can_serve(2) and ring.can_serve(3)
}

test "the slots fill up and wrap around" {
  var ring = ring_after([no_fault, no_fault, no_fault])
  expect ring.entry_in(each(0..4)) is none
  for request in 3..7 { ring.post(write(request)) }
  expect not ring.has_room()
  expect [0, 1, 2, 3].map(slot => ring.entry_in(slot)?.tag()) == [tag(4), tag(5), tag(6), tag(3)]
}
