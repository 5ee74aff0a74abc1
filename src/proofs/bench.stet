// What each of the bench's moves keeps true. The claims of `run` follow from these.
part of bench

spec fn Bench.is_sound(self, client: Client) -> Bool {
  is_recorded(@steps, @ring)
    and if @bug is none {
      agree(client, @ring) and bytes_are_right(@steps, @ring, client.requests)
    }
}

// The steps leave out nothing that the ring did, whichever client is running.
spec fn is_recorded(steps: [Step], ring: Ring) -> Bool {
  if steps.last() is some(last) { identical(last.ring, ring) } else { identical(ring, Ring.new()) }
}

spec fn bytes_are_right(steps: [Step], ring: Ring, requests: [Request]) -> Bool {
  (if rules.are_apart(requests) {
    every step in steps { step.keeps_bytes(requests) }
  })
    and every number, request in requests {
      if rules.was_completed(events_of(steps), number) {
        bytes_stored(ring, number) == request.bytes.size
      }
    }
}
