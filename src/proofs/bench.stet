// What each of the bench's moves keeps true. The claims of `run` follow from these.
part of bench

spec fn Bench.is_sound(self, client: Client) -> Bool {
  events = events_of(@steps)
  is_recorded(@steps, @ring)
    and rules.keeps_counts(events)
    and if @bug is none {
      agree(client, @ring)
        and rules.keeps_offsets(client.requests, events)
        and bytes_are_right(@steps, @ring, client.requests)
        and reports_are_right(events, client)
        and nothing_is_lost(events, client)
    }
}

// The steps leave out nothing that the ring did, whichever client is running.
spec fn is_recorded(steps: [Step], ring: Ring) -> Bool {
  tells_all(events_of(steps), ring)
    and if steps.last() is some(last) {
      identical(last.ring, ring)
    } else {
      identical(ring, Ring.new())
    }
}

spec fn bytes_are_right(steps: [Step], ring: Ring, requests: [Request]) -> Bool {
  (if rules.are_apart(requests) {
    every step in steps { step.keeps_bytes(requests) }
  })
    and every number, request in requests {
      if rules.was_completed(events_of(steps), number) {
        bytes_stored(ring, number) == request.bytes.size
      }
    }
}

// Each request is either in flight or has had its one report.
spec fn reports_are_right(events: [Event], client: Client) -> Bool {
  every number: Int {
    has_ended = 0 <= number < client.requests.size and not client.has_in_flight(number)
    rules.report_count(events, number) == if has_ended { 1 } else { 0 }
  }
}

// Each submission has been accounted for, or else it or a later attempt is in flight.
spec fn nothing_is_lost(events: [Event], client: Client) -> Bool {
  every index, event in events {
    if event is :posted(_, :write(write)) {
      (any later in index + 1..events.size { rules.accounts_for(events[later], write.tag) })
        or any each in client.pending {
          each.flight.tag.request == write.tag.request
            and each.flight.tag.attempt >= write.tag.attempt
        }
    }
  }
}

// A run ends, because each tick either uses up a move or brings one nearer. A post gives the ring
// two more moves, so the client's count for three.
spec fn Bench.moves_left(self, client: Client) -> Int {
  3 * client.moves_left() + @ring.moves_left()
}

spec fn Bench.ticks_to_wait(self, client: Client) -> Int {
  deadline = if client.pending.first() is some(first) { first.deadline else @now } else { @now }
  max(deadline - @now, 0)
    + max(@ring.resumes_at - @now, 0)
    + max((@ring.some_due_time() else @now) - @now, 0)
}
