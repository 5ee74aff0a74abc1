// What each of the bench's moves keeps true. The claims of `run` follow from these.
part of bench

spec fn Bench.is_sound(self, client: Client) -> Bool {
  events = events_of(@steps)
  is_recorded(@steps, @ring)
    and rules.keeps_counts(events)
    and not rules.was_cut_off(events)
    and (every entry in @ring.posted { rules.starts_as_asked(entry, client.requests) })
    and if @bug is none {
      agree(client, @ring)
        and rules.keeps_offsets(client.requests, events)
        and rules.completes_nothing_early(client.requests, events)
        and bytes_are_right(@steps, @ring, client.requests)
        and reports_are_right(events, client)
        and nothing_is_lost(events, client)
    }
}

// Proving one part at a time is much quicker than proving them all at once.
proof fn sound_by_parts(bench: Bench, client: Client) {
  require is_recorded(bench.steps, bench.ring)
  require rules.keeps_counts(events_of(bench.steps))
  require not rules.was_cut_off(events_of(bench.steps))
  require every entry in bench.ring.posted { rules.starts_as_asked(entry, client.requests) }
  require if bench.bug is none { agree(client, bench.ring) }
  require if bench.bug is none { rules.keeps_offsets(client.requests, events_of(bench.steps)) }
  require if bench.bug is none {
    rules.completes_nothing_early(client.requests, events_of(bench.steps))
  }

  require if bench.bug is none { bytes_are_right(bench.steps, bench.ring, client.requests) }
  require if bench.bug is none { reports_are_right(events_of(bench.steps), client) }
  require if bench.bug is none { nothing_is_lost(events_of(bench.steps), client) }
  claim bench.is_sound(client)
}

// The steps leave out nothing that the ring did, whichever client is running.
spec fn is_recorded(steps: [Step], ring: Ring) -> Bool {
  tells_all(events_of(steps), ring)
    and if steps.last() is some(last) {
      identical(last.ring, ring)
    } else {
      identical(ring, Ring.new())
    }
}

spec fn bytes_are_right(steps: [Step], ring: Ring, requests: [Request]) -> Bool {
  (if rules.are_apart(requests) {
    every step in steps { rules.keeps_bytes_at(step, requests) }
  })
    and every number, request in requests {
      if rules.was_completed(events_of(steps), number) {
        bytes_stored(ring, number) == request.bytes.size
      }
    }
}

// Each request is either in flight or has had its one report.
spec fn reports_are_right(events: [Event], client: Client) -> Bool {
  every number: Int {
    has_ended = 0 <= number < client.requests.size and not client.has_in_flight(number)
    rules.report_count(events, number) == if has_ended { 1 } else { 0 }
  }
}

// Each submission has been accounted for, or else it or a later attempt is in flight.
spec fn nothing_is_lost(events: [Event], client: Client) -> Bool {
  every index, event in events {
    if event is :posted(_, :write(write)) {
      (any later in index + 1..events.size { rules.accounts_for(events[later], write.tag) })
        or client.is_pursuing(write.tag)
    }
  }
}

// What the newest step has to do, if the rules are to go on holding. A hidden report adds no step.
proof fn one_more_step(earlier: [Step], steps: [Step], client: Client) {
  require steps.size - 1 <= earlier.size <= steps.size and identical(steps[..earlier.size], earlier)
  claim if steps.size > earlier.size {
    before = events_of(earlier)
    requests = client.requests
    event = steps[earlier.size].event
    events_of(steps) == before + [event]
      and (if rules.keeps_offsets(requests, before)
          and rules.is_at_exact_offset(event, requests, before) {
            rules.keeps_offsets(requests, events_of(steps))
          })
      and (if rules.completes_nothing_early(requests, before)
          and rules.is_backed_by_bytes(event, requests, before) {
            rules.completes_nothing_early(requests, events_of(steps))
          })
      and (if rules.keeps_counts(before) and event is not :reaped(_) {
        rules.keeps_counts(events_of(steps))
      })
      and if nothing_is_lost(before, client)
          and (event is not :posted(_, :write(_))
            or event is :posted(_, :write(write)) and client.is_pursuing(write.tag)) {
              nothing_is_lost(events_of(steps), client)
            }
  }
}

// A run ends whatever the client does, because each tick uses up a fault or a move, or else brings
// one nearer. A post gives the ring two more moves, so a turn counts for three.
spec fn Bench.moves_left(self) -> Int { 3 * max(@turn_limit - @turns, 0) + @ring.moves_left() }

spec fn Bench.ticks_to_wait(self) -> Int {
  max(@ring.resumes_at - @now, 0) + max((@ring.some_due_time() else @now) - @now, 0)
}

// After the latest fault, the correct client needs two submissions at most for each request: the
// one that's in flight, and one for the rest.
spec fn Bench.has_enough_turns(self, client: Client) -> Bool {
  if @bug is none {
    most = 2 * turns_per_submission() * client.requests.size
    most < @turn_limit
      and client.has_near_deadlines(@now)
      and @turns + client.turns_needed(@now, @ring.results) <= most
  }
}

proof fn one_more_tick(client: Client, now: Int, results: [Completion]) {
  claim client.turns_needed(now + 1, results) <= client.turns_needed(now, results)
  claim if client.is_waiting(now) and not client.pending.is_empty() {
    client.turns_needed(now + 1, results) < client.turns_needed(now, results)
  }
}

// Only a write that's cut short can make the client need more turns, and never more than the most.
proof fn after_serving(client: Client, now: Int, before: [Completion], after: [Completion]) {
  claim if client.has_near_deadlines(now) {
    client.turns_needed(now, after) <= 2 * turns_per_submission() * client.requests.size
  }

  claim if every served in after {
    before.has(served) or every each in client.pending {
      served.tag != each.flight.tag or served.count == each.flight.size()
    }
  } {
    client.turns_needed(now, after) <= client.turns_needed(now, before)
  }
}
