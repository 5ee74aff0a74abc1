// The rules in NOTES.md, as terms for claims. They speak only of a run's events and its storage.
//
// These are written apart from the verdict's code, which is proved to agree with them. Don't share
// helpers between the two, since one slip would then change both.
import ./format { Completion, Entry, Request, Tag }
import ./steps { Event, Step }
import ./storage { Storage, history }

pub spec fn keeps_all(requests: [Request], events: [Event], storage: Storage) -> Bool {
  keeps_offsets(requests, events)
    and keeps_bytes(requests, events, storage)
    and keeps_counts(events)
    and accounts_for_all(requests, events)
}

// Rule 1: each write starts at its request's offset plus the bytes that the ring has stored of it.
pub spec fn keeps_offsets(requests: [Request], events: [Event]) -> Bool {
  every index, event in events { is_at_exact_offset(event, requests, events[..index]) }
}

pub spec fn is_at_exact_offset(event: Event, requests: [Request], earlier: [Event]) -> Bool {
  if event is :posted(_, :write(write)) {
    number = write.tag.request
    number < requests.size
      and write.offset == requests[number].offset + bytes_served(earlier, number)
  }
}

pub spec fn bytes_served(events: [Event], request: Int) -> Int {
  events.sum(event => match event {
    :served(_, :write(write), _, completion) if write.tag.request == request => completion.count
    else => 0
  })
}

// Part of rule 8: a request's first write is all of it, at its own offset.
pub spec fn starts_as_asked(entry: Entry, requests: [Request]) -> Bool {
  if entry is :write(write) and write.tag.attempt == 0 {
    number = write.tag.request
    number < requests.size
      and write.offset == requests[number].offset
      and write.bytes == requests[number].bytes
  }
}

// Rule 2: storage holds just the requested bytes, and only an abandoned request may stop short.
// No request is called completed before its bytes are there.
pub spec fn keeps_bytes(requests: [Request], events: [Event], storage: Storage) -> Bool {
  completes_nothing_early(requests, events)
    and holds_nothing_else(storage, requests)
    and every number, request in requests {
      if was_abandoned(events, number) {
        has_no_duplicate_or_gap(storage, request)
      } else {
        holds_exactly(storage, request)
      }
    }
}

pub spec fn completes_nothing_early(requests: [Request], events: [Event]) -> Bool {
  every index, event in events { is_backed_by_bytes(event, requests, events[..index]) }
}

pub spec fn is_backed_by_bytes(event: Event, requests: [Request], earlier: [Event]) -> Bool {
  if event is :reported(report)
      and report.ending is :completed
      and report.tag.request < requests.size {
    bytes_served(earlier, report.tag.request) >= requests[report.tag.request].bytes.size
  }
}

// Rule 2 at one step: no byte has been stored twice or skipped, and a request that's called
// completed is all there.
pub spec fn keeps_bytes_at(step: Step, requests: [Request]) -> Bool {
  holds_nothing_else(step.ring.storage, requests) and every number, request in requests {
    has_no_duplicate_or_gap(step.ring.storage, request)
      and if was_completed([step.event], number) { holds_exactly(step.ring.storage, request) }
  }
}

// Each of the request's bytes was written exactly once.
pub spec fn holds_exactly(storage: Storage, request: Request) -> Bool {
  every index, byte in request.bytes { history(storage, request.offset + index) == [byte] }
}

// Wherever anything was written, it's the right byte, once, and all before it were written too.
pub spec fn has_no_duplicate_or_gap(storage: Storage, request: Request) -> Bool {
  every index, byte in request.bytes {
    if not history(storage, request.offset + index).is_empty() {
      history(storage, request.offset + index) == [byte]
        and every earlier in 0..index { not history(storage, request.offset + earlier).is_empty() }
    }
  }
}

// Each of the request's bytes below `limit` was written exactly once, or is past where it stopped.
pub spec fn is_right_below(
  storage: Storage,
  request: Request,
  may_stop_short: Bool,
  limit: Int,
) -> Bool {
  every index, byte in request.bytes {
    if request.offset + index < limit {
      history(storage, request.offset + index) == [byte]
        or may_stop_short and every later in index..request.bytes.size {
          history(storage, request.offset + later).is_empty()
        }
    }
  }
}

pub spec fn holds_nothing_else(storage: Storage, requests: [Request]) -> Bool {
  every offset, _ in storage.writes {
    any request in requests {
      request.offset <= offset < request.offset + request.bytes.size
    }
  }
}

// No two requests are for the same byte of storage. Rule 2 couldn't hold otherwise.
pub spec fn are_apart(requests: [Request]) -> Bool {
  every i, one in requests {
    every j, other in requests {
      i == j
        or one.bytes.is_empty()
        or other.bytes.is_empty()
        or one.offset + one.bytes.size <= other.offset
        or other.offset + other.bytes.size <= one.offset
    }
  }
}

pub spec fn was_completed(events: [Event], request: Int) -> Bool {
  any event in events {
    event is :reported(report) and report.tag.request == request and report.ending is :completed
  }
}

pub spec fn was_reported(events: [Event], request: Int) -> Bool {
  any event in events { event is :reported(report) and report.tag.request == request }
}

// A client that ever said "completed" is held to that.
pub spec fn was_abandoned(events: [Event], request: Int) -> Bool {
  was_reported(events, request) and not was_completed(events, request)
}

// Rule 3: no completion reports more bytes than had been submitted under its tag.
pub spec fn keeps_counts(events: [Event]) -> Bool {
  every index, event in events {
    if event is :reaped(completion) { was_submitted(events[..index], completion) }
  }
}

pub spec fn was_submitted(events: [Event], completion: Completion) -> Bool {
  completion.count == 0 or any event in events {
    event is :posted(_, :write(write))
      and write.tag == completion.tag
      and completion.count <= write.bytes.size
  }
}

// Rule 4: no submission is lost, the user hears once how each request ended, and the client
// finishes.
pub spec fn accounts_for_all(requests: [Request], events: [Event]) -> Bool {
  loses_nothing(events) and reports_each_once(requests, events) and not was_cut_off(events)
}

pub spec fn was_cut_off(events: [Event]) -> Bool {
  any event in events { event is :cut_off(_) }
}

// After each submission comes a resubmission, or a report on it or on a later attempt.
pub spec fn loses_nothing(events: [Event]) -> Bool {
  every index, event in events {
    if event is :posted(_, :write(write)) {
      any later in index + 1..events.size { accounts_for(events[later], write.tag) }
    }
  }
}

// Each request has exactly one report, and there's none for anything else.
pub spec fn reports_each_once(requests: [Request], events: [Event]) -> Bool {
  every number: Int {
    report_count(events, number) == if 0 <= number < requests.size { 1 } else { 0 }
  }
}

pub spec fn report_count(events: [Event], request: Int) -> Int {
  events.count(event => event is :reported(report) and report.tag.request == request)
}

pub spec fn accounts_for(event: Event, tag: Tag) -> Bool {
  if event is :posted(_, :write(write)) {
    write.tag.request == tag.request and write.tag.attempt > tag.attempt
  } else {
    event is :reported(report)
      and report.tag.request == tag.request
      and report.tag.attempt >= tag.attempt
  }
}
