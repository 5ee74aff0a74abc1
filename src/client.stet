// The storage client under test. It keeps one submission in flight for each request.
//
// It never resubmits on a timeout, since the bytes may be in storage already. It queries the ring,
// and resubmits only once a completion has said how many were stored.
import ./flight { InFlight, Report }
import ./format { Completion, Entry, Request, Tag, Write }
import ./rules { starts_as_asked }

pub const timeout_ticks = 8
pub const max_queries = 3
pub const max_empty_completions = 3

pub unique type Pending {
  pub readonly flight: InFlight,
  // This is none until the write has been posted.
  pub readonly deadline: Int? = none,
  queries: Size = 0,
  // How many of the request's completions in a row have stored nothing.
  empty_completions: Size = 0,
} must finish
  claim @queries <= max_queries and @empty_completions < max_empty_completions
  claim @deadline is not none or @queries == 0

pub unique type Client {
  pub readonly pending: List<Pending>,
  // The history that the claims speak of: what was asked, each partial completion that led to a
  // resubmission, and the tag of each write that was posted.
  pub readonly requests: ProofOnly<List<Request>>,
  partials: ProofOnly<List<Completion>> = proof_only([]),
  posted: ProofOnly<List<Tag>> = proof_only([]),
} must finish
  // A request has one submission in flight at most.
  claim @pending.size <= @requests.size
  claim every i, one in @pending {
    every j, other in @pending { i == j or one.flight.tag.request != other.flight.tag.request }
  }
  claim every each in @pending {
    each.flight.tag.request < @requests.size
      and each.flight.request == @requests[each.flight.tag.request]
      and each.flight.completed == bytes_completed(@partials, each.flight.tag.request)
  }
  claim every each in @pending {
    every partial in @partials { is_past(partial.tag, each.flight.tag) }
  }
  claim every each in @pending {
    every tag in @posted {
      is_past(tag, each.flight.tag) or tag == each.flight.tag and each.deadline is not none
    }
  }

spec fn bytes_completed(partials: [Completion], request: Int) -> Int {
  partials.sum(partial => if partial.tag.request == request { partial.count } else { 0 })
}

// The tag is an earlier attempt than `current`, or belongs to another request.
spec fn is_past(tag: Tag, current: Tag) -> Bool {
  tag.request != current.request or tag.attempt < current.attempt
}

spec fn Pending.awaits(self, tag: Tag) -> Bool { @flight.tag == tag and @deadline is not none }

pub spec fn Client.has_in_flight(self, request: Int) -> Bool {
  any each in @pending { each.flight.tag.request == request }
}

// A submission's write and its queries each take a turn and a timeout, and giving up takes a turn.
pub spec fn turns_per_submission() -> Int { (1 + max_queries) * (1 + timeout_ticks) + 1 }

// The most turns that the client needs if the ring, which has stored `results` so far, cuts no more
// writes short. Every move makes this smaller, and so does every tick that it spends waiting.
pub spec fn Client.turns_needed(self, now: Int, results: [Completion]) -> Int {
  claim result >= 0

  @pending.sum(each => each.turns_needed(now, results))
}

pub spec fn Pending.turns_needed(self, now: Int, results: [Completion]) -> Int {
  is_cut_short = any served in results {
    served.tag == @flight.tag and served.count < @flight.size()
  }

  for_the_rest = if is_cut_short { turns_per_submission() } else { 0 }
  at = @deadline else return turns_per_submission() + for_the_rest
  max(at - now, 0) + (max_queries - @queries) * (1 + timeout_ticks) + 1 + for_the_rest
}

// The ring has no result for a write that hasn't been posted.
pub spec fn Client.is_ahead_of(self, results: [Completion]) -> Bool {
  every each in @pending {
    each.deadline is not none or every served in results { served.tag != each.flight.tag }
  }
}

// No deadline is further off than one timeout.
pub spec fn Client.has_near_deadlines(self, now: Int) -> Bool {
  every each in @pending {
    if each.deadline is some(at) { at <= now + timeout_ticks }
  }
}

// Everything in flight has been posted, and has yet to time out.
pub spec fn Client.is_waiting(self, now: Int) -> Bool {
  every each in @pending { each.deadline is some(at) and now < at }
}

// This submission is in flight, or a resubmission of it is.
pub spec fn Client.is_pursuing(self, tag: Tag) -> Bool {
  any each in @pending { covers(each.flight.tag, tag) }
}

pub spec fn covers(later: Tag, tag: Tag) -> Bool {
  later.request == tag.request and later.attempt >= tag.attempt
}

pub type Action = post(Entry) | report(Report)

// What the client makes of a completion.
pub type Reaction =
  // The submission isn't in flight, so this is a repeat or came too late.
  | ignored
  // `poll` will post this write when the ring has room.
  | resubmits(Write)
  | report(Report)

pub fn Client.new(requests: [Request]) -> Client {
  claim result.requests == requests and result.partials.is_empty() and result.posted.is_empty()
  claim every number in 0..requests.size { result.has_in_flight(number) }
  claim every each in result.pending { each.deadline is none }

  var pending = List<Pending>()
  for number, request in requests {
    pending.push(Pending { flight: InFlight.new(number, request) })
  }

  Client { pending, requests: proof_only(requests) }
}

pub fn Client.is_done(self) -> Bool { @pending.is_empty() }

fn Pending.is_due(self, now: Int) -> Bool {
  @deadline is none or @deadline is some(at) and at <= now
}

// Returns the next thing that's due. The caller has to post an entry that it's given.
pub fn Client.poll(edit self, now: Int, has_room: Bool) -> Action? {
  // A write starts at its request's offset plus the bytes completed, and holds all of the rest.
  claim if result is some(:post(:write(write))) {
    request = @requests[write.tag.request]
    completed = bytes_completed(@partials, write.tag.request)
    write.offset == request.offset + completed and write.bytes == request.bytes[completed..]
  }

  claim if result is some(:post(entry)) { starts_as_asked(entry, @requests) }

  // No submission is posted twice.
  claim if result is some(:post(:write(write))) {
    not (old @posted).has(write.tag) and @posted == old @posted + [write.tag]
  } else {
    @posted == old @posted
  }

  // No request leaves without a report.
  claim every request: Int {
    if (old self).has_in_flight(request) {
      @has_in_flight(request) or result is some(:report(report)) and report.tag.request == request
    }
  }

  claim every tag: Tag {
    if (old self).is_pursuing(tag) {
      @is_pursuing(tag) or result is some(:report(report)) and covers(report.tag, tag)
    }
  }

  // Giving up on one request leaves the others alone.
  claim if result is some(:report(_)) {
    every each in @pending {
      any before in old @pending { identical(each, before) }
    }
  }

  // It gives up only on a submission whose last query has timed out.
  claim if result is some(:report(report)) {
    report.ending is :abandoned(:no_answer) and any each in old @pending {
      each.flight.tag == report.tag
        and each.queries == max_queries
        and each.deadline is some(at)
        and at <= now
    }
  }

  claim @requests == old @requests and @partials == old @partials

  // It doesn't sit still while there's room and something is due, and it can't act forever.
  claim if result is none {
    identical(self, old self) and if has_room { @is_waiting(now) }
  } else {
    every results: List<Completion> {
      @turns_needed(now, results) < (old self).turns_needed(now, results)
    }
  }

  claim if (old self).has_near_deadlines(now) { @has_near_deadlines(now) }

  if @pending.find_where(each => each.is_due(now) and each.queries == max_queries) is some(index) {
    Pending { flight, .. } = @pending.remove(index)
    return :report(flight.abandon(:no_answer))
  }

  if not has_room { return none }
  index = try @pending.find_where(each => each.is_due(now))
  edit due = @pending[index]
  is_posted = due.deadline is not none
  due.deadline = now + timeout_ticks
  if is_posted {
    due.queries += 1
    return :post(:query(due.flight.tag))
  }

  write = due.flight.write()
  @posted = proof_only(@posted + [write.tag])
  :post(:write(write))
}

pub fn Client.receive(edit self, completion: Completion) -> Reaction {
  // It acts on every completion for a posted submission, and gives up only if it has to.
  claim (result is :ignored) == not any each in old @pending { each.awaits(completion.tag) }
  claim every each in old @pending {
    if each.awaits(completion.tag) {
      count = completion.count
      is_stuck = count == 0 and each.empty_completions + 1 == max_empty_completions
      if count == each.flight.size() {
        result is :report(report) and report.ending is :completed
      } else {
        (result is :resubmits(_)) == (count < each.flight.size() and not is_stuck)
      }
    }
  }

  // No completion counts twice.
  claim if result is :resubmits(_) {
    (old @partials).all(partial => partial.tag != completion.tag)
      and @partials == old @partials + [completion]
  } else {
    @partials == old @partials
  }

  // A request is called completed only when its completions add up to all of its bytes.
  claim if result is :report(report) and report.ending is :completed {
    request = completion.tag.request
    report.tag == completion.tag
      and bytes_completed(@partials, request) + completion.count == @requests[request].bytes.size
  }

  // No request leaves without a report.
  claim every request: Int {
    if (old self).has_in_flight(request) {
      @has_in_flight(request) or result is :report(report) and report.tag.request == request
    }
  }

  claim every tag: Tag {
    if (old self).is_pursuing(tag) {
      @is_pursuing(tag) or result is :report(report) and covers(report.tag, tag)
    }
  }

  claim @requests == old @requests and @posted == old @posted
  claim if result is :ignored { identical(self, old self) }
  claim every now: Int {
    if (old self).has_near_deadlines(now) { @has_near_deadlines(now) }
  }

  // A resubmission needs only the turns that were set aside when its write was cut short.
  claim every now: Int {
    every results: List<Completion> {
      if results.has(completion) and @is_ahead_of(results) {
        @turns_needed(now, results) <= (old self).turns_needed(now, results)
      }
    }
  }

  Completion { tag, count } = completion
  index = @pending.find_where(each => each.flight.tag == tag and each.deadline is not none)
    else return :ignored
  Pending { flight, empty_completions: empty_before, .. } = @pending.remove(index)
  if count > flight.size() { return :report(flight.abandon(:bad_count)) }
  if count == flight.size() { return :report(flight.complete(count)) }

  empty_completions = if count == 0 { empty_before + 1 } else { 0 }
  if empty_completions >= max_empty_completions { return :report(flight.abandon(:no_progress)) }

  rest = flight.resubmit(count)
  write = rest.write()
  @pending.push(Pending { flight: rest, empty_completions })
  @partials = proof_only(@partials + [completion])
  :resubmits(write)
}

// Abandons whatever is still in flight.
pub fn Client.close(take self) -> List<Report> {
  claim result.size == (old @pending).size
  claim every request: Int {
    if (old self).has_in_flight(request) { result.any(report => report.tag.request == request) }
  }

  Client { pending, .. } = take self
  var reports = List<Report>()
  for each in take pending {
    Pending { flight, .. } = take each
    reports.push(flight.abandon(:closed))
  }

  reports
}
