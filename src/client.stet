// The storage client under test. It keeps one submission in flight for each request.
//
// It never resubmits on a timeout, since the bytes may be in storage already. It queries the ring,
// and resubmits only once a completion has said how many were stored.
import ./flight { InFlight, Report }
import ./format { Completion, Entry, Request, Write }

pub const timeout_ticks = 8
pub const max_queries = 3
pub const max_empty_completions = 3

unique type Pending {
  flight: InFlight,
  // This is none until the write has been posted.
  deadline: Int? = none,
  queries: Size = 0,
  // How many of the request's completions in a row have stored nothing.
  empty_completions: Size = 0,
} must finish

pub unique type Client { pending: List<Pending> } must finish

pub type Action = post(Entry) | report(Report)

// What the client makes of a completion.
pub type Reaction =
  // The submission isn't in flight, so this is a repeat or came too late.
  | ignored
  // `poll` will post this write when the ring has room.
  | resubmits(Write)
  | report(Report)

pub fn Client.new(requests: [Request]) -> Client {
  var pending = List<Pending>()
  for number, request in requests {
    pending.push(Pending { flight: InFlight.new(number, request) })
  }

  Client { pending }
}

pub fn Client.is_done(self) -> Bool { @pending.is_empty() }

fn Pending.is_due(self, now: Int) -> Bool {
  @deadline is none or @deadline is some(at) and at <= now
}

// Returns the next thing that's due. The caller has to post an entry that it's given.
pub fn Client.poll(edit self, now: Int, has_room: Bool) -> Action? {
  if @pending.find_where(each => each.is_due(now) and each.queries == max_queries) is some(index) {
    Pending { flight, .. } = @pending.remove(index)
    return :report(flight.abandon(:no_answer))
  }

  if not has_room { return none }
  index = try @pending.find_where(each => each.is_due(now))
  edit due = @pending[index]
  is_posted = due.deadline is not none
  due.deadline = now + timeout_ticks
  if not is_posted { return :post(:write(due.flight.write())) }

  due.queries += 1
  :post(:query(due.flight.tag))
}

pub fn Client.receive(edit self, completion: Completion) -> Reaction {
  Completion { tag, count } = completion
  index = @pending.find_where(each => each.flight.tag == tag and each.deadline is not none)
    else return :ignored
  Pending { flight, empty_completions: empty_before, .. } = @pending.remove(index)
  if count > flight.size() { return :report(flight.abandon(:bad_count)) }
  if count == flight.size() { return :report(flight.complete(count)) }

  empty_completions = if count == 0 { empty_before + 1 } else { 0 }
  if empty_completions >= max_empty_completions { return :report(flight.abandon(:no_progress)) }

  rest = flight.resubmit(count)
  write = rest.write()
  @pending.push(Pending { flight: rest, empty_completions })
  :resubmits(write)
}

// Abandons whatever is still in flight.
pub fn Client.close(take self) -> List<Report> {
  Client { pending } = take self
  var reports = List<Report>()
  for each in take pending {
    Pending { flight, .. } = take each
    reports.push(flight.abandon(:closed))
  }

  reports
}
