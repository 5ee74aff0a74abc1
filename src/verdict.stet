// Judges a run by what crossed the ring and what reached storage. It never looks inside the client.
import ./flight { Ending }
import ./format { Completion, Request, Tag }
import ./rules { holds_exactly, holds_nothing_else }
import ./steps { Event }
import ./storage { Storage, history }

pub table Rule    | words: Str {
  exact_offsets   | "Resubmissions start at the exact offset"
  exact_bytes     | "No byte is duplicated or skipped"
  honest_counts   | "No completion reports too many bytes"
  full_accounting | "Every submission is accounted for"
}

pub type Breach =
  | wrong_offset(Tag, offset: Int, expected: Int)
  | unknown_request(Tag)
  | duplicate(offset: Int)
  | gap(offset: Int)
  | wrong_byte(offset: Int)
  | stray_byte(offset: Int)
  | completed_early(request: Size)
  | overcount(Completion)
  | lost(Tag)
  | reported_again(request: Size)
  | never_requested(request: Size)
  | never_reported(request: Size)
  | never_finished

fn Breach.bad_offset(self) -> Int {
  match self {
    :duplicate(offset) | :gap(offset) | :wrong_byte(offset) | :stray_byte(offset) => offset
    else => panic("only a breach that's about one byte is asked for its offset")
  }
}

pub type Outcome = passed | abandoned | failed

// Each rule keeps one breach, since its others usually follow from that one. It's the earliest,
// except where `storage_breach` and `accounting_breach` rank them.
pub data Verdict {
  exact_offsets: Breach?,
  exact_bytes: Breach?,
  honest_counts: Breach?,
  full_accounting: Breach?,
  abandoned_count: Size,
}

pub fn Verdict.breach_of(self, rule: Rule) -> Breach? {
  match rule {
    :exact_offsets => @exact_offsets
    :exact_bytes => @exact_bytes
    :honest_counts => @honest_counts
    :full_accounting => @full_accounting
  }
}

pub fn Verdict.outcome(self) -> Outcome {
  if Rule.all.any(rule => @breach_of(rule) is not none) { return :failed }
  if @abandoned_count > 0 { :abandoned } else { :passed }
}

// A rule is shown as broken just when it was. The run fails just when one was, and otherwise it
// passes unless a request was abandoned.
pub spec fn Verdict.is_right_for(
  self,
  requests: [Request],
  events: [Event],
  storage: Storage,
) -> Bool {
  abandoned = range_list(0, requests.size).count(number => rules.was_abandoned(events, number))
  is_kept = rules.keeps_all(requests, events, storage)
  (@breach_of(:exact_offsets) is none) == rules.keeps_offsets(requests, events)
    and (@breach_of(:exact_bytes) is none) == rules.keeps_bytes(requests, events, storage)
    and (@breach_of(:honest_counts) is none) == rules.keeps_counts(events)
    and (@breach_of(:full_accounting) is none) == rules.accounts_for_all(requests, events)
    and @abandoned_count == abandoned
    and (@outcome() is :failed) == not is_kept
    and (@outcome() is :passed) == (is_kept and abandoned == 0)
}

pub fn judge(requests: [Request], events: [Event], storage: Storage) -> Verdict {
  claim result.is_right_for(requests, events, storage)

  // A pass means that storage holds every requested byte, written once, and nothing else.
  claim if result.outcome() is :passed {
    every request in requests { holds_exactly(storage, request) }
  }

  claim if result.outcome() is :passed { holds_nothing_else(storage, requests) }

  // ABANDONED means that the client said it gave up, and has still done storage no harm.
  claim if result.outcome() is :abandoned {
    (any number in 0..requests.size { rules.was_abandoned(events, number) })
      and every request in requests { rules.has_no_duplicate_or_gap(storage, request) }
  }

  // No request has a bad byte below the one that's named.
  claim if result.exact_bytes
      is some(:duplicate(at) | :gap(at) | :wrong_byte(at) | :stray_byte(at)) {
    every number, request in requests {
      rules.is_right_below(storage, request, rules.was_abandoned(events, number), at)
    }
  }

  claim if rules.was_cut_off(events) { result.outcome() is :failed }

  // Only a FAIL can have the client's user free a buffer twice, or never, or one it doesn't have.
  claim if result.outcome() is not :failed { rules.reports_each_once(requests, events) }

  // Only a FAIL can leave the client's user with no word on a request that reached the ring.
  claim if result.outcome() is not :failed {
    every event in events {
      if event is :posted(_, :write(write)) { rules.was_reported(events, write.tag.request) }
    }
  } by {
    prove every index in 0..events.size {
      if rules.loses_nothing(events) and events[index] is :posted(_, :write(write)) {
        rules.was_reported(events, write.tag.request)
      }
    } by {
      rules.ends_in_a_report(events, index)
    }
  }

  abandoned = List.filled_by(requests.size, number => is_abandoned(number, events))
  Verdict {
    exact_offsets: offset_breach(requests, events),
    exact_bytes: storage_breach(requests, abandoned, storage) else early_report(requests, events),
    honest_counts: count_breach(events),
    full_accounting: accounting_breach(requests, events),
    abandoned_count: abandoned.count(each => each),
  }
}

// Returns how the client said that a request ended. If it ever said "completed", it's held to that.
pub fn ending_of(request: Size, events: [Event]) -> Ending? {
  claim (result is not none) == rules.was_reported(events, request)
  claim (result is some(:completed)) == rules.was_completed(events, request)

  var ending: Ending? = none
  for event in events {
    if event is :reported(report) and report.tag.request == request {
      if report.ending is :completed { return :completed }
      ending = report.ending
    }
  }

  ending
}

fn is_abandoned(request: Size, events: [Event]) -> Bool {
  ending_of(request, events) is some(:abandoned(_))
}

fn offset_breach(requests: [Request], events: [Event]) -> Breach? {
  claim (result is none) == rules.keeps_offsets(requests, events)

  for index, event in events {
    :posted(_, :write(write)) = event else continue
    request = requests.get(write.tag.request) else return :unknown_request(write.tag)
    expected = request.offset + bytes_served(events[..index], write.tag.request)
    if write.offset != expected { return :wrong_offset(write.tag, write.offset, expected) }
  }

  none
}

// rules.stet has its own version of this on purpose, so that a slip in one can't change both.
fn bytes_served(events: [Event], request: Size) -> Int {
  events.sum(event => match event {
    :served(_, :write(write), _, completion) if write.tag.request == request => completion.count
    else => 0
  })
}

// Names the bad byte with the lowest offset, in a request or in a gap between two. A stray byte
// that's below or above them all comes after those.
fn storage_breach(requests: [Request], abandoned: [Bool], storage: Storage) -> Breach? {
  require abandoned.size == requests.size
  claim (result is none)
    == (holds_nothing_else(storage, requests) and every number, request in requests {
      if abandoned[number] {
        rules.has_no_duplicate_or_gap(storage, request)
      } else {
        holds_exactly(storage, request)
      }
    })

  claim if result is some(breach) {
    every number, request in requests {
      rules.is_right_below(storage, request, abandoned[number], breach.bad_offset())
    }
  }

  requested = lowest_request_breach(requests, abandoned, storage)
  strays = stray_offsets(requests, storage)
  in_gaps = strays.filter(offset => {
    requests.any(below => below.offset < offset) and requests.any(above => offset < above.offset)
  })

  if in_gaps.min() is some(stray) {
    if requested is some(breach) and breach.bad_offset() < stray { return breach }
    return :stray_byte(stray)
  }

  requested else :stray_byte(try strays.first())
}

// They're in the order that they were first written.
fn stray_offsets(requests: [Request], storage: Storage) -> List<Int> {
  claim result.is_empty() == holds_nothing_else(storage, requests)

  storage.writes.keys().filter(offset => {
    not requests.any(request => 0 <= offset - request.offset < request.bytes.size)
  })
}

fn lowest_request_breach(requests: [Request], abandoned: [Bool], storage: Storage) -> Breach? {
  require abandoned.size == requests.size
  claim (result is none) == every number, request in requests {
    if abandoned[number] {
      rules.has_no_duplicate_or_gap(storage, request)
    } else {
      holds_exactly(storage, request)
    }
  }

  claim if result is some(breach) {
    every number, request in requests {
      rules.is_right_below(storage, request, abandoned[number], breach.bad_offset())
    }
  }

  var lowest: Breach? = none
  for number, request in requests {
    breach = request_breach(request, storage, abandoned[number]) else continue
    if lowest is some(earlier) and earlier.bad_offset() <= breach.bad_offset() { continue }
    lowest = breach
  }

  lowest
}

fn request_breach(request: Request, storage: Storage, may_stop_short: Bool) -> Breach? {
  claim if not may_stop_short { (result is none) == holds_exactly(storage, request) }
  claim if may_stop_short {
    (result is none) == rules.has_no_duplicate_or_gap(storage, request)
  }

  claim if result is some(breach) {
    rules.is_right_below(storage, request, may_stop_short, breach.bad_offset())
  }

  var first_missing: Int? = none
  for index, byte in request.bytes {
    invariant if first_missing is some(missing) { 0 <= missing - request.offset < index }
    invariant every done in 0..index {
      if first_missing is some(missing) and request.offset + done >= missing {
        history(storage, request.offset + done).is_empty()
      } else {
        history(storage, request.offset + done) == [request.bytes[done]]
      }
    }

    offset = request.offset + index
    match storage.written_at(offset) {
      [] => if first_missing is none { first_missing = offset }
      _ if first_missing is some(missing) => return :gap(missing)
      [stored] => if stored != byte { return :wrong_byte(offset) }
      else => return :duplicate(offset)
    }
  }

  if may_stop_short { none } else { :gap(try first_missing) }
}

// The final storage can't show this, since the missing bytes may have arrived after the report.
fn early_report(requests: [Request], events: [Event]) -> Breach? {
  claim (result is none) == rules.completes_nothing_early(requests, events)

  for index, event in events {
    :reported(report) = event else continue
    if report.ending is not :completed { continue }
    number = report.tag.request
    request = requests.get(number) else continue
    if bytes_served(events[..index], number) < request.bytes.size {
      return :completed_early(number)
    }
  }

  none
}

fn count_breach(events: [Event]) -> Breach? {
  claim (result is none) == rules.keeps_counts(events)

  for index, event in events {
    :reaped(completion) = event else continue
    is_covered = events[..index].any(each => {
      each is :posted(_, :write(write))
        and write.tag == completion.tag
        and completion.count <= write.bytes.size
    })

    if completion.count > 0 and not is_covered { return :overcount(completion) }
  }

  none
}

// A lost submission comes first, then a wrong number of reports, and then a run that was cut off.
fn accounting_breach(requests: [Request], events: [Event]) -> Breach? {
  claim (result is none) == rules.accounts_for_all(requests, events)

  lost_submission(events) else report_breach(requests, events) else unfinished_run(events)
}

fn lost_submission(events: [Event]) -> Breach? {
  claim (result is none) == rules.loses_nothing(events)

  for index, event in events {
    :posted(_, :write(write)) = event else continue
    if not events[index + 1..].any(later => ends(later, write.tag)) { return :lost(write.tag) }
  }

  none
}

// A report on a later attempt counts, since a resubmission can be abandoned before it's posted.
fn ends(event: Event, tag: Tag) -> Bool {
  match event {
    :posted(_, :write(write)) =>
      write.tag.request == tag.request and write.tag.attempt > tag.attempt
    :reported(report) => report.tag.request == tag.request and report.tag.attempt >= tag.attempt
    else => false
  }
}

// Names the earliest report too many, or else the first request that has none.
fn report_breach(requests: [Request], events: [Event]) -> Breach? {
  claim (result is none) == rules.reports_each_once(requests, events)

  var is_reported = List.filled(requests.size, false)
  for index, event in events {
    invariant every number: Int {
      rules.report_count(events[..index], number)
        == if 0 <= number < requests.size and is_reported[number] { 1 } else { 0 }
    }

    :reported(report) = event else continue
    number = report.tag.request
    prove rules.report_count(events, number) > rules.report_count(events[..index], number)
    if number >= requests.size { return :never_requested(number) }
    if is_reported[number] { return :reported_again(number) }
    is_reported[number] = true
  }

  :never_reported(try is_reported.find(false))
}

fn unfinished_run(events: [Event]) -> Breach? {
  if events.any(event => event is :cut_off(_)) { :never_finished } else { none }
}
