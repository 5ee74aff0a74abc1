// Judges a run by what crossed the ring and what reached storage. It never looks inside the client.
import ./flight { Ending }
import ./format { Completion, Request, Tag }
import ./rules { holds_exactly, holds_nothing_else }
import ./steps { Event }
import ./storage { Storage, history }

pub table Rule    | words: Str {
  exact_offsets   | "Resubmissions start at the exact offset"
  exact_bytes     | "No byte is duplicated or skipped"
  honest_counts   | "No completion reports too many bytes"
  full_accounting | "Every submission is accounted for"
}

// What's wrong with one byte of storage.
pub type Flaw = duplicate | gap | wrong | stray

pub data BadByte { flaw: Flaw, offset: Int }

pub fn BadByte.new(flaw: Flaw, offset: Int) -> BadByte { BadByte { flaw, offset } }

pub type Breach =
  | wrong_offset(Tag, offset: Int, expected: Int)
  | unknown_request(Tag)
  | bad_byte(BadByte)
  | completed_early(request: Size)
  | overcount(Completion)
  | lost(Tag)
  | reported_again(request: Size)
  | never_requested(request: Size)
  | never_reported(request: Size)
  | never_finished

pub type Outcome = passed | abandoned | failed

// Each rule keeps one breach, since its others usually follow from that one. It's the earliest,
// except where `bad_byte_to_name` and `accounting_breach` rank them.
pub data Verdict {
  exact_offsets: Breach?,
  exact_bytes: Breach?,
  honest_counts: Breach?,
  full_accounting: Breach?,
  abandoned_count: Size,
}

pub fn Verdict.breach_of(self, rule: Rule) -> Breach? {
  match rule {
    :exact_offsets => @exact_offsets
    :exact_bytes => @exact_bytes
    :honest_counts => @honest_counts
    :full_accounting => @full_accounting
  }
}

pub fn Verdict.outcome(self) -> Outcome {
  if Rule.all.any(rule => @breach_of(rule) is not none) { return :failed }
  if @abandoned_count > 0 { :abandoned } else { :passed }
}

// A rule is shown as broken just when it was. The run fails just when one was, and otherwise it
// passes unless a request was abandoned.
pub spec fn Verdict.is_right_for(
  self,
  requests: [Request],
  events: [Event],
  storage: Storage,
) -> Bool {
  abandoned = range_list(0, requests.size).count(number => rules.was_abandoned(events, number))
  is_kept = rules.keeps_all(requests, events, storage)
  (@breach_of(:exact_offsets) is none) == rules.keeps_offsets(requests, events)
    and (@breach_of(:exact_bytes) is none) == rules.keeps_bytes(requests, events, storage)
    and (@breach_of(:honest_counts) is none) == rules.keeps_counts(events)
    and (@breach_of(:full_accounting) is none) == rules.accounts_for_all(requests, events)
    and @abandoned_count == abandoned
    and (@outcome() is :failed) == not is_kept
    and (@outcome() is :passed) == (is_kept and abandoned == 0)
}

pub fn judge(requests: [Request], events: [Event], storage: Storage) -> Verdict {
  claim result.is_right_for(requests, events, storage)

  // A pass means that storage holds every requested byte, written once, and nothing else.
  claim if result.outcome() is :passed {
    every request in requests { holds_exactly(storage, request) }
  }

  claim if result.outcome() is :passed { holds_nothing_else(storage, requests) }

  // ABANDONED means that the client said it gave up, and has still done storage no harm.
  claim if result.outcome() is :abandoned {
    (any number in 0..requests.size { rules.was_abandoned(events, number) })
      and every request in requests { rules.has_no_duplicate_or_gap(storage, request) }
  }

  // No request has a bad byte below the one that's named.
  claim if result.exact_bytes is some(:bad_byte(bad)) {
    every number, request in requests {
      rules.is_right_below(storage, request, rules.was_abandoned(events, number), bad.offset)
    }
  }

  claim if rules.was_cut_off(events) { result.outcome() is :failed }

  // Only a FAIL can have the client's user free a buffer twice, or never, or one it doesn't have.
  claim if result.outcome() is not :failed { rules.reports_each_once(requests, events) }

  Verdict {
    exact_offsets: offset_breach(requests, events),
    exact_bytes: byte_breach(requests, events, storage),
    honest_counts: count_breach(events),
    full_accounting: accounting_breach(requests, events),
    abandoned_count: count_abandoned(requests, events),
  }
}

// Returns how the client said that a request ended. If it ever said "completed", it's held to that.
pub fn ending_of(request: Size, events: [Event]) -> Ending? {
  claim (result is not none) == rules.was_reported(events, request)
  claim (result is some(:completed)) == rules.was_completed(events, request)

  var ending: Ending? = none
  for event in events {
    if event is :reported(report) and report.tag.request == request {
      if report.ending is :completed { return :completed }
      ending = report.ending
    }
  }

  ending
}

fn is_abandoned(request: Size, events: [Event]) -> Bool {
  ending_of(request, events) is some(:abandoned(_))
}

fn count_abandoned(requests: [Request], events: [Event]) -> Size {
  List.filled_by(requests.size, number => is_abandoned(number, events)).count(each => each)
}

fn offset_breach(requests: [Request], events: [Event]) -> Breach? {
  claim (result is none) == rules.keeps_offsets(requests, events)

  for index, event in events {
    :posted(_, :write(write)) = event else continue
    request = requests.get(write.tag.request) else return :unknown_request(write.tag)
    expected = request.offset + bytes_served(events[..index], write.tag.request)
    if write.offset != expected { return :wrong_offset(write.tag, write.offset, expected) }
  }

  none
}

// rules.stet has its own version of this on purpose, so that a slip in one can't change both.
fn bytes_served(events: [Event], request: Size) -> Int {
  events.sum(event => match event {
    :served(_, :write(write), _, completion) if write.tag.request == request => completion.count
    else => 0
  })
}

fn byte_breach(requests: [Request], events: [Event], storage: Storage) -> Breach? {
  bad = bad_byte_to_name(requests, events, storage) else return early_report(requests, events)
  :bad_byte(bad)
}

// Returns the bad byte with the lowest offset, in a request or in a gap between two. If there's
// none, it's the earliest stray byte below or above them all.
fn bad_byte_to_name(requests: [Request], events: [Event], storage: Storage) -> BadByte? {
  claim (result is none)
    == (holds_nothing_else(storage, requests) and every number, request in requests {
      if rules.was_abandoned(events, number) {
        rules.has_no_duplicate_or_gap(storage, request)
      } else {
        holds_exactly(storage, request)
      }
    })

  claim if result is some(bad) {
    every number, request in requests {
      rules.is_right_below(storage, request, rules.was_abandoned(events, number), bad.offset)
    }
  }

  in_requests = List.filled_by(requests.size, number => {
    first_bad_byte(number, requests[number], events, storage)
  })

  strays = stray_bytes(requests, storage)
  in_gaps = strays.filter(stray => is_between_requests(stray.offset, requests))
  candidates = in_requests.filter_map(bad => bad) + in_gaps
  candidates.min_by(bad => bad.offset) else strays.first()
}

// They're in the order that they were first written.
fn stray_bytes(requests: [Request], storage: Storage) -> List<BadByte> {
  claim result.is_empty() == holds_nothing_else(storage, requests)

  offsets = storage.writes.keys().filter(offset => {
    not requests.any(request => 0 <= offset - request.offset < request.bytes.size)
  })

  offsets.map(offset => BadByte(:stray, offset))
}

fn is_between_requests(offset: Int, requests: [Request]) -> Bool {
  requests.any(below => below.offset < offset) and requests.any(above => offset < above.offset)
}

fn first_bad_byte(number: Size, request: Request, events: [Event], storage: Storage) -> BadByte? {
  spec may_stop_short = rules.was_abandoned(events, number)
  claim if not may_stop_short { (result is none) == holds_exactly(storage, request) }
  claim if may_stop_short {
    (result is none) == rules.has_no_duplicate_or_gap(storage, request)
  }

  claim if result is some(bad) {
    rules.is_right_below(storage, request, may_stop_short, bad.offset)
  }

  var first_missing: Int? = none
  for index, byte in request.bytes {
    invariant if first_missing is some(missing) { 0 <= missing - request.offset < index }
    invariant every done in 0..index {
      if first_missing is some(missing) and request.offset + done >= missing {
        history(storage, request.offset + done).is_empty()
      } else {
        history(storage, request.offset + done) == [request.bytes[done]]
      }
    }

    offset = request.offset + index
    match storage.written_at(offset) {
      [] => if first_missing is none { first_missing = offset }
      _ if first_missing is some(missing) => return BadByte(:gap, missing)
      [stored] => if stored != byte { return BadByte(:wrong, offset) }
      else => return BadByte(:duplicate, offset)
    }
  }

  // Only an abandoned request may stop short.
  stopped_at = try first_missing
  if is_abandoned(number, events) { none } else { BadByte(:gap, stopped_at) }
}

// The final storage can't show this, since the missing bytes may have arrived after the report.
fn early_report(requests: [Request], events: [Event]) -> Breach? {
  claim (result is none) == rules.completes_nothing_early(requests, events)

  for index, event in events {
    :reported(report) = event else continue
    if report.ending is not :completed { continue }
    number = report.tag.request
    request = requests.get(number) else continue
    if bytes_served(events[..index], number) < request.bytes.size {
      return :completed_early(number)
    }
  }

  none
}

fn count_breach(events: [Event]) -> Breach? {
  claim (result is none) == rules.keeps_counts(events)

  for index, event in events {
    :reaped(completion) = event else continue
    is_covered = events[..index].any(each => {
      each is :posted(_, :write(write))
        and write.tag == completion.tag
        and completion.count <= write.bytes.size
    })

    if completion.count > 0 and not is_covered { return :overcount(completion) }
  }

  none
}

// A lost submission comes first, then a wrong number of reports, and then a run that was cut off.
fn accounting_breach(requests: [Request], events: [Event]) -> Breach? {
  claim (result is none) == rules.accounts_for_all(requests, events)

  lost_submission(events) else report_breach(requests, events) else unfinished_run(events)
}

fn lost_submission(events: [Event]) -> Breach? {
  claim (result is none) == rules.loses_nothing(events)

  for index, event in events {
    :posted(_, :write(write)) = event else continue
    if not events[index + 1..].any(later => ends(later, write.tag)) { return :lost(write.tag) }
  }

  none
}

// A report on a later attempt counts, since a resubmission can be abandoned before it's posted.
fn ends(event: Event, tag: Tag) -> Bool {
  match event {
    :posted(_, :write(write)) =>
      write.tag.request == tag.request and write.tag.attempt > tag.attempt
    :reported(report) => report.tag.request == tag.request and report.tag.attempt >= tag.attempt
    else => false
  }
}

// Names the earliest report too many, or else the first request that has none.
fn report_breach(requests: [Request], events: [Event]) -> Breach? {
  claim (result is none) == rules.reports_each_once(requests, events)

  var is_reported = List.filled(requests.size, false)
  for index, event in events {
    invariant every number: Int {
      rules.report_count(events[..index], number)
        == if 0 <= number < requests.size and is_reported[number] { 1 } else { 0 }
    }

    :reported(report) = event else continue
    number = report.tag.request
    prove rules.report_count(events, number) > rules.report_count(events[..index], number)
    if number >= requests.size { return :never_requested(number) }
    if is_reported[number] { return :reported_again(number) }
    is_reported[number] = true
  }

  :never_reported(try is_reported.find(false))
}

fn unfinished_run(events: [Event]) -> Breach? {
  if events.any(event => event is :cut_off(_)) { :never_finished } else { none }
}
