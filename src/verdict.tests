// The runs here are written by hand, so they can go wrong in ways that the ring and client don't.
import ./flight { Report }
import ./format { Write }
import ./helpers { bad_byte }
import ./narration
import ./ring { no_fault }
import ./steps { Cutoff }

type Run { events: List<Event> = [], storage: Storage = Storage.new() }

fn tag(attempt: Size) -> Tag { Tag { request: 0, attempt } }

// Posts and serves a write, of which `count` bytes are stored.
fn Run.write(take self, attempt: Size, offset: Size, text: Str, count: Size) -> Run {
  write = Write { tag: tag(attempt), offset, bytes: text.bytes }
  @then(:posted(attempt, :write(write))).serve(write, count)
}

fn Run.serve(take self, write: Write, count: Size) -> Run {
  completion = Completion { tag: write.tag, count }
  @storage.store(write.offset, write.bytes[..count])
  @then(:served(write.tag.attempt, :write(write), no_fault, completion)).then(:reaped(completion))
}

fn Run.then(take self, take event: Event) -> Run {
  @events.push(event)
  self
}

fn Run.end(take self, attempt: Size, ending: Ending = :completed) -> Run {
  @then(:reported(Report { tag: tag(attempt), ending }))
}

fn Run.verdict(self) -> Verdict {
  judge([Request { offset: 10, bytes: "abcd".bytes }], @events, @storage)
}

fn Verdict.breaches(self) -> List<Breach> { Rule.all.filter_map(rule => @breach_of(rule)) }

fn Run.breaches(self) -> List<Breach> { @verdict().breaches() }

fn half_done() -> Run { Run {}.write(0, 10, "abcd", 2) }

test "an exact resubmission passes, and a query's answer isn't counted as more bytes" {
  answer = Completion { tag: tag(0), count: 2 }
  queried = half_done().then(:served(1, :query(tag(0)), no_fault, answer)).then(:reaped(answer))
  expect queried.write(1, 12, "cd", 2).end(1).verdict().outcome() == :passed
}

test "a resubmission that's early or late fails" {
  early = half_done().write(1, 11, "bcd", 3).end(1)
  expect early.breaches() == [:wrong_offset(tag(1), 11, 12), bad_byte(:duplicate, 11)]
  expect early.verdict().outcome() == :failed
  late = half_done().write(1, 13, "d", 1).end(1)
  expect late.breaches() == [:wrong_offset(tag(1), 13, 12), bad_byte(:gap, 12)]
}

test "bytes that are missing, wrong or outside every request fail" {
  expect half_done().end(0).breaches() == [bad_byte(:gap, 12)]
  expect half_done().write(1, 12, "ab", 2).end(1).breaches() == [bad_byte(:wrong, 12)]
  expect half_done().write(1, 12, "cde", 3).end(1).breaches() == [bad_byte(:stray, 14)]
}

// Returns the byte that's named, if "ab" was asked for at 30, 10 and 20, and these were stored.
fn bad_byte_after(writes: [(Size, Str)]) -> Breach? {
  var storage = Storage.new()
  for (offset, text) in writes { storage.store(offset, text) }
  judge([30, 10, 20].map(offset => Request { offset, bytes: "ab".bytes }), [], storage).exact_bytes
}

test "the lowest bad byte is named, whatever the order of the requests" {
  expect bad_byte_after([(30, "ab"), (10, "ab"), (20, "ab")]) is none
  expect bad_byte_after([]) == bad_byte(:gap, 10)
  expect bad_byte_after([(30, "a"), (10, "ab"), (20, "ax")]) == bad_byte(:wrong, 21)
  expect bad_byte_after([(30, "xb"), (10, "ab"), (11, "b"), (20, "a")]) == bad_byte(:duplicate, 11)
}

test "a stray byte in a gap is named if it's the lowest" {
  expect bad_byte_after([(20, "abc"), (10, "abc")]) == bad_byte(:stray, 12)
  expect bad_byte_after([(20, "abc"), (10, "a")]) == bad_byte(:gap, 11)
  expect bad_byte_after([(30, "abc"), (20, "abc"), (10, "ab")]) == bad_byte(:stray, 22)
}

test "a stray byte beyond all the requests is named only if no other is bad" {
  expect bad_byte_after([(0, "ab"), (10, "ab"), (20, "ab")]) == bad_byte(:gap, 30)
  expect bad_byte_after([(30, "abc"), (0, "ab"), (10, "ab"), (20, "ab")]) == bad_byte(:stray, 32)
}

test "an abandoned request may stop short, but may not have a hole or a duplicate" {
  given_up = Ending.abandoned(:no_answer)
  expect half_done().end(each(0, 1), given_up).verdict().outcome() == :abandoned
  expect half_done().write(1, 13, "d", 1).end(1, given_up).breaches().has(bad_byte(:gap, 12))
  expect half_done().write(1, 11, "b", 1).end(1, given_up).breaches().has(bad_byte(:duplicate, 11))
  expect half_done().end(0).end(0, given_up).breaches() == [bad_byte(:gap, 12), :reported_again(0)]
  expect half_done().end(0, given_up).end(0).breaches() == [bad_byte(:gap, 12), :reported_again(0)]
}

test "a request that's called completed too soon fails, though the rest is stored later" {
  // The second write is waiting in a stalled ring when the client takes silence for success.
  rest = Write { tag: tag(1), offset: 12, bytes: "cd".bytes }
  run = half_done().then(:posted(1, :write(rest))).end(1).serve(rest, 2)
  expect run.verdict().outcome() == :failed and run.breaches() == [:completed_early(0)]
}

test "a completion may not report more than its own submission held" {
  completion = Completion { tag: tag(each(1, 2)), count: 3 }
  run = half_done().write(1, 12, "cd", 2).then(:reaped(completion)).end(1)
  expect run.breaches() == [:overcount(completion)]
}

test "a submission that's never reported is lost, even if its bytes arrived" {
  whole = half_done().write(1, 12, "cd", 2)
  expect whole.breaches() == [:lost(tag(1))]
  expect whole.end(0).breaches() == [:lost(tag(1))]
}

test "a request that's never submitted fails, and so does a write that nobody asked for" {
  expect Run {}.breaches() == [bad_byte(:gap, 10), :never_reported(0)]
  run = half_done().end(0)
  expect judge([], run.events, run.storage).breaches()
    == [:unknown_request(tag(0)), bad_byte(:stray, 10), :never_requested(0)]
}

test "any one rule fails a run, even with every byte in place" {
  whole = half_done().write(1, 12, "cd", 2)
  (rule, run) = each(
    (Rule.exact_offsets, half_done().write(1, 10, "abcd", 0).write(2, 12, "cd", 2).end(2)),
    (Rule.honest_counts, whole.then(:reaped(Completion { tag: tag(1), count: 3 })).end(1)),
    (Rule.full_accounting, whole),
  )

  expect Rule.all.filter(each => run.verdict().breach_of(each) is not none) == [rule]
  expect run.verdict().outcome() == :failed
}

test "a breach fails a run in which a request was also abandoned" {
  run = half_done().write(1, 10, "abcd", 0).end(1, :abandoned(:no_answer))
  expect run.breaches() == [:wrong_offset(tag(1), 10, 12)] and run.verdict().outcome() == :failed
}

test "a run that was cut off fails, and names that only if the fourth rule has no other breach" {
  whole = half_done().write(1, 12, "cd", 2)
  cut_off = Event.cut_off(each(Cutoff.all))
  expect whole.then(cut_off).breaches() == [:lost(tag(1))]
  reported = whole.end(1, each(Ending.completed, :abandoned(:no_answer))).then(cut_off)
  expect reported.breaches() == [:never_finished] and reported.verdict().outcome() == :failed
}

test "an empty request needs a report too, and nothing else may have one" {
  requests = [Request { offset: 10, bytes: "abc".bytes }, Request { offset: 13, bytes: [] }]
  report_on_c = Report { tag: Tag { request: 2, attempt: 0 }, ending: :completed }
  only_a = Run {}.write(0, 10, "abc", 3).end(0)
  (run, words) = each(
    (only_a, "B was never reported"),
    (only_a.then(:reported(report_on_c)), "C was reported but never requested"),
  )

  judged = judge(requests, run.events, run.storage)
  expect judged.outcome() == :failed
  expect judged.breaches().map(breach => narration.describe_breach(breach)) == [words]
}

test "a second report fails, whatever the two say" {
  endings = [Ending.completed, :abandoned(:no_answer)]
  run = Run {}.write(0, 10, "abcd", 4).end(0, endings[each(0, 1)]).end(0, endings[each(0, 1)])
  expect run.breaches() == [:reported_again(0)] and run.verdict().outcome() == :failed
}

// Returns the fourth rule's breach if three empty requests get these reports next.
fn Run.after_reports(take self, numbers: [Size]) -> Breach? {
  for request in numbers {
    @events.push(:reported(Report { tag: Tag { request, attempt: 0 }, ending: :completed }))
  }

  judge(List.filled(3, Request { offset: 10, bytes: [] }), @events, @storage).full_accounting
}

test "the fourth rule names a lost submission, then a report too many, then a missing one" {
  expect Run {}.write(0, 10, "", 0).after_reports([1, 1, 6]) == :lost(tag(0))
  expect Run {}.after_reports([1, 2, 2, 6, 1]) == :reported_again(2)
  expect Run {}.after_reports([1, 6, 6, 1]) == :never_requested(6)
  expect Run {}.after_reports([0]) == :never_reported(1)
  expect Run { events: [:cut_off(:out_of_turns)] }.after_reports([2, 0]) == :never_reported(1)
  expect Run {}.after_reports([2, 0, 1]) is none
}
