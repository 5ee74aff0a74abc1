import ./format { Tag }
import ./helpers { DrawnFault, script_of, story, verdict_of }
import ./layout { Layout }
import ./verdict

const one_request = [Request { offset: 100, bytes: "abcdefgh".bytes }]

fn requests_for(payloads: [Text]) -> List<Request> {
  Layout.end_to_end(payloads.first_items(7)).requests
}

fn outcome(requests: [Request], script: [Fault], bug: Bug? = none) -> verdict.Outcome {
  verdict_of(requests, run(requests, script, bug)).outcome()
}

test "a short write whose completion is dropped is queried, and then resubmitted" {
  expect story(run(one_request, [Fault { cut: 3, delivery: :dropped }])) == """
    0 client submits A1: 8 bytes at 100
    0 ring stores 3 of A1's 8 bytes [cut to 3 bytes, drop]
    8 client times out and queries A1
    8 ring answers that A1 stored 3 bytes
    8 completion for A1: 3 bytes
    9 client resubmits A2: 5 bytes at 103
    9 ring stores 5 of A2's 5 bytes
    9 completion for A2: 5 bytes
    9 client reports A completed
    """
}

test "a completion that comes after its query's answer is ignored" {
  expect story(run(one_request, [Fault { delivery: :delayed(20) }])).ends_with("""
    8 client reports A completed
    20 completion for A1: 8 bytes
    20 client ignores it, since A1 isn't in flight
    """)
}

test "a completion that's due as its timeout ends comes after the query" {
  requests = requests_for(["abcdef"])
  just_in_time = [Fault { cut: 2, delivery: :delayed(7) }]
  expect story(run(requests, just_in_time)) == """
    0 client submits A1: 6 bytes at 1000
    0 ring stores 2 of A1's 6 bytes [cut to 2 bytes, delay 7]
    7 completion for A1: 2 bytes
    8 client resubmits A2: 4 bytes at 1002
    8 ring stores 4 of A2's 4 bytes
    8 completion for A2: 4 bytes
    8 client reports A completed
    """

  just_late = [Fault { cut: 2, delivery: :delayed(8) }]
  expect story(run(requests, just_late)) == """
    0 client submits A1: 6 bytes at 1000
    0 ring stores 2 of A1's 6 bytes [cut to 2 bytes, delay 8]
    8 client times out and queries A1
    8 ring answers that A1 stored 2 bytes
    8 completion for A1: 2 bytes
    8 completion for A1: 2 bytes
    8 client ignores it, since A1 isn't in flight
    9 client resubmits A2: 4 bytes at 1002
    9 ring stores 4 of A2's 4 bytes
    9 completion for A2: 4 bytes
    9 client reports A completed
    """

  expect outcome(requests, just_in_time) == :passed and outcome(requests, just_late) == :passed
}

test "the client doesn't give up while a full ring holds back its last query" {
  requests = requests_for(["abc", "def"])
  script = [Fault { delivery: :dropped, stall: 255 }]
  lines = story(run(requests, script)).lines().map(line => copy line)
  expect lines.filter(line => line.contains("queries") or line.contains("reports")) == [
    "8 client times out and queries A1",
    "8 client times out and queries B1",
    "16 client times out and queries A1",
    "256 client reports B completed",
    "257 client times out and queries A1",
    "257 client reports A completed",
  ]

  expect lines.size == 22 and outcome(requests, script) == :passed
}

test "a write that's abandoned during a stall is still served" {
  expect story(run(one_request, [Fault { cut: 3, stall: 40 }])).contains("""
    33 client abandons A2: no answer came
    41 ring stores 5 of A2's 5 bytes
    """)
}

test "the client waits for a free slot" {
  requests = List.filled_by(6, number => Request { offset: number, bytes: "x".bytes })
  posts = run(requests, []).filter(step => step.event is :posted(_, _))
  expect posts.map(step => step.tick) == [0, 0, 0, 0, 1, 2]
}

test "the longest stalls and delays don't get the correct client cut off" {
  requests = requests_for(["hello-storage"])
  var script = List.filled(4, Fault { delivery: :delayed(255), stall: 255 })
  script[0].cut = 5
  steps = run(requests, script)
  expect steps.any(step => step.tick == 32 and step.event is :reported(_))
  last = steps[steps.size - 1]
  expect last.tick == 1023 and last.event is :ignored(_)
  expect outcome(requests, script) == :abandoned
}

test "a long script doesn't get it cut off, though each byte takes as long as it can" {
  dropped = Fault { delivery: :dropped }
  slowly =
    [0, 0, 1].flat_map(count => [Fault { ..dropped, cut: count }, dropped, dropped, no_fault])
  script = List.filled(13, slowly).join([])
  expect outcome(requests_for(["hello-storage"]), script) == :passed
}

test "a silent client gets 100 turns for each request, from the script's latest fault" {
  count = each(1, 3)
  requests = requests_for(List.filled(count, "abc"))
  steps = run(requests, List.filled(count, Fault { delivery: :dropped }), :waits_forever)
  last = steps[steps.size - 1]
  expect last.event is :cut_off(:out_of_turns) and last.tick == count + 100 * count
}

test "a client that waits forever is cut off only if what it waits for will never come" (
  payloads: List<Text>,
  faults: List<DrawnFault>,
) {
  requests = requests_for(payloads)
  steps = run(requests, script_of(faults), :waits_forever)
  is_finished = steps.count(step => step.event is :reported(_)) == requests.size
  expect steps.find_where(step => step.event is :cut_off(_))
    == if is_finished { none } else { some(steps.size - 1) }
  expect ring_after(steps).is_idle()
}

expect run([], [Fault { stall: 9 }]).is_empty()

test "no script makes the client fail" (payloads: List<Text>, faults: List<DrawnFault>) {
  expect outcome(requests_for(payloads), script_of(faults)) != :failed
}

test "a run with a planted bug still ends" (
  payloads: List<Text>,
  faults: List<DrawnFault>,
  bug: Bug,
) {
  steps = run(requests_for(payloads), script_of(faults), bug)
  expect steps.last() is none or steps.last() is some(last) and last.ring.is_idle()
}

// This goes by what the user would suffer, and uses neither `Storage` nor src/rules.stet.
test "no planted bug does harm and passes" (
  payloads: List<Text>,
  faults: List<DrawnFault>,
  bug: Bug,
) {
  requests = requests_for(payloads)
  steps = run(requests, script_of(faults), bug)
  var stored = List<(Int, u8)>(), completed = List<Int>(), abandoned = List<Int>()
  for step in steps {
    match step.event {
      :served(_, :write(write), _, completion) => for index in 0..completion.count {
        stored.push((write.offset + index, write.bytes[index]))
      }
      :reported(report) if report.ending is :completed => completed.push(report.tag.request)
      :reported(report) => abandoned.push(report.tag.request)
      else => {}
    }
  }

  var owed = List<(Int, u8)>()
  for number, request in requests {
    size = request.bytes.size
    begun = stored.count(((offset, _)) => 0 <= offset - request.offset < size)
    for index in 0..if abandoned.has(number) { min(begun, size) } else { size } {
      owed.push((request.offset + index, request.bytes[index]))
    }
  }

  is_harmless = stored.sorted() == owed
    and (completed + abandoned).sorted() == List.filled_by(requests.size, number => Int(number))
  judged = verdict_of(requests, steps)
  match judged.outcome() {
    :passed => expect is_harmless and abandoned.is_empty()
    :abandoned => expect is_harmless and not abandoned.is_empty()
    // A write at the wrong offset fails too, even if it happened to store nothing.
    :failed => expect not is_harmless or judged.exact_offsets is not none
  }
}

// Leaves out each request that would overlap an earlier one.
fn scattered(drawn: [(u8, Text)]) -> List<Request> {
  var layout = Layout.new()
  for (offset, payload) in drawn.first_items(9) {
    layout.add(Request { offset, bytes: payload.bytes.first_items(14) }) catch _ {}
  }

  layout.requests
}

test "every client first submits each request at its own offset, in order" (
  drawn: List<(u8, Text)>,
  faults: List<DrawnFault>,
  bug: Bug?,
) {
  requests = scattered(drawn)
  var firsts = List<Request>()
  for step in run(requests, script_of(faults), bug) {
    if step.event is :posted(_, :write(write)) and write.tag.attempt == 0 {
      expect write.tag.request == firsts.size
      firsts.push(Request { offset: write.offset, bytes: write.bytes })
    }
  }

  expect firsts == requests
}

test "scattered requests have the outcome that they'd have end to end" (
  drawn: List<(u8, Text)>,
  faults: List<DrawnFault>,
  bug: Bug?,
) {
  requests = scattered(drawn)
  packed = Layout.end_to_end(requests.map(request => "x".repeat(request.bytes.size))).requests
  expect outcome(requests, script_of(faults), bug) == outcome(packed, script_of(faults), bug)
}

// This goes by the storage that the user is shown at that step, and not by counting completions.
test "saying completed keeps rule 2 at any step where the request is whole, and at no other" (
  payloads: List<Text>,
  faults: List<DrawnFault>,
  choice: u8,
) {
  requests = requests_for(payloads)
  if requests.is_empty() { return }
  number = choice % requests.size
  request = requests[number]
  steps = run(requests, script_of(faults))
  events = steps.map(step => step.event)
  said = Event.reported(Report { tag: Tag { request: number, attempt: 0 }, ending: :completed })
  for position in 0..=steps.size {
    storage = ring_after(steps[..position]).storage
    is_whole = List
      .filled_by(request.bytes.size, index => request.offset + index)
      .all(offset => not storage.written_at(offset).is_empty())
    var retold = copy events
    retold.insert(position, said)
    judged = verdict.judge(requests, retold, ring_after(steps).storage)
    expect (judged.exact_bytes is none) == is_whole
      and judged.exact_offsets is none
      and judged.honest_counts is none

    // The client's own report is there too.
    expect judged.full_accounting == :reported_again(number)
  }
}

test "each entry gets its own fault, and each completion that arrives is in the steps" (
  payloads: List<Text>,
  faults: List<DrawnFault>,
  bug: Bug?,
) {
  script = script_of(faults)
  steps = run(requests_for(payloads), script, bug)
  last = ring_after(steps)
  var served_count = 0, sent = List<Completion>(), reaped = List<Completion>()
  for step in steps {
    if step.event is :reaped(completion) { reaped.push(completion) }
    :served(number, entry, fault, completion) = step.event else continue
    expect number == served_count and entry == last.posted[number]
    expect fault == (script.get(number) else no_fault)
    served_count += 1
    if fault.delivery is not :dropped { sent.push(completion) }
  }

  expect served_count == last.posted.size
  expect in_order(reaped + last.undelivered()) == in_order(sent)
}

fn in_order(completions: [Completion]) -> List<Completion> {
  completions.sorted_by(each => (each.tag.request, each.tag.attempt, each.count))
}

test "two faults that the ring recovers from never make the client give up" {
  mishaps = [
    no_fault,
    Fault { cut: 0 },
    Fault { cut: 1, delivery: :dropped },
    Fault { cut: 2, delivery: :delayed(8) },
    Fault { cut: 1, delivery: :reordered },
    Fault { cut: 3, stall: 9 },
  ]
  var script = List.filled(6, no_fault)
  script[each(0..3)] = mishaps[each(0..6)]
  script[each(3..6)] = mishaps[each(0..6)]
  requests = List.filled_by(2, number => Request { offset: number * 4, bytes: "abcd".bytes })
  expect outcome(requests, script) == :passed
}

// A client that abandoned everything would keep all four rules, so this asks for more.
type SomeBytes = Size where 1 <= it <= 4

test "short writes alone never make the client give up" (
  payloads: List<Text>,
  cuts: List<SomeBytes?>,
) {
  script = cuts.map(cut => Fault { cut: cut.map(count => Size(count)) })
  expect outcome(requests_for(payloads), script) == :passed
}

test "many requests pass, though each write stores one byte" {
  requests = List.filled_by(12, number => Request { offset: number * 3, bytes: "abc".bytes })
  expect outcome(requests, List.filled(36, Fault { cut: 1 })) == :passed
}
