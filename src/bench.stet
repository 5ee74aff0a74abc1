// Runs the client against the ring under a fault script, and records each step.
import ./bugs { Bug }
import ./client { Client }
import ./flight { Report }
import ./format { Completion, Entry, Request }
import ./ring { Fault, Ring }

// Entries are numbered from 0, in the order that they were posted.
pub type Event =
  | posted(number: Size, Entry)
  | served(number: Size, Entry, Fault, Completion)
  | reaped(Completion)
  | ignored(Completion)
  | reported(Report)

// An event, and the ring as it left it.
pub data Step { tick: Int, event: Event, ring: Ring }

type Bench {
  bug: Bug?,
  ring: Ring = Ring.new(),
  now: Int = 0,
  reaped_count: Size = 0,
  steps: List<Step> = [],
}

// The script's nth fault goes to the nth entry, and the entries after those get none. The run goes
// on until the ring is idle too, since a write may still be served after it has been abandoned.
pub fn run(requests: [Request], script: [Fault], bug: Bug? = none) -> List<Step> {
  var bench = Bench { bug }, client = Client.new(requests)
  while not (client.is_done() and bench.ring.is_idle()) {
    bench.post_all(edit client)
    bench.serve_one(script)
    bench.reap_all(edit client)
    bench.now += 1
  }

  for report in client.close() { bench.report(report) }
  bench.steps
}

fn Bench.record(edit self, take event: Event) {
  @steps.push(Step { tick: @now, event, ring: @ring })
}

fn Bench.report(edit self, report: Report) {
  if @bug is some(bug) and bug.hides(report) { return }
  @record(:reported(report))
}

fn Bench.post_all(edit self, edit client: Client) {
  while client.poll(@now, @ring.has_room()) is some(action) {
    match action {
      :post(entry) if @bug is some(bug) and bug.invented_answer(entry) is some(answer) =>
        @tell(edit client, answer)
      :post(entry) => {
        number = @ring.posted.size
        @ring.post(entry)
        @record(:posted(number, entry))
      }
      :report(report) => @report(report)
    }
  }
}

fn Bench.serve_one(edit self, script: [Fault]) {
  if not @ring.can_serve(@now) { return }
  number = @ring.head
  fault = script.get(number) else Fault {}
  completion = @ring.serve(@now, fault)
  @record(:served(number, @ring.posted[number], fault, completion))
}

fn Bench.reap_all(edit self, edit client: Client) {
  while @ring.reap(@now) is some(completion) {
    @record(:reaped(completion))
    believed = match @bug {
      some(bug) => bug.misread(completion, @ring.posted, @reaped_count)
      none => completion
    }

    @reaped_count += 1
    @tell(edit client, believed)
  }
}

fn Bench.tell(edit self, edit client: Client, completion: Completion) {
  match client.receive(completion) {
    :ignored => @record(:ignored(completion))
    :resubmits(_) => {}  // This shows when it's posted.
    :report(report) => @report(report)
  }
}
