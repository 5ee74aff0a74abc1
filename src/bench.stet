// Runs the client against the ring under a fault script, and records each step.
import ./client { Client }
import ./flight { Report }
import ./format { Completion, Entry, Request }
import ./ring { Fault, Ring }

// Entries are numbered from 0, in the order that they were posted.
pub type Event =
  | posted(number: Size, Entry)
  | served(number: Size, Entry, Fault, Completion)
  | reaped(Completion)
  | ignored(Completion)
  | reported(Report)

// An event, and the ring as it left it.
pub data Step { tick: Int, event: Event, ring: Ring }

type Bench { ring: Ring = Ring.new(), now: Int = 0, steps: List<Step> = [] }

// The script's nth fault goes to the nth entry, and the entries after those get none. The run goes
// on until the ring is idle too, since a write may still be served after it has been abandoned.
pub fn run(requests: [Request], script: [Fault]) -> List<Step> {
  var bench = Bench {}, client = Client.new(requests)
  while not (client.is_done() and bench.ring.is_idle()) {
    bench.post_all(edit client)
    bench.serve_one(script)
    bench.reap_all(edit client)
    bench.now += 1
  }

  for report in client.close() { bench.record(:reported(report)) }
  bench.steps
}

fn Bench.record(edit self, take event: Event) {
  @steps.push(Step { tick: @now, event, ring: @ring })
}

fn Bench.post_all(edit self, edit client: Client) {
  while client.poll(@now, @ring.has_room()) is some(action) {
    match action {
      :post(entry) => {
        number = @ring.posted.size
        @ring.post(entry)
        @record(:posted(number, entry))
      }
      :report(report) => @record(:reported(report))
    }
  }
}

fn Bench.serve_one(edit self, script: [Fault]) {
  if not @ring.can_serve(@now) { return }
  number = @ring.head
  fault = script.get(number) else Fault {}
  completion = @ring.serve(@now, fault)
  @record(:served(number, @ring.posted[number], fault, completion))
}

fn Bench.reap_all(edit self, edit client: Client) {
  while @ring.reap(@now) is some(completion) {
    @record(:reaped(completion))
    match client.receive(completion) {
      :ignored => @record(:ignored(completion))
      :resubmits(_) => {}  // This shows when it's posted.
      :report(report) => @record(:reported(report))
    }
  }
}
