// The client and the ring as tasks that run at the same time, each at its own pace, instead of in
// the bench's lockstep. These tests read storage themselves, and don't rely on the verdict.
import sim
import tasks
import ./client { Client }
import ./flight { Report }
import ./format { Completion, Entry, Request }
import ./narration
import ./ring { Fault, Ring, no_fault }

// There are more of these than the ring has slots, and each ends where the next begins.
const requests = [
  Request { offset: 0, bytes: "abcde".bytes },
  Request { offset: 5, bytes: "f".bytes },
  Request { offset: 6, bytes: "ghi".bytes },
  Request { offset: 9, bytes: "jklm".bytes },
  Request { offset: 13, bytes: "no".bytes },
]

const faults = [
  no_fault,
  Fault { cut: 0 },
  Fault { cut: 1 },
  Fault { cut: 2, stall: 12 },
  Fault { cut: 1, stall: 50 },
  Fault { delivery: :dropped },
  Fault { cut: 1, delivery: :dropped },
  Fault { cut: 1, delivery: :delayed(9) },
  Fault { cut: 2, delivery: :reordered },
]

type Machine { ring: Ring = Ring.new(), now: Int = 0, is_client_done: Bool = false }

shared port World = Machine { client_turn, ring_turn, close, can_serve, is_over, written_at }

fn Machine.client_turn(edit self, edit client: Client, edit reports: List<Report>) {
  match client.poll(@now, @ring.has_room()) {
    some(:post(entry)) => @ring.post(entry)
    some(:report(report)) => reports.push(report)
    none => if @ring.reap(@now) is some(completion) {
      if client.receive(completion) is :report(report) { reports.push(report) }
    }
  }
}

fn Machine.ring_turn(edit self, fault: Fault) {
  if @can_serve() { _ = @ring.serve(@now, fault) }
  @now += 1
}

fn Machine.close(edit self) { @is_client_done = true }
fn Machine.can_serve(self) -> Bool { @ring.can_serve(@now) }
fn Machine.is_over(self) -> Bool { @is_client_done and @ring.head == @ring.posted.size }
fn Machine.written_at(self, offset: Int) -> List<u8> { @ring.storage.written_at(offset) }

with World = Machine {}

// All that was ever written to the request's range, in the order of its offsets.
fn stored(request: Request) -> List<List<u8>> {
  List.filled_by(request.bytes.size, index => World.written_at(request.offset + index))
}

fn has_no_duplicate_or_gap() -> Bool {
  requests.all(request => {
    cells = stored(request)
    done = cells.count(cell => not cell.is_empty())
    cells[..done] == request.bytes[..done].map(byte => List.filled(1, byte))
  })
}

fn run_client() -> List<Report> {
  var client = Client.new(requests), reports = List<Report>()
  while not client.is_done() {
    World.client_turn(edit client, edit reports)
    sim.sleep(4ms)
  }

  World.close()
  reports + client.close()
}

fn run_ring(choose_fault: fn() -> Fault) {
  while not World.is_over() {
    World.ring_turn(if World.can_serve() { choose_fault() } else { no_fault })
    sim.sleep(10ms)
  }
}

fn check_run(choose_fault: concurrent fn() -> Fault) {
  (reports, _) = always(has_no_duplicate_or_gap, () => {
    simulate(() => tasks.all(() => run_client(), () => run_ring(choose_fault)))
  })

  expect reports.map(report => report.tag.request).sorted() == [0, 1, 2, 3, 4]
  for report in reports {
    request = requests[report.tag.request]
    if report.ending is :completed { expect stored(request).join([]) == request.bytes }
  }
}

test "no byte is ever duplicated or skipped, wherever a fault strikes" {
  check_run(() => {
    sim.offer_named("serve", faults[1..], fault => (narration.describe_fault(fault), [:error]))
      else no_fault
  })
}

test "no byte is ever duplicated or skipped, when any entry may have a fault" {
  check_run(() => sim.one_of(faults))
}
