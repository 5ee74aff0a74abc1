// Runs the client against the ring under a fault script, and records each step.
part proofs/bench

import ./agreement { agree, bytes_stored }
import ./bugs { Bug }
import ./client { Client, turns_per_submission }
import ./flight { Report }
import ./format { Completion, Entry, Request }
import ./ring { Fault, Ring, no_fault }
import ./rules
import ./steps { Cutoff, Event, Step, events_of, ring_after }

// The events have every entry that was posted, and account for every byte that was stored.
pub spec fn tells_all(events: [Event], ring: Ring) -> Bool {
  (every entry in ring.posted {
    any event in events { event is :posted(_, each) and each == entry }
  })
    and every request: Int {
      rules.bytes_served(events, request) == bytes_stored(ring, request)
    }
}

// A run is cut off once the client has taken this many turns for each request, with no fault from
// the script in between. A turn is a post or a report that it's polled for, or a tick in which the
// ring is idle, so stalls and delays cost it nothing. This isn't worked out from the client's own
// limits, since those may be what's wrong with it.
const turns_per_request = 100

type Bench {
  bug: Bug?,
  turn_limit: Int,
  // How many turns the client has taken since the script's latest fault.
  turns: Int = 0,
  ring: Ring = Ring.new(),
  now: Int = 0,
  reaped_count: Size = 0,
  steps: List<Step> = [],
}

// The script's nth fault goes to the nth entry, and the entries after those get none. The run goes
// on until the ring is idle too, since a write may still be served after it has been abandoned.
pub fn run(requests: [Request], script: [Fault], bug: Bug? = none) -> List<Step> {
  claim terminates

  // The steps leave nothing out, and go on until the ring has nothing left to do, or say why not.
  claim tells_all(events_of(result), ring_after(result))
  claim result.last()?.event is some(:cut_off(_))
    or ring_after(result).is_idle() and ring_after(result).head == ring_after(result).posted.size

  // So the last step is enough to tell whether the run was cut off.
  claim rules.was_cut_off(events_of(result)) == (result.last()?.event is some(:cut_off(_)))

  // Not even a planted bug moves a request's first write.
  claim every entry in ring_after(result).posted { rules.starts_as_asked(entry, requests) }

  // The correct client is never cut off, however long the script is, or its stalls and delays.
  claim if bug is none { not rules.was_cut_off(events_of(result)) }

  // Rule 2 holds at every step.
  claim if bug is none and rules.are_apart(requests) {
    every step in result { rules.keeps_bytes_at(step, requests) }
  }

  // Rule 3 is the ring's, so it holds for any client.
  claim rules.keeps_counts(events_of(result))

  // Rule 4, and what it's for: the client's user hears how each request ended.
  claim if bug is none { rules.loses_nothing(events_of(result)) }
  claim if bug is none { rules.reports_each_once(requests, events_of(result)) }

  // So the correct client keeps all four rules, whatever the script does. By rule 2, a request that
  // it reported completed is still whole at the end.
  claim if bug is none and rules.are_apart(requests) {
    rules.keeps_all(requests, events_of(result), ring_after(result).storage)
  }

  var bench = Bench { bug, turn_limit: turns_per_request * requests.size }
  var client = Client.new(requests)
  while not (client.is_done() and bench.ring.is_idle()) {
    invariant bench.bug == bug and client.requests == requests
    invariant bench.is_sound(client)
    invariant bench.has_enough_turns(client) or client.is_done() and bench.ring.is_idle()
    decreases (max(script.size - bench.ring.head, 0), bench.moves_left(), bench.ticks_to_wait())

    if bench.post_all(edit client) is some(cutoff) {
      bench.record(:cut_off(cutoff))
      break
    }

    if bench.ring.is_idle() {
      bench.turns += 1
    } else {
      bench.serve_one(script, client)
      bench.reap_all(edit client)
    }

    proof one_more_tick(client, bench.now, bench.ring.results)
    bench.now += 1
  }

  // Only a client that was cut off has anything left, and its user never hears of that.
  _ = client.close()

  // Rule 2 asks for all the bytes of any request that wasn't abandoned. This shows that each one
  // was reported, and so that the others were completed. The proof is slower without it.
  prove if bug is none {
    every number in 0..requests.size { rules.was_reported(events_of(bench.steps), number) }
  } by {
    prove every number in 0..requests.size {
      rules.report_count(events_of(bench.steps), number) == 1
    }
  }

  bench.steps
}

fn Bench.record(edit self, take event: Event) {
  @steps.push(Step { tick: @now, event, ring: @ring })
}

fn Bench.is_out_of_turns(self) -> Bool { @turns >= @turn_limit }

fn Bench.client_time(self) -> Int { @bug?.misread_time(@now) else @now }

fn Bench.post(edit self, take entry: Entry) {
  proved require is_recorded(@steps, @ring)
  claim is_recorded(@steps, @ring)

  number = @ring.posted.size
  @ring.post(entry)
  @record(:posted(number, entry))
}

fn Bench.report(edit self, report: Report) {
  if @bug is some(bug) and bug.hides(report) { return }
  @record(:reported(report))
}

// Returns why the run has to be cut off, if it does.
fn Bench.post_all(edit self, edit client: Client) -> Cutoff? {
  proved require @is_sound(client) and @has_enough_turns(client)
  claim @is_sound(client)
  claim @has_enough_turns(client)
  claim client.requests == old client.requests and @ring.head == old @ring.head
  claim @moves_left() < (old self).moves_left() or identical(self, old self)
  claim if @bug is none and @ring.has_room() { client.is_waiting(@now) }
  claim if result is none { not @is_out_of_turns() } else { @bug is not none }

  while not @is_out_of_turns() and client.poll(@client_time(), @ring.has_room()) is some(action) {
    decreases @turn_limit - @turns
    invariant @moves_left() < (old self).moves_left() or identical(self, old self)
    invariant @is_sound(client)
    invariant @has_enough_turns(client)

    @turns += 1
    spec earlier = @steps

    // The order of the first two arms is a rule. A query that a bug answers for itself is never
    // posted, so a full ring mustn't cut the run off for it.
    match action {
      :post(entry) if @bug is some(bug) and bug.invented_answer(entry) is some(answer) =>
        @tell(edit client, answer)
      :post(_) if not @ring.has_room() => return :full_ring
      :post(entry) => @post(entry)
      :report(report) => @report(report)
    }

    proof one_more_step(earlier, @steps, client)
    proof sound_by_parts(self, client)
  }

  if @is_out_of_turns() { :out_of_turns } else { none }
}

// Only the claims look at the client.
fn Bench.serve_one(edit self, script: [Fault], client: Client) {
  proved require @is_sound(client) and @has_enough_turns(client)
  claim @is_sound(client)
  claim @has_enough_turns(client)
  claim identical(self, old self) and not @ring.can_serve(@now)
    or @ring.head == old @ring.head + 1
      and (old @ring.head < script.size or @moves_left() < (old self).moves_left())

  if not @ring.can_serve(@now) { return }
  number = @ring.head
  fault = script.get(number) else no_fault
  if number < script.size { @turns = 0 }
  spec results = @ring.results
  completion = @ring.serve(@now, fault)
  proof after_serving(client, @now, results, @ring.results)
  prove if @bug is none { agreement.is_orderly(@ring, client.requests) }
  prove if @bug is none { agree(client, @ring) }
  spec earlier = @steps
  @record(:served(number, @ring.posted[number], fault, completion))
  proof one_more_step(earlier, @steps, client)
  proof sound_by_parts(self, client)
}

fn Bench.reap_all(edit self, edit client: Client) {
  proved require @is_sound(client) and @has_enough_turns(client)
  claim @is_sound(client)
  claim @has_enough_turns(client)
  claim client.requests == old client.requests and @ring.head == old @ring.head
  claim @moves_left() < (old self).moves_left()
    or identical(self, old self) and if @ring.some_due_time() is some(due) { @now < due }

  while @ring.reap(@now) is some(completion) {
    decreases @ring.moves_left()
    invariant @moves_left() < (old self).moves_left() or identical(self, old self)
    invariant @is_sound(client)
    invariant @has_enough_turns(client)

    @record(:reaped(completion))
    believed = match @bug {
      some(bug) => bug.misread(completion, @ring.posted, @reaped_count)
      none => completion
    }

    @reaped_count += 1
    @tell(edit client, believed)
  }
}

fn Bench.tell(edit self, edit client: Client, completion: Completion) {
  proved require @is_sound(client)
  proved require if @bug is none { @ring.results.has(completion) }
  claim @is_sound(client)
  claim if (old self).has_enough_turns(old client) { @has_enough_turns(client) }

  match client.receive(completion) {
    :ignored if @bug?.invented_report(completion) is some(report) => @report(report)
    :ignored => @record(:ignored(completion))
    :resubmits(_) => {}  // This shows when it's posted.
    :report(report) => @report(report)
  }

  proof sound_by_parts(self, client)
}
