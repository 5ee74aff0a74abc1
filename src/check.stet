// The check without the screen. It prints a line for each run, and says whether any was bad.
import ./bugs { Bug }
import ./narration
import ./replay { Replay }
import ./rules
import ./scenario { Scenario }
import ./steps { events_of, ring_after }
import ./verdict { Rule }

// Returns the exit code. Each run is a Replay, as on the screen, so the two can't disagree.
pub fn run(scenarios: [Scenario], bug: Bug?) -> u8 {
  claim result <= 1
  claim (result == 0) == every scenario in scenarios { did_no_harm(Replay.new(scenario, bug)) }

  // Giving up is the only thing that can be held against the correct client.
  claim if bug is none and scenarios.all(scenario => scenario.may_abandon) { result == 0 }

  var bad_count = 0
  for scenario in scenarios {
    finished = Replay.new(scenario, bug)
    Console.print(describe(finished))
    if is_bad(finished) { bad_count += 1 }
  }

  Console.print("{scenarios.size} checked, {bad_count} bad")
  if bad_count == 0 { 0 } else { 1 }
}

// This goes by what happened in the run, and not by its verdict.
spec fn did_no_harm(finished: Replay) -> Bool {
  requests = finished.scenario.layout.requests
  events = events_of(finished.steps)
  rules.keeps_all(requests, events, ring_after(finished.steps).storage)
    and (finished.scenario.may_abandon
      or every number in 0..requests.size { not rules.was_abandoned(events, number) })
}

fn is_bad(finished: Replay) -> Bool {
  claim result == not did_no_harm(finished)

  match finished.verdict.outcome() {
    :passed => false
    :abandoned => not finished.scenario.may_abandon
    :failed => true
  }
}

fn describe(finished: Replay) -> Text {
  words = match finished.verdict.outcome() {
    :passed => "PASS"
    :abandoned => if is_bad(finished) { "ABANDONED, not allowed" } else { "ABANDONED" }
    :failed => {
      breaches = Rule.all.filter_map(rule => finished.verdict.breach_of(rule))
      var reasons = breaches.map(breach => narration.describe_breach(breach))
      if finished.steps.last() is some(last) and last.event is :cut_off(_) {
        reasons.insert(0, narration.describe_event(last.event))
      }

      "FAIL: " + reasons.join("; ")
    }
  }

  "{finished.scenario.name}: {words}{narration.describe_warnings(finished.warnings)}"
}
