// The check without the screen. It prints a line for each run, and says whether any was bad.
import ./bench { ring_after }
import ./bugs { Bug }
import ./library { Scenario }
import ./narration
import ./replay { Replay }
import ./ring { Fault }
import ./verdict { Rule }

// Returns the exit code. Each run is a Replay, as on the screen, so the two can't disagree.
pub fn run(scenarios: [Scenario], bug: Bug?) -> u8 {
  var bad_count = 0
  for scenario in scenarios {
    finished = Replay.new(scenario, bug)
    Console.print(describe(finished))
    if is_bad(finished) { bad_count += 1 }
  }

  Console.print("{scenarios.size} checked, {bad_count} bad")
  if bad_count == 0 { 0 } else { 1 }
}

fn is_bad(finished: Replay) -> Bool {
  match finished.verdict.outcome() {
    :passed => false
    :abandoned => not finished.scenario.may_abandon
    :failed => true
  }
}

fn describe(finished: Replay) -> Text {
  words = match finished.verdict.outcome() {
    :passed => "PASS"
    :abandoned => if is_bad(finished) { "ABANDONED, not allowed" } else { "ABANDONED" }
    :failed => {
      breaches = Rule.all.filter_map(rule => finished.verdict.breach_of(rule))
      "FAIL: " + breaches.map(breach => narration.describe_breach(breach)).join("; ")
    }
  }

  unstruck = first_unstruck(finished.scenario.script, ring_after(finished.steps).head)
  warning = if unstruck is some(number) { " (fault {number + 1} never struck)" } else { "" }
  "{finished.scenario.name}: {words}{warning}"
}

// Returns the first entry with a fault that was never served. The ring serves entries in order.
fn first_unstruck(script: [Fault], served_count: Size) -> Size? {
  for number in served_count..script.size {
    if script[number] != Fault {} { return number }
  }

  none
}
