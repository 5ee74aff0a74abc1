// Prints a line for each client on each scenario: the last step, the outcome and any breaches.
import /src/bugs { all_clients }
import /src/library
import /src/narration
import /src/replay { Replay }
import /src/verdict { Rule }

fn main() {
  for scenario in library.scenarios {
    for bug in all_clients {
      start = Clock.monotonic()
      run = Replay.new(scenario, bug)
      if Clock.monotonic() - start > 2s { panic("{scenario.name} took over two seconds to open") }
      last = narration.describe_event(run.steps[run.steps.size - 1].event)
      breaches = Rule.all.filter_map(rule => run.verdict.breach_of(rule))
      words = breaches.map(breach => narration.describe_breach(breach)).join(", ")
      client = bug?.title else "edited"
      Console.print("{scenario.name}, {client}: {last}; {run.verdict.outcome().name}; {words}")
    }
  }
}
