// A finished run, and how much of it the user has stepped through.
import ./bench { Event, Step }
import ./bugs { Bug }
import ./format { Request }
import ./library { Scenario }
import ./ring { Ring }
import ./verdict { Verdict }

pub type Replay {
  pub readonly scenario: Scenario,
  pub readonly bug: Bug?,
  pub readonly requests: List<Request>,
  pub readonly steps: List<Step>,
  pub readonly verdict: Verdict,
  // How many steps are shown.
  pub readonly position: Size = 0,
}
  claim @position <= @steps.size

pub fn Replay.new(take scenario: Scenario, bug: Bug?) -> Replay {
  requests = scenario.requests()
  steps = bench.run(requests, scenario.script, bug)
  judged = verdict.judge(requests, steps.map(step => step.event), ring_after(steps).storage)
  Replay { scenario, bug, requests, steps, verdict: judged }
}

fn ring_after(steps: [Step]) -> Ring { steps.last()?.ring else Ring.new() }

// Stops at either end of the run.
pub fn Replay.go_to(edit self, position: Int) { @position = position.clamp(0, @steps.size) }

pub fn Replay.is_at_end(self) -> Bool { @position == @steps.size }

// These describe the run as far as it's shown.
pub fn Replay.tick(self) -> Int { @steps[..@position].last()?.tick else 0 }
pub fn Replay.ring(self) -> Ring { ring_after(@steps[..@position]) }
pub fn Replay.events(self) -> List<Event> { @steps[..@position].map(step => step.event) }
