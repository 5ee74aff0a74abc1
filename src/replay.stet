// A finished run, and how much of it the user has stepped through.
import ./bench
import ./bugs { Bug }
import ./format { Request }
import ./ring { Ring }
import ./rules
import ./scenario { Scenario }
import ./steps { Event, Step, events_of, ring_after }
import ./verdict { Verdict }
import ./warnings { Warnings }

pub type Replay {
  pub readonly scenario: Scenario,
  pub readonly bug: Bug?,
  pub readonly steps: List<Step>,
  pub readonly verdict: Verdict,
  pub readonly warnings: Warnings,
  // How many steps are shown.
  pub readonly position: Size = 0,
  pub readonly is_playing: Bool = false,
}
  claim @position <= @steps.size
  // The verdict is that of these steps, whichever client ran.
  claim @verdict.is_right_for(
    @scenario.layout.requests,
    events_of(@steps),
    ring_after(@steps).storage,
  )
  // What the user is shown of the correct client.
  claim if @bug is none { @verdict.outcome() is not :failed }
  claim if @bug is none {
    rules.reports_each_once(@scenario.layout.requests, events_of(@steps))
  }
  claim if @bug is none {
    every step in @steps { rules.keeps_bytes_at(step, @scenario.layout.requests) }
  }
  // Moving through a run never changes it.
  claim every method {
    identical(self, Replay { ..old self, position: @position, is_playing: @is_playing })
  }

pub fn Replay.new(take scenario: Scenario, bug: Bug?) -> Replay {
  // Every run ends in a verdict.
  claim terminates

  // It's the whole run of this scenario, with this client.
  claim result.scenario == old scenario and result.bug == bug
  claim identical(
    result.steps,
    bench.run(result.scenario.layout.requests, result.scenario.script, bug),
  )

  requests = scenario.layout.requests
  steps = bench.run(requests, scenario.script, bug)
  last_ring = ring_after(steps)
  judged = verdict.judge(requests, steps.map(step => step.event), last_ring.storage)
  warnings = Warnings.new(scenario.script, last_ring)
  Replay { scenario, bug, steps, verdict: judged, warnings }
}

pub fn Replay.requests(self) -> [Request] { @scenario.layout.requests }

// Pauses, and goes no further than either end of the run.
pub fn Replay.go_to(edit self, position: Int) {
  @position = position.clamp(0, @steps.size)
  @is_playing = false
}

// A run that has reached its end plays again from the start.
pub fn Replay.toggle_playing(edit self) {
  if @is_at_end() { @position = 0 }
  @is_playing = not @is_playing
}

pub fn Replay.play_one_step(edit self) {
  @go_to(@position + 1)
  @is_playing = not @is_at_end()
}

pub fn Replay.is_at_end(self) -> Bool { @position == @steps.size }

// These describe the run as far as it's shown.
pub fn Replay.tick(self) -> Int { @steps[..@position].last()?.tick else 0 }
pub fn Replay.ring(self) -> Ring { ring_after(@steps[..@position]) }
pub fn Replay.events(self) -> List<Event> { @steps[..@position].map(step => step.event) }
