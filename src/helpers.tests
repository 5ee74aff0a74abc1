// What the tests of several modules share.
import ./bugs { Bug }
import ./format { Request }
import ./library
import ./narration
import ./replay { Replay }
import ./ring { Delivery, Fault }
import ./steps { Step, ring_after }
import ./verdict { BadByte, Breach, Flaw, Verdict }

// These four are scenario files.
pub const torn = """
  # Seen in production
  scenario torn-journal
  summary A write is cut short, and nobody is told.
  write journal-entry
  write commit-mark
  fault 1 cut 6 drop
  fault 4 delay 5 stall 2

  """

pub const two = """
  scenario disk-full
  write abc
  fault 3 cut 0
  fault 1 cut 0
  fault 2 cut 0
  scenario typo
  fault 12 drop
  write abc
  write
  fault 9 cut 1

  """

pub const page = """
  scenario page-edge
  write journal-entry at 4090
  write commit-mark
  fault 1 cut 6
  """

pub const header = """
  scenario header-last
  write payload at 8192
  write header at 0
  write crc
  fault 1 cut 3
  fault 2 cut 2
  """

// Returns lines for a scenario file that give its first entries a cut of 0 bytes.
pub fn zero_cuts(count: Size) -> Text {
  List.filled_by(count, index => "fault {index + 1} cut 0\n").join("")
}

// Runs the library's scenario of this name.
pub fn replayed(bug: Bug?, name: Str) -> Replay {
  scenario = library.scenarios.first_where(each => each.name == name) else panic("no {name}")
  Replay.new(scenario, bug)
}

pub fn verdict_of(requests: [Request], steps: [Step]) -> Verdict {
  verdict.judge(requests, steps.map(step => step.event), ring_after(steps).storage)
}

// A line for each step, with its tick.
pub fn story(steps: [Step]) -> Text {
  steps.map(step => "{step.tick} {narration.describe_event(step.event)}").join("\n")
}

pub fn bad_byte(flaw: Flaw, offset: Int) -> Breach { :bad_byte(BadByte(flaw, offset)) }

// A fault for generated tests. Its numbers are mostly small, so that a cut falls on both sides of
// its write's size, and a stall on both sides of the client's patience.
pub data DrawnFault { cut: Few?, delivery: Delivery, stall: Stall }
pub type Few = Size where it <= 4
pub type Stall = brief(Wait) | any_length(u8)
pub type Wait = u8 where it <= 40

pub fn script_of(faults: [DrawnFault]) -> List<Fault> {
  faults.map(each => {
    stall: u8 = match each.stall {
      :brief(ticks) => ticks
      :any_length(ticks) => ticks
    }

    Fault { cut: each.cut, delivery: each.delivery, stall }
  })
}
