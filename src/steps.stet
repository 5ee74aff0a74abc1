// The record of a run. The bench writes it, and the verdict and the screen read it.
import ./flight { Report }
import ./format { Completion, Entry }
import ./ring { Fault, Ring }

// Why a run was cut off.
pub table Cutoff | words: Str {
  out_of_turns   | "the client never finished"
  full_ring      | "the client posted into a full ring"
}

// Entries are numbered from 0, in the order that they were posted.
pub type Event =
  | posted(number: Size, Entry)
  | served(number: Size, Entry, Fault, Completion)
  | reaped(Completion)
  | ignored(Completion)
  | reported(Report)
  // Nothing follows this.
  | cut_off(Cutoff)

// An event, and the ring as it left it.
pub data Step { tick: Int, event: Event, ring: Ring }

pub spec fn events_of(steps: [Step]) -> [Event] { steps.map(step => step.event) }

pub fn ring_after(steps: [Step]) -> Ring { steps.last()?.ring else Ring.new() }
