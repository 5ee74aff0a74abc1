// Finds the faults that did less than their script says, which can make a PASS mislead.
import ./format { Entry }
import ./ring { Fault, Ring, no_fault }

// Each is the first entry of its kind, counted from 0.
pub data Warnings { cut_nothing: Size?, never_struck: Size? }

// The ring is as the run left it.
pub fn Warnings.new(script: [Fault], ring: Ring) -> Warnings {
  Warnings {
    cut_nothing: first_that_cut_nothing(script, ring.posted[..ring.head]),
    never_struck: first_unstruck(script, ring.head),
  }
}

// Returns the first entry whose cut met a query, or a write that was short enough already.
fn first_that_cut_nothing(script: [Fault], served: [Entry]) -> Size? {
  for number, entry in served {
    limit = script.get(number)?.cut else continue
    :write(write) = entry else return number
    if write.bytes.size <= limit { return number }
  }

  none
}

// Returns the first entry with a fault that was never served. The ring serves entries in order.
fn first_unstruck(script: [Fault], served_count: Size) -> Size? {
  claim if result is some(number) {
    served_count <= number < script.size and script[number] != no_fault
  }

  claim every number in served_count..(result else script.size) { script[number] == no_fault }

  for number in served_count..script.size {
    if script[number] != no_fault { return number }
  }

  none
}
