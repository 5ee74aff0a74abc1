// Puts events and faults into words.
import ./bench { Event }
import ./format { request_name }
import ./ring { Fault }

pub fn byte_count(count: Size) -> Text { count.with_noun("byte", "bytes") }

// Returns "" for an entry that goes well.
pub fn describe_fault(fault: Fault) -> Text {
  var parts = List<Text>()
  if fault.short is some(limit) { parts.push("cut to {byte_count(limit)}") }
  match fault.delivery {
    :prompt => {}
    :delayed(ticks) => parts.push("delay {ticks}")
    :dropped => parts.push("drop")
    :reordered => parts.push("reorder")
  }

  if fault.stall > 0 { parts.push("stall {fault.stall}") }
  parts.join(", ")
}

pub fn describe_event(event: Event) -> Text {
  match event {
    :posted(_, :write(write)) => {
      verb = if write.tag.attempt == 0 { "submits" } else { "resubmits" }
      "client {verb} {write.tag}: {byte_count(write.bytes.size)} at {write.offset}"
    }
    :posted(_, :query(tag)) => "client times out and queries {tag}"
    :served(_, entry, fault, completion) => {
      work = match entry {
        :write(write) => "stores {completion.count} of {write.tag}'s {byte_count(write.bytes.size)}"
        :query(tag) => "answers that {tag} stored {byte_count(completion.count)}"
      }

      if fault == Fault {} { "ring {work}" } else { "ring {work} [{describe_fault(fault)}]" }
    }
    :reaped(completion) => "completion for {completion.tag}: {byte_count(completion.count)}"
    :ignored(completion) => "client ignores it, since {completion.tag} isn't in flight"
    :reported(report) => match report.ending {
      :completed => "client reports {request_name(report.tag.request)} completed"
      :abandoned(reason) => "client abandons {report.tag}: {reason.words}"
    }
  }
}

expect describe_fault(Fault {}) == ""

expect describe_fault(Fault { short: 1, delivery: :reordered, stall: 4 })
  == "cut to 1 byte, reorder, stall 4"
