// Puts faults, events and verdicts into words.
import ./format { request_name }
import ./ring { Fault, no_fault }
import ./steps { Event }
import ./verdict { Breach, Flaw, Verdict }
import ./warnings { Warnings }

fn byte_count(count: Size) -> Text { count.with_noun("byte", "bytes") }

// Returns "" for an entry that goes well.
pub fn describe_fault(fault: Fault) -> Text {
  var parts = List<Text>()
  if fault.cut is some(limit) { parts.push("cut to {byte_count(limit)}") }
  match fault.delivery {
    :prompt => {}
    :delayed(ticks) => parts.push("delay {ticks}")
    :dropped => parts.push("drop")
    :reordered => parts.push("reorder")
  }

  if fault.stall > 0 { parts.push("stall {fault.stall}") }
  parts.join(", ")
}

pub fn describe_event(event: Event) -> Text {
  match event {
    :posted(_, :write(write)) => {
      verb = if write.tag.attempt == 0 { "submits" } else { "resubmits" }
      "client {verb} {write.tag}: {byte_count(write.bytes.size)} at {write.offset}"
    }
    :posted(_, :query(tag)) => "client times out and queries {tag}"
    :served(_, entry, fault, completion) => {
      work = match entry {
        :write(write) => "stores {completion.count} of {write.tag}'s {byte_count(write.bytes.size)}"
        :query(tag) => "answers that {tag} stored {byte_count(completion.count)}"
      }

      if fault == no_fault { "ring {work}" } else { "ring {work} [{describe_fault(fault)}]" }
    }
    :reaped(completion) => "completion for {completion.tag}: {byte_count(completion.count)}"
    :ignored(completion) => "client ignores it, since {completion.tag} isn't in flight"
    :reported(report) => match report.ending {
      :completed => "client reports {request_name(report.tag.request)} completed"
      :abandoned(reason) => "client abandons {report.tag}: {reason.words}"
    }
    :cut_off(cutoff) => "run cut off: {cutoff.words}"
  }
}

pub fn describe_verdict(judged: Verdict) -> Text {
  match judged.outcome() {
    :passed => "PASS: storage holds exactly the bytes that were asked for."
    :abandoned => {
      requests = judged.abandoned_count.with_noun("request", "requests")
      "ABANDONED: no rule was broken, but the client gave up on {requests}."
    }
    :failed => "FAIL: a rule was broken."
  }
}

// Each warning has a space before it, and there may be none.
pub fn describe_warnings(found: Warnings) -> Text {
  var words = ""
  if found.cut_nothing is some(number) { words.add(" (fault {number + 1} cut nothing)") }
  if found.never_struck is some(number) { words.add(" (fault {number + 1} never struck)") }
  words
}

pub fn describe_breach(breach: Breach) -> Text {
  match breach {
    :wrong_offset(tag, offset, expected) => "{tag} is at {offset}, not {expected}"
    :unknown_request(tag) => "nobody asked for {tag}"
    :bad_byte(bad) => "{bad.offset} {describe_flaw(bad.flaw)}"
    :completed_early(request) => "{request_name(request)} was reported completed too soon"
    :overcount(completion) => "{completion.tag} reported {byte_count(completion.count)}"
    :lost(tag) => "{tag} was silently lost"
    :reported_again(request) => "{request_name(request)} was reported more than once"
    :never_requested(request) => "{request_name(request)} was reported but never requested"
    :never_reported(request) => "{request_name(request)} was never reported"
    :never_finished => "the client never finished"
  }
}

table describe_flaw(flaw: Flaw) -> Str {
  :duplicate => "was written more than once"
  :gap       => "was never written"
  :wrong     => "holds the wrong byte"
  :stray     => "is outside every request"
}

expect describe_fault(no_fault) == ""

expect describe_fault(Fault { cut: 1, delivery: :reordered, stall: 4 })
  == "cut to 1 byte, reorder, stall 4"
