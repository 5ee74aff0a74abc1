// Mistakes that storage clients make. Planting one shows which scenarios catch it, and how.
//
// A bug sits between the client and the rest of the bench, and changes what passes between them.
// So the client's own code has no faulty paths, and the verdict sees only what really happened.
import ./flight { Report }
import ./format { Completion, Entry }

pub table Bug      | title: Str         | summary: Str {
  restarts         | "restarts"         | "After a short write, it sends the whole write again."
  skips_a_byte     | "skips-a-byte"     | "After a short write, it resumes one byte too late."
  ignores_count    | "ignores-count"    | "It takes any completion to mean that all was stored."
  retries_blindly  | "retries-blindly"  | "On a timeout, it resubmits without asking the ring."
  assumes_order    | "assumes-order"    | "It takes the nth completion to be for the nth entry."
  gives_up_quietly | "gives-up-quietly" | "It abandons a request without reporting that."
  waits_forever    | "waits-forever"    | "It never times out, however long an answer takes."
  reports_again    | "reports-again"    | "It reports completed on a late or repeated completion."
}

// Elsewhere a client is a `Bug?`, which is none for the correct one.
pub const correct_client_name = "correct"

// The correct client comes first.
pub const all_clients: List<Bug?> = [none] + Bug.all.map(bug => some(bug))

pub fn client_name(bug: Bug?) -> Str { bug?.title else correct_client_name }

// Returns what the client takes the time to be. If its clock stands still, no deadline passes.
pub fn Bug.misread_time(self, now: Int) -> Int {
  if self is :waits_forever { 0 } else { now }
}

// Returns what the client takes a completion to say, after `earlier_count` others were reaped.
pub fn Bug.misread(
  self,
  completion: Completion,
  posted: [Entry],
  earlier_count: Size,
) -> Completion {
  require earlier_count < posted.size  // An entry has one completion at most.

  // The client may have been edited, so its entries could be anything.
  claim never panics

  Completion { tag, count } = completion
  size = submitted_size(completion, posted)
  match self {
    :restarts => Completion { tag, count: if count < size { 0 } else { count } }
    :skips_a_byte => Completion { tag, count: if count < size { count + 1 } else { count } }
    :ignores_count => Completion { tag, count: size }
    :assumes_order => Completion { tag: posted[earlier_count].tag(), count }
    :retries_blindly | :gives_up_quietly | :waits_forever | :reports_again => completion
  }
}

fn submitted_size(completion: Completion, posted: [Entry]) -> Size {
  for entry in posted {
    if entry is :write(write) and write.tag == completion.tag { return write.bytes.size }
  }

  0  // An edited client may ask about a tag under which it has submitted nothing.
}

// Returns the answer that the client makes up, if it does that in place of posting this entry.
pub fn Bug.invented_answer(self, entry: Entry) -> Completion? {
  if self is :retries_blindly and entry is :query(tag) {
    Completion { tag, count: 0 }
  } else {
    none
  }
}

// Returns the report that the client makes, if it does that in place of ignoring this completion.
pub fn Bug.invented_report(self, completion: Completion) -> Report? {
  if self is :reports_again { Report { tag: completion.tag, ending: :completed } } else { none }
}

pub fn Bug.hides(self, report: Report) -> Bool {
  self is :gives_up_quietly and report.ending is :abandoned(_)
}
