// What the library lists, and what a scenario file describes.
import ./layout { Layout }
import ./ring { Fault }

pub data Scenario {
  name: Text,
  summary: Text,
  layout: Layout,
  // The nth fault goes to the nth entry that's posted, whether that's a write or a query.
  script: List<Fault>,
  // The check accepts a run in which the client gives up.
  may_abandon: Bool = false,
}

// The most that a scenario in a file may have. The screens have room for this much at 80 by 24.
pub const max_name_size = 30
pub const max_summary_chars = 160
pub const max_requests = 9
pub const max_requests_in_words = "nine"
pub const max_request_bytes = 14
pub const max_given_offset = 9000
pub const max_entries = 255
pub const max_cut_bytes = 255
pub const max_ticks = 255

// A request with no offset of its own follows the one before it, so the last can begin this high.
pub const max_request_offset = max_given_offset + (max_requests - 1) * max_request_bytes
