// A scenario's requests, and where each of them lies in storage.
import ./format { Request }
import ./rules

// It isn't 0, so that an offset in storage can't be mistaken for a position in a request.
const first_offset = 1000

// The requests are in the order that they were added, which needn't be that of their offsets.
pub type Layout { pub readonly requests: List<Request> = [] }
  // Otherwise even the correct client would store a byte twice.
  claim rules.are_apart(@requests)

// The new request shares a byte of storage with an earlier one.
pub data Overlap {}

pub fn Layout.new() -> Layout { Layout {} }

// Each request begins where the last one ends, so a write that overruns hits its neighbor.
pub fn Layout.end_to_end(payloads: [Text]) -> Layout {
  claim result.requests.size == payloads.size
  claim every number, payload in payloads { result.requests[number].bytes == payload.bytes }

  var requests = List<Request>(), offset: Size = first_offset
  for payload in payloads {
    requests.push(Request { offset, bytes: payload.bytes })
    offset += payload.size
  }

  Layout { requests }
}

// Where the next request goes if it has no offset of its own.
pub fn Layout.next_offset(self) -> Size {
  last = @requests.last() else return first_offset
  last.offset + last.bytes.size
}

pub fn Layout.add(edit self, take request: Request) {
  // It's refused only if it has to be, and is otherwise kept as it was given.
  claim succeeds == rules.are_apart(old @requests + [old request])
  claim @requests == if succeeds { old @requests + [old request] } else { old @requests }

  if @requests.any(earlier => share_a_byte(earlier, request)) { fail Overlap {} }
  @requests.push(request)
}

fn share_a_byte(one: Request, other: Request) -> Bool {
  max(one.offset, other.offset) < min(one.offset + one.bytes.size, other.offset + other.bytes.size)
}
