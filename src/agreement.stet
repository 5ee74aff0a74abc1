// What ties the correct client to the ring, between any two of their moves. The client knows only
// the completions that it has accepted, and these terms say how those relate to what's in storage.
import ./client { Client, Pending }
import ./format { Entry, Request, Write }
import ./ring { Ring, queries_follow_writes }
import ./rules
import ./storage { history }

pub spec fn agree(client: Client, ring: Ring) -> Bool {
  is_orderly(ring, client.requests) and every each in client.pending { is_tracked(each, ring) }
}

// How many of the request's bytes the ring has stored, whether or not the client has heard.
pub spec fn bytes_stored(ring: Ring, request: Int) -> Int {
  ring.results.sum(each => if each.tag.request == request { each.count } else { 0 })
}

// A request has at most one write waiting in the ring, and that's for just what's still unstored.
// This goes for abandoned requests too, which the client has forgotten.
pub spec fn is_orderly(ring: Ring, requests: [Request]) -> Bool {
  queries_follow_writes(ring.posted)
    and (every number, request in requests {
      0 <= bytes_stored(ring, number) <= request.bytes.size
    })
    and (every at in ring.head..ring.posted.size {
      if ring.posted[at] is :write(write) {
        is_the_rest(write, ring, requests) and every other in ring.head..at {
          not is_write_for(ring.posted[other], write.tag.request)
        }
      }
    })
    and if rules.are_apart(requests) { holds_first_parts(ring, requests) }
}

pub spec fn is_the_rest(write: Write, ring: Ring, requests: [Request]) -> Bool {
  number = write.tag.request
  stored = bytes_stored(ring, number)
  number < requests.size
    and 0 <= stored <= requests[number].bytes.size
    and write.offset == requests[number].offset + stored
    and write.bytes == requests[number].bytes[stored..]
}

spec fn is_write_for(entry: Entry, request: Int) -> Bool {
  entry is :write(write) and write.tag.request == request
}

pub spec fn holds_first_parts(ring: Ring, requests: [Request]) -> Bool {
  rules.holds_nothing_else(ring.storage, requests) and every number, request in requests {
    every index, byte in request.bytes {
      written = history(ring.storage, request.offset + index)
      if index < bytes_stored(ring, number) { written == [byte] } else { written.is_empty() }
    }
  }
}

// Storage is ahead of the client by just the count of the submission that's in flight, if the ring
// has served that. No other write for the request is waiting.
pub spec fn is_tracked(each: Pending, ring: Ring) -> Bool {
  tag = each.flight.tag
  is_posted = each.deadline is not none
  is_served = ring.results.any(served => served.tag == tag)
  ahead = bytes_stored(ring, tag.request) - each.flight.completed
  (is_served or ahead == 0)
    and (if is_posted {
      ring.posted.any(entry => entry is :write(write) and write.tag == tag)
    })
    and (every served in ring.results {
      if served.tag.request == tag.request {
        served.tag.attempt < tag.attempt
          or served.tag == tag and is_posted and served.count == ahead
      }
    })
    and every at in ring.head..ring.posted.size {
      if ring.posted[at] is :write(write) and write.tag.request == tag.request {
        write.tag == tag and is_posted and not is_served
      }
    }
}
