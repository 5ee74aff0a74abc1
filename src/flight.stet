// A submission that hasn't ended yet. Only this module can work out its offset or end it.
import ./format { Request, Tag, Write }

// Why a request was abandoned.
pub table Reason | words: Str {
  no_answer      | "no answer came"
  no_progress    | "the ring keeps storing nothing"
  bad_count      | "the count is more than was submitted"
  closed         | "the client was closed"
}

pub type Ending = completed | abandoned(Reason)

// Tells the client's user how a request ended, and with which submission.
pub data Report { tag: Tag, ending: Ending }

// The only ways to be rid of one are `complete`, `resubmit` and `abandon`.
pub unique type InFlight {
  pub readonly tag: Tag,
  pub readonly request: Request,
  // The bytes that the request's earlier submissions completed.
  pub readonly completed: Size,
} must finish
  claim @completed <= @request.bytes.size
  claim if @tag.attempt == 0 { @completed == 0 }

pub fn InFlight.new(number: Size, take request: Request) -> InFlight {
  InFlight { tag: Tag { request: number, attempt: 0 }, request, completed: 0 }
}

pub fn InFlight.size(self) -> Size { @request.bytes.size - @completed }

pub fn InFlight.write(self) -> Write {
  claim result.tag == @tag and result.offset == @request.offset + @completed
  claim @request.bytes[..@completed] + result.bytes == @request.bytes

  Write { tag: @tag, offset: @request.offset + @completed, bytes: @request.bytes[@completed..] }
}

// Ends this submission, of which the ring stored `count` bytes, and starts one for the rest.
pub fn InFlight.resubmit(take self, count: Size) -> InFlight {
  proved require count < @size()

  InFlight { tag, request, completed } = take self
  InFlight { tag: Tag { ..tag, attempt: tag.attempt + 1 }, request, completed: completed + count }
}

pub fn InFlight.complete(take self, count: Size) -> Report {
  proved require count == @size()

  InFlight { tag, .. } = take self
  Report { tag, ending: :completed }
}

pub fn InFlight.abandon(take self, reason: Reason) -> Report {
  InFlight { tag, .. } = take self
  Report { tag, ending: :abandoned(reason) }
}
