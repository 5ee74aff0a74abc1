// The ring's format: all that a client and the ring say to each other.

// Names one submission. Both numbers count from 0, and it's shown as A1, A2, B1 and so on.
pub data Tag { request: Size, attempt: Size }

pub Tag is Shown {
  fn text(self) -> Text { "{request_name(@request)}{@attempt + 1}" }
}

// Names requests as a spreadsheet does its columns: A to Z, and then AA.
pub fn request_name(request: Size) -> Text {
  letter = Char(u8('A' + request % 26))
  if request < 26 { "{letter}" } else { "{request_name(request / 26 - 1)}{letter}" }
}

// What the client was asked to store.
pub data Request { offset: Size, bytes: List<u8> }

// A submission: all of a request, or the rest of one.
pub data Write { tag: Tag, offset: Size, bytes: List<u8> }

pub type Entry =
  | write(Write)
  // Asks for a write's completion again. The ring serves entries in order, so the answer is final.
  | query(Tag)

pub fn Entry.tag(self) -> Tag {
  match self {
    :write(write) => write.tag
    :query(tag) => tag
  }
}

// Says that the first `count` bytes of a write were stored, and that the others never will be.
pub data Completion { tag: Tag, count: Size }

expect "{Tag { request: 1, attempt: 2 }}" == "B3"
expect [0, 25, 26, 27, 702].map(request => request_name(request)) == ["A", "Z", "AA", "AB", "AAA"]
