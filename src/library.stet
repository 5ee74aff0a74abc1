// The library of fault scripts. To add one, list it in `scenarios`.
import ./layout { Layout }
import ./ring { Fault, no_fault }
import ./scenario { Scenario }

const drop = Fault { delivery: :dropped }

const one_write = Layout.end_to_end(["hello-storage"])
const two_writes = Layout.end_to_end(["journal-entry", "commit-mark"])
const three_writes = Layout.end_to_end(["header-v2", "index-block-07", "checksum"])

const six_writes =
  Layout.end_to_end(["alpha", "bravo-two", "charlie", "delta-four", "echo-five", "foxtrot"])

pub const scenarios: List<Scenario> = [
  Scenario {
    name: "clean-run",
    summary: "Nothing goes wrong. Use it to see what a healthy ring does.",
    layout: two_writes,
    script: [],
  },
  Scenario {
    name: "short-write",
    summary: "The ring stores only the start of a write, and the client has to send the rest.",
    layout: one_write,
    script: [Fault { cut: 5 }],
  },
  Scenario {
    name: "short-write-thrice",
    summary: "Three short writes in a row, so each offset depends on all that came before. "
      + "The last leaves just one byte.",
    layout: one_write,
    script: [Fault { cut: 3 }, Fault { cut: 4 }, Fault { cut: 5 }],
  },
  Scenario {
    name: "short-write-then-stall",
    summary: "After a short write the ring stalls, and the resubmission times out in its slot.",
    layout: one_write,
    script: [Fault { cut: 5, stall: 12 }],
  },
  Scenario {
    name: "short-write-then-drop",
    summary: "A write is cut short, and the completion that would have said so is dropped.",
    layout: one_write,
    script: [Fault { cut: 6, delivery: :dropped }],
  },
  Scenario {
    name: "zero-byte-completion",
    summary: "A resubmission stores nothing, so the next one starts at the same offset.",
    layout: one_write,
    script: [Fault { cut: 4 }, Fault { cut: 0 }],
  },
  Scenario {
    name: "zero-bytes-until-abandoned",
    summary: "The ring stops making progress on a write, and the client has to give up and say so.",
    layout: one_write,
    script: [Fault { cut: 4 }, Fault { cut: 0 }, Fault { cut: 0 }, Fault { cut: 0 }],
    may_abandon: true,
  },
  Scenario {
    name: "drop-completion",
    summary: "Every byte is stored, but the client isn't told. Sending them again would duplicate "
      + "them.",
    layout: two_writes,
    script: [drop],
  },
  Scenario {
    name: "drop-query-answer",
    summary: "A completion is dropped, and so is the answer to the first query about it.",
    layout: one_write,
    script: [Fault { cut: 8, delivery: :dropped }, drop],
  },
  Scenario {
    name: "drop-until-abandoned",
    summary: "Nothing is ever heard of one write, while the other goes through.",
    layout: two_writes,
    script: [Fault { cut: 7, delivery: :dropped }, no_fault, drop, drop, drop],
    may_abandon: true,
  },
  Scenario {
    name: "delay-within-timeout",
    summary: "A short write's completion is slow, but comes before the client loses patience.",
    layout: two_writes,
    script: [Fault { cut: 4, delivery: :delayed(5) }],
  },
  Scenario {
    name: "delay-past-resubmit",
    summary: "A completion comes so late that the rest of its write is already in flight. "
      + "Counting it again would leave a gap.",
    layout: one_write,
    script: [Fault { cut: 4, delivery: :delayed(11) }, no_fault, Fault { delivery: :delayed(4) }],
  },
  Scenario {
    name: "reorder-short-writes",
    summary: "Three writes are cut to different lengths, and complete in reverse.",
    layout: three_writes,
    script: [
      Fault { cut: 2, delivery: :reordered },
      Fault { cut: 9, delivery: :reordered },
      Fault { cut: 5 },
    ],
  },
  Scenario {
    name: "reorder-after-wrap",
    summary: "The ring wraps around, and the two writes that reuse its first slots complete in the "
      + "wrong order.",
    layout: six_writes,
    script: List.filled(4, no_fault) + [Fault { cut: 2, delivery: :reordered }, Fault { cut: 5 }],
  },
  Scenario {
    name: "stall-with-full-ring",
    summary: "The ring stalls with every slot taken, so a resubmission has to wait for room.",
    layout: six_writes,
    script: [Fault { cut: 3, stall: 5 }],
  },
  Scenario {
    name: "stall-until-abandoned",
    summary: "A stall outlasts the client's patience. The abandoned write still reaches storage.",
    layout: one_write,
    script: [Fault { cut: 5, stall: 40 }],
    may_abandon: true,
  },
  Scenario {
    name: "everything-at-once",
    summary: "Short writes, drops, delays, reordering and a stall, across several wraps.",
    layout: six_writes,
    script: [
      Fault { cut: 2, delivery: :reordered },
      Fault { cut: 4, delivery: :dropped },
      Fault { cut: 1, delivery: :delayed(12) },
      Fault { cut: 6 },
      Fault { cut: 0, stall: 3 },
      drop,
      Fault { cut: 1 },
      Fault { delivery: :reordered },
    ],
  },
]
