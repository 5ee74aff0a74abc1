// Drawn mistakes, in anything that a client posts or reports.
import random
import /src/client { Action, Reaction }
import /src/flight { Report }
import /src/format { Request, Tag, Write }

pub data Mistakes { rng: random.Rng, rate: F64, ignores_room: Bool }

// A client is told nothing but its requests, so the first one's offset is the seed.
pub fn Mistakes.new(requests: [Request]) -> Mistakes {
  var rng = random.new(-requests[0].offset)
  rate = [0.0, 0.02, 0.1, 0.5, 1.0][rng.below(5)]
  ignores_room = rng.chance(0.5)
  Mistakes { rng, rate, ignores_room }
}

pub fn Mistakes.in_place_of_action(edit self, take action: Action?, may_post: Bool) -> Action? {
  if not @is_due() { return action }
  match @rng.below(4) {
    0 => :report(@report())
    1 if may_post => :post(:query(@tag()))
    2 if may_post => :post(:write(@write(action)))
    else => none
  }
}

pub fn Mistakes.in_place_of_reaction(edit self, take reaction: Reaction) -> Reaction {
  if not @is_due() { return reaction }
  if @rng.chance(0.5) { :ignored } else { :report(@report()) }
}

fn Mistakes.is_due(edit self) -> Bool { @rng.chance(@rate) }

// It's mostly small, so that it names something real, and otherwise as large as it can be.
fn Mistakes.number(edit self) -> Size {
  if @rng.chance(0.1) { 1 << 56 } else { @rng.below(4) }
}

fn Mistakes.tag(edit self) -> Tag { Tag { request: @number(), attempt: @number() } }

fn Mistakes.report(edit self) -> Report {
  Report { tag: @tag(), ending: if @rng.chance(0.5) { :completed } else { :abandoned(:closed) } }
}

// Gets one part of the write that was meant wrong, or makes up a whole one.
fn Mistakes.write(edit self, meant: Action?) -> Write {
  size = @rng.below(20)
  drawn = Write { tag: @tag(), offset: @number(), bytes: @rng.bytes(size) }
  some(:post(:write(write))) = meant else return drawn
  match @rng.below(3) {
    0 => Write { ..write, tag: drawn.tag }
    1 => Write { ..write, offset: drawn.offset }
    else => Write { ..write, bytes: drawn.bytes }
  }
}
