#!/bin/sh
# Gives a copy of src/client.stet drawn mistakes, in anything that it posts or reports, and runs it
# on drawn scenarios, alone and with each planted bug. Every run has to end in a verdict, in the
# check and on the screen, and the two have to give the same cut-off and warnings.
set -eu
project=$(cd "$(dirname "$0")/.." && pwd)
work=$(mktemp -d)
trap 'rm -rf "$work"' EXIT
cd "$work"
cp -R "$project/src" "$project/package.stet" .

fail() { echo "$1" >&2; exit 1; }

sed '/^import .\/rules/i\
import ./mistakes { Mistakes }
     s/^pub unique type Client {/& mistakes: Mistakes,/
     s/^  Client { pending, requests:/  Client { mistakes: Mistakes(requests), pending, requests:/
     s/^pub fn Client.poll(/fn Client.poll_rightly(/
     s/^pub fn Client.receive(/fn Client.receive_rightly(/' \
  "$project/src/client.stet" > src/client.stet

cat >> src/client.stet <<'END'

pub fn Client.poll(edit self, now: Int, has_room: Bool) -> Action? {
  may_post = has_room or @mistakes.ignores_room
  action = @poll_rightly(now, may_post)
  if not @mistakes.is_due() { return action }
  match @mistakes.rng.below(4) {
    0 => :report(@mistakes.report())
    1 if may_post => :post(:query(@mistakes.tag()))
    2 if may_post => :post(:write(@mistakes.write(action)))
    else => none
  }
}

pub fn Client.receive(edit self, completion: Completion) -> Reaction {
  reaction = @receive_rightly(completion)
  if not @mistakes.is_due() { return reaction }
  if @mistakes.rng.chance(0.5) { :ignored } else { :report(@mistakes.report()) }
}
END

cat > src/mistakes.stet <<'END'
import random
import ./client { Action }
import ./flight { Report }
import ./format { Request, Tag, Write }

pub data Mistakes { rng: random.Rng, rate: F64, ignores_room: Bool }

// A client is told nothing but its requests, so the first one's offset is the seed.
pub fn Mistakes.new(requests: [Request]) -> Mistakes {
  var rng = random.new(-requests[0].offset)
  rate = [0.0, 0.02, 0.1, 0.5, 1.0][rng.below(5)]
  ignores_room = rng.chance(0.5)
  Mistakes { rng, rate, ignores_room }
}

pub fn Mistakes.is_due(edit self) -> Bool { @rng.chance(@rate) }

// It's mostly small, so that it names something real, and otherwise as large as it can be.
fn Mistakes.number(edit self) -> Size { if @rng.chance(0.1) { 1 << 56 } else { @rng.below(4) } }

pub fn Mistakes.tag(edit self) -> Tag { Tag { request: @number(), attempt: @number() } }

pub fn Mistakes.report(edit self) -> Report {
  Report { tag: @tag(), ending: if @rng.chance(0.5) { :completed } else { :abandoned(:closed) } }
}

// Gets one part of the write that was meant wrong, or makes up a whole one.
pub fn Mistakes.write(edit self, meant: Action?) -> Write {
  size = @rng.below(20)
  drawn = Write { tag: @tag(), offset: @number(), bytes: @rng.bytes(size) }
  some(:post(:write(write))) = meant else return drawn
  match @rng.below(3) {
    0 => Write { ..write, tag: drawn.tag }
    1 => Write { ..write, offset: drawn.offset }
    else => Write { ..write, bytes: drawn.bytes }
  }
}
END

cat > src/runs.stet <<'END'
import random
import extra/term_ui as ui
import ./app { App, show }
import ./bugs { Bug }
import ./check
import ./format { Request }
import ./layout { Layout }
import ./ring { Delivery, Fault }
import ./scenario { Scenario }

fn drawn_scenario(seed: Size) -> Scenario {
  var rng = random.new(seed), layout = Layout.new(), script = List<Fault>()
  for number in 0..rng.between(1, 9) {
    offset = if number == 0 { seed } else { layout.next_offset() }
    size = rng.below(15)
    layout.add(Request { offset, bytes: rng.bytes(size) }) catch _ { panic("they're end to end") }
  }

  for _ in 0..rng.below(8) {
    deliveries: List<Delivery> = [:prompt, :prompt, :dropped, :reordered, :delayed(10)]
    script.push(Fault {
      cut: if rng.chance(0.4) { Size(rng.below(8)) } else { none },
      delivery: deliveries[rng.below(5)],
      stall: if rng.chance(0.2) { u8(rng.below(40)) } else { 0 },
    })
  }

  Scenario { name: "seed-{seed}", summary: "", layout, script }
}

fn last_screen(scenario: Scenario, bug: Bug?) -> Text {
  var app = App.new([scenario], bug), session = ui.Session.new((120, 40))
  session.send_keys("\rv")
  frame = session.render((edit provider) => with ui.View = edit provider { show(edit app) })
  screen = frame.text()
  if screen.count("✓") + screen.count("✗") != 4 { panic("there's no verdict in {screen}") }
  screen
}

fn main() {
  is_check = Env.args().any(word => word == "check")
  for seed in 0..200 {
    scenario = drawn_scenario(seed)
    for bug in [none] + Bug.all.map(each => some(each)) {
      if is_check {
        _ = check.run([scenario], bug)
      } else {
        Console.print(last_screen(scenario, bug))
      }
    }
  }
}
END

stet build src/runs.stet --dev -o runs > build.log 2>&1 || fail "$(cat build.log)"
for place in check screen; do
  timeout 120 ./runs $place > $place.txt || fail "no verdict came after $(tail -n 40 $place.txt)"
  grep -oE 'seed-[0-9]+|run cut off:( [a-z]+)+|\(fault [a-z0-9 ]+\)' $place.txt > $place.said
done

diff check.said screen.said > diff.txt || fail "the check and the screen differ: $(head diff.txt)"

# Otherwise the mistakes would be too few, or too many, to show much.
for words in ": PASS" ": ABANDONED" "never finished;" "full ring;" "cut nothing" "never struck"; do
  grep -qF "$words" check.txt || fail "no run shows \"$words\""
done
