#!/bin/sh
# Makes mistakes in a copy of src/client.stet, as a user might, and checks what each run then shows.
# No planted bug goes on posting or reporting forever, so only an edit can try that.
set -eu
project=$(cd "$(dirname "$0")/.." && pwd)
work=$(mktemp -d)
trap 'rm -rf "$work"' EXIT
cd "$work"
cp -R "$project/src" "$project/package.stet" .

cat > src/main.stet <<'END'
import ./bugs { Bug }
import ./library
import ./narration
import ./replay { Replay }
import ./verdict { Rule }

// Prints a line for each client on each scenario: the last step, the outcome and any breaches.
fn main() {
  for scenario in library.scenarios {
    for bug in [none] + Bug.all.map(each => some(each)) {
      start = Clock.monotonic()
      run = Replay.new(scenario, bug)
      if Clock.monotonic() - start > 2s { panic("{scenario.name} took over two seconds to open") }
      last = narration.describe_event(run.steps[run.steps.size - 1].event)
      breaches = Rule.all.filter_map(rule => run.verdict.breach_of(rule))
      words = breaches.map(breach => narration.describe_breach(breach)).join(", ")
      client = bug?.title else "edited"
      Console.print("{scenario.name}, {client}: {last}; {run.verdict.outcome().name}; {words}")
    }
  }
}
END
rm src/main.tests

fail() { echo "$mistake: $1" >&2; exit 1; }

# Takes the mistake's name, and a sed command that makes it.
build_with() {
  mistake=$1
  sed "$2" "$project/src/client.stet" > src/client.stet
  if cmp -s "$project/src/client.stet" src/client.stet; then fail "the edit no longer applies"; fi
  stet build src/main.stet --dev -o runs > build.log 2>&1 || fail "$(cat build.log)"
}

run_with() {
  build_with "$1" "$2"
  timeout 60 ./runs > runs.txt || fail "not every run ended in a verdict"
}

expect_line() { grep -qxF "$1" runs.txt || fail "no run shows \"$1\""; }

cut_off="run cut off: the client never finished; failed"

expect_all_cut_off() {
  if grep -vF ": $cut_off; " runs.txt >&2; then fail "those runs weren't cut off and failed"; fi
}

run_with "it never times out" \
  's/@deadline is none or @deadline is some(at) and at <= now/@deadline is none/
   s/is_due(self, now/is_due(self, _now/'
expect_line "drop-completion, edited: $cut_off; A1 was silently lost"

run_with "it posts forever" '/due.deadline = now + timeout_ticks/d'
expect_all_cut_off

# This all happens within one tick, and under gives-up-quietly it doesn't even add a step.
run_with "it reports forever" '/if not has_room { return none }/i\
  if @pending.first() is some(first) {\
    return :report(Report { tag: first.flight.tag, ending: :abandoned(:no_answer) })\
  }'
expect_all_cut_off

run_with "it reports again" \
  's/else return :ignored/else return :report(Report { tag, ending: :completed })/'
expect_line \
  "stall-until-abandoned, edited: client reports A completed; failed; A was reported more than once"

# This breaks no rule, so only the real program's check can catch it.
cp "$project/src/main.stet" src/main.stet
build_with "it gives up on any short write" 's/if count > flight.size()/if count != flight.size()/'
code=0
timeout 60 ./runs --check > runs.txt || code=$?
[ "$code" = 1 ] || fail "the check exited with $code"
expect_line "short-write: ABANDONED, not allowed"
[ "$(tail -n 1 runs.txt)" = "17 checked, 12 bad" ] || fail "it ended in $(tail -n 1 runs.txt)"
