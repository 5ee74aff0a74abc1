#!/bin/sh
# Makes mistakes in a copy of src/client.stet, as a user might, and checks what each run then shows.
# No planted bug goes on posting or reporting forever, so only an edit can try that.
set -eu
project=$(cd "$(dirname "$0")/.." && pwd)
work=$(mktemp -d)
trap 'rm -rf "$work"' EXIT
cd "$work"
cp -R "$project/src" "$project/package.stet" .

cat > src/runs.stet <<'END'
import ./bugs { Bug }
import ./library
import ./narration
import ./replay { Replay }
import ./verdict { Rule }

// Prints a line for each client on each scenario: the last step, the outcome and any breaches.
fn main() {
  for scenario in library.scenarios {
    for bug in [none] + Bug.all.map(each => some(each)) {
      start = Clock.monotonic()
      run = Replay.new(scenario, bug)
      if Clock.monotonic() - start > 2s { panic("{scenario.name} took over two seconds to open") }
      last = narration.describe_event(run.steps[run.steps.size - 1].event)
      breaches = Rule.all.filter_map(rule => run.verdict.breach_of(rule))
      words = breaches.map(breach => narration.describe_breach(breach)).join(", ")
      client = bug?.title else "edited"
      Console.print("{scenario.name}, {client}: {last}; {run.verdict.outcome().name}; {words}")
    }
  }
}
END

cat > src/screen.stet <<'END'
import extra/term_ui as ui
import ./app { App, show }

// Prints the screen that each argument's keys lead to.
fn main() {
  var app = App.new([], none), session = ui.Session.new((80, 24))
  for keys in Env.args() {
    session.send_keys(keys)
    frame = session.render((edit provider) => with ui.View = edit provider { show(edit app) })
    Console.print(frame.text())
  }
}
END

fail() { echo "$mistake: $1" >&2; exit 1; }

# Takes the mistake's name, and a sed command that makes it.
edit_client() {
  mistake=$1
  sed "$2" "$project/src/client.stet" > src/client.stet
  if cmp -s "$project/src/client.stet" src/client.stet; then fail "the edit no longer applies"; fi
}

build() { stet build "src/$1.stet" --dev -o "$1" > build.log 2>&1 || fail "$(cat build.log)"; }

run_with() {
  edit_client "$1" "$2"
  build runs
  timeout 60 ./runs > runs.txt || fail "not every run ended in a verdict"
}

# Runs the real program's check with these options, and expects it to find a bad run.
check() {
  code=0
  timeout 60 ./main --check "$@" > runs.txt || code=$?
  [ "$code" = 1 ] || fail "the check exited with $code"
  [ "$(wc -l < runs.txt)" -eq 18 ] || fail "the check printed $(cat runs.txt)"
}

press() { timeout 60 ./screen "$@" > runs.txt || fail "the screen crashed"; }
enter=$(printf '\r')
tab=$(printf '\t')

expect_line() { grep -qxF "$1" runs.txt || fail "no run shows \"$1\""; }
expect_text() { grep -qF "$1" runs.txt || fail "there's no \"$1\" in $(cat runs.txt)"; }
expect_end() { [ "$(tail -n 1 runs.txt)" = "$1" ] || fail "it ended in $(tail -n 1 runs.txt)"; }

cut_off="run cut off: the client never finished; failed"

expect_all_cut_off() {
  if grep -vF ": $cut_off; " runs.txt >&2; then fail "those runs weren't cut off and failed"; fi
}

run_with "it never times out" \
  's/@deadline is none or @deadline is some(at) and at <= now/@deadline is none/
   s/is_due(self, now/is_due(self, _now/'
expect_line "drop-completion, edited: $cut_off; A1 was silently lost"

run_with "it posts forever" '/due.deadline = now + timeout_ticks/d'
expect_all_cut_off

# This all happens within one tick, and under gives-up-quietly it doesn't even add a step.
run_with "it reports forever" '/if not has_room { return none }/i\
  if @pending.first() is some(first) {\
    return :report(Report { tag: first.flight.tag, ending: :abandoned(:no_answer) })\
  }'
expect_all_cut_off

run_with "it reports again" \
  's/else return :ignored/else return :report(Report { tag, ending: :completed })/'
expect_line \
  "stall-until-abandoned, edited: client reports A completed; failed; A was reported more than once"

# This breaks no rule, so only the real program's check can catch it.
edit_client "it gives up on any short write" 's/if count > flight.size()/if count != flight.size()/'
build main
check
expect_line "short-write: ABANDONED, not allowed"
expect_end "17 checked, 12 bad"

edit_client "it's too patient" 's/^pub const timeout_ticks = 8/pub const timeout_ticks = 100/'
build main
check
expect_line "short-write-then-drop: FAIL: run cut off: the client never finished; \
1006 was never written; A1 was silently lost"
expect_end "17 checked, 2 bad"

edit_client "it posts into a full ring" '/if not has_room { return none }/d'
build main
check
expect_line "reorder-after-wrap: FAIL: run cut off: the client posted into a full ring; \
1000 was never written; A1 was silently lost (fault 5 never struck)"
expect_end "17 checked, 3 bad"
bad=$(grep FAIL runs.txt | cut -d : -f 1 | paste -s -d ' ' -)
[ "$bad" = "reorder-after-wrap stall-with-full-ring everything-at-once" ] || fail "$bad failed"
build screen
press "wrap$enter " v
expect_text "step 5/5"
expect_text "t0   #1  client submits A1"
expect_text "t0   #2  client submits B1"
expect_text "t0   #3  client submits C1"
expect_text "t0   #4  client submits D1"
expect_text "t0       run cut off: the client posted into a full ring"
expect_text "FAIL: a rule was broken."

# Entry 1 is posted but never served, so its cut isn't said to have cut nothing.
printf 'scenario five\nwrite a\nwrite b\nwrite c\nwrite d\nwrite e\nfault 1 cut 1\n' > five.txt
./main --check five.txt > runs.txt || true
expect_line "five: FAIL: run cut off: the client posted into a full ring; \
1000 was never written; A1 was silently lost (fault 1 never struck)"

# A query that retries-blindly answers for itself is never posted, so it needs no room.
edit_client "only its writes wait for room" \
  's/if not has_room {/if not has_room and @pending.any(each => each.deadline is none) {/'
build main
printf 'scenario x\nwrite a\nwrite b\nwrite c\nwrite d\nwrite e\nfault 1 stall 12\n' > stall.txt
./main --check stall.txt > runs.txt || true
expect_text "x: FAIL: run cut off: the client posted into a full ring; "
./main --check stall.txt --client retries-blindly > runs.txt || true
expect_line "x: FAIL: B2 is at 1001, not 1002; 1001 was written more than once"

edit_client "it tags every write as a first attempt" \
  's/^  :post(:write(write/  :post(:write(Write { ..write, tag: Tag { ..write.tag, attempt: 0 } }/'
build main
for client in correct skips-a-byte ignores-count retries-blindly assumes-order gives-up-quietly \
  waits-forever reports-again restarts; do
  check --client "$client"
done
expect_line "short-write: FAIL: A1 is at 1000, not 1005; 1000 was written more than once"
build screen
press "swts${enter}v" "$tab" "$tab"
expect_text "client: restarts"
expect_text "client: skips-a-byte"
[ "$(grep -c "FAIL: a rule was broken." runs.txt)" = 3 ] || fail "the screens were $(cat runs.txt)"
