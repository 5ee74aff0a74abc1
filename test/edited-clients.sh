#!/bin/sh
# Makes mistakes in a copy of src/client.stet, as a user might, and checks what each run then shows.
# No planted bug goes on posting or reporting forever, so only an edit can try that.
. "$(dirname "$0")/../test_support/edited_copy.sh"

# Takes the same as edit_client, and runs the library with that client and each planted bug.
run_with() {
  edit_client "$1" "$2"
  build test_support/library_runs.stet
  timeout 60 ./library_runs > output.txt || fail "not every run ended in a verdict"
}

# Runs the real program's check with these options, and expects it to find a bad run.
check() {
  code=0
  timeout 60 ./main --check "$@" > output.txt || code=$?
  [ "$code" = 1 ] || fail "the check exited with $code"
  [ "$(wc -l < output.txt)" -eq 18 ] || fail "the check printed $(cat output.txt)"
}

press() { timeout 60 ./screens "$@" > output.txt || fail "the screen crashed"; }
enter=$(printf '\r')
tab=$(printf '\t')

expect_line() { grep -qxF "$1" output.txt || fail "no run shows \"$1\""; }
expect_text() { grep -qF "$1" output.txt || fail "there's no \"$1\" in $(cat output.txt)"; }
expect_end() { [ "$(tail -n 1 output.txt)" = "$1" ] || fail "it ended in $(tail -n 1 output.txt)"; }

never_finished="run cut off: the client never finished"
full_ring="run cut off: the client posted into a full ring"

expect_none_finished() {
  if grep -vF ": $never_finished; failed; " output.txt >&2; then
    fail "those runs weren't cut off and failed"
  fi
}

run_with "it never times out" \
  's/@deadline is none or @deadline is some(at) and at <= now/@deadline is none/
   s/is_due(self, now/is_due(self, _now/'
expect_line "drop-completion, edited: $never_finished; failed; A1 was silently lost"

run_with "it posts forever" '/due.deadline = now + timeout_ticks/d'
expect_none_finished

# This all happens within one tick, and under gives-up-quietly it doesn't even add a step.
run_with "it reports forever" '/if not has_room { return none }/i\
  if @pending.first() is some(first) {\
    return :report(Report { tag: first.flight.tag, ending: :abandoned(:no_answer) })\
  }'
expect_none_finished

run_with "it reports again" \
  's/else return :ignored/else return :report(Report { tag, ending: :completed })/'
expect_line \
  "stall-until-abandoned, edited: client reports A completed; failed; A was reported more than once"

# This breaks no rule, so only the real program's check can catch it.
edit_client "it gives up on any short write" 's/if count > flight.size()/if count != flight.size()/'
build src/main.stet
check
expect_line "short-write: ABANDONED, not allowed"
expect_end "17 checked, 12 bad"

edit_client "it's too patient" 's/^pub const timeout_ticks = 8/pub const timeout_ticks = 100/'
build src/main.stet
check
expect_line "short-write-then-drop: FAIL: $never_finished; \
1006 was never written; A1 was silently lost"
expect_end "17 checked, 2 bad"

edit_client "it posts into a full ring" '/if not has_room { return none }/d'
build src/main.stet
check
expect_line "reorder-after-wrap: FAIL: $full_ring; \
1000 was never written; A1 was silently lost (fault 5 never struck)"
expect_end "17 checked, 3 bad"
bad=$(grep FAIL output.txt | cut -d : -f 1 | paste -s -d ' ' -)
[ "$bad" = "reorder-after-wrap stall-with-full-ring everything-at-once" ] || fail "$bad failed"
build test_support/screens.stet
press "wrap$enter " v
expect_text "step 5/5"
expect_text "t0   #1  client submits A1"
expect_text "t0   #2  client submits B1"
expect_text "t0   #3  client submits C1"
expect_text "t0   #4  client submits D1"
expect_text "t0       $full_ring"
expect_text "FAIL: a rule was broken."

# Entry 1 is posted but never served, so its cut isn't said to have cut nothing.
printf 'scenario five\nwrite a\nwrite b\nwrite c\nwrite d\nwrite e\nfault 1 cut 1\n' > five.txt
./main --check five.txt > output.txt || true
expect_line "five: FAIL: $full_ring; \
1000 was never written; A1 was silently lost (fault 1 never struck)"

# A query that retries-blindly answers for itself is never posted, so it needs no room.
edit_client "only its writes wait for room" \
  's/if not has_room {/if not has_room and @pending.any(each => each.deadline is none) {/'
build src/main.stet
printf 'scenario x\nwrite a\nwrite b\nwrite c\nwrite d\nwrite e\nfault 1 stall 12\n' > stall.txt
./main --check stall.txt > output.txt || true
expect_text "x: FAIL: $full_ring; "
./main --check stall.txt --client retries-blindly > output.txt || true
expect_line "x: FAIL: B2 is at 1001, not 1002; 1001 was written more than once"

edit_client "it tags every write as a first attempt" \
  's/^  :post(:write(write/  :post(:write(Write { ..write, tag: Tag { ..write.tag, attempt: 0 } }/'
build src/main.stet
for client in correct skips-a-byte ignores-count retries-blindly assumes-order gives-up-quietly \
  waits-forever reports-again; do
  check --client "$client"
done

check --client restarts
expect_line "short-write: FAIL: A1 is at 1000, not 1005; 1000 was written more than once"
build test_support/screens.stet
press "swts${enter}v" "$tab" "$tab"
expect_text "client: restarts"
expect_text "client: skips-a-byte"
[ "$(grep -c "FAIL: a rule was broken." output.txt)" = 3 ] ||
  fail "the screens were $(cat output.txt)"
