#!/bin/sh
# Gives a copy of src/client.stet drawn mistakes, in anything that it posts or reports, and runs it
# on drawn scenarios, alone and with each planted bug. Every run has to end in a verdict, in the
# check and on the screen, and the two have to give the same cut-off and warnings.
. "$(dirname "$0")/../test_support/edited_copy.sh"

edit_client "it makes drawn mistakes" '/^import .\/rules/i\
import /test_support/mistakes { Mistakes }
     s/^pub unique type Client {/& mistakes: Mistakes,/
     s/^  Client { pending, requests:/  Client { mistakes: Mistakes(requests), pending, requests:/
     s/^pub fn Client.poll(/fn Client.poll_rightly(/
     s/^pub fn Client.receive(/fn Client.receive_rightly(/'
cat test_support/mistaken_calls.stet.in >> src/client.stet

build test_support/drawn_runs.stet
for place in check screen; do
  timeout 120 ./drawn_runs $place > $place.txt ||
    fail "no verdict came after $(tail -n 40 $place.txt)"
  grep -oE 'seed-[0-9]+|run cut off:( [a-z]+)+|\(fault [a-z0-9 ]+\)' $place.txt > $place.said
done

diff check.said screen.said > diff.txt || fail "the check and the screen differ: $(head diff.txt)"

# Otherwise the mistakes would be too few, or too many, to show much.
for words in ": PASS" ": ABANDONED" "never finished;" "full ring;" "cut nothing" "never struck"; do
  grep -qF "$words" check.txt || fail "no run shows \"$words\""
done
