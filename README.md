# Ring Fault Scenario Runner

This program tests how a storage client copes with a faulty submission ring. The client posts writes, and a simulated ring follows a script of faults. It may store only part of a write, stall, or drop, delay or reorder a completion. The client has to resubmit the rest from the exact offset, without storing any byte twice. At the end, a verdict compares the bytes that reached storage with what was asked.

The program comes with a library of scenarios, a correct client, and eight bugs that you can plant in that client. The correct client is proved never to fail, whatever the script. The screens and most of the reading of files are only tested. [What's proved](#whats-proved) gives the details.

## Watching a run
Build the program, and start it in a terminal:

    stet build
    tmp/main

Type `swts`, which finds short-write-then-stall, and press Enter. Space steps through the run, and `v` skips to the verdict, which is PASS. Then press Tab to plant a bug in the client, and the verdict turns to FAIL: "A2 is at 1000, not 1005". Requests are named A, B and C, and A's submissions are A1, A2 and so on.

| Screen | Keys |
|-|-|
| Picker | Letters search, Up and Down select, and Enter runs. Esc clears the search, or quits if it's empty. |
| Run | Space or Right steps, Left steps back, and `p` plays or pauses. `v` or End goes to the verdict, and Home to the start. Page Up and Page Down scroll the log. Esc returns to the picker, and `q` quits. |
| Both | Tab changes between the correct client and the eight with a planted bug. Ctrl-C quits. |

The whole command line is `tmp/main [--check] [--client NAME] [FILE...]`. The option `--client` chooses the screen's first client, or the check's. NAME is `correct`, which is the default, or a planted bug: restarts, skips-a-byte, ignores-count, retries-blindly, assumes-order, gives-up-quietly, waits-forever or reports-again.

## Checking scenarios without the screen
`--check` needs no terminal. It runs the scenarios in the files that you name, or the library's if you name none. These commands save a scenario as torn.txt, and check it with a planted bug:

```sh
cat > torn.txt <<'END'
# Seen in production
scenario torn-journal
summary A write is cut short, and nobody is told.
write journal-entry
write commit-mark
fault 1 cut 6 drop
fault 4 delay 5 stall 2
END
tmp/main --check --client restarts torn.txt
```

The check prints a line for each scenario, and then a count:

    torn-journal: FAIL: A2 is at 1000, not 1006; 1000 was written more than once
    1 checked, 1 bad

After the name comes `PASS`, `ABANDONED`, `ABANDONED, not allowed` if the scenario has no may-abandon, or `FAIL: ` and the verdict's breaches. A run is bad if it's FAIL, or ABANDONED and not allowed. The exit code is 0 if none is bad, and otherwise 1.

If a run was cut off, its last step's words come before the breaches, which may be there only because the client was stopped:

    drop-completion: FAIL: run cut off: the client never finished; A1 was silently lost

The line may end in either or both of these warnings, in this order, each for the lowest such N. They change no verdict, count or exit code. On the screen, the Verdict panel's title has the same warnings, as in "Verdict (fault 2 never struck)".

| Warning | Meaning |
|-|-|
| ` (fault N cut nothing)` | Its entry was served, but its `cut BYTES` met a query or a write of at most BYTES bytes. The fault's other effects still struck. |
| ` (fault N never struck)` | Its entry was never served. |

## Trying your own client
The client under test is src/client.stet, and the ring's format is in src/format.stet. `Client.poll` says what the client posts or reports next, and `Client.receive` handles a completion. Edit those, and then build again and check the library:

    stet build
    tmp/main --check

Your client still goes by the name `correct`. For a first try, change `timeout_ticks` from 8 to 100. That client is too patient, so the check ends in "17 checked, 2 bad".

The proofs are about the client as it comes, and `stet build` doesn't check them. Run `stet prove` to see whether they hold for yours. The claims have to compile even so, and those in src/agreement.stet and src/proofs/bench.stet name some of the client's fields.

## Writing a scenario file
You can name any number of files, and the picker lists their scenarios in order, ahead of the library's. To add a scenario to the library itself, list it in src/library.stet.

Spaces or tabs separate words. Lines may be indented, and may end in CRLF. Blank lines are skipped, and so are those that begin with #. Numbers are plain digits, and [Limits](#limits) has the ranges and sizes.

| Line | Meaning |
|-|-|
| `scenario NAME` | This begins a scenario, whose other lines follow in any order. NAME is made of lowercase letters, digits and hyphens. No other scenario may have it, in any file or the library. |
| `write TEXT` | This adds the next request. TEXT is printable ASCII, with no space. `write` alone is an empty request. |
| `write TEXT at OFFSET` | This does the same, with the request's first byte at OFFSET. An empty request takes no offset, so `write at 5` is refused, while `write at` writes the word "at". |
| `fault N` | This gives entry N one or more effects, in any order: `cut BYTES`, `stall TICKS`, and at most one of `drop`, `reorder` and `delay TICKS`. A line can't repeat an effect, and a scenario can't repeat an N. |
| `summary TEXT` | This describes the scenario in printable characters, and may be given once. |
| `may-abandon` | This tells the check that giving up is acceptable here, and may be given once. In the library, just the three until-abandoned scenarios have it. |

A `write` with no offset begins where the request before it in its scenario ends, or at 1000 if it's the first. So here commit-mark is at 4103:

    scenario page-edge
    write journal-entry at 4090
    write commit-mark
    fault 1 cut 6

Requests may leave gaps and come in any order of offset. They're named, listed and first submitted in the order of their lines. **Two requests in a scenario can't share a byte,** since even the correct client would then store it twice. The later line is refused, whether or not it gives an offset.

The script lists every entry up to the highest N, and those with no fault go well. Faults that don't fit in the picker are counted, as in "and 24 more".

Anything else is refused before anything runs, with exit code 2. Standard error gets `FILE:LINE: ` and what to fix, for the first mistake met. A file that's unreadable, too large, not UTF-8 or without a scenario gets `FILE: ` and the reason.

## How a run goes
The ring has four slots, and serves one entry a tick, in order. An entry is a *write*, or a *query* that asks for a write's completion again. A script's nth fault goes to the nth entry. It can cut a write short, drop, delay or reorder the completion, and stall the ring afterward.

After a short completion, the client resubmits the rest. After 8 ticks of silence it posts a query, since a blind retry could store bytes twice. It abandons a request after three unanswered queries, or three completions in a row that stored nothing.

An abandoned request may hold just a first part of its bytes. **An abandoned write may still reach storage,** as in stall-until-abandoned, since the ring can't cancel an entry. So whoever retries an abandoned request can store bytes twice.

A run is cut off in two cases. Its verdict is then FAIL, with the rules judged on what had happened by then.
- **The client has taken 100 turns for each request.** They're counted from the start, and afresh each time the ring serves an entry that the script lists. A turn is a post or a report that the client is polled for, or a tick in which the ring is idle, so stalls and delays cost it nothing. The last step reads "run cut off: the client never finished".
- **The client posts into a full ring.** That entry never reaches the ring, and the last step reads "run cut off: the client posted into a full ring".

## The verdict
A run is judged by four rules, which src/rules.stet gives in full:
1. A resubmission starts at its request's offset plus the bytes already stored.
2. No byte is duplicated or skipped, and no request is reported completed too soon.
3. No completion reports more bytes than were submitted.
4. Every submission is accounted for. Each request is reported exactly once, even an empty one, and nothing else is reported.

The verdict is FAIL if a rule was broken, ABANDONED if none was but the client gave up on a request, and otherwise PASS. A FAIL names one breach of each broken rule. That's the earliest, with two exceptions:
- For rule 2, a bad byte is the one with the lowest offset, in any request or in a gap between two.
- For rule 4, it's the first of these that applies: a submission that was silently lost, the earliest report too many, the first request with no report, and a client that never finished.

## Limits
A scenario file has to keep within these sizes:
- A file has at most 100,000 bytes.
- A name has 1 to 30 characters, and a summary has at most 160.
- A scenario has one to nine requests, of at most 14 bytes each.
- OFFSET is from 0 to 9000, though a request may run past 9000, or begin past it if it gives no offset.
- N and TICKS are from 1 to 255, and BYTES is from 0 to 255.

Two things in a file can surprise you:
- A carriage return that isn't before a line feed ends no line, so in a comment it hides what follows.
- `may-abandon` excuses every request in its scenario.

The screen has these limits:
- It's laid out for a terminal of 80 by 24 or more, which has room for any scenario that a file allows. A larger one in src/library.stet is judged correctly, but its panels are cut off and don't scroll.
- It can't take a scenario from a pipe on standard input.

An edited client can miss its verdict in two ways:
- A client that loops inside one call of `poll` or `receive` is never cut off. It freezes the screen, and Ctrl-C does nothing.
- A client that floods the ring with large writes, or with tens of thousands of reports, can take gigabytes of memory, and may run out. That's because each step keeps a copy of the ring. A very large scenario in src/library.stet is costly for the same reason: eight requests of 4 KB with 32 short writes take about 375 MB.

## What's proved
`stet prove` checks the proofs. They hold for every script, and for any requests that don't share a byte, which is true of every scenario. They're about the client as it comes, with or without a planted bug, taking turns with the ring as it does on the screen and in the check. They don't cover what's drawn, and they don't rule out a panic or running out of memory.

### The correct client never fails
It keeps all four rules, so its verdict is PASS or ABANDONED.
- It's never cut off, however many faults the script has and however long its stalls and delays are.
- Each write starts at its request's offset plus the bytes that the ring has stored of it, and holds exactly the rest.
- At every step, no byte has been stored twice, skipped or stored outside a request.
- A request that's reported completed has exactly its bytes in storage, then and at the end. An abandoned one has a first part of them, or none.
- Each request has exactly one report, and no submission is lost. The compiler also refuses code that drops a submission without completing, resubmitting or abandoning it.
- It acts on every completion that it's handed for a submission that it's waiting on. It gives up only when its count of queries or of empty completions is at the limit, or a completion reports too many bytes.

### Every run ends, even with a planted bug
- Working out its verdict ends too. Either the last step says that the run was cut off, or it wasn't cut off and the ring has served every entry.
- A request's first write holds all of it, and goes to its own offset.
- The ring stores just the bytes that it reports, and no completion reports more bytes than its submission held. A query's answer is the count that its write stored, so long as the client asks only about writes that it has posted.
- The steps have every entry that was posted, and account for every byte that was stored.

### The verdict follows the four rules
- It's worked out from the steps and the final storage of the whole run that's being shown, with the chosen client.
- It marks a rule as broken just when the steps or storage break it, and it's FAIL just when any rule is. Otherwise it's ABANDONED if the client gave up on a request, and PASS if it didn't.
- A run that was cut off is a FAIL.
- When it names a bad byte, no request has one at a lower offset.
- After a PASS, storage has each requested byte written exactly once, and no others.
- After a PASS or an ABANDONED, the steps have exactly one report for each request and none for anything else. No request was reported completed before the ring had stored all of its bytes.

### The check's exit code follows them too
The check returns 0 just when every scenario that it's given keeps all four rules with the chosen client, and has no request abandoned without may-abandon. Otherwise it returns 1.

### Reading a file is only partly proved
- Neither the check nor the screen starts until loading has succeeded.
- A scenario from a file has one to nine requests of at most 14 bytes, and a script of at most 255 entries. No other scenario in that file has its name.
- Reading one `write` line adds one request, with its text, at the offset that it gives or else where the one before it ends.
- Reading one `fault` line changes only the entry that it names, and never replaces an earlier fault.

## What's only tested
`stet test --scripts` runs the tests, and nothing but tests covers the following.

**Files**
- A file runs as you wrote it, or is refused at its first mistake. No proof says that a good file is accepted, that its lines are split into the right words and each reaches its scenario, or that a fault has the effects that its line gives. Generated files are compared with a plain model of the format.
- No scenario has a name that's in another file or the library.

**Runs**
- The client gets its requests through when the ring lets it, and counts ticks, queries and empty completions correctly. A client that gave up too soon would still keep all four rules.
- Requests are first submitted in the order of their lines.
- Each fault strikes its own entry and does what it says, and every completion that arrives is handed to the client.
- The steps have every completion, and every report by a faulty client.
- A faulty client is cut off at the right moment, and waits-forever isn't while its answer is still to come.
- No byte is duplicated or skipped when the client and the ring run at the same time, each at its own pace. A simulation checks that at each step.
- No run panics. Serving an empty or stalled ring would, and so would any overflow or bad index that the compiler couldn't rule out, since those are checked at run time.

**Edited clients**
- An edited client gets a verdict, whatever it posts or reports, with or without a planted bug. test/any-client.sh draws its mistakes, and the scenarios.
- One that goes silent, or posts or reports forever, gets its verdict within two seconds on the library's scenarios. test/edited-clients.sh makes those edits, and others such as giving up on every short write.

**What you're shown**
- The verdict names the right breach, beyond what's said above of a bad byte, and the right faults get a warning.
- The check is given the right scenarios and client. Its lines and warnings say what the screen does, including that a run was cut off.
- Every request and the whole verdict fit at 80 by 24, and a run of 255 faults opens within two seconds.
- The search, the planted bugs and the screens work as described, including the verdict's words.
