# Ring Fault Scenario Runner

A full-screen terminal program that runs a storage client against a simulated submission ring. You pick a fault script by typing part of its name, and step through every submission and completion. At the end, a verdict compares the bytes that reached storage with what was asked.

    stet build
    tmp/main [--check] [--client NAME] [FILE...]

Try typing `swts`, which finds short-write-then-stall, and press Enter. Space steps through it, and `v` skips to the verdict, which is PASS. Then press Tab to plant a bug in the client, and the verdict turns to FAIL: "A2 is at 1000, not 1005". It's laid out for a terminal of 80 by 24 or more.

| Screen | Keys |
|-|-|
| Picker | Letters search, Up and Down select, and Enter runs. Esc clears the search, or quits if it's empty |
| Run | Space or Right steps, Left steps back, and `p` plays or pauses. `v` or End goes to the verdict, and Home to the start. Page Up and Page Down scroll the log. Esc returns to the picker, and `q` quits |
| Both | Tab changes between the correct client and eight with a planted bug. Ctrl-C quits |

`--client NAME` chooses the screen's first client, or the check's. It's `correct`, the default, or a planted bug: restarts, skips-a-byte, ignores-count, retries-blindly, assumes-order, gives-up-quietly, waits-forever or reports-again.

## Scenario files
Name any number of files, and the picker lists their scenarios in order, ahead of the library's.

    # Seen in production
    scenario torn-journal
    summary A write is cut short, and nobody is told.
    write journal-entry
    write commit-mark
    fault 1 cut 6 drop
    fault 4 delay 5 stall 2

Spaces or tabs separate words. Lines may be indented, and may end in CRLF. Blank lines, and those beginning with #, are skipped.

| Line | Meaning |
|-|-|
| `scenario NAME` | Begins a scenario, whose other lines follow in any order. NAME is 1 to 30 lowercase letters, digits or hyphens. No other scenario may have it, in any file or the library |
| `write TEXT` | Adds the next request: up to 14 printable ASCII characters, with no space. `write` alone is an empty request. A scenario has one to nine |
| `write TEXT at OFFSET` | The same, with the request's first byte at OFFSET, which is plain digits from 0 to 9000. An empty request takes no offset, so `write at 5` is refused, while `write at` writes the word "at" |
| `fault N` | Gives entry N one or more effects, in any order: `cut BYTES`, `stall TICKS`, and at most one of `drop`, `reorder` and `delay TICKS`. A line can't repeat an effect, nor a scenario an N. Numbers are plain digits, from 1 to 255, but BYTES may be 0 |
| `summary TEXT` | Up to 160 printable characters, at most once |
| `may-abandon` | Tells the check that giving up is acceptable here, at most once. In the library, just the three until-abandoned scenarios have it |

A `write` with no offset begins where the request before it in its scenario ends, or at 1000 if it's the first. So here commit-mark is at 4103:

    scenario page-edge
    write journal-entry at 4090
    write commit-mark
    fault 1 cut 6

Requests may run past 9000, leave gaps and come in any order of offset. They're named, listed and first submitted in the order of their lines. **Two requests in a scenario can't share a byte,** since even the correct client would then store it twice. The later line is refused, whether or not it gives an offset.

The script lists every entry up to the highest N, and those with no fault go well. Faults that don't fit in the picker are counted, as in "and 24 more".

Anything else is refused before anything runs, with exit code 2. Standard error gets `FILE:LINE: ` and what to fix, for the first mistake met. A file that's unreadable, over 100,000 bytes, not UTF-8 or without a scenario gets `FILE: ` and the reason.

## The check
`--check` needs no terminal. It runs the files' scenarios, or the library's if no file is given, and prints a line for each:

    $ tmp/main --check --client restarts torn.txt
    torn-journal: FAIL: A2 is at 1000, not 1006; 1000 was written more than once
    1 checked, 1 bad

After the name comes `PASS`, `ABANDONED`, `ABANDONED, not allowed` if the scenario has no may-abandon, or `FAIL: ` and the verdict's breaches. A run is bad if it's FAIL, or ABANDONED and not allowed. The exit code is 0 if none is bad, and otherwise 1.

If a run was cut off, its last step's words come before the breaches, which may be there only because the client was stopped:

    drop-completion: FAIL: run cut off: the client never finished; A1 was silently lost

The line may end in either or both of these warnings, in this order, each for the lowest such N. They change no verdict, count or exit code.

| Warning | When |
|-|-|
| ` (fault N cut nothing)` | Its entry was served, but its `cut BYTES` met a query or a write of at most BYTES bytes. The fault's other effects still struck |
| ` (fault N never struck)` | Its entry was never served |

On the screen, the Verdict panel's title has the same warnings, as in "Verdict (fault 2 never struck)".

## The ring and the client
The ring has four slots, and serves one entry a tick, in order. An entry is a *write*, or a *query* that asks for a write's completion again. A script's nth fault goes to the nth entry. It can cut a write short, drop, delay or reorder the completion, and stall the ring afterward.

Requests are named A, B, C, and A's submissions are A1, A2 and so on. After a short completion, the client resubmits the rest. After 8 ticks of silence it posts a query, since a blind retry could store bytes twice. It abandons a request after three unanswered queries, or three completions in a row that stored nothing.

An abandoned request may hold just a first part of its bytes. **An abandoned write may still reach storage,** as in stall-until-abandoned, since the ring can't cancel an entry. So whoever retries an abandoned request can store bytes twice.

**A run is cut off once the client has taken 100 turns for each request,** counted from the start, and afresh each time the ring serves an entry that the script lists. A turn is a post or a report that the client is polled for, or a tick in which the ring is idle, so stalls and delays cost it nothing. The last step then reads "run cut off: the client never finished". The verdict is FAIL, with the rules judged on what had happened by then. The limit can't stop a client that loops forever inside one call of `poll` or `receive`.

**A run is also cut off if the client posts into a full ring.** That entry never reaches the ring, and the last step reads "run cut off: the client posted into a full ring". The verdict is FAIL, judged in the same way.

Each step keeps a copy of the ring, so an edited client that floods it with large writes, or with tens of thousands of reports, can take gigabytes of memory before it's cut off.

The verdict is PASS, FAIL with one breach of each broken rule, or ABANDONED if no rule was broken but the client gave up on a request. The breach is the earliest, except that a bad byte is the one with the lowest offset, in any request or in a gap between two.

"Every submission is accounted for" also requires exactly one report for each request, even an empty one, and none for anything else. Its line names the first of these that applies: a submission that was silently lost, the earliest report too many, the first request with no report, and a client that never finished.

Your own client goes in src/client.stet, and the ring's format is in src/format.stet. To add a scenario to the library, list it in src/library.stet. At 80 by 24 there's room for nine requests of up to 14 bytes.

## What's proved
A run is judged by four rules, which src/rules.stet gives in full:
1. A resubmission starts at its request's offset plus the bytes already stored.
2. No byte is duplicated or skipped, and no request is reported completed too soon.
3. No completion reports more bytes than were submitted.
4. Every submission is accounted for, and each request is reported exactly once.

The proofs cover every script, and any requests that don't share a byte. No scenario can hold two that do. They cover the client as it is here, with or without a planted bug. If you change it, run `stet prove`, because `stet build` doesn't check them.

**A run with the correct client** keeps all four rules, so its verdict is PASS or ABANDONED, and never FAIL.
- It's never cut off, however many faults the script has and however long its stalls and delays are.
- Each write starts at its request's offset plus the bytes that the ring has stored of it, and holds exactly the rest.
- At every step, no byte has been stored twice, skipped or stored outside a request. A request that's reported completed has exactly its bytes in storage, then and at the end. An abandoned one has a first part of them, or none.
- Each request has exactly one report, and no submission is lost. The compiler also refuses code that drops a submission without completing, resubmitting or abandoning it.
- The client acts on every completion that it's handed for a submission that it's waiting on. It gives up only when its count of queries or of empty completions is at the limit, or a completion reports too many bytes.

**Any run,** even with a planted bug:
- It ends, and so does working out its verdict. Either its last step says that it was cut off, or it wasn't cut off and the ring has served every entry.
- A request's first write holds all of it, and goes to its own offset.
- The ring stores just the bytes that it reports, and no completion reports more bytes than its submission held. A query's answer is the count that its write stored, so long as the client asks only about writes that it has posted.
- The steps have every entry that was posted, and account for every byte that was stored. That they have every completion, and every report by a faulty client, is only tested.

**The verdict** is worked out from the steps and the final storage of the run that's being shown. That's the whole run of its scenario, with the chosen client.
- It marks a rule as broken just when the steps or storage break it, and it's FAIL just when any rule is. Otherwise it's ABANDONED if the client gave up on a request, and PASS if it didn't.
- A run that was cut off is a FAIL.
- When it names a bad byte, no request has one at a lower offset.
- After a PASS, storage has each requested byte written exactly once, and no others.
- After a PASS or an ABANDONED, the steps have exactly one report for each request and none for anything else. No request was reported completed before the ring had stored all of its bytes.

**The check** returns exit code 0 just when every scenario that it's given keeps all four rules with the chosen client, and has no request abandoned without may-abandon. Otherwise it returns 1. What it prints, and that it's given the right scenarios and client, are only tested.

**Files** are only partly proved:
- Neither the check nor the screen starts until loading has succeeded.
- A scenario from a file has one to nine requests of at most 14 bytes, and a script of at most 255 entries. No other scenario in that file has its name. That no other file has it, nor the library, is only tested.
- Reading one `write` line adds one request, with its text, at the offset that it gives or else where the one before it ends.
- Reading one `fault` line changes only the entry that it names, and never replaces an earlier fault.

So **that a file runs as you wrote it is only tested.** No proof says that a good file is accepted, that its lines are split into the right words and each reaches its scenario, or that a fault has the effects that its line gives.

The proofs are about runs in which the client and the ring take turns, as they do on the screen and in the check. They don't cover what's drawn, and don't rule out a panic or running out of memory.

## What's checked at run time
Serving an empty or stalled ring, and any overflow or bad index that the compiler couldn't rule out cause a panic.

## What's only tested
- That the client gets its requests through when the ring lets it, and how it counts ticks, queries and empty completions. A client that gave up too soon would still keep all four rules.
- The byte rule when the client and the ring run at the same time, each at its own pace. A simulation checks that at each step.
- That each fault strikes its own entry and does what it says, and that every completion that arrives is handed to the client.
- Just when a faulty client is cut off, and that waits-forever isn't while its answer is still to come.
- That an edited client which goes silent, or posts or reports forever, gets its verdict within two seconds on the library's scenarios. test/edited-clients.sh makes those edits in a copy of the client.
- That an edited client gets a verdict, whatever it posts or reports, with or without a planted bug. test/any-client.sh draws its mistakes, and the scenarios.
- Which breach the verdict names when a rule is broken, beyond what's said above of a bad byte.
- That requests are first submitted in the order of their lines.
- That a file is read exactly as written, or refused at its first mistake. Generated files are compared with a plain model of the format.
- Which faults get a warning, and that the check's lines and warnings say what the screen does, including that a run was cut off. test/edited-clients.sh also checks a client that gives up on every short write.
- That every request and the whole verdict fit at 80 by 24, and that a run of 255 faults opens within two seconds.
- That no run panics.
- The search, the planted bugs and the screens, including the verdict's words.
