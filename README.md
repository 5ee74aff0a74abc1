# Ring Fault Scenario Runner

A full-screen terminal program that runs a storage client against a simulated submission ring. You pick a fault script by typing part of its name, and step through every submission and completion. At the end, a verdict compares the bytes that reached storage with what was asked.

    stet build
    tmp/main

Try typing `swts`, which finds short-write-then-stall, and press Enter. Space steps through it, and `v` skips to the verdict, which is PASS. Then press Tab to plant a bug in the client, and the verdict turns to FAIL: "A2 is at 1000, not 1005". It's laid out for a terminal of 80 by 24 or more.

| Screen | Keys |
|-|-|
| Picker | Letters search, Up and Down select, and Enter runs. Esc clears the search, or quits if it's empty |
| Run | Space or Right steps, Left steps back, and `p` plays or pauses. `v` or End goes to the verdict, and Home to the start. Page Up and Page Down scroll the log. Esc returns to the picker, and `q` quits |
| Both | Tab changes between the correct client and six with a planted bug. Ctrl-C quits |

## The ring and the client
The ring has four slots, and serves one entry a tick, in order. An entry is a *write*, or a *query* that asks for a write's completion again. A script's nth fault goes to the nth entry. It can cut a write short, drop, delay or reorder the completion, and stall the ring afterward.

Requests are named A, B, C, and A's submissions are A1, A2 and so on. After a short completion, the client resubmits the rest. After 8 ticks of silence it posts a query, since a blind retry could store bytes twice. It abandons a request after three unanswered queries, or three completions in a row that stored nothing.

The verdict is PASS, FAIL with the first breach of each rule, or ABANDONED if no rule was broken but the client gave up on a request.

To add a scenario, list it in src/library.stet. The client is in src/client.stet, and the ring's format in src/format.stet.

## What's proved
The first three are about the correct client. The planted bugs break the rules on purpose.
- Each write starts at its request's offset plus the bytes of the completions that the client has accepted, and holds exactly the rest of the request. No completion is counted twice, and no submission is posted twice.
- A request is reported completed only when those completions add up to its size.
- No request leaves the client without a report. The compiler also refuses code that drops a submission without completing, resubmitting or abandoning it.
- The ring never hands over a completion for more bytes than were submitted under its tag.
- When the verdict is PASS, storage's record has each requested byte written exactly once, and no others.

## What's only tested
- That the client and the ring together never duplicate or skip a byte, and that every run ends. This is tested on every scenario and on generated scripts. A simulation in which the two run at the same time checks the bytes at each step. The verdict also checks all four rules on every run.
- That the client accepts the completions that it should, and gives up only when it should.
- That the ring stores just the bytes that it reports, and storage records them.
- The rest of the verdict: its checks of offsets, counts and lost submissions, ABANDONED, that a good run passes, and that it's handed the run's own events and storage.
- The search, the screens and the planted bugs.
