# Notes

## Rules that must always hold
1. A resubmission starts at the original offset plus the bytes already completed, never earlier and never later.
2. No byte is stored twice or skipped, and a request that's reported completed has exactly its bytes in storage, from that moment on.
3. No completion reports more bytes than were submitted.
4. Every submission ends up completed, resubmitted or reported as abandoned. None is silently lost. Each request is reported exactly once, even an empty one, and nothing else is reported.
5. The verdict never passes a run that broke one of those rules.
6. Every run ends in a verdict, whatever an edited client posts or reports, with or without a planted bug, so long as its own calls return. One that was cut off is a FAIL. The one exception is a client that floods the ring, which may run out of memory first.
7. The correct client is never cut off and never gets FAIL, under any script, and so on any file that's accepted.
8. A scenario file is run exactly as written, or refused whole. So a request's first write goes to the offset that its file gives it, even with a planted bug.
9. The check and the screen say the same of each run: its verdict, that it was cut off just when it was, and a warning just when a fault never struck or a `cut` cut nothing. The check exits 0 only if every scenario ran and none was bad.
10. At 80 by 24, every accepted scenario shows its whole verdict, and the picker shows all its requests.

Rules 1, 2 and 4 are about the correct client. A planted bug is there to break them, and rule 5 covers that.

## Other rules
- If a client reports a request as both completed and abandoned, that breaks rule 4, and rule 2 holds it to "completed".
- The library's requests lie end to end from offset 1000.
- A stray byte that's below or above all the requests is named only if no other byte is bad, and then it's the earliest written. Only an edited client can write one.
- Requests may touch. An empty one has no bytes, so it may lie inside another.
- Writing a byte again is a duplicate, even if the value is the same.
- A reordered completion waits until another has been reaped. If several are waiting, they come out last first.
- A completion for a submission that isn't in flight is ignored. One that reports more than was submitted makes the client abandon the request.
- A timeout runs from when an entry is posted, and not while it waits for a free slot.
- A run goes on until the ring is idle, even if the client is done. One that's cut off stops at once, and whatever is in flight gets no report.
- If an edited client asks about a write that it never posted, the ring answers 0 bytes, and a planted bug takes that write to be empty.
- A query that retries-blindly answers for itself is never posted, so a full ring doesn't cut that off.
- Changing the client during a run starts that run again, or shows the new verdict if the old one was showing.
- The screen's exit code doesn't depend on a verdict. It's 0 after a quit, 130 after Ctrl-C and 1 if there's no terminal.
- The screen says ABANDONED whether or not the scenario has `may-abandon`.
- The command line is checked first, and then each file in turn, from its top. A scenario with no request is met at the next `scenario` line, or at the end of its file.
- A file may begin with a byte-order mark, and a number may have leading zeros. A # later in a line is an ordinary character.
- A summary may be empty, and needn't be ASCII. Its limit counts Unicode characters, without the blanks at either end. Printable means a letter, mark, number, punctuation, symbol or plain space. A tab inside it becomes a space.
- If the picker has no room for all of a summary, as with wide characters, it's cut short there.
- The Ring panel leaves room for the verdict, and counts the completions that don't fit.
