# Reviews

## 2027-01-07, at f14fef7
**No bug found.**

What was tried, on the built program:
- The check's lines and exit codes against a throwaway model in Python, on 50,886 runs: random files with offsets, gaps, empty requests and faults around the timeout, with all nine clients. None differed. The model was written after reading the code, so it could share a mistaken rule.
- Odd files: CRLF, lone CRs, byte-order marks, control characters, huge and zero-padded numbers, "at" and # as a request's text, the same file twice, a link, a pipe, a folder and /dev/zero. Also odd options, and output to a full disk.
- Files of nearly 100,000 bytes, with 5,200 scenarios or with 16 of 255 faults. Each was checked in under 0.1 s.
- The screen, on a terminal of 80 by 24: the longest name, summary and requests, wide and combining characters, keys typed ahead, names that resemble each other, and Tab, Esc and Home while playing or scrolled back.
- Nine edited clients. Six with a wrong offset, wrong bytes, a mismatched completion, endless posts or an early finish got a FAIL. The other three are 1, 3 and 4 below.

### For the owner to decide
README.md or NOTES.md allows each of these, or leaves it open, but it could hurt a user.
1. **A patient client is told that it lost a submission.** With `timeout_ticks = 100` as the only edit, `--check` prints `short-write-then-drop: FAIL: 1006 was never written; A1 was silently lost`. The run was cut off at the limit of 100 turns, just as the client's query was due. The check's line doesn't say so. Only the screen's last step does.
2. **A `cut` that lands on a query does nothing, and there's no warning.** With `write abcdef`, `fault 1 drop` and `fault 2 cut 1`, entry 2 is the query. The check prints a plain PASS even for `--client restarts`, and the log reads "ring answers that A1 stored 6 bytes [cut to 1 byte]". The author may believe that a short write was tested.
3. **A client that posts into a full ring gets a panic, and no verdict.** Remove the `has_room` test from `Client.poll`. `--check` stops at reorder-after-wrap with exit code 101, and runs no later scenario. The picker says "A bug stopped the last change". README.md names this panic, but rule 6 in NOTES.md says that every run ends in a verdict.
4. **A client that loops inside `poll` freezes the screen, and Ctrl-C does nothing.** Change that test to `while not has_room { }`, and open reorder-after-wrap. It had to be killed.
5. **A trace that overwrites its own bytes can't be run.** `write aaaa at 0` and then `write bb at 2` is refused. This is the first open question in NOTES.md.
6. **A comment that ends in a lone CR hides the next line.** In a file whose other lines end in LF, `# c`, a CR and `fault 1 cut 1` are all one comment, so `--client restarts` gets PASS with no warning. Any other line with a lone CR that was tried is refused.
