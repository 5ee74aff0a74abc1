# Reviews

## 2027-01-07, at f14fef7
**No bug found.**

What was tried, on the built program:
- The check's lines and exit codes against a throwaway model in Python, on 50,886 runs: random files with offsets, gaps, empty requests and faults around the timeout, with all nine clients. None differed. The model was written after reading the code, so it could share a mistaken rule.
- Odd files: CRLF, lone CRs, byte-order marks, control characters, huge and zero-padded numbers, "at" and # as a request's text, the same file twice, a link, a pipe, a folder and /dev/zero. Also odd options, and output to a full disk.
- Files of nearly 100,000 bytes, with 5,200 scenarios or with 16 of 255 faults. Each was checked in under 0.1 s.
- The screen, on a terminal of 80 by 24: the longest name, summary and requests, wide and combining characters, keys typed ahead, names that resemble each other, and Tab, Esc and Home while playing or scrolled back.
- Nine edited clients. Six with a wrong offset, wrong bytes, a mismatched completion, endless posts or an early finish got a FAIL. The other three are 1, 3 and 4 below.

### For the owner to decide
README.md or NOTES.md allows each of these, or leaves it open, but it could hurt a user.
1. **A patient client is told that it lost a submission.** With `timeout_ticks = 100` as the only edit, `--check` prints `short-write-then-drop: FAIL: 1006 was never written; A1 was silently lost`. The run was cut off at the limit of 100 turns, just as the client's query was due. The check's line doesn't say so. Only the screen's last step does.
2. **A `cut` that lands on a query does nothing, and there's no warning.** With `write abcdef`, `fault 1 drop` and `fault 2 cut 1`, entry 2 is the query. The check prints a plain PASS even for `--client restarts`, and the log reads "ring answers that A1 stored 6 bytes [cut to 1 byte]". The author may believe that a short write was tested.
3. **A client that posts into a full ring gets a panic, and no verdict.** Remove the `has_room` test from `Client.poll`. `--check` stops at reorder-after-wrap with exit code 101, and runs no later scenario. The picker says "A bug stopped the last change". README.md names this panic, but rule 6 in NOTES.md says that every run ends in a verdict.
4. **A client that loops inside `poll` freezes the screen, and Ctrl-C does nothing.** Change that test to `while not has_room { }`, and open reorder-after-wrap. It had to be killed.
5. **A trace that overwrites its own bytes can't be run.** `write aaaa at 0` and then `write bb at 2` is refused. This is the first open question in NOTES.md.
6. **A comment that ends in a lone CR hides the next line.** In a file whose other lines end in LF, `# c`, a CR and `fault 1 cut 1` are all one comment, so `--client restarts` gets PASS with no warning. Any other line with a lone CR that was tried is refused.

## 2027-01-07, at ce3e2c0
**No bug found.**

This review looked where the one above didn't. What was tried, on the built program:
- Rule 12, against a build of 513c100, from before offsets. The check's lines and exit codes were the same on 21,600 random runs, with all nine clients.
- Every step of 1,593 random runs with offsets, on a terminal of 80 by 24, which is 47,922 screens. The Storage rows and the ring's slots matched what the log had said so far, and each verdict was whole and matched the check's. One screen couldn't be compared, which is 6 below.
- The picker on 600 random scenarios, some with wide summaries. Each showed all its requests and its summary, and listed or counted every fault. Among 500 similar names, a name typed in full always came first.
- Resizing four screens through 98 sizes, from 1 by 1 to 300 by 100. Nothing panicked, and each came back as it was.
- SIGTERM, SIGHUP, SIGINT, SIGQUIT, Ctrl-C and Ctrl-Z while playing. Each put the terminal back, and closing the terminal ended the program. Also pasted text, odd searches, redirected input and output, and odd file names.
- 120,000 scenarios in 40 files, and 5,000 files with a limit of 64 open. The check took under a second on each, as did opening and searching the 120,000.
- Eight edited clients, with wrong tags, huge offsets, padded or chunked writes, queries in place of writes, endless posts or needless giving up. The check passed only the one that writes in chunks, which is right. See also 3 and 4 below.

### For the owner to decide
README.md or NOTES.md allows each of these, or leaves it open, but it could hurt a user. The six above are still open.
1. **A `cut` that's no shorter than its write does nothing, and there's no warning.** With `write abcdef` and `fault 1 cut 6`, `--check --client restarts` prints a plain PASS. It's an easy slip on a resubmission, which is shorter than its request. This is like 2 above.
2. **The screen never says that a fault didn't strike.** With `write abcdef` and `fault 2 cut 1`, the check adds "(fault 2 never struck)". The screen lists the fault in the picker, and then gives restarts a PASS with four ticks and no warning.
3. **`may-abandon` excuses every request in its scenario.** Change `flight.complete(count)` to `flight.abandon(:closed)` in `Client.receive`, so that the client never completes anything. The check accepts its run of drop-until-abandoned, whose summary says that one write goes through. The library's other scenarios catch this client, but a file's own may not.
4. **An edited client with a wrong tag panics once a bug is planted too.** Make `Client.poll` post every write with attempt 0. By itself, that gets its FAIL. `--check --client restarts` stops at short-write with exit code 101 and "the client queries only writes that it has posted". On short-write-then-stall's screen, Tab says "A bug stopped the last change", and can't get past that client. README.md's list of panics doesn't have this one, and rule 6 in NOTES.md promises a verdict.
5. **The screen can't take a scenario from a pipe on standard input, and blames the terminal.** On a good terminal, `cat page.txt | tmp/main /dev/stdin` exits 1 with "can't use the terminal: the path or the operation is invalid". `tmp/main <(cat page.txt)` works.
6. **Above the verdict, the log can show just the tail of a wrapped step.** Take nine writes of 14 bytes, `fault 9 delay 9 stall 10` and `fault 10 cut 14 drop stall 12`. At 80 by 24 the log has one row, which reads "12]". Page Up shows the rest.
7. **A # in a request looks like a byte that was written again.** After a PASS, `write a#cdef` is stored as "a#cdef", under a title that says "# written again". Only its style tells them apart.
