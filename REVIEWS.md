# Reviews

## 2027-01-07, at 2b1da37
One small bug. Nothing that was tried got a stranger's page or a second copy mailed, within what NOTES.md assumes. The cases below begin on a fresh server with `--to-inserter 1 --to-exit 2 --drift 1`.

### Bug: a counter jump of just under 10,000 stalls the line for good
- **Input.** Load a job of 120 one-sheet letters, and `START 1`. The machine's counter jumps by 9,950, so all three cameras begin at cycle 9951. Feed the job cleanly into tray `t`, report 130 cycles, and resend whatever gets `RETRY`.
- **Right answer.** The skipped reports count as lost and the line carries on, with `complete=119 listed=1`. That's what a jump of 9,900 gives. NOTES.md says that it takes a `STOP` and a `START` if the counter jumps further than 10,000.
- **What it did.** Every report from cycle 10001 on gets `RETRY ahead`, however often it's sent, and after a restart. `LINE` stays at `cycle=1 awaiting=FEEDER,INSERTER,EXIT`, and `PULLS t` gives `ERR waiting`. `STOP` gets out of it, with `outstanding=70 complete=47 listed=3`, and 48 of the tray's 120 envelopes on record. Jumps of 9,901 and 9,999 stall too. Nothing wrong is mailed.

### For the owner to decide
These look deliberate, and README.md or NOTES.md covers each. But each was seen, and could hurt.

1. **`WASTE` gives no warning that a letter was mailed a sheet short.** Mail a two-sheet letter, and send `WASTE a/1/1/2`. The reply is `OK listed=0`, just as for a letter that's already listed, so the operator may expect a reprint that never comes. Nothing records the scan. This is the open question in NOTES.md. A mailed letter's sheet that's fed again likewise shows only as an `unexpected` pull.
2. **A camera's contradiction lifts a hold.** With letter 1 cleared in `t`, `FEEDER 9 SHEETS a/1/1/2` makes `RELEASE t 1` give `ERR waiting`. Then `FEEDER 9 SHEETS a/1/1/2 ?` gets `ERR conflict`, and `RELEASE t 1` gives `OK mailed=1`, though both reports had that sheet outside its envelope. A read that gets `ERR late` or `ERR stopped` holds nothing either.
3. **`CANCEL` forgets what was scanned as waste.** After `JOB a 2`, `WASTE a/1/1/1`, `CANCEL a` and `JOB a 2`, the letter is outstanding, and the machine clears that print. So once a job list has been corrected, the bin has to be scanned again, or its letters wait for `END`.
4. **A repeated `WASTE` undoes a repair.** `WASTE a/1/1/1`, a `HAND` that clears the letter, and the same `WASTE` again put the hand envelope on the pull list. That's on the safe side, but a scanner that resends would cost a good envelope.

The gaps that the owner has already decided still behave as NOTES.md says: a contradiction after the verdict, an old `EMPTY` after a reset, `END` before a reprint is fed, an unreported envelope at the back of a tray, a label that an old build released, and the neighbors lost to an empty cycle or a lifted letter.

### What was tried, on the built server
- 250 random mailings against a separate model of where each sheet went, with jams, misreads, slips, lost reports and waste. Each ran once in order, and once shuffled with repeats and kills. The two always agreed, and every mailed envelope was whole. Random commands afterwards caused no panic.
- Odd requests and datagrams: numbers at and past each limit, leading zeros, bytes that aren't UTF-8, a line cut short, and empty or oversized datagrams.
- `WASTE` on outstanding, listed, complete, mailed, reprinted and hand-made letters. Eight operators also sent it at once through 15 kills, and nothing confirmed was lost or counted twice.
- The largest job, names, letters and line with 10,000 cycles waiting. Catching up took 11 s, `STOP` 9 s, and memory peaked at 320 MB, all within what README.md says.
- Data from the first release, saved mid-shift, opens. So does data behind a link. A second server on it exits with 3, and an emptied or corrupted log with 4.
- Two kinds of tampering lose confirmed changes, both in the store library. A log that's cut short after a kill opens at an earlier state, with a line in the server's log. When the data folder was swapped under a running server, a `WASTE` sent at once was confirmed but was missing after a restart, and a later one got `ERR down`.

## 2027-01-08, at 460199b
One bug, which gets a letter mailed a sheet short. Nothing that was tried got a stranger's page or a second copy mailed. The code is as it was at the review above, so its bug is still open. The cases begin as they do there, unless they give a layout.

### Bug: a letter is mailed although the bench found one of its sheets in another envelope
- **Input.** `JOB a 2 2` and `START 1`. Feed letter 1 in cycle 1 and letter 2 in cycle 2, each whole and with its first sheet in the window. The exit rejects letter 1 in cycle 3, and stacks letter 2 at `t 1` in cycle 4. Every report for cycles 1 to 9 arrives, except `EXIT 3 REJECTED a/1/1/1`, which is delayed. An operator opens the rejected envelope, finds letter 2's second sheet in it, and scans everything, as README.md tells them to: `HAND h 1 b7 a/1/1/1 a/1/1/2 a/1/2/2`. Then the delayed report arrives, and they send `PULLS t` and `RELEASE t 1`.
- **Right answer.** `t 1` has to be pulled, and letter 2 is listed. SPEC.md says that a letter is complete only when all its sheets are accounted for in one envelope. Rule 8 in NOTES.md says that no letter stays complete once a sheet of that print is in a set that the bench rejects. It's also what happens if the report comes before the `HAND`: `taken_back=1`, then `seen_again` and `ERR pulls`.
- **What it did.** `HAND` gives `OK rejected reason=wrong_sheets taken_back=0`, `PULLS t` gives `OK 0`, and `RELEASE t 1` gives `OK mailed=1`. Letter 2 is `mailed`, and `REPRINTS a` lists only letter 1. Nothing warns the operator.
- **How long the gap lasts.** It happens for a scan made after the feeder read the letter and before its pocket is settled. If that one report never arrives, the scan can come 97 cycles after the envelope was stacked, with the same result. A `WASTE a/1/2/2` after the `HAND` does get the envelope pulled.
- **The owner may need to rule on it.** The bench's ticket and README.md say that a rejected set changes no letter but a complete one, and the program keeps to that. Neither says what the scan means for a pocket that's settled afterwards. Answer 11 in NOTES.md assumes that such a slip takes a jam, since no camera would see it, but here the server was told of it.

### For the owner to decide
Each of these was seen, and may be deliberate.

1. **A jam costs the next `--drift` pockets, though answer 3 in NOTES.md says "sets".** With `--to-inserter 3 --to-exit 5 --drift 1` and `JOB a 1 1`, feed letter 1 in cycle 1, and report `INSERTER 2 JAM`. Letter 2 is pulled as `jam` if it's fed in cycle 3. But if the feeder pauses until cycle 4, it's cleared, though it's still the next set. That's safe only if a sheet left by a jam can't wait out an empty pocket.
2. **One wrong sheet count can't be mended once any letter of the job is mailed.** Load `JOB a 1 2`, where letter 2 really has three sheets, and mail letter 1. The whole of letter 2 is rejected as `wrong_sheets`, while its first two sheets alone are cleared. `CANCEL` gives `ERR begun` and `FORGET` gives `ERR unfinished`, so the job ends only if that letter is recorded as mailed a sheet short.
3. **A blank line ends an operator's connection, as any `ERR unknown` does.** Of `WASTE a/1/1/1`, an empty line and `WASTE a/1/2/1`, the last gets no reply and lists nothing. A scanner that sends an extra Enter would do that. Neither README.md nor NOTES.md says that the connection is closed.

### What was tried, on the built server
- The bench, `WASTE` and `CANCEL` while the letter's pocket isn't settled, which found the bug.
- A clean run and 11 single faults on each of six layouts, with drifts of 1 to 4. Each cost exactly the letters that answers 2 and 3 in NOTES.md lead one to expect.
- Data from five earlier builds, 12 faulty mailings each, saved mid-shift. The trays, pull lists and letters read the same afterwards, and `STOP`, `WASTE` and `SCRAP` worked on them.
- Writes that fail for lack of room. They gave `RETRY down` or `ERR down`, the server recovered by itself, and nothing confirmed was lost.
- A mailing of 100,000 letters beside seven more jobs of that size, through 21 kills and SIGTERMs with reports in flight. Every letter was cleared and mailed once.
- A drift of 199 on the longest line, with each camera in turn down for nearly 10,000 cycles. Catching up or `STOP` took about 6 s at most, and replaying the exit's whole backlog 13 s.
- Memory filled with jobs, under `STET_MEMORY` of 200M and 500M. The last `JOB` had its connection reset and wasn't saved, and the cameras carried on. But `CANCEL` of a large job was then reset too, so it couldn't free the memory. That's the store library's limit, and took 24 and 99 of the largest jobs.
- Both ends of the cycle counter, a tray stacked past 5,000, control bytes as reads, job names that begin alike, ports in use, the server's replies sent back to it, and the example in README.md.
