# Reviews

## 2027-01-07, at 2b1da37
One small bug. Nothing that was tried got a stranger's page or a second copy mailed, within what NOTES.md assumes. The cases below begin on a fresh server with `--to-inserter 1 --to-exit 2 --drift 1`.

### Bug: a counter jump of just under 10,000 stalls the line for good
- **Input.** Load a job of 120 one-sheet letters, and `START 1`. The machine's counter jumps by 9,950, so all three cameras begin at cycle 9951. Feed the job cleanly into tray `t`, report 130 cycles, and resend whatever gets `RETRY`.
- **Right answer.** The skipped reports count as lost and the line carries on, with `complete=119 listed=1`. That's what a jump of 9,900 gives. NOTES.md says that it takes a `STOP` and a `START` if the counter jumps further than 10,000.
- **What it did.** Every report from cycle 10001 on gets `RETRY ahead`, however often it's sent, and after a restart. `LINE` stays at `cycle=1 awaiting=FEEDER,INSERTER,EXIT`, and `PULLS t` gives `ERR waiting`. `STOP` gets out of it, with `outstanding=70 complete=47 listed=3`, and 48 of the tray's 120 envelopes on record. Jumps of 9,901 and 9,999 stall too. Nothing wrong is mailed.

### For the owner to decide
These look deliberate, and README.md or NOTES.md covers each. But each was seen, and could hurt.

1. **`WASTE` gives no warning that a letter was mailed a sheet short.** Mail a two-sheet letter, and send `WASTE a/1/1/2`. The reply is `OK listed=0`, just as for a letter that's already listed, so the operator may expect a reprint that never comes. Nothing records the scan. This is the open question in NOTES.md. A mailed letter's sheet that's fed again likewise shows only as an `unexpected` pull.
2. **A camera's contradiction lifts a hold.** With letter 1 cleared in `t`, `FEEDER 9 SHEETS a/1/1/2` makes `RELEASE t 1` give `ERR waiting`. Then `FEEDER 9 SHEETS a/1/1/2 ?` gets `ERR conflict`, and `RELEASE t 1` gives `OK mailed=1`, though both reports had that sheet outside its envelope. A read that gets `ERR late` or `ERR stopped` holds nothing either.
3. **`CANCEL` forgets what was scanned as waste.** After `JOB a 2`, `WASTE a/1/1/1`, `CANCEL a` and `JOB a 2`, the letter is outstanding, and the machine clears that print. So once a job list has been corrected, the bin has to be scanned again, or its letters wait for `END`.
4. **A repeated `WASTE` undoes a repair.** `WASTE a/1/1/1`, a `HAND` that clears the letter, and the same `WASTE` again put the hand envelope on the pull list. That's on the safe side, but a scanner that resends would cost a good envelope.

The gaps that the owner has already decided still behave as NOTES.md says: a contradiction after the verdict, an old `EMPTY` after a reset, `END` before a reprint is fed, an unreported envelope at the back of a tray, a label that an old build released, and the neighbors lost to an empty cycle or a lifted letter.

### What was tried, on the built server
- 250 random mailings against a separate model of where each sheet went, with jams, misreads, slips, lost reports and waste. Each ran once in order, and once shuffled with repeats and kills. The two always agreed, and every mailed envelope was whole. Random commands afterwards caused no panic.
- Odd requests and datagrams: numbers at and past each limit, leading zeros, bytes that aren't UTF-8, a line cut short, and empty or oversized datagrams.
- `WASTE` on outstanding, listed, complete, mailed, reprinted and hand-made letters. Eight operators also sent it at once through 15 kills, and nothing confirmed was lost or counted twice.
- The largest job, names, letters and line with 10,000 cycles waiting. Catching up took 11 s, `STOP` 9 s, and memory peaked at 320 MB, all within what README.md says.
- Data from the first release, saved mid-shift, opens. So does data behind a link. A second server on it exits with 3, and an emptied or corrupted log with 4.
- Two kinds of tampering lose confirmed changes, both in the store library. A log that's cut short after a kill opens at an earlier state, with a line in the server's log. When the data folder was swapped under a running server, a `WASTE` sent at once was confirmed but was missing after a restart, and a later one got `ERR down`.
