# Notes

## Open questions
None.

## Rules that must always hold
1. Nobody receives a page of someone else's letter: a tray is released only when every envelope left in it has been cleared.
2. A letter is complete only when all its sheets, and no others, are accounted for in one envelope. For a hand envelope, exactly the sheets of its latest print were scanned, in order.
3. An unreadable sheet makes every envelope it could have entered suspect. So does a jam, a report that never arrived, or a sheet that's seen to have changed pockets. No pause or restart gets one of the `--drift` sets after a feeder's or inserter's jam or lost report cleared, though `START` ends that count.
4. No letter is listed for reprinting while an earlier reprint is outstanding, whatever becomes of an older print's sheets or envelope.
5. Nobody gets their letter twice, and no letter is dropped: each is outstanding, complete, listed for reprinting or mailed. However the bench, the machine and reprints interleave, it has at most one cleared envelope.
6. No machine envelope of a spoiled print is mailed, however late the reports come. Only `CANCEL` and a new `JOB` undo that, though the bench can save the print until its reprint is ordered.
   - An outstanding or complete print is spoiled when a sheet of it is in a pocket that's settled without completing it, is in a set that the bench rejects, or is scanned as waste. An outstanding one is also spoiled by its run's `END`, and a complete one by pulling or scrapping its envelope.
   - Nothing else spoils one: not time, an older print's sheet turning up elsewhere, or a camera that contradicts itself after the verdict. A mailed letter stays mailed.
   - A spoiled print's letter is listed at once. Its cleared envelope, if that's still in a tray, is taken back and is never mailed.
7. Whatever the server has confirmed to a camera or an operator survives a crash, and a repeated datagram changes nothing.
8. No tray is released under a spent label, so one tray's record never vouches for another's envelopes.
9. No tray is released with both hand and machine envelopes on record.
10. No print is cleared by hand, or mailed, while a camera is on record as reading a sheet of it in a pocket that isn't settled.
11. Taking an envelope back is the only change that a report or `STOP` may make to a position on record.
12. `WASTE` changes no letter but the one that its code names.

## What the program assumes
SPEC.md doesn't describe the machine, so the owner has decided these.
- The line moves one pocket in each cycle. The feeder drops one set of sheets into a pocket, which reaches the inserter and the exit a fixed number of cycles later.
- An unreadable sheet can enter the envelope for its own pocket, or one up to `--drift` pockets before or after it.
- A jam at the feeder or the inserter disturbs every set that lies open between them, and the next `--drift` sets, whenever those are fed. One at the inserter also costs the `--drift` envelopes sealed before it, since it hides whether a sheet slid forward. One at the exit disturbs only the envelope that jammed.
- Two sheets can stick together, so that the camera sees one. A letter is therefore cleared only if the sheets printed just before and after it were seen on either side of it, and running the line empty partway through a run costs the envelope on each side of the break.
- It takes a jam for a readable sheet from inside a set to slide behind another set. The program notices a slip only when that changes what a window shows, and ruling out the rest needs each envelope's weight or thickness.
- The line's network is private, so whoever can reach the ports is a camera or an operator.
- After a counter reset, the cameras have stopped sending old reports by the next `START`. A datagram has no shift number, so otherwise an old `EMPTY` could stand in for a lost `JAM`.
- Every tray has a label that's never used again. So an operator needn't wait for the server before throwing out one that's `missing` or `miscounted`.
- Operators tell the truth: the line is empty at `START`, all of a run has been fed at `END`, and a hand envelope holds just what was scanned.

## Other rules
- A report from before `START`'s cycle counts for nothing, even if it's a jam.
- `END` doesn't wait for reads that haven't arrived. If none has for a print, its letter is listed, and that print has to be pulled.
- A sheet on the line spoils a print only as its pocket is settled, whether that's stacked, is rejected or vanishes. One that was settled before the print was ordered or cleared by hand, or under a build that didn't take envelopes back, isn't looked at again.
- An envelope is judged once the `--drift` pockets behind it have passed the inserter, or the exit for one that the inserter couldn't read.
- A cycle counts as one of the sets after a jam or a lost report only if the feeder's `SHEETS` for it is on record.
- If a camera contradicts itself before a pocket is settled, a code or a label in that report counts for nothing. It spoils no print, and stops no `HAND`, `RELEASE` or `END`.
- A read that isn't a barcode counts as unreadable, even if it isn't UTF-8. Any request but `HAND` or `WASTE` that isn't UTF-8 is `ERR unknown`.
- `WASTE` looks for the run and the letter separately. If the job has both, but that letter wasn't in that run, it gives `OK listed=0`.
- `RELEASE` gives `ERR waiting` for a sheet that's on the line again only if it would otherwise succeed.
- An envelope behind the last position that the exit reported isn't on the pull list. Only the count in `RELEASE` catches it.
- A label whose tray left under a build that didn't spend labels may serve once more, on the machine or at the bench. If that tray was scrapped, the next envelope reported with the label has to be at position 1. Any other may be a late report, so the tray is miscounted.
- A hand tray's label isn't marked `hand` once it's spent. If the exit stacks under it then, `TRAYS` shows only `miscounted`.
- `RETRY ahead` begins 10,100 cycles past the one that `LINE` shows, or 20,000 for a camera that it shows as awaited.
- The distances and the drift are fixed at `START`, and new options take effect at the next one.
