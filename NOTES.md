# Notes

## Open questions
None.

## Decided by the owner
SPEC.md doesn't describe the machine or the cameras' messages, so the program relies on these answers.

1. **Does the line move one pocket in each cycle?** The feeder is taken to drop one set of sheets into a pocket, which reaches the inserter and the exit a fixed number of cycles later.
2. **Which envelopes could an unreadable sheet have entered?** The one for its own pocket, and those up to `--drift` pockets before and after it.
3. **What does a jam disturb?** At the feeder or the inserter, every set that lies open between them, and the next `--drift` sets, however many empty cycles come before or between them. One at the inserter also costs the `--drift` envelopes sealed before it, since it hides whether a sheet slid forward. At the exit, where envelopes are sealed, only the one that jammed.
4. **Can two sheets stick together, so that the camera sees one?** The program assumes so, and clears an envelope only if the sheets printed just before and after its letter were seen on either side of it. So running the line empty partway through a run costs the envelope on each side of the break.
5. **When does a reprint stop being outstanding?** When it's complete, when one of its sheets leaves the line in any other way, is scanned as waste or is in a set that the bench rejects, or when an operator says that its whole run has been fed. Time alone never ends it. `END` takes the operator's word: if no camera's read of a print has arrived yet, its letter is listed again, and that print has to be pulled.
6. **Is the line's network private?** SPEC.md has no sign-in, so whoever can reach the ports is trusted as a camera or an operator.
7. **Can a datagram be held up while the counter is reset?** A report names only its cycle, so one from before a reset would be taken for a new one. The program assumes that the cameras have stopped sending old reports by the next `START`. Otherwise an old `EMPTY` can stand in for a `JAM` that's lost. Datagrams get no shift number.
8. **Does the operator wait for the server before throwing out a tray that's `missing` or `miscounted`?** They needn't, since its label isn't used again. If a late report puts it back in `TRAYS`, they scrap it.
9. **Can every tray have a label that's never used again?** Yes. A label serves one tray, ever.
10. **Should later evidence take back a cleared envelope?** Yes, if a sheet of the same print is read in a later pocket. A camera that contradicts itself after the verdict changes nothing.
11. **Can a readable sheet from inside a set slide behind another set?** No camera would see that, so the program assumes that it takes a jam. It notices a slip only when that changes what a window shows. Ruling out the rest needs each envelope's weight or thickness.
12. **Do `START` and `END` take the operator's word?** Yes. `START` believes that the line is empty, so a report from an earlier cycle is ignored, even a jam. Answer 5 covers `END`.
13. **Should `RELEASE` wait while a sheet of one of the tray's letters is on the line again?** Yes. If it would otherwise succeed, it gives `ERR waiting` until that pocket is settled.
14. **Can a spoiled print be saved?** Yes, at the repair bench, until its reprint is ordered. The operator is trusted to seal just what they scanned.
15. **Should the record of hand work outlast `FORGET`?** No. `FORGET` drops it with the job's letters, so the client's audit is taken first.
16. **What should `WASTE` do when its sheet's print isn't outstanding?** A listed letter gives `OK listed=0`.
    - If that print is complete, its envelope can't be whole (rule 2). It's taken back as `seen_again`, and the letter is listed.
    - If the letter is mailed, it stays mailed (rule 5). The reply is `OK listed=0`, so only `LETTER` shows that it may have gone out a sheet short.
    - If the letter has a later print, the reply is `OK listed=0`. Rule 4 requires that while the reprint is outstanding. A complete reprint is left alone too, since an old sheet casts no doubt on it.

## Rules that must always hold
1. Nobody receives a page of someone else's letter: a tray is released only when every envelope left in it has been cleared.
2. A letter is complete only when all its sheets, and no others, are accounted for in one envelope.
3. An unreadable sheet makes every envelope it could have entered suspect. So does a jam, a report that never arrived, or a sheet that's seen to have changed pockets.
4. No letter is listed for reprinting while an earlier reprint is outstanding.
5. Nobody gets their letter twice, and no letter is dropped: each is outstanding, complete, listed for reprinting or mailed. However the bench, the machine and reprints interleave, it has at most one cleared envelope.
6. Whatever the server has confirmed to a camera or an operator survives a crash, and a repeated datagram changes nothing.
7. No tray is released under a spent label, so one tray's record never vouches for another's envelopes.
8. No letter stays complete once a sheet of that same print is in a pocket that's settled later, is in a set that the bench rejects, or is scanned as waste. Taking its envelope back is the only change that a report or `STOP` may make to a position on record.
9. An envelope that's taken back is never mailed, and never gets its letter listed while a reprint is outstanding.
10. A hand envelope is cleared only when exactly the sheets of its letter's latest print were scanned, in order.
11. No tray is released with both hand and machine envelopes on record.
12. No print is cleared by hand, or mailed, while a camera is on record as reading a sheet of it in a pocket that isn't settled.
13. A print that `WASTE` has listed is void on the machine, like any other spoiled print.
14. `WASTE` changes no letter but the one that its code names.
15. Once the bench has rejected a set holding a sheet of an outstanding or complete print, no machine envelope of that print is mailed, however late the reports come. Only `CANCEL` undoes that.
16. No pause in feeding gets one of the `--drift` sets after a feeder's or inserter's jam or lost report cleared. That lasts through a restart, and `START` ends it.

## Other rules
- A letter is listed as soon as its print is spoiled, even before its envelope is pulled. That tray can't be released until it is.
- A print that's been spoiled or given up on stays void on the machine. If its sheets are fed again, the envelope has to be pulled. Only `CANCEL` and a new `JOB` make run 1 good there again.
- A sheet on the line spoils a print only as its pocket is settled. One that went through before the print was ordered, or under a build that didn't take envelopes back, isn't looked at again.
- A letter of which no camera read a sheet stays outstanding until `END` or `WASTE`, or until it's cleared by hand.
- An envelope is judged once the `--drift` pockets behind it have passed the inserter, or the exit for one that the inserter couldn't read. Until then its tray is `waiting`.
- A read that isn't a barcode counts as unreadable, even if it isn't UTF-8. `WASTE` gives `ERR bad` for one. Any request but `HAND` or `WASTE` that isn't UTF-8 is `ERR unknown`.
- `WASTE` looks for the run and the letter separately. If the job has both, but that letter wasn't in that run, it gives `OK listed=0`.
- If a camera contradicts itself, that cycle's report counts as lost for every envelope that's still on the line. So a code or a label in it counts for nothing, unless its pocket was already settled: it takes nothing back, and stops no `HAND` or `RELEASE`.
- If the stacker's position in a tray repeats or goes back, the tray is miscounted, and can only be scrapped.
- A label whose tray left under a build that didn't spend labels may serve once more, on the machine or at the bench. If that tray was scrapped, the next envelope reported with the label has to be at position 1. Any other may be a late report, so the tray is miscounted.
- A hand tray's label isn't marked `hand` once it's spent. If the exit stacks under it then, `TRAYS` shows only `miscounted`.
- An envelope behind the last position that the exit reported isn't on the pull list. `RELEASE` refuses the count, and the tray should be scrapped.
- `RETRY ahead` begins 10,100 cycles past the one that `LINE` shows, or 20,000 for a camera that it shows as awaited.
- The distances and the drift are fixed at `START`, and new options take effect at the next one.
- A forgotten job's name can't be used again. A canceled job's can.
