# Envelope Line Reconciler
This server helps a mail house make sure that nobody receives a page of someone else's letter. Cameras along an inserting line send it the barcodes that they read, and it checks each envelope against the job list. It tells operators which envelopes to pull from each tray and which letters to reprint. Everything is on disk before it's confirmed.

## How it works
A *job* is a list of letters. The printer makes them in *runs*: run 1 is the whole job, and each batch of reprints is a new run. A *print* is one run's copy of a letter. Each sheet carries the barcode `JOB/RUN/LETTER/SHEET`, with numbers from 1.

The line is a track of *pockets*, which moves on by one in each *cycle*. The feeder drops a *set* of sheets into a pocket, the inserter seals them in an envelope, and the exit stacks that in a tray or rejects it. Each of those stations has a camera. Once the reports on a pocket and its neighbors are in, the server *settles* it: the envelope is *cleared* if nothing about it is in doubt, and otherwise has to be pulled.

A letter is *outstanding* until its latest print is accounted for. It's *complete* once its envelope is cleared, and *mailed* once that tray is released. If the print is spoiled, the letter is *listed* for reprinting, and the machine can no longer complete that print.

## Running a job
Build the server and start it:

```sh
stet build
tmp/main --cameras 127.0.0.1:7001 --operators 127.0.0.1:7000 --to-inserter 1 --to-exit 2
```

`--to-inserter` and `--to-exit` are the cycles from the feeder to each station. `--drift` (1 by default) is how many pockets from its own a stray sheet can land, and `--data` (./data) is where everything is saved. There's no sign-in, so listen only on the line's own network.

This example needs a server with no saved data. In another bash shell, define `ask` to play an operator, and `cycle` to play the feeder's, inserter's and exit's cameras:

```bash
exec 3<>/dev/tcp/127.0.0.1/7000 4<>/dev/udp/127.0.0.1/7001
line() { read -r reply <&3; echo "$reply"; }
ask() {
  echo "$*" >&3; line
  if [[ $reply =~ ^OK\ ([0-9]+)$ ]]; then for ((n = BASH_REMATCH[1]; n > 0; n--)); do line; done; fi
}
report() { echo "$*" >&4; head -n 1 <&4 >/dev/null; }
cycle() { report FEEDER "$1" "$2"; report INSERTER "$1" "$3"; report EXIT "$1" "$4"; }
```

Load a job whose two letters have one sheet and two, and feed it. The last sheet is missing. The comments show the server's replies.

```bash
ask JOB acme 1 2     # OK letters=2 sheets=3
ask START 1          # OK
cycle 1 'SHEETS acme/1/1/1' EMPTY EMPTY
cycle 2 'SHEETS acme/1/2/1' 'SEALED acme/1/1/1' EMPTY
cycle 3 EMPTY 'SEALED acme/1/2/1' 'STACKED acme/1/1/1 t1 1'
cycle 4 EMPTY EMPTY 'STACKED acme/1/2/1 t1 2'
```

Pull the short envelope from tray `t1`, count the envelopes that are left, and release the tray.

```bash
ask PULLS t1         # OK 1
                     # 2 from_front=2 reason=wrong_sheets address=acme/1/2/1
ask PULLED t1 2      # OK
ask RELEASE t1 1     # OK mailed=1
```

End the run, which would list any letter that no camera saw. Then order the reprints, and ask what to print.

```bash
ask END acme 1       # OK listed=0
ask REPRINTS acme    # OK 1
                     # 2 sheets=2
ask REPRINT acme     # OK run=2
ask RUN acme 2       # OK 1
                     # 2 sheets=2
```

Feed the reprint into a new tray, and release that too. The whole job has now been mailed.

```bash
cycle 5 'SHEETS acme/2/2/1 acme/2/2/2' EMPTY EMPTY
cycle 6 EMPTY 'SEALED acme/2/2/1' EMPTY
cycle 7 EMPTY EMPTY 'STACKED acme/2/2/1 t2 1'
ask PULLS t2         # OK 0
ask RELEASE t2 1     # OK mailed=1
ask STATUS acme      # OK runs=2 outstanding=0 complete=0 listed=0 mailed=2
ask STOP             # OK
```

## The cameras' protocol
Each camera sends one UDP datagram for every cycle, with its station, the cycle's number and a report:

    FEEDER n SHEETS code…
    INSERTER n SEALED code
    EXIT n STACKED code tray position
    EXIT n REJECTED code

Any station may report `EMPTY` or `JAM` instead. The inserter and the exit read the first sheet through the envelope's window, and a camera sends `?` for a code that it can't read. The reply ends with the station and the cycle, as in `OK FEEDER 12`.

| Reply | What it means |
|-|-|
| `OK` | The report is on record. |
| `RETRY ahead` | Its cycle is too far ahead of the server's. |
| `RETRY down` | The server couldn't save it. |
| `ERR bad` | It's malformed, or its station can't make such a report. |
| `ERR late` | The server has gone past its cycle. |
| `ERR stopped` | The line hasn't been started. |
| `ERR conflict` | The camera sent a different report for that cycle, so both count as lost. |

After `RETRY` or no reply, send the same report again. The other replies are final. Keep fewer than 100 cycles ahead of the oldest unanswered report, because it counts as lost once its camera has sent 100 later ones.

If the counter jumps or a camera has been down, the line carries on as long as the cameras resume at most 10,000 cycles past the one that `LINE` shows. The skipped reports count as lost. A longer jump may take `STOP` and `START`.

## The operators' protocol
A request is one line over TCP, and a line of only white space is ignored. The reply is `OK …` or `ERR word`, and a listing is `OK n` followed by n lines.

| Request | What it does |
|-|-|
| `JOB job sheets…` | Loads a job list, which gives the number of sheets in each letter, in order. |
| `START cycle` | Says that the line is empty, and which cycle comes next. |
| `STOP` | Gives up on missing reports, and settles whatever is still on the line. Use it before the machine's counter is reset. To spoil nothing, first run the line empty until `LINE` is past the last envelope. |
| `LINE` | Shows the server's cycle, and the cameras that it's waiting for. Each pocket that reached the exit before that cycle is settled. |
| `TRAYS` | Lists the trays that haven't left, and marks each that's `hand` or `miscounted`. |
| `PULLS tray` | Lists the positions to pull, from the back. `from_front` counts only the envelopes that are still there. |
| `PULLED tray position` | Confirms a pull. It can also take out a cleared envelope that's been damaged, which lists its letter. |
| `RELEASE tray count` | Lets a tray go to the mail, if nothing is left to pull and you counted as many envelopes as were cleared. |
| `SCRAP tray` | Gives up on a tray, and lists the letters that are complete in it. |
| `HAND tray position badge code…` | Makes up an envelope at the repair bench (see below). |
| `BYHAND job` | Lists the letters that are complete or mailed in a hand envelope, as in `7 mailed tray=h position=1 by=b7`. |
| `WASTE code` | Says that a sheet is ruined (see below). |
| `END job run` | Says that all of a run has been fed, which lists its outstanding letters. |
| `REPRINTS job` | Lists the letters to reprint. |
| `REPRINT job` | Orders them as a new run, and replies with its number. |
| `RUN job run` | Lists a run's outstanding letters. Print a new run from this. |
| `STATUS job` | Shows a job's totals. |
| `LETTER job n` | Shows one letter, the tray that it went to, and the cycle or badge that made it up. |
| `FORGET job` | Frees the memory of a job that's all been mailed. Its `BYHAND` list goes too, so save that first. |
| `CANCEL job` | Removes a wrong job list, and frees its name. |

A label serves one tray, ever. A `RELEASE` or `SCRAP` that succeeds *spends* it, and it stays spent through `STOP`, `FORGET` and restarts.

### Refusals
A request that's refused changes nothing, except perhaps with `down`.

| `ERR` | What it means |
|-|-|
| `unknown` | There's no such request. The connection is closed, and its later lines aren't run. |
| `bad` | An argument is missing, extra, malformed or out of range. A line of more than about 300 KB gets this too, and closes the connection. |
| `down` | The command may or may not have been saved, just as when there's no reply. Look before you repeat it, though one that's still on its way to the disk doesn't show yet. |
| `missing` | There's no such job, run, letter, tray or position. |
| `exists` | A job has that name, or a forgotten one had it. |
| `running`, `stopped` | The line is already started, or already stopped. |
| `waiting` | A pocket has to be settled first. `PULLS`, `SCRAP` and `RELEASE` wait for envelopes reported in their tray. `RELEASE` and `HAND` wait for a pocket in which a camera read a print that they'd mail or clear, and `END` for one with any sheet of its run. |
| `miscounted` | The exit repeated a position or went back, or stacked under a spent label or a hand tray's. That envelope's letter is listed, and the tray can only be scrapped. Letters already mailed stay mailed. |
| `pulls` | The tray still has envelopes to pull. |
| `count` | Your count of the tray's envelopes isn't the server's. |
| `label` | `HAND` needs another label, as this one is spent or the exit has reported an envelope under it. |
| `position` | It isn't the hand tray's next position. The first is 1, and pulled ones aren't reused. |
| `nothing` | `REPRINT` found no listed letter. |
| `unfinished` | `FORGET` found a letter that isn't mailed. |
| `begun` | `CANCEL` found a letter that's complete, mailed or reprinted. |

### Reasons for a pull
If several of these apply, the first is given.

| Reason | What happened |
|-|-|
| `jam` | The feeder or the inserter jammed while the set lay open between them. A jam may also leave a sheet in the machine, so it costs the next `--drift` sets, however many empty cycles come before or between them. That lasts through a restart, and `START` ends it. |
| `lost_report` | A report from one of those stations was lost, which costs the same sets as a jam. |
| `unreadable` | The feeder couldn't read a sheet in this pocket, or in one within the drift. |
| `loose_sheets` | A set within the drift ahead of it got no envelope. |
| `unexpected` | Its first sheet isn't from an outstanding print, or the feeder saw none. |
| `wrong_sheets` | It lacks a sheet, has an extra one, or has them out of order. |
| `double_feed` | A sheet that was printed next to this letter wasn't seen next to it, and may be stuck to it. At an end of a run, the pocket on that side wasn't empty. |
| `mismatch` | The inserter didn't seal it or read another sheet in its window, or the exit didn't read its first sheet. |
| `stray_sheet` | A pocket within the drift wasn't seen sealed as it was fed, so a sheet may have moved. |
| `seen_again` | It was cleared, and then *taken back*, because a sheet of the same print turned up in a later pocket, at the bench or in the waste. Its letter was listed then, so pulling it doesn't touch the letter again. |
| `unreported` | The exit's report of this position was lost. |

### The repair bench
To make up an envelope by hand, scan a letter's sheets singly. Send `HAND` with the next position of a hand tray, your badge and the codes in order (1 to 200 of them). The line may be running or stopped. The first reply that applies is given.

| Reply | What it means |
|-|-|
| `ERR bad`, `ERR label`, `ERR position` | These are explained above. |
| `OK rejected reason=R taken_back=N` | A code is `unreadable`. Or the first is `unexpected`, as it isn't from the latest print of an outstanding or listed letter. Or they're the `wrong_sheets`, as they aren't exactly that print's, in order. |
| `ERR waiting` | A camera has read that print in a pocket that isn't settled. |
| `OK cleared` | The letter is complete. Seal it in a fresh envelope, and put it at that position. |

So the bench can save a spoiled print until its reprint is ordered. The first `OK cleared` under a label makes a hand tray, which is pulled from, released and scrapped like any other. `HAND` confirms no pull, so send `PULLED` for the letter's old position, which doesn't touch the repaired letter.

A rejected set takes no position. It spoils each outstanding or complete print that has a code in it, even one that no camera has read yet, or a letter that's scanned again after it was cleared. N counts only the complete ones, whose envelopes are taken back.

### The waste bin
Scan each smeared, torn or crumpled sheet, and send its code with `WASTE`. The line may be running or stopped, and `WASTE` doesn't wait for it. If the rest of a spoiled print is on the line, or is fed later, its envelope has to be pulled.

| Reply | What it means |
|-|-|
| `ERR bad` | There isn't exactly one argument, or it isn't a barcode. |
| `ERR missing` | The job is unknown or forgotten, or has no such run or no such letter. The sheet's number isn't checked against the job list. |
| `OK listed=0` | The letter is already listed or mailed, or the sheet isn't from its latest print. Nothing changes, so only `LETTER` shows that it may have been mailed a sheet short. |
| `OK listed=1` | The letter is now listed. If it was complete, its envelope is taken back. |

## What's left to operators
The server can't see the printer, the trays or the bench, so it relies on operators to keep to these rules.
- Print a run in the order of its letters, load it by itself, and leave an empty cycle between runs.
- Check a job's sheet counts before feeding it. A wrong one can't be corrected once `CANCEL` is refused.
- Have one person work on a tray at a time, and confirm each pull before asking for the list again. `from_front` is wrong on a list that's older than someone else's pull.
- Never reuse a label, even one that the server called `missing`. It can only refuse a label that it has seen leave.
- Never take out an envelope to make the count agree. If it's still refused once `LINE` is past the tray's last envelope, scrap the tray.
- If a late report puts a tray in `TRAYS` after it has left or been thrown out, scrap it, so that its letters are reprinted.
- At the bench, scan everything that you find in an envelope, even a sheet that doesn't belong there. Seal just what you scanned.
- After `CANCEL` and a new `JOB`, scan the waste again, along with any sheets from rejected sets. `CANCEL` forgets which prints were spoiled.
- Don't repeat a `WASTE` once its letter has been repaired. That takes back the hand envelope, and lists the letter again.
- Before a `START` that follows a counter reset, see that the cameras have no old reports left to send. An old one would pass for a new one, and could hide a jam.

## Limits
- A readable inner sheet that slides behind another set can't be detected, since no camera sees it there.
- An unreadable, loose or stray sheet is taken to reach only `--drift` pockets, and empty ones count. If it waits in the machine through a longer pause with no jam, the envelope that it enters can be cleared.
- Lifting a letter out of the stack before feeding gets its neighbors pulled as `double_feed`, even if it's cleared by hand or scanned as waste.
- A camera that contradicts itself after a verdict changes no verdict, so that envelope can still be mailed.

A job may have 100,000 letters, a letter 99 sheets and a tray 5,000 envelopes, and the exit may be 200 cycles from the feeder. A name is up to 32 letters, digits, `-` and `_`.

With a job of that size, the server took about 120 MB and 3,000 cycles a second. A command on the whole job held up the cameras for up to a second. Catching up on 10,000 cycles, or giving up on them with `STOP`, took up to 18 s with the longest line and letters. With that many waiting, a `HAND` or a `RELEASE` took about 0.3 s and 200 MB more.

## What's proved and what's tested
All of it rests on what NOTES.md assumes about the machine. The proofs begin at a parsed report or command, and end at the records that a reply is worded from. They trust the store to keep its tables, and to discard a change that's refused or that panics. A panic isn't ruled out. A camera has *read* a sheet only if that report is on record, and wasn't contradicted before its pocket was settled.

**These rules are proved.**
- A report is filed under its own station and cycle, and is kept while the running line needs it. Each pocket is judged on its own reports and those around it, and a missing one since `START` counts as lost.
- A machine's envelope is cleared exactly when it's stacked, it has all the sheets of an outstanding print, in order and with no others, and none of the doubts from `jam` to `stray_sheet` applies. It then holds no stray from another letter, wherever that fell within the drift. A stray is an unreadable sheet, one from a set ahead that got no envelope, or a first sheet that wasn't seen in its own window. Any other sheet is assumed to stay in its pocket.
- The bench clears a set exactly when its table above says so. Only a cleared envelope completes a letter.
- An outstanding or complete print is spoiled when a sheet of it is read in a settled pocket that doesn't complete it, is in a rejected set or is scanned as waste. Its cleared envelope is then taken back. Only `PULLED`, `SCRAP` and `END` list a letter in any other way.
- A pull list has every position that's neither cleared nor pulled, up to the last on record. If the tray holds what's on record, following `from_front` takes out every doubtful envelope and no good one.
- A tray on record is released exactly when it isn't miscounted, nothing is left to pull or wait for, and the count agrees. It never has a spent label, or both hand and machine envelopes on record. Releasing it mails just the letters that are cleared in it, and nothing else mails a letter.
- Only a listed letter is reprinted, and the reprint list has no outstanding one. A complete letter has exactly one cleared envelope, and a mailed letter goes no further. Only `FORGET` and `CANCEL` remove a letter.

The proofs assume data that began empty and was changed only by this code. So the server also checks each letter's step, and that complete letters match cleared envelopes, before it saves any change.

**These are only tested.**
- Requests and options are parsed and reach the right function, and the right lines are ignored or close a connection. A request is accepted when it should be, though that's proved for `HAND`, `WASTE` and `RELEASE`.
- Replies have the right wording, reasons, addresses and totals, `TRAYS` is right, and `BYHAND` is in order.
- The line waits for the right cameras, gives up on a report in time and carries on after a jump, and `STOP` reaches every pocket.
- The count of sets that a jam still costs is kept between cycles and through a restart. Each step of that count is proved.
- A repeated datagram settles nothing again, and what's confirmed survives a crash.
- The records match the real trays. src/mailroom.tests runs whole mailings with a faulty machine, cameras, network and operator, and checks what was really in each mailed envelope. It keeps to what NOTES.md assumes, it reuses only spent labels, and its stacker never miscounts.

`stet prove` checks the proofs, and `stet test --scripts` runs the tests and the example above.

## The code in src/
- **cameras** and **reports** take the datagrams. **operators**, **requests** and **replies** talk to operators, and **desk** carries out their commands.
- **line** puts the reports in order, **judge** decides about one envelope, and **reconcile** records the verdict. **repair** does both for the bench.
- **spoilage** gives up on prints, and **departures** releases and scraps trays.
- **jobs**, **letters** and **trays** hold the records, and **state** has the rules for every change to them.
- **machine**, **network** and **mailroom** are tests that play everything outside the server, and **helpers** has what the tests share.
