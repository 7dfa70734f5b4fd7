# Envelope Line Reconciler
A server for a mail inserting line. Cameras at the feeder, the inserter and the exit send it barcode reads over UDP. It follows each pocket along the line against the job list, and clears an envelope only when nothing about it is in doubt. Operators connect over TCP for the tray positions to pull and the letters to reprint, can scan a ruined sheet to list its letter, and can make up a spoiled envelope again by hand. Everything is on disk before it's confirmed.

## Running it
    stet build
    tmp/main --cameras 127.0.0.1:7001 --operators 127.0.0.1:7000 --to-inserter 1 --to-exit 2

`--to-inserter` and `--to-exit` are the cycles from the feeder to each station. `--drift` (1 by default) is how many pockets from its own a stray sheet can land, and `--data` (./data) is where everything is saved. There's no sign-in, so listen only on the line's own network.

Then, in bash, put a good letter and an unreadable sheet through it:

    exec 3<>/dev/tcp/127.0.0.1/7000 4<>/dev/udp/127.0.0.1/7001
    ask() { echo "$*" >&3; timeout 0.5 cat <&3; }
    cycle() { echo "FEEDER $1 $2" >&4; echo "INSERTER $1 $3" >&4; echo "EXIT $1 $4" >&4; sleep 0.1; }

    ask JOB acme 2                 # OK letters=1 sheets=2
    ask START 1                    # OK
    cycle 1 'SHEETS acme/1/1/1 acme/1/1/2' EMPTY EMPTY
    cycle 2 EMPTY 'SEALED acme/1/1/1' EMPTY
    cycle 3 'SHEETS ?' EMPTY 'STACKED acme/1/1/1 t1 1'
    cycle 4 EMPTY 'SEALED ?' EMPTY
    cycle 5 EMPTY EMPTY 'STACKED ? t1 2'
    ask PULLS t1                   # OK 1, then: 2 from_front=2 reason=unreadable address=?
    ask PULLED t1 2                # OK
    ask RELEASE t1 1               # OK mailed=1
    ask LETTER acme 1              # OK mailed sheets=2 run=1 tray=t1 position=1 cycle=3

## Barcodes
Each sheet carries `JOB/RUN/LETTER/SHEET`, with numbers from 1. Run 1 is the whole job, and each batch of reprints is a new run. Print a run in the order of its letters, load it by itself, and leave an empty cycle between runs. A camera sends `?` for a code that it can't read.

## Cameras
Each camera sends one datagram for every machine cycle, with its station, the cycle's number and a report:

    FEEDER n SHEETS code…    INSERTER n SEALED code    EXIT n STACKED code tray position    EXIT n REJECTED code

or `EMPTY` or `JAM` from any station. The inserter and the exit read the first sheet through the envelope's window. The reply ends with the station and the cycle, as in `OK FEEDER 12`.

- After `RETRY ahead`, `RETRY down` or no reply, send the same report again. Keep fewer than 100 cycles ahead of the oldest one that's unanswered, because a report counts as lost once its camera has sent 100 later ones.
- `OK`, `ERR bad`, `ERR late`, `ERR stopped` and `ERR conflict` are final. A conflict is a different report for the same cycle.
- If the counter jumps or a camera has been down, the line carries on as long as the cameras resume at most 10,000 cycles past the one that `LINE` shows. The skipped reports count as lost. A longer jump may take `STOP` and `START`.

A jam at the feeder or the inserter may leave a sheet in the machine. So besides the sets that lay open, the first `--drift` sets fed after its cycle have to be pulled as `jam`, however many empty cycles come before or between them. A *set* is a cycle for which the feeder's `SHEETS` is on record. A lost report from either station does the same, as `lost_report`. This lasts through a restart, and `START` ends it.

## Operators
A request is one line. The reply is `OK …` or `ERR word` (src/refusal.stet explains each word), and a listing is `OK n` followed by n lines. After `ERR down` or no reply, a command may or may not have been saved, so look before you repeat it. One that's still on its way to the disk doesn't show yet.

A line that's empty or only white space gets no reply, and leaves the connection open. Any other unknown request gets `ERR unknown` and closes it, so the lines after that one aren't run. A line of more than about 300 KB, which no request needs, closes it too, with `ERR bad`.

| Request | What it does |
|-|-|
| `JOB job sheets…` | Loads a job list: the number of sheets in each letter, in order. |
| `START cycle` | Says that the line is empty, and which cycle comes next. |
| `STOP` | Gives up on missing reports, and on whatever is still on the line. Use it before the machine's counter is reset. To spoil nothing, first run the line empty until `LINE` is past the last envelope. |
| `LINE` | Shows the cycle that the server is at, and the cameras that it's waiting for. |
| `TRAYS` | Lists the trays that haven't left, and marks each that's `hand` or `miscounted`. |
| `PULLS tray` | Lists the positions to pull, from the back. `from_front` counts only the envelopes that are still there. `Fault` in src/judge.stet explains each reason but `unreported`, which means that the exit's report was lost. |
| `PULLED tray position` | Confirms a pull. It also takes out a cleared envelope that's been damaged. |
| `RELEASE tray count` | Lets a tray go to the mail, if nothing is left to pull and you counted as many envelopes as were cleared. It gives `ERR waiting` while a sheet of one of them has been read in a pocket that isn't settled. |
| `SCRAP tray` | Gives up on a tray, and lists its letters for reprinting. |
| `HAND tray position badge code…` | Makes up an envelope at the repair bench (see below). |
| `BYHAND job` | Lists the letters that are complete or mailed in a hand envelope, as in `7 mailed tray=h position=1 by=b7`. |
| `WASTE code` | Says that a sheet is ruined, which lists its letter at once (see below). |
| `END job run` | Says that all of a run has been fed, which lists its letters that were never seen. |
| `REPRINTS job` | Lists the letters to reprint. |
| `REPRINT job` | Orders them as a new run, and replies with its number. |
| `RUN job run` | Lists a run's outstanding letters. Print a new run from this. |
| `STATUS job`, `LETTER job n` | Shows a job's totals, or one letter, the tray that it went to, and the cycle or badge that made it up. |
| `FORGET job` | Frees the memory of a job that's all been mailed. Its `BYHAND` list goes too, so save that first. |
| `CANCEL job` | Takes back a wrong job list, while no letter is complete, mailed or reprinted. |

A label serves one tray, ever. A `RELEASE` or `SCRAP` that succeeds spends it, and it stays spent through `STOP`, `FORGET` and restarts. An envelope that's reported with a spent label, at any position, makes that tray `miscounted`, so its letter is listed and the tray can only be scrapped. Letters already mailed under the label stay mailed.

A cleared envelope is *taken back* if any camera reads a sheet of the same job, run and letter in a later pocket, whether that's stacked, is rejected or vanishes. It happens when that pocket is *settled*, which is when `LINE` passes its cycle at the exit, or at `STOP`. The envelope goes on its tray's pull list as `seen_again`, and its letter is listed at once. Pulling or scrapping it later doesn't touch the letter again. If its tray was released first, the letter stays mailed.

### The repair bench
Scan a letter's sheets singly, and send their codes in that order (1 to 200 of them), with your badge and the next position of a hand tray. The line may be running or stopped. The first reply that applies is given, and an `ERR` in this table changes nothing.

| Reply | Why |
|-|-|
| `ERR bad` | An argument is missing, malformed or out of range. |
| `ERR label` | The label is spent, or the exit has reported an envelope under it. |
| `ERR position` | It isn't the tray's next. The first is 1, and pulled positions aren't reused. |
| `OK rejected reason=R taken_back=N` | A code is `unreadable`. Or the first is `unexpected`, as it isn't from the latest print of an outstanding or listed letter. Or they're the `wrong_sheets`: not exactly that print's, in order. |
| `ERR waiting` | A camera has read a sheet of that print in a pocket that isn't settled. |
| `OK cleared` | The letter is complete. Seal it in a fresh envelope, and put it at that position. |

So the bench can save a listed print until its reprint is ordered, which the machine can't.

A rejected set takes no position. Whatever the reason, it spoils each outstanding or complete print that has a code in it, even one that no camera has read yet. That letter is listed at once, and the print is void on the machine, though the bench can still save it. N counts only the complete ones, whose envelopes are taken back. That includes a letter that's scanned again after it was cleared. A sheet of an older print, or of a mailed letter, changes nothing.

The first `OK cleared` under a label makes a hand tray, which is pulled from, released and scrapped like any other. An envelope that the exit stacks under its label makes it `miscounted`. A pocket that's settled later takes back a hand envelope, and one that was settled earlier doesn't. `HAND` confirms no pull, so send `PULLED` for the letter's old position, which doesn't touch the repaired letter.

### The waste bin
Scan each smeared, torn or crumpled sheet, and send its code with `WASTE`. The line may be running or stopped, and `WASTE` doesn't wait for it. The first reply that applies is given, and an `ERR` in this table changes nothing.

| Reply | Why |
|-|-|
| `ERR bad` | There isn't exactly one argument, or it isn't a barcode. |
| `ERR missing` | The job is unknown or forgotten, or has no such run or no such letter. The sheet's number isn't checked against the job list. |
| `OK listed=0` | The letter is already listed or mailed, or the sheet isn't from its latest print. Nothing changes, and `LETTER` shows which it was. |
| `OK listed=1` | The letter is now listed. If it was complete, its envelope is taken back as `seen_again`. |

The print is then void on the machine. If the rest of it is on the line, or is fed later, its envelope has to be pulled. A sheet that was scanned by mistake can be saved at the repair bench, until its reprint is ordered.

### What's left to operators
The server can't see the trays or the bench, so it relies on operators for these:
- One person works on a tray at a time, and confirms each pull before asking for the list again. `from_front` is wrong on a list that's older than someone else's pull.
- Never reuse a label, even one that the server called `missing`. The server can only refuse a label that it has seen leave.
- Nobody takes out an envelope to make the count agree. If it's still refused once `LINE` is past the tray's last envelope, scrap the tray.
- If a late report puts a tray in `TRAYS` after it has left or been thrown out, scrap it, so that its letters are reprinted.
- At the bench, scan everything that you find in an envelope, even a sheet that doesn't belong there. The server trusts you to seal just what you scanned.
- After `CANCEL` and a new `JOB`, scan the waste again, along with any sheets from rejected sets. `CANCEL` forgets which prints were spoiled.
- Don't repeat a `WASTE` once its letter has been repaired. That undoes the repair: the hand envelope is taken back, and the letter is listed again.
- Check a job's sheet counts before feeding it. A wrong sheet count can't be corrected once `CANCEL` is refused.
- Before a `START` that follows a counter reset, see that the cameras have no old reports left to send. A datagram has no shift number, so an old one would pass for a new one, and could hide a jam.

Even so, it has limits:
- A readable inner sheet that slides behind another set can't be detected, since no camera sees it there.
- An unreadable, loose or stray sheet is taken to reach only `--drift` pockets, and empty ones count. If it waits in the machine through a longer pause with no jam, the envelope that it enters can be cleared.
- Lifting a letter out of the stack before feeding still costs its neighbors, even if it's cleared by hand or scanned as waste. Their envelopes have to be pulled as `double_feed`.
- A camera that contradicts itself after a verdict changes no verdict, so that envelope can still be mailed.

A job may have 100,000 letters, a letter 99 sheets and a tray 5,000 envelopes, and the exit may be 200 cycles from the feeder. A name is up to 32 letters, digits, `-` and `_`. With a job of that size, the server took about 120 MB and 3,000 cycles a second. A command on the whole job held up the cameras for up to a second. Catching up on 10,000 cycles after a camera was down, or giving up on them with `STOP`, took up to 18 s with the longest line and letters. With that many waiting, a `HAND` or a `RELEASE` took about 0.3 s and 200 MB more.

## How sure it is
All of it rests on the picture of the machine in NOTES.md. The proofs begin at a parsed report or command, and end at the records and lists that a reply is worded from. They trust the store to keep its tables, and to discard a change that's refused or that panics. A panic isn't ruled out.

Below, a camera has *read* a sheet only if that report is on record. One that hasn't arrived, was refused, or was contradicted before its pocket was settled lists no letter, takes nothing back, and doesn't make `RELEASE`, `HAND` or `END` wait. A *print* is one run's copy of a letter, and it's *outstanding* until it's cleared or the letter is listed.

**Proved, of the evidence**
- A report is filed under its own station and cycle. A repeat leaves it as it was, and a contradiction makes it lost. Once filed, it's kept for as long as the running line needs it, and none is kept after `STOP`.
- A camera that `LINE` shows as awaited isn't told `RETRY ahead`, unless its report is 20,000 or more cycles ahead. Which cameras are awaited is only tested.
- Each cycle that the line moves on, the pocket at the exit is settled, unless no camera saw anything in it. It's judged on its own reports and those around it, and a missing one counts as lost unless it's from before `START`, which no report can move.
- It's also judged on how many sets older jams and lost reports have still to cost. That's none at `START`. Each step of the line adds the cycle whose reports it drops: a jam or lost report at the feeder or inserter raises the count to the drift, and only a set on record lowers it, by one. That the count is kept from one step to the next, and through a restart, is only tested.
- It's judged against its first sheet's letter, if that print is outstanding: the number of sheets in the job list, and the sheets on either side of it in its run.

**Proved, of a machine's envelope**
- It's cleared exactly when all of these hold:
  - It has all the sheets of an outstanding print, in order, and no others.
  - No unreadable or loose sheet could have entered it, and no jam or lost report touched it.
  - Enough sets were fed before it to use up that count, and as many as the drift since each later jam or lost report at the feeder or inserter.
  - The sheets printed next to it were seen next to it. At each end of a run, the pocket on that side was empty.
  - The inserter sealed it and read no other address, and the exit read its address and stacked it.
  - Every pocket within the drift was seen sealed as it was fed. An empty one got no envelope, and any other showed its first sheet at the inserter, or at the exit if the inserter couldn't read it.
- A cleared envelope holds no stray from another letter, wherever it fell within the drift. A stray is an unreadable sheet, one from a set ahead that got no envelope, or a first sheet that wasn't seen in its own window. Nor did the inserter read a sheet nearby in a pocket that it wasn't fed into. Any other sheet is assumed to stay in its pocket.
- Settling a pocket completes a letter exactly when the envelope is cleared for it and its tray isn't miscounted. Any other letter whose outstanding or complete print was read there is listed, and no more are touched. Nothing else but `HAND` completes a letter.
- Settling a pocket takes back exactly the cleared envelopes whose prints were read in it again. Each is then on record as `seen_again` with its own address, so its tray can't be released until it's pulled. Pulling it changes no letter, and scrapping its tray lists only those that are still complete there.

**Proved, of the repair bench**
- A set is cleared exactly when it's all the sheets of an outstanding or listed letter's latest print, in order and with no others, no camera has read that print in a pocket that isn't settled, the label is neither spent nor on record from the exit, and the position is the tray's next. That completes just that letter, at that position and under that badge.
- A rejected set lists exactly the outstanding and complete prints that have a code in it, and takes back the complete ones' envelopes. It takes no position, makes no tray and changes no other letter. The machine can't complete those prints from then on, unless the job is canceled and loaded again.
- `BYHAND` lists just the job's letters that are complete or mailed in a hand envelope.

**Proved, of a ruined sheet**
- `WASTE` succeeds exactly when the job has that run and that letter, and otherwise changes nothing.
- It lists the letter, and counts 1, exactly when the code is from its latest print and that's outstanding or complete. It takes back just that print's cleared envelope, if it has one, and changes no other letter.
- The machine can't complete that print from then on, unless the job is canceled and loaded again.

**Proved, of a tray**
- Its pull list has every position that's neither cleared nor pulled, from the last one on record to the front, and no cleared or pulled one. An unreported envelope behind those is caught only by the count in `RELEASE`. If the tray holds what's on record, going down the list by `from_front` takes out every doubtful envelope and no good one.
- `PULLED` marks only its own position. No report, `STOP`, `HAND` or `WASTE` marks one as pulled, changes one that's on record except to take it back, or makes a miscounted tray good again.
- `RELEASE` succeeds exactly when the tray is known and isn't miscounted, nothing is left to pull, no envelope that's been reported in it is still to be judged, no camera has read one of its cleared prints in a pocket that isn't settled, and the count is that of its cleared envelopes. It mails just the letters that were cleared in it, and nothing else mails a letter.
- No tray is released with both hand and machine envelopes on record. The bench never adds to a machine's tray, and an envelope from the exit makes a hand tray miscounted.
- A `RELEASE` or `SCRAP` that succeeds spends its own label. Nothing else spends one, and nothing frees one. A tray with a spent label is always miscounted, and is never released.

**Proved, of a letter**
- It becomes listed just when its outstanding print is scanned as waste, is in a rejected set or is read in a pocket that doesn't complete it, its cleared envelope is taken back, pulled or scrapped, or its run is ended while it's outstanding. `END` is refused while a camera has read a sheet of that run in a pocket that isn't settled.
- The reprint list has just the listed letters, so none that's outstanding. `REPRINT` puts just those in a new run, and `RUN` lists a run's outstanding letters in order.
- No change can print a letter again unless it's listed, complete a listed one except by hand, take a mailed letter any further, or part a complete letter from its one cleared envelope. A letter leaves the records only by `FORGET` once it's mailed, or by `CANCEL` while it's outstanding or listed in run 1.

**Checked after every change as well,** since the proofs assume data that began empty and was changed only by this code: a letter is printed again only from the list, a mailed letter takes no further step, and complete letters match cleared envelopes one for one. Nothing is saved if that fails.

**Only tested**
- Parsing, which lines are ignored or close a connection, the wording of replies, and that each request and option reaches the right function, such as a job's sheet counts, `START`'s cycle and the line's distances.
- That the line moves on when its reports are in, when it gives up on one, that it carries on after a jump, and that `STOP` reaches every pocket.
- That a repeated datagram settles nothing again, and that what's confirmed survives a crash.
- The reason given for a pull, a rejected set or a refusal, and the address shown with a pull.
- `TRAYS`, the totals in `STATUS`, the counts from `END`, `SCRAP` and a rejected set, and the order of `BYHAND`.
- That a request is accepted when it should be, unless a rule above says exactly when.
- That the records match the real trays. src/mailroom.tests runs whole mailings, with several jobs and trays and a new layout each time, and checks what was really in each mailed envelope. Its machine jams, misreads, double-feeds, lets sheets slip, keeps one from a jam through a pause and feeds old ones again, its cameras contradict themselves, its network loses and delays reports, and its operator works while the line runs, takes out unreported envelopes and reuses spent labels. In some mailings, they also scan pulled envelopes, stray sheets and second copies at the bench, and scan sheets as waste before, on and after the line. It keeps to what answers 7 and 11 in NOTES.md assume, no other label is reused, and its stacker never miscounts.

## The code
- **cameras** and **reports** take the datagrams, and **operators**, **requests** and **desk** the operators' lines.
- **line** puts the reports in order, **judge** decides about one envelope, and **reconcile** records the verdict. **repair** does both for the bench.
- **jobs**, **letters** and **trays** hold the records, and **state** has the rules for every change to them.
- **machine**, **network** and **mailroom** are tests that play everything outside the server.
