// The job lists, with a row for each letter.
import server/store
import ./codes { Code, LetterNumber, Name, Print, RunNumber, SheetNumber }
import ./judge { Expected }
import ./letters { Letter, PlaceInRun, Stacking }
import ./refusal { Refusal }
import ./reports { Place }

pub type LetterKey = (Name, LetterNumber)

// This outlasts the job's letters, so that a new job can't be given the barcodes of old sheets.
data Job { last_run: RunNumber }

pub type Jobs {
  jobs: store.Table<Name, Job> = store.Table(),
  pub readonly letters: store.Table<LetterKey, Letter> = store.Table(),
}

pub Jobs is store.Tables

pub fn Jobs.new() -> Jobs { Jobs {} }

// Adds a job, given the number of sheets in each of its letters. They make up its first run.
pub fn Jobs.load(edit self, job: Name, sheet_counts: [SheetNumber]) {
  require 1 <= sheet_counts.size <= codes.max_letters
  claim succeeds == not (old self).is_taken(job)
  claim if succeeds {
    @is_taken(job) and every at in 0..sheet_counts.size {
      @letters.row((job, at + 1)) is some(letter)
        and letter.status is :outstanding
        and letter.sheets == sheet_counts[at]
        and letter.latest.run == 1
        and if at == 0 {
          letter.latest.before is none
        } else {
          is_code(letter.latest.before, job, 1, at, sheet_counts[at - 1])
        }
        and if at + 1 == sheet_counts.size {
          letter.latest.after is none
        } else {
          is_code(letter.latest.after, job, 1, at + 2, 1)
        }
    }
  }

  claim if succeeds {
    every key: LetterKey {
      if key.0 == job and key.1 <= sheet_counts.size {
        (old self).letters.row(key) is none
      } else {
        @letters.row(key) == (old self).letters.row(key)
      }
    }
  }

  if @jobs.has(job) { fail Refusal.exists }
  @jobs.insert(job, Job { last_run: 1 })
  stack =
    List.filled_by(sheet_counts.size, at => LetterSize { letter: at + 1, sheets: sheet_counts[at] })
  for at, item in stack {
    @letters.insert((job, item.letter), Letter(item.sheets, place_in_run(job, 1, stack, at)))
  }
}

// A letter's number, and how many sheets it has. A list of these is a stack for the printer.
pub data LetterSize { letter: LetterNumber, sheets: SheetNumber }

fn place_in_run(job: Name, run: RunNumber, stack: [LetterSize], at: Size) -> PlaceInRun {
  claim if at < stack.size { is_place_in_run(result, job, run, stack, at) }

  PlaceInRun {
    run,
    before: stack.get(at - 1)
      .map(item => Code { print: Print { job, run, letter: item.letter }, sheet: item.sheets }),
    after: stack.get(at + 1)
      .map(item => Code { print: Print { job, run, letter: item.letter }, sheet: 1 }),
  }
}

pub fn Jobs.letter(self, key: LetterKey) -> Letter { @letters.get(key) else fail Refusal.missing }

pub fn Jobs.last_run(self, job: Name) -> RunNumber {
  (@jobs.get(job) else fail Refusal.missing).last_run
}

// Fails unless the print's job has such a run and such a letter.
pub fn Jobs.check_is_known(self, print: Print) {
  if print.run > @last_run(print.job) or not @letters.has((print.job, print.letter)) {
    fail Refusal.missing
  }
}

// The rows of a job's letters, in the order of its list.
pub fn Jobs.rows_of(self, job: Name) -> List<(LetterKey, Letter)> {
  claim if succeeds {
    every (key, letter) in result { key.0 == job and @letters.row(key) == letter }
  }

  claim if succeeds {
    every number: LetterNumber {
      if @letters.row((job, number)) is some(letter) { result.has(((job, number), letter)) }
    }
  }

  claim if succeeds {
    every j in 0..result.size {
      every i in 0..j { result[i].0.1 < result[j].0.1 }
    }
  }

  rows = @letters.all().under(job).to_list()
  if rows.is_empty() { fail Refusal.missing }
  rows
}

// The rows of the letters that are complete or mailed in a hand envelope, in order.
pub fn Jobs.made_by_hand(self, job: Name) -> List<(LetterKey, Letter)> {
  claim if succeeds {
    every (key, letter) in result {
      key.0 == job and @letters.row(key) == letter and is_hand_work(letter)
    }
  }

  claim if succeeds {
    every number: LetterNumber {
      if @letters.row((job, number)) is some(letter) and is_hand_work(letter) {
        result.has(((job, number), letter))
      }
    }
  }

  @rows_of(job).filter(((_, letter)) => letter.stacking()?.maker is some(:hand(_)))
}

// Frees the memory of a job whose letters have all been mailed.
pub fn Jobs.forget(edit self, job: Name) {
  claim if succeeds { @lacks_only(old self, job) }

  // Its name stays taken, or a new job could mail its sheets again.
  claim @is_taken(job) == (old self).is_taken(job)

  rows = @rows_of(job)
  if not rows.all(((_, letter)) => letter.status is :mailed(_)) { fail Refusal.unfinished }
  @remove_letters(rows)
}

// Takes back a job list that was loaded by mistake. Its name is freed too, since the sheets that
// carry it may already have been printed.
pub fn Jobs.cancel(edit self, job: Name) {
  claim if succeeds { @lacks_only(old self, job) }

  rows = @rows_of(job)
  if not rows.all(((_, letter)) => letter.can_be_canceled()) { fail Refusal.begun }
  @remove_letters(rows)
  @jobs.remove(job)
}

fn Jobs.remove_letters(edit self, rows: [(LetterKey, Letter)]) {
  claim every key: LetterKey {
    @letters.row(key)
      == if any row in rows { row.0 == key } { none } else { (old self).letters.row(key) }
  }

  for row in rows { @letters.remove(row.0) }
}

// ## Reprints

// The letters to reprint.
pub fn Jobs.listed(self, job: Name) -> List<LetterSize> {
  // It has every letter whose latest print is spoiled, and none whose print is outstanding.
  claim if succeeds {
    every number: LetterNumber {
      result.any(item => item.letter == number)
        == (@letters.row((job, number)) is some(letter) and letter.status is :listed)
    }
  }

  claim if succeeds { @is_stack(job, result) }

  @rows_of(job)
    .filter(((_, letter)) => letter.status is :listed)
    .map(((key, letter)) => LetterSize { letter: key.1, sheets: letter.sheets })
}

// The letters of a run that aren't accounted for yet. In a new run, that's what to print.
pub fn Jobs.outstanding(self, job: Name, run: RunNumber) -> List<LetterSize> {
  claim if succeeds {
    every number: LetterNumber {
      result.any(item => item.letter == number) == @awaits(Print { job, run, letter: number })
    }
  }

  claim if succeeds { @is_stack(job, result) }

  if run > @last_run(job) { fail Refusal.missing }
  @rows_of(job)
    .filter(((_, letter)) => letter.status is :outstanding and letter.latest.run == run)
    .map(((key, letter)) => LetterSize { letter: key.1, sheets: letter.sheets })
}

// Puts every listed letter in a new run, which takes it off the list.
pub fn Jobs.reprint(edit self, job: Name) -> RunNumber {
  claim if succeeds {
    result == (old self).last_run(job) + 1 and result == @last_run(job)
  }

  // The new run is the reprint list, in its order, and no other letter is touched.
  claim if succeeds {
    (old self).listed(job) returns stack
      and every at in 0..stack.size { @holds(job, result, stack, at) }
  }

  claim if succeeds {
    every key: LetterKey {
      if key.0 == job and (old self).letters.row(key) is some(was) and was.status is :listed {
        @letters.row(key) is some(now)
          and now.status is :outstanding
          and now.sheets == was.sheets
          and now.latest.run == result
          and result > was.latest.run
      } else {
        @letters.row(key) == (old self).letters.row(key)
      }
    }
  }

  stack = @listed(job)
  if stack.is_empty() { fail Refusal.nothing }
  run = @last_run(job) + 1
  @jobs.put(job, Job { last_run: run })
  for at, item in stack {
    invariant every i in 0..at {
      @holds(job, run, stack, i)
        and (old self).letters.row((job, stack[i].letter)) is some(was)
        and was.latest.run < run
    }

    invariant every key: LetterKey {
      @letters.row(key) == (old self).letters.row(key)
        or (key.0 == job and any i in 0..at { stack[i].letter == key.1 })
    }

    @edit_letter(
      Print { job, run, letter: item.letter },
      letter => letter.reprint(place_in_run(job, run, stack, at)),
    )
  }

  run
}

// Lists the letters of a run that were never seen, once all of it has been fed. Returns how many.
pub fn Jobs.end_run(edit self, job: Name, run: RunNumber) -> Size {
  claim if succeeds {
    every key: LetterKey {
      @letters.row(key)
        == if key.0 == job and (old self).awaits(Print { job, run, letter: key.1 }) {
          (old self).letters.row(key)?.with_status(:listed)
        } else {
          (old self).letters.row(key)
        }
    }
  }

  unseen = @outstanding(job, run)
  for done, item in unseen {
    invariant every key: LetterKey {
      @letters.row(key)
        == if key.0 == job and any i in 0..done { unseen[i].letter == key.1 } {
          (old self).letters.row(key)?.with_status(:listed)
        } else {
          (old self).letters.row(key)
        }
    }

    @spoil(Print { job, run, letter: item.letter })
  }

  unseen.size
}

// ## What becomes of a print

// Returns none unless the print is outstanding.
pub fn Jobs.expected(self, print: Print) -> Expected? {
  claim result == @entry(print)

  (try @letters.get((print.job, print.letter))).expected(print)
}

// Returns none unless it's the latest print of an outstanding or listed letter.
pub fn Jobs.sheets_to_scan(self, print: Print) -> SheetNumber? {
  letter = try @letters.get((print.job, print.letter))
  if letter.status is not :outstanding | :listed or letter.latest.run != print.run { return none }
  letter.sheets
}

// Whether it's the latest print of an outstanding or complete letter.
pub fn Jobs.is_live(self, print: Print) -> Bool {
  letter = @letters.get((print.job, print.letter)) else return false
  letter.status is :outstanding | :complete(_) and letter.latest.run == print.run
}

// Where the print's envelope is. Returns none unless the print is complete.
pub fn Jobs.place_of(self, print: Print) -> Place? {
  letter = try @letters.get((print.job, print.letter))
  :complete(stacking) = letter.status else return none
  if letter.latest.run == print.run { stacking.place } else { none }
}

pub fn Jobs.complete(edit self, print: Print, stacking: Stacking) {
  @edit_letter(print, letter => letter.complete(stacking))
}

pub fn Jobs.complete_by_hand(edit self, print: Print, place: Place, badge: Name) {
  @edit_letter(print, letter => letter.complete_by_hand(place, badge))
}

pub fn Jobs.withdraw(edit self, print: Print) { @edit_letter(print, letter => letter.withdraw()) }

pub fn Jobs.mail(edit self, print: Print) { @edit_letter(print, letter => letter.mail()) }

// A camera may read any barcode at all, so this ignores one that's in no job list.
pub fn Jobs.spoil(edit self, print: Print) {
  _ = @letters.update((print.job, print.letter), letter => letter.spoil(print.run))
}

fn Jobs.edit_letter(edit self, print: Print, make_edit: fn(edit Letter)) {
  was_found = @letters.update((print.job, print.letter), make_edit)
  if not was_found {
    panic("the caller found this letter in a tray or a job list")
  }
}

// ## The terms of the claims

spec fn Jobs.is_taken(self, job: Name) -> Bool { @jobs.row(job) is not none }

pub spec fn Jobs.has_run_and_letter(self, print: Print) -> Bool {
  @jobs.row(print.job) is some(job)
    and print.run <= job.last_run
    and @letters.row((print.job, print.letter)) is not none
}

spec fn is_hand_work(letter: Letter) -> Bool {
  letter.status is :complete(stacking) | :mailed(stacking) and stacking.maker is :hand(_)
}

// This job's letters are gone, and every other is as it was.
spec fn Jobs.lacks_only(self, was: Jobs, job: Name) -> Bool {
  every key: LetterKey {
    @letters.row(key) == if key.0 == job { none } else { was.letters.row(key) }
  }
}

// The print is its letter's latest, and is outstanding.
pub spec fn Jobs.awaits(self, print: Print) -> Bool {
  @letters.row((print.job, print.letter)) is some(letter)
    and letter.status is :outstanding
    and letter.latest.run == print.run
}

// The print is its letter's latest, and is complete.
pub spec fn Jobs.has_completed(self, print: Print) -> Bool {
  @letters.row((print.job, print.letter)) is some(letter)
    and letter.status is :complete(_)
    and letter.latest.run == print.run
}

// The size and the neighbors that are on record for a print, if it's outstanding.
pub spec fn Jobs.entry(self, print: Print) -> Expected? {
  if not @awaits(print) { return none }
  letter = try @letters.row((print.job, print.letter))
  Expected {
    print,
    sheets: letter.sheets,
    before: letter.latest.before,
    after: letter.latest.after,
  }
}

// These letters of the job are in order, each once and with its own number of sheets.
spec fn Jobs.is_stack(self, job: Name, stack: [LetterSize]) -> Bool {
  every item in stack { @letters.row((job, item.letter))?.sheets == item.sheets }
    and every j in 0..stack.size {
      every i in 0..j { stack[i].letter < stack[j].letter }
    }
}

// The letter at this place in a run's stack is on record as outstanding there.
spec fn Jobs.holds(self, job: Name, run: RunNumber, stack: [LetterSize], at: Int) -> Bool {
  0 <= at < stack.size
    and @letters.row((job, stack[at].letter)) is some(letter)
    and letter.status is :outstanding
    and letter.sheets == stack[at].sheets
    and is_place_in_run(letter.latest, job, run, stack, at)
}

// A letter touches the last sheet of the one before it, and the first sheet of the one after it.
spec fn is_place_in_run(
  place: PlaceInRun,
  job: Name,
  run: RunNumber,
  stack: [LetterSize],
  at: Int,
) -> Bool {
  0 <= at < stack.size
    and place.run == run
    and if at == 0 {
      place.before is none
    } else {
      is_code(place.before, job, run, stack[at - 1].letter, stack[at - 1].sheets)
    }
    and if at + 1 == stack.size {
      place.after is none
    } else {
      is_code(place.after, job, run, stack[at + 1].letter, 1)
    }
}

spec fn is_code(code: Code?, job: Name, run: Int, letter: Int, sheet: Int) -> Bool {
  code is some(found)
    and found.print.job == job
    and found.print.run == run
    and found.print.letter == letter
    and found.sheet == sheet
}
