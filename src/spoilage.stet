// Gives up on a print once one of its sheets turns up in a pocket that isn't cleared, in a set that
// the bench rejects, or in the waste bin.
import ./codes { Print, Read }
import ./jobs { Jobs, LetterKey }
import ./reports { has_sheet_of }
import ./state { State, agree }
import ./trays { SlotKey, Trays }

// Lists the print's letter, if the print is outstanding or complete. Returns true if it was
// complete, and so its envelope was taken back.
fn give_up_on(edit jobs: Jobs, edit trays: Trays, print: Print) -> Bool {
  if jobs.place_of(print) is some(place) {
    trays.take_back(place)
    jobs.withdraw(print)
    return true
  }

  jobs.spoil(print)
  false
}

// Gives up on each print that has one of these sheets. Returns how many envelopes were taken back.
pub fn give_up_on_all(edit jobs: Jobs, edit trays: Trays, reads: [Read]) -> Size {
  claim has_listed(old jobs, jobs, reads)
  claim trays.has_only_taken_back(old trays)
  claim if agree(old jobs, old trays) { agree(jobs, trays) }

  var taken_back = 0
  for done, scanned in reads {
    invariant has_listed(old jobs, jobs, reads[..done])

    :code(code) = scanned else continue
    if give_up_on(edit jobs, edit trays, code.print) { taken_back += 1 }
  }

  taken_back
}

// Gives up on a print that has a ruined sheet. Returns how many letters were listed.
pub fn waste(edit state: State, print: Print) -> Size {
  claim succeeds == (old state).jobs.has_run_and_letter(print)
  claim if fails { identical(state, old state) }
  claim if succeeds and (old state).is_valid() { state.is_valid() }
  claim if succeeds {
    key = (print.job, print.letter)
    was = (old state).jobs.letters.row(key)
    if (old state).jobs.awaits(print) or (old state).jobs.has_completed(print) {
      result == 1 and state.jobs.letters.row(key) == was?.with_status(:listed)
    } else {
      result == 0 and state.jobs.letters.row(key) == was
    }
  }

  // It takes back just this print's envelope, so none that lacks the sheet is left to be mailed.
  claim state.trays.has_only_taken_back(old state.trays)
  claim if succeeds and (old state).is_valid() {
    every key: SlotKey {
      state.trays.has_taken_back(old state.trays, key)
        == ((old state).trays.slots.row(key) == :cleared(print))
    }
  }

  // The harm: the machine no longer expects the print, and nobody else's letter is touched.
  claim if succeeds { state.jobs.entry(print) is none }
  claim state.jobs.letters.differs_only_at((old state).jobs.letters, (print.job, print.letter))

  state.jobs.check_is_known(print)
  if not state.jobs.is_live(print) { return 0 }
  _ = give_up_on(edit state.jobs, edit state.trays, print)
  1
}

// ## The terms of the claims

// The outstanding and complete prints that have one of these sheets are listed, and every other
// letter is as it was.
spec fn has_listed(earlier: Jobs, later: Jobs, reads: [Read]) -> Bool {
  every key: LetterKey {
    if earlier.letters.row(key) is some(was)
        and was.status is :outstanding | :complete(_)
        and has_sheet_of(reads, Print { job: key.0, run: was.latest.run, letter: key.1 }) {
      later.letters.row(key) == was.with_status(:listed)
    } else {
      later.letters.row(key) == earlier.letters.row(key)
    }
  }
}
