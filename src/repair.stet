// The repair bench, where an operator scans a letter's sheets singly, and seals them in a fresh
// envelope.
import ./codes { Name, Print, Read }
import ./jobs { Jobs, LetterKey }
import ./judge { Fault, Verdict, is_whole_print }
import ./letters { Letter, Stacking }
import ./refusal { Refusal }
import ./reports { Place, has_sheet_of }
import ./spoilage
import ./state { State }

pub type Scans = List<Read> where 1 <= it.size <= 200

// What an operator scanned, in order, and where they mean to put its envelope.
pub data HandSet { place: Place, badge: Name, scans: Scans }

pub type Outcome = cleared | rejected(Fault, taken_back: Size)

pub fn make_up(edit state: State, set: HandSet) -> Outcome {
  // It's refused just for these reasons.
  claim fails
    == (is_label_used(old state, set.place.tray)
      or set.place.position != ((old state).trays.trays.row(set.place.tray)?.size else 0) + 1
      or (scanned_print(old state.jobs, set.scans) is some(print)
        and (old state).line.is_carrying_print(print)))

  // Only a whole print is cleared, and only that takes a position.
  claim if succeeds {
    match scanned_print(old state.jobs, set.scans) {
      some(print) => result is :cleared
        and state.trays.is_stacked_on(old state.trays, set.place, :cleared(print), is_hand: true)
      none => result is :rejected(_, _) and state.trays.has_only_taken_back(old state.trays)
    }
  }

  claim if succeeds {
    every key: LetterKey {
      state.jobs.letters.row(key) == letter_after_set(set, key, (old state).jobs.letters.row(key))
    }
  }

  claim if succeeds and (old state).is_valid() { state.is_valid() }

  // The harm: an envelope that's cleared holds no page of anyone else's letter, and isn't a second
  // one for a letter that has been cleared or mailed already.
  claim if succeeds and result is :cleared {
    state.trays.slots.row((set.place.tray, set.place.position)) is some(:cleared(print))
      and (old state).jobs.letters.row((print.job, print.letter))?.status
        is not some(:complete(_) | :mailed(_))
      and every scanned in set.scans { scanned is :code(code) and code.print == print }
  }

  // Nor is a print with a sheet in a rejected set left in a cleared envelope, or left for the
  // machine to clear.
  claim if succeeds and result is :rejected(_, _) {
    every print: Print {
      if has_sheet_of(set.scans, print) {
        not state.jobs.has_completed(print) and state.jobs.entry(print) is none
      }
    }
  }

  // The exit has used this label, though the trays don't show it yet. Waiting for that envelope to
  // be settled wouldn't help, so the operator is told to use another label.
  if state.line.has_unsettled_envelope_in(set.place.tray) { fail Refusal.label }
  state.trays.check_hand_place(set.place)
  match judge_scans(state.jobs, set.scans) {
    :suspect(fault) =>
      :rejected(fault, spoilage.give_up_on_all(edit state.jobs, edit state.trays, set.scans))
    :cleared(print) => {
      state.line.check_prints_are_settled([print])
      state.trays.stack_by_hand(set.place, print)
      state.jobs.complete_by_hand(print, set.place, set.badge)
      :cleared
    }
  }
}

fn judge_scans(jobs: Jobs, scans: Scans) -> Verdict {
  claim scanned_print(jobs, scans) == if result is :cleared(print) { print } else { none }

  :code(first) = scans[0] else return :suspect(:unreadable)
  if scans.has(:unreadable) { return :suspect(:unreadable) }
  sheets = jobs.sheets_to_scan(first.print) else return :suspect(:unexpected)
  if not is_whole_print(scans, first.print, sheets) { return :suspect(:wrong_sheets) }
  :cleared(first.print)
}

// ## The terms of the claims

// The label is spent, or the exit has stacked an envelope under it, settled or not.
spec fn is_label_used(state: State, label: Name) -> Bool {
  state.trays.is_spent(label)
    or state.line.is_filling(label)
    or (state.trays.trays.row(label) is some(tray) and (not tray.is_hand or tray.is_miscounted))
}

spec fn latest_print(key: LetterKey, letter: Letter) -> Print {
  Print { job: key.0, run: letter.latest.run, letter: key.1 }
}

// These are exactly the sheets of the letter's latest print, in order, and it's outstanding or
// listed.
spec fn can_complete(scans: [Read], key: LetterKey, letter: Letter) -> Bool {
  letter.status is :outstanding | :listed
    and scans.size == letter.sheets
    and every i in 0..scans.size {
      scans[i] is :code(code) and code.print == latest_print(key, letter) and code.sheet == i + 1
    }
}

// The print that these scans can complete, if there's one.
spec fn scanned_print(jobs: Jobs, scans: [Read]) -> Print? {
  some(:code(first)) = scans.first() else return none
  key = (first.print.job, first.print.letter)
  if can_complete(scans, key, try jobs.letters.row(key)) { first.print } else { none }
}

// What a letter is after a set has been cleared or rejected.
pub spec fn letter_after_set(set: HandSet, key: LetterKey, earlier: Letter?) -> Letter? {
  letter = try earlier
  if not can_complete(set.scans, key, letter) { return after_rejection(set.scans, key, letter) }
  letter.with_status(:complete(Stacking { place: set.place, maker: :hand(set.badge) }))
}

spec fn after_rejection(scans: [Read], key: LetterKey, letter: Letter) -> Letter {
  if letter.status is :outstanding | :complete(_)
      and has_sheet_of(scans, latest_print(key, letter)) {
    letter.with_status(:listed)
  } else {
    letter
  }
}
