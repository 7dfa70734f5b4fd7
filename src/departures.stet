// The two ways that a tray leaves: it's released to the mail, or it's scrapped.
import ./codes { Name, Print }
import ./jobs { Jobs, LetterKey }
import ./state { State }
import ./trays

// Returns how many letters were mailed.
pub fn release(edit state: State, tray: Name, count: Int) -> Size {
  claim if succeeds and (old state).is_valid() {
    state.is_valid() and has_mailed_tray(old state.jobs, state.jobs, tray)
  }

  claim succeeds == can_release(old state, tray, count)
  claim if succeeds { state.trays.lacks_only(old state.trays, tray) }

  state.line.check_tray_is_settled(tray)
  prints = state.trays.release(tray, count)
  proof trays.none_is_left_out(old state.trays, tray, prints)
  state.line.check_prints_are_settled(prints)
  proof prints_are_the_letters_in(old state, tray, prints)
  for done, print in prints {
    invariant every key: LetterKey {
      was = (old state).jobs.letters.row(key)
      if has_letter(prints[..done], key) {
        was is some(letter)
          and letter.status is :complete(stacking)
          and state.jobs.letters.row(key) == letter.with_status(:mailed(stacking))
      } else {
        state.jobs.letters.row(key) == was
      }
    }

    state.jobs.mail(print)
  }

  prints.size
}

// Returns how many letters were listed.
pub fn scrap(edit state: State, tray: Name) -> Size {
  claim if succeeds and (old state).is_valid() {
    state.is_valid() and has_listed_tray(old state.jobs, state.jobs, tray)
  }

  claim if succeeds {
    state.trays.lacks_only(old state.trays, tray) and not (old state).line.is_filling(tray)
  }

  state.line.check_tray_is_settled(tray)
  prints = state.trays.scrap(tray)
  proof prints_are_the_letters_in(old state, tray, prints)
  for done, print in prints {
    invariant every key: LetterKey {
      was = (old state).jobs.letters.row(key)
      state.jobs.letters.row(key)
        == if has_letter(prints[..done], key) { was?.with_status(:listed) } else { was }
    }

    state.jobs.withdraw(print)
  }

  prints.size
}

// ## The terms of the claims

pub spec fn can_release(state: State, tray: Name, count: Int) -> Bool {
  not state.line.is_filling(tray)
    and state.trays.is_fit_to_mail(tray, count)
    and not has_print_on_line(state, tray)
}

// A print that's cleared in this tray has been read in a pocket that isn't settled.
spec fn has_print_on_line(state: State, name: Name) -> Bool {
  state.trays.trays.row(name) is some(tray) and any position in 1..tray.size + 1 {
    state.trays.slots.row((name, position)) is some(:cleared(print))
      and state.line.is_carrying_print(print)
  }
}

// The letters that were complete in this tray are mailed, and every other is as it was.
spec fn has_mailed_tray(earlier: Jobs, later: Jobs, tray: Name) -> Bool {
  every key: LetterKey {
    was = earlier.letters.row(key)
    if was?.status is some(:complete(stacking)) and stacking.place.tray == tray {
      later.letters.row(key) == was?.with_status(:mailed(stacking))
    } else {
      later.letters.row(key) == was
    }
  }
}

// The letters that were complete in this tray are listed, and every other is as it was.
spec fn has_listed_tray(earlier: Jobs, later: Jobs, tray: Name) -> Bool {
  every key: LetterKey {
    was = earlier.letters.row(key)
    if was?.status is some(:complete(stacking)) and stacking.place.tray == tray {
      later.letters.row(key) == was?.with_status(:listed)
    } else {
      later.letters.row(key) == was
    }
  }
}

// ## Lemmas

spec fn has_letter(prints: [Print], key: LetterKey) -> Bool {
  any print in prints { print.job == key.0 and print.letter == key.1 }
}

proof fn prints_are_the_letters_in(state: State, tray: Name, prints: [Print]) {
  require state.trays.has_cleared(tray, prints)
  claim if state.is_valid() {
    every key: LetterKey {
      has_letter(prints, key)
        == (state.jobs.letters.row(key)?.status is some(:complete(stacking))
          and stacking.place.tray == tray)
    }
  }

  trays.none_is_left_out(state.trays, tray, prints)
}
