// All that the server saves, and the rules that every change to it has to follow.
import server/rules
import server/saved_state
import server/store
import ./codes { Name, Print }
import ./jobs { Jobs, LetterKey }
import ./letters { Letter }
import ./line { Line }
import ./refusal { Refusal }
import ./trays { SlotKey, Trays }

pub type State { pub jobs: Jobs = Jobs(), pub line: Line = Line(), pub trays: Trays = Trays() }

pub State is store.Tables

pub const database = saved_state.Database<State>.new()

pub State is saved_state.Stored {
  // This runs after every change, and nothing is saved if a rule is broken.
  fn rules(before: State, after: State, edit tx: saved_state.Tx) {
    steps_are_allowed = after.jobs.letters.all_changes(
      before.jobs.letters,
      (_, earlier, later) => is_allowed_step(earlier, later),
    )
    tx.guard_rule("a letter has one live print, and is mailed once", steps_are_allowed)

    letters_agree = after.jobs.letters.all_changes(before.jobs.letters, (key, earlier, _) => {
      after.letter_is_in_its_slot(key) and after.slot_is_accounted_for(place_of(earlier))
    })

    slots_agree = after.trays.slots.all_changes(before.trays.slots, (key, earlier, _) => {
      after.slot_is_accounted_for(key)
        and (earlier is not some(:cleared(print))
          or after.letter_is_in_its_slot((print.job, print.letter)))
    })

    tx.guard_rule("each complete letter is in one cleared envelope", letters_agree and slots_agree)

    // No change can break either rule. The guards stay, since no proof covers data that's loaded.
    if not tx.skips_proof {
      proved require if before.is_valid() { after.is_valid() }
      proved require if before.is_valid() { steps_are_allowed }
      proved require if before.is_valid() { letters_agree and slots_agree }
    }
  }
}

pub proof fn new_state_is_valid() { claim State {}.is_valid() }

// None stands for a letter that isn't in any job list.
fn is_allowed_step(earlier: Letter?, later: Letter?) -> Bool {
  from = earlier else return later?.status == :outstanding
  to = later else return from.status is :mailed(_) or from.can_be_canceled()
  if from == to { return true }
  if from.sheets != to.sheets { return false }

  // Only a listed letter is printed again, and every earlier print is void from then on.
  if from.latest != to.latest {
    return from.status is :listed and to.status is :outstanding and to.latest.run > from.latest.run
  }

  match (from.status, to.status) {
    (:outstanding, :complete(_) | :listed) | (:complete(_), :listed) => true
    (:listed, :complete(stacking)) => stacking.maker is :hand(_)
    (:complete(stacked), :mailed(mailed)) => stacked == mailed
    else => false
  }
}

// The slot that a letter says it's in, if it's complete.
fn place_of(letter: Letter?) -> SlotKey? {
  :complete(stacking) = (try letter).status else return none
  (stacking.place.tray, stacking.place.position)
}

// True unless the letter is complete, and its slot wasn't cleared for its latest print.
fn State.letter_is_in_its_slot(self, key: LetterKey) -> Bool {
  letter = @jobs.letters.get(key) else return true
  slot = place_of(letter) else return true
  @trays.slots.get(slot) == :cleared(Print { job: key.0, run: letter.latest.run, letter: key.1 })
}

// True unless the slot is cleared, and its letter isn't complete in it.
fn State.slot_is_accounted_for(self, slot: SlotKey?) -> Bool {
  key = slot else return true
  some(:cleared(print)) = @trays.slots.get(key) else return true
  place_of(@jobs.letters.get((print.job, print.letter))) == key
}

// Runs `apply` on a draft of the State, and returns its reply once its edits are on disk. If it's
// refused, they're discarded.
pub fn change(apply: pure fn(edit State) -> Text fails Refusal uses nothing) -> Text {
  database.change(rules.no_caller(), (state, _) => apply(edit state))
}

// ## The terms of the claims

pub spec fn State.is_valid(self) -> Bool { agree(@jobs, @trays) }

// Complete letters and cleared envelopes match one for one, just those made by hand are in hand
// trays, no slot is past the end of its tray, and a tray with a spent label is miscounted.
pub spec fn agree(jobs: Jobs, trays: Trays) -> Bool {
  every key: LetterKey {
    if jobs.letters.row(key) is some(letter) and letter.status is :complete(stacking) {
      trays.slots.row((stacking.place.tray, stacking.place.position)) is some(:cleared(print))
        and print.job == key.0
        and print.letter == key.1
        and print.run == letter.latest.run
        and trays.trays.row(stacking.place.tray)?.is_hand == (stacking.maker is :hand(_))
    }
  }
    and every key: SlotKey {
      if trays.slots.row(key) is some(:cleared(print)) {
        jobs.letters.row((print.job, print.letter))?.status is some(:complete(stacking))
          and stacking.place.tray == key.0
          and stacking.place.position == key.1
      }
    }
    and every key: SlotKey {
      if trays.slots.row(key) is not none {
        trays.trays.row(key.0) is some(tray) and 1 <= key.1 <= tray.size
      }
    }
    and every name: Name {
      if trays.is_spent(name) and trays.trays.row(name) is some(tray) { tray.is_miscounted }
    }
}

// No letter has changed, except for outstanding ones that are now complete or listed, and complete
// ones that are now listed.
pub spec fn has_only_settled(earlier: Jobs, later: Jobs) -> Bool {
  every key: LetterKey {
    is_settled_or_same(earlier.letters.row(key), later.letters.row(key))
  }
}

pub spec fn is_settled_or_same(earlier: Letter?, later: Letter?) -> Bool {
  later == earlier
    or (earlier is some(was)
      and later is some(now)
      and (was.status, now.status) is (:outstanding, :complete(_) | :listed)
        | (:complete(_), :listed)
      and now == was.with_status(now.status))
}
