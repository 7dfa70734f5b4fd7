// Carries out an operator's command. Nothing here waits, and a command edits a draft of the State,
// so one that's refused partway needn't undo anything.
import ./codes { Print, RunNumber }
import ./departures
import ./jobs { LetterKey }
import ./judge { Layout }
import ./letters { Letter, Maker }
import ./reconcile
import ./repair
import ./requests { Command, Query }
import ./spoilage
import ./state { State, is_settled_or_same }

// What the operator has to be told of a command that wasn't refused.
pub type Outcome =
  | done
  | loaded(letters: Size, sheets: Int)
  | scanned(repair.Outcome)
  | mailed(letters: Size)
  | listed(letters: Size)
  | ordered(run: RunNumber)

pub fn run(edit state: State, command: Command, layout: Layout) -> Outcome {
  claim if succeeds and (old state).is_valid() { state.is_valid() }
  claim if succeeds and (old state).is_valid() { has_effect(command, old state, state) }

  // Only a pull takes an envelope off the pull list, and only the one at its own place.
  claim if succeeds {
    match command {
      :pulled(place) => state.trays.is_pulled_from(old state.trays, place)
      :release(tray, _) | :scrap(tray) => state.trays.lacks_only(old state.trays, tray)
      :stop | :hand(_) => state.trays.has_only_grown_from(old state.trays)
      :waste(_) => state.trays.has_only_taken_back(old state.trays)
      else => identical(state.trays, old state.trays)
    }
  }

  claim if command is not :start(_) | :stop { identical(state.line, old state.line) }

  // A tray leaves, and a run ends, only once the line has finished with it.
  claim match command {
    :release(tray, count) => succeeds == departures.can_release(old state, tray, count)
    :scrap(tray) => if succeeds { not (old state).line.is_filling(tray) }
    :end_run(job, run) => if succeeds { not (old state).line.is_carrying_run(job, run) }
    else => true
  }

  // The harm: no tray is released under a label that another has left with.
  claim if succeeds and (old state).is_valid() and command is :release(tray, _) {
    not (old state).trays.is_spent(tray)
  }

  // Nor is a hand envelope ever mailed along with one of the machine's.
  claim if succeeds and (old state).is_valid() {
    every one: LetterKey {
      every other: LetterKey {
        if maker_if_mailed(old state, state, one) is some(:hand(_)) {
          maker_if_mailed(old state, state, other) is not some(:machine(_))
        }
      }
    }
  }

  match command {
    :load_job(job, sheet_counts) => {
      state.jobs.load(job, sheet_counts)
      :loaded(sheet_counts.size, sheet_counts.sum(count => Int(count)))
    }
    :cancel(job) => {
      state.jobs.cancel(job)
      :done
    }
    :forget(job) => {
      state.jobs.forget(job)
      :done
    }
    :start(cycle) => {
      state.line.start(cycle, layout)
      :done
    }
    :stop => {
      reconcile.stop(edit state)
      :done
    }
    :hand(set) => :scanned(repair.make_up(edit state, set))
    :pulled(place) => {
      if state.trays.pull(place) is some(print) { state.jobs.withdraw(print) }
      :done
    }
    :release(tray, count) => :mailed(departures.release(edit state, tray, count))
    :scrap(tray) => :listed(departures.scrap(edit state, tray))
    :waste(print) => :listed(spoilage.waste(edit state, print))
    :reprint(job) => :ordered(state.jobs.reprint(job))
    :end_run(job, run) => {
      state.line.check_run_is_settled(job, run)
      :listed(state.jobs.end_run(job, run))
    }
  }
}

// ## The terms of the claims

// Who made up a letter's envelope, if it was mailed between these two states.
spec fn maker_if_mailed(before: State, after: State, key: LetterKey) -> Maker? {
  some(:mailed(stacking)) = after.jobs.letters.row(key)?.status else return none
  if before.jobs.letters.row(key)?.status is some(:mailed(_)) { none } else { stacking.maker }
}

spec fn has_effect(command: Command, before: State, after: State) -> Bool {
  every key: LetterKey {
    is_effect_of(command, key, before.jobs.letters.row(key), after.jobs.letters.row(key))
  }
}

// All that a command does to one letter. None stands for a letter that isn't in any job list.
spec fn is_effect_of(command: Command, key: LetterKey, earlier: Letter?, later: Letter?) -> Bool {
  was = earlier
    else return later is none
      or (command is :load_job(job, _) and job == key.0 and later?.status == :outstanding)
  match (command, was.status) {
    (:pulled(place), :complete(stacking)) if stacking.place == place =>
      later == was.with_status(:listed)
    (:scrap(tray), :complete(stacking)) if stacking.place.tray == tray =>
      later == was.with_status(:listed)
    (:release(tray, _), :complete(stacking)) if stacking.place.tray == tray =>
      later == was.with_status(:mailed(stacking))
    (:end_run(job, run), :outstanding) if job == key.0 and run == was.latest.run =>
      later == was.with_status(:listed)
    (:waste(print), :outstanding | :complete(_))
      if print == Print { job: key.0, run: was.latest.run, letter: key.1 } =>
        later == was.with_status(:listed)
    (:reprint(job), :listed) if job == key.0 => later is some(now)
      and now.status is :outstanding
      and now.sheets == was.sheets
      and now.latest.run > was.latest.run
    (:cancel(job), status) if job == key.0 =>
      later is none and status is :outstanding | :listed and was.latest.run == 1
    (:forget(job), status) if job == key.0 => later is none and status is :mailed(_)
    (:hand(set), _) => later == repair.letter_after_set(set, key, earlier)
    (:stop, _) => is_settled_or_same(earlier, later)
    else => later == earlier
  }
}
