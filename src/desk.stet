// Carries out an operator's request, and words the reply. Nothing here waits, and a command edits a
// draft of the State, so one that's refused partway needn't undo anything.
import ./codes { Name, Print }
import ./departures
import ./jobs { LetterKey, LetterSize }
import ./judge { Layout }
import ./letters { Letter, Maker }
import ./reconcile
import ./repair
import ./requests { Command, Query }
import ./spoilage
import ./state { State, is_settled_or_same }
import ./trays { Pull, Tray }

pub fn run(edit state: State, command: Command, layout: Layout) -> Text {
  claim if succeeds and (old state).is_valid() { state.is_valid() }
  claim if succeeds and (old state).is_valid() { has_effect(command, old state, state) }

  // Only a pull takes an envelope off the pull list, and only the one at its own place.
  claim if succeeds {
    match command {
      :pulled(place) => state.trays.is_pulled_from(old state.trays, place)
      :release(tray, _) | :scrap(tray) => state.trays.lacks_only(old state.trays, tray)
      :stop | :hand(_) => state.trays.has_only_grown_from(old state.trays)
      :waste(_) => state.trays.has_only_taken_back(old state.trays)
      else => identical(state.trays, old state.trays)
    }
  }

  claim if command is not :start(_) | :stop { identical(state.line, old state.line) }

  // A tray leaves, and a run ends, only once the line has finished with it.
  claim match command {
    :release(tray, count) => succeeds == departures.can_release(old state, tray, count)
    :scrap(tray) => if succeeds { not (old state).line.is_filling(tray) }
    :end_run(job, run) => if succeeds { not (old state).line.is_carrying(job, run) }
    else => true
  }

  // The harm: no tray is released under a label that another has left with.
  claim if succeeds and (old state).is_valid() and command is :release(tray, _) {
    not (old state).trays.is_spent(tray)
  }

  // Nor is a hand envelope ever mailed along with one of the machine's.
  claim if succeeds and (old state).is_valid() {
    every one: LetterKey {
      every other: LetterKey {
        if maker_if_mailed(old state, state, one) is some(:hand(_)) {
          maker_if_mailed(old state, state, other) is not some(:machine(_))
        }
      }
    }
  }

  match command {
    :load_job(job, sheet_counts) => {
      state.jobs.load(job, sheet_counts)
      "OK letters={sheet_counts.size} sheets={sheet_counts.sum(count => Int(count))}"
    }
    :cancel(job) => {
      state.jobs.cancel(job)
      "OK"
    }
    :forget(job) => {
      state.jobs.forget(job)
      "OK"
    }
    :start(cycle) => {
      state.line.start(cycle, layout)
      "OK"
    }
    :stop => {
      reconcile.stop(edit state)
      "OK"
    }
    :hand(set) => match repair.make_up(edit state, set) {
      :cleared => "OK cleared"
      :rejected(fault, taken_back) => "OK rejected reason={fault.name} taken_back={taken_back}"
    }
    :pulled(place) => {
      if state.trays.pull(place) is some(print) { state.jobs.withdraw(print) }
      "OK"
    }
    :release(tray, count) => "OK mailed={departures.release(edit state, tray, count)}"
    :scrap(tray) => "OK listed={departures.scrap(edit state, tray)}"
    :waste(print) => "OK listed={spoilage.waste(edit state, print)}"
    :reprint(job) => "OK run={state.jobs.reprint(job)}"
    :end_run(job, run) => {
      state.line.check_run_is_settled(job, run)
      "OK listed={state.jobs.end_run(job, run)}"
    }
  }
}

pub fn answer(state: State, query: Query) -> Text {
  match query {
    :line => {
      shift = state.line.shift else return "OK stopped"
      awaited = state.line.awaited().map(station => station.word).join(",")
      "OK running cycle={shift.next_cycle} awaiting={awaited}"
    }
    :letter(job, number) => "OK {describe_letter(state.jobs.letter((job, number)))}"
    :trays =>
      listing(state.trays.trays.all().to_list().map(((name, tray)) => describe_tray(name, tray)))
    :pulls(tray) => {
      state.line.check_tray_is_settled(tray)
      listing(state.trays.pulls(tray).map(pull => describe_pull(pull)))
    }
    :status(job) => {
      rows = state.jobs.rows_of(job)
      counts = ["outstanding", "complete", "listed", "mailed"].map(word => {
        "{word}={rows.count(((_, letter)) => letter.status.word() == word)}"
      })

      "OK runs={state.jobs.last_run(job)} {counts.join(" ")}"
    }
    :by_hand(job) => listing(state.jobs.made_by_hand(job)
      .map(((key, letter)) => { with_envelope("{key.1} {letter.status.word()}", letter) }))
    :reprints(job) => list_letters(state.jobs.listed(job))
    :run(job, run) => list_letters(state.jobs.outstanding(job, run))
  }
}

fn listing(lines: [Text]) -> Text {
  var reply = "OK {lines.size}"
  for line in lines { reply.add("\n{line}") }
  reply
}

fn list_letters(items: [LetterSize]) -> Text {
  listing(items.map(item => "{item.letter} sheets={item.sheets}"))
}

fn describe_tray(name: Name, tray: Tray) -> Text {
  var line = "{name} stacked={tray.size}"
  if tray.is_hand { line.add(" hand") }
  if tray.is_miscounted { line.add(" miscounted") }
  line
}

fn describe_pull(pull: Pull) -> Text {
  "{pull.position} from_front={pull.from_front} reason={pull.reason} address={pull.address.text()}"
}

fn describe_letter(letter: Letter) -> Text {
  with_envelope("{letter.status.word()} sheets={letter.sheets} run={letter.latest.run}", letter)
}

// Adds where the letter's envelope was stacked and who made it, if it has one.
fn with_envelope(summary: Str, letter: Letter) -> Text {
  stacking = letter.stacking() else return summary
  maker = match stacking.maker {
    :machine(cycle) => "cycle={cycle}"
    :hand(badge) => "by={badge}"
  }

  "{summary} tray={stacking.place.tray} position={stacking.place.position} {maker}"
}

// ## The terms of the claims

// Who made up a letter's envelope, if it was mailed between these two states.
spec fn maker_if_mailed(before: State, after: State, key: LetterKey) -> Maker? {
  some(:mailed(stacking)) = after.jobs.letters.row(key)?.status else return none
  if before.jobs.letters.row(key)?.status is some(:mailed(_)) { none } else { stacking.maker }
}

spec fn has_effect(command: Command, before: State, after: State) -> Bool {
  every key: LetterKey {
    is_effect_of(command, key, before.jobs.letters.row(key), after.jobs.letters.row(key))
  }
}

// All that a command does to one letter. None stands for a letter that isn't in any job list.
spec fn is_effect_of(command: Command, key: LetterKey, earlier: Letter?, later: Letter?) -> Bool {
  was = earlier
    else return later is none
      or (command is :load_job(job, _) and job == key.0 and later?.status == :outstanding)
  match (command, was.status) {
    (:pulled(place), :complete(stacking)) if stacking.place == place =>
      later == was.with_status(:listed)
    (:scrap(tray), :complete(stacking)) if stacking.place.tray == tray =>
      later == was.with_status(:listed)
    (:release(tray, _), :complete(stacking)) if stacking.place.tray == tray =>
      later == was.with_status(:mailed(stacking))
    (:end_run(job, run), :outstanding) if job == key.0 and run == was.latest.run =>
      later == was.with_status(:listed)
    (:waste(print), :outstanding | :complete(_))
      if print == Print { job: key.0, run: was.latest.run, letter: key.1 } =>
        later == was.with_status(:listed)
    (:reprint(job), :listed) if job == key.0 => later is some(now)
      and now.status is :outstanding
      and now.sheets == was.sheets
      and now.latest.run > was.latest.run
    (:cancel(job), status) if job == key.0 =>
      later is none and status is :outstanding | :listed and was.latest.run == 1
    (:forget(job), status) if job == key.0 => later is none and status is :mailed(_)
    (:hand(set), _) => later == repair.letter_after(set, key, earlier)
    (:stop, _) => is_settled_or_same(earlier, later)
    else => later == earlier
  }
}
