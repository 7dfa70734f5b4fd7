// Carries out an operator's request, and words the reply. Nothing here waits, and a command edits a
// draft of the State, so one that's refused partway needn't undo anything.
import ./jobs { Printed }
import ./judge { Layout }
import ./letters { Letter, Stacking }
import ./reconcile
import ./requests { Command, Query }
import ./state { State }
import ./trays { Pull }

pub fn run(edit state: State, command: Command, layout: Layout) -> Text {
  match command {
    :load_job(job, sheet_counts) => {
      state.jobs.load(job, sheet_counts)
      "OK letters={sheet_counts.size} sheets={sheet_counts.sum(count => Int(count))}"
    }
    :cancel(job) => {
      state.jobs.cancel(job)
      "OK"
    }
    :forget(job) => {
      state.jobs.forget(job)
      "OK"
    }
    :start(cycle) => {
      state.line.start(cycle, layout)
      "OK"
    }
    :stop => {
      reconcile.stop(edit state)
      "OK"
    }
    :pulled(place) => {
      if state.trays.pull(place) is some(piece) { state.jobs.withdraw(piece) }
      "OK"
    }
    :release(tray, count) => {
      state.line.check_tray_is_settled(tray)
      pieces = state.trays.release(tray, count)
      for piece in pieces { state.jobs.mail(piece) }
      "OK mailed={pieces.size}"
    }
    :scrap(tray) => {
      state.line.check_tray_is_settled(tray)
      pieces = state.trays.remove(tray)
      for piece in pieces { state.jobs.withdraw(piece) }
      "OK listed={pieces.size}"
    }
    :reprint(job) => "OK run={state.jobs.reprint(job)}"
    :end_run(job, run) => {
      state.line.check_run_is_settled(job, run)
      "OK listed={state.jobs.end_run(job, run)}"
    }
  }
}

pub fn answer(state: State, query: Query) -> Text {
  match query {
    :line => {
      shift = state.line.shift else return "OK stopped"
      awaited = state.line.awaited().map(station => station.word).join(",")
      "OK running cycle={shift.next_cycle} awaiting={awaited}"
    }
    :letter(job, number) => "OK {describe_letter(state.jobs.letter((job, number)))}"
    :trays => listing(state.trays.trays.all().to_list().map(((name, tray)) => {
      "{name} stacked={tray.size}{if tray.is_miscounted { " miscounted" } else { "" }}"
    }))
    :pulls(tray) => {
      state.line.check_tray_is_settled(tray)
      listing(state.trays.pulls(tray).map(pull => describe_pull(pull)))
    }
    :status(job) => {
      rows = state.jobs.rows_of(job)
      counts = ["outstanding", "complete", "listed", "mailed"].map(word => {
        "{word}={rows.count(((_, letter)) => letter.status.word() == word)}"
      })

      "OK runs={state.jobs.last_run(job)} {counts.join(" ")}"
    }
    :reprints(job) => list_letters(state.jobs.listed(job))
    :run(job, run) => list_letters(state.jobs.outstanding(job, run))
  }
}

fn listing(lines: [Text]) -> Text {
  var reply = "OK {lines.size}"
  for line in lines { reply.add("\n{line}") }
  reply
}

fn list_letters(items: [Printed]) -> Text {
  listing(items.map(item => "{item.letter} sheets={item.sheets}"))
}

fn describe_pull(pull: Pull) -> Text {
  "{pull.position} from_front={pull.from_front} reason={pull.reason} address={pull.address.text()}"
}

fn describe_letter(letter: Letter) -> Text {
  summary = "{letter.status.word()} sheets={letter.sheets} run={letter.print.run}"
  match letter.status {
    :outstanding | :listed => summary
    :complete(Stacking { place, cycle }) | :mailed(Stacking { place, cycle }) =>
      "{summary} tray={place.tray} position={place.position} cycle={cycle}"
  }
}
