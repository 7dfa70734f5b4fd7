// Words the replies to an operator's commands and queries.
import ./codes { Name }
import ./desk { Outcome }
import ./jobs { LetterSize }
import ./letters { Letter }
import ./requests { Query }
import ./state { State }
import ./trays { Pull, Tray }

pub fn confirm(outcome: Outcome) -> Text {
  match outcome {
    :done => "OK"
    :loaded(letters, sheets) => "OK letters={letters} sheets={sheets}"
    :scanned(:cleared) => "OK cleared"
    :scanned(:rejected(fault, taken_back)) =>
      "OK rejected reason={fault.name} taken_back={taken_back}"
    :mailed(letters) => "OK mailed={letters}"
    :listed(letters) => "OK listed={letters}"
    :ordered(run) => "OK run={run}"
  }
}

pub fn answer(state: State, query: Query) -> Text {
  match query {
    :line => {
      shift = state.line.shift else return "OK stopped"
      awaited = state.line.awaited().map(station => station.word).join(",")
      "OK running cycle={shift.next_cycle} awaiting={awaited}"
    }
    :letter(job, number) => "OK {describe_letter(state.jobs.letter((job, number)))}"
    :trays =>
      listing(state.trays.trays.all().to_list().map(((name, tray)) => describe_tray(name, tray)))
    :pulls(tray) => {
      state.line.check_tray_is_settled(tray)
      listing(state.trays.pulls(tray).map(pull => describe_pull(pull)))
    }
    :status(job) => {
      rows = state.jobs.rows_of(job)
      counts = ["outstanding", "complete", "listed", "mailed"].map(word => {
        "{word}={rows.count(((_, letter)) => letter.status.word() == word)}"
      })

      "OK runs={state.jobs.last_run(job)} {counts.join(" ")}"
    }
    :by_hand(job) => listing(state.jobs.made_by_hand(job)
      .map(((key, letter)) => { with_envelope("{key.1} {letter.status.word()}", letter) }))
    :reprints(job) => list_letters(state.jobs.listed(job))
    :run(job, run) => list_letters(state.jobs.outstanding(job, run))
  }
}

fn listing(lines: [Text]) -> Text {
  var reply = "OK {lines.size}"
  for line in lines { reply.add("\n{line}") }
  reply
}

fn list_letters(items: [LetterSize]) -> Text {
  listing(items.map(item => "{item.letter} sheets={item.sheets}"))
}

fn describe_tray(name: Name, tray: Tray) -> Text {
  var line = "{name} stacked={tray.size}"
  if tray.is_hand { line.add(" hand") }
  if tray.is_miscounted { line.add(" miscounted") }
  line
}

fn describe_pull(pull: Pull) -> Text {
  "{pull.position} from_front={pull.from_front} reason={pull.reason} address={pull.address.text()}"
}

fn describe_letter(letter: Letter) -> Text {
  with_envelope("{letter.status.word()} sheets={letter.sheets} run={letter.latest.run}", letter)
}

// Adds where the letter's envelope was stacked and who made it, if it has one.
fn with_envelope(summary: Str, letter: Letter) -> Text {
  stacking = letter.stacking() else return summary
  maker = match stacking.maker {
    :machine(cycle) => "cycle={cycle}"
    :hand(badge) => "by={badge}"
  }

  "{summary} tray={stacking.place.tray} position={stacking.place.position} {maker}"
}
