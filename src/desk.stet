// Carries out an operator's request, and words the reply. Nothing here waits, and a command edits a
// draft of the State, so one that's refused partway needn't undo anything.
import ./letters { Letter, Stacking }
import ./requests { Command, Query }
import ./state { State }

pub fn run(edit state: State, command: Command) -> Text {
  match command {
    :load_job(job, sheet_counts) => {
      state.jobs.load(job, sheet_counts)
      "OK letters={sheet_counts.size} sheets={sheet_counts.sum(count => Int(count))}"
    }
  }
}

pub fn answer(state: State, query: Query) -> Text {
  match query {
    :letter(job, number) => "OK {describe(state.jobs.letter((job, number)))}"
  }
}

fn describe(letter: Letter) -> Text {
  summary = "{letter.status.word()} sheets={letter.sheets} run={letter.print.run}"
  match letter.status {
    :outstanding | :listed => summary
    :complete(Stacking { place, cycle }) =>
      "{summary} tray={place.tray} position={place.position} cycle={cycle}"
  }
}
