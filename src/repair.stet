// The repair bench, where an operator scans a letter's sheets singly, and seals them in a fresh
// envelope.
import ./codes { Name, Read }
import ./jobs { Jobs }
import ./judge { Fault, Verdict, is_whole_print }
import ./reconcile
import ./refusal { Refusal }
import ./reports { Place }
import ./state { State }
import ./trays { Trays }

pub type Scans = List<Read> where 1 <= it.size <= 200

// What an operator scanned, in order, and where they mean to put its envelope.
pub data HandSet { place: Place, badge: Name, scans: Scans }

pub type Outcome = cleared | rejected(Fault, taken_back: Size)

pub fn make_up(edit state: State, set: HandSet) -> Outcome {
  state.line.check_tray_is_settled(set.place.tray) catch :waiting { fail Refusal.label }
  state.trays.check_hand_place(set.place)
  match judge_scans(state.jobs, set.scans) {
    :suspect(fault) => :rejected(fault, take_back_all(edit state.jobs, edit state.trays, set.scans))
    :cleared(piece) => {
      state.line.check_pieces_are_settled([piece])
      state.trays.stack_by_hand(set.place, piece)
      state.jobs.complete_by_hand(piece, set.place, set.badge)
      :cleared
    }
  }
}

fn judge_scans(jobs: Jobs, scans: Scans) -> Verdict {
  :code(first) = scans[0] else return :suspect(:unreadable)
  if scans.has(:unreadable) { return :suspect(:unreadable) }
  sheets = jobs.sheets_to_scan(first.piece) else return :suspect(:unexpected)
  if not is_whole_print(scans, first.piece, sheets) { return :suspect(:wrong_sheets) }
  :cleared(first.piece)
}

// Takes back each complete print that has one of these sheets, and returns how many there were.
fn take_back_all(edit jobs: Jobs, edit trays: Trays, scans: [Read]) -> Size {
  var count = 0
  for scanned in scans {
    if scanned is :code(code) and reconcile.take_back(edit jobs, edit trays, code.piece) {
      count += 1
    }
  }

  count
}
