// Settles each pocket that reaches the exit: what goes on its tray's record, and on its letters'.
import ./jobs { Jobs }
import ./judge { Expected, Passage, Verdict, judge }
import ./letters { Stacking }
import ./line { Line, Receipt }
import ./reports { CycleNumber, Report, Station }
import ./state { State }
import ./trays { Slot, Trays }

pub fn hear(edit state: State, station: Station, cycle: CycleNumber, report: Report) -> Receipt {
  // Each pocket that the line gives up is settled, with its own evidence, and nothing else is.
  claim before settle(_, _, at, passage) { last Line.step(_) returned some((at, passage)) }
  claim after Line.step(_) returned some((at, passage)) { settle(_, _, at, passage) called }

  receipt = state.line.record(station, cycle, report)
  state.line.advance((at, passage) => settle(edit state.jobs, edit state.trays, at, passage))
  receipt
}

pub fn stop(edit state: State) {
  claim before settle(_, _, at, passage) { last Line.step(_) returned some((at, passage)) }
  claim after Line.step(_) returned some((at, passage)) { settle(_, _, at, passage) called }

  state.line.stop((at, passage) => settle(edit state.jobs, edit state.trays, at, passage))
}

fn settle(edit jobs: Jobs, edit trays: Trays, cycle: Int, passage: Passage) {
  // A letter is completed only by an envelope that was cleared for it.
  claim before Jobs.complete(_, piece, _) { judge(passage) returned :cleared(piece) }

  if passage.exit is :stacked(address, place) {
    match verdict_on(jobs, passage) {
      :cleared(piece) => {
        if trays.stack(place, :cleared(piece)) {
          return jobs.complete(piece, Stacking { place, cycle })
        }
      }
      :suspect(fault) => _ = trays.stack(place, :suspect(fault, address))
    }
  }

  // It was rejected, it vanished, or it has to be pulled. No print with a sheet in it can be whole.
  for scanned in passage.feeder().reads() + passage.inserter().reads() + passage.exit.reads() {
    if scanned is :code(code) { jobs.spoil(code.piece) }
  }
}

fn verdict_on(jobs: Jobs, passage: Passage) -> Verdict {
  claim result == judge(passage, entry_for(jobs, passage))

  :sheets([:code(first), ..]) = passage.feeder() else return judge(passage, none)
  judge(passage, jobs.expected(first.piece))
}

// ## The terms of the claims

// A pocket is judged against the entry for its first sheet's piece, if that's outstanding.
spec fn entry_for(jobs: Jobs, passage: Passage) -> Expected? {
  :sheets(reads) = passage.cycles[passage.layout.to_inserter].feeder else return none
  some(:code(first)) = reads.first() else return none
  jobs.entry(first.piece)
}
