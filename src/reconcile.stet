// Settles each pocket that reaches the exit: what goes on its tray's record, and on its letters'.
import ./codes { Print }
import ./jobs { Jobs, LetterKey }
import ./judge { Expected, Passage, Verdict, judge }
import ./letters { Letter, Stacking }
import ./line { Line, Receipt }
import ./reports { CycleNumber, Report, Station, shows }
import ./spoilage
import ./state { State, agree, has_only_settled }
import ./trays { SlotKey, Trays }

pub fn hear(edit state: State, station: Station, cycle: CycleNumber, report: Report) -> Receipt {
  claim if succeeds { Line.record(_, station, cycle, report) returned result }

  // A report can't move the start of the shift, before which a lost report passes for an empty one.
  claim state.line.shift?.first_cycle == (old state).line.shift?.first_cycle

  // Each pocket that the line gives up is settled, with its own evidence, and nothing else is.
  claim before settle(_, _, at, passage) { last Line.step(_) returned some((at, passage)) }
  claim after Line.step(_) returned some((at, passage)) { settle(_, _, at, passage) called }

  claim has_only_settled(old state.jobs, state.jobs)
  claim if (old state).is_valid() { state.is_valid() }
  claim state.trays.has_only_grown_from(old state.trays)

  receipt = state.line.record(station, cycle, report)
  state.line.advance((at, passage) => {
    // One report can settle many pockets, and each keeps what's claimed above.
    invariant has_only_settled(old state.jobs, state.jobs)
    invariant if (old state).is_valid() { state.is_valid() }
    invariant state.trays.has_only_grown_from(old state.trays)

    settle(edit state.jobs, edit state.trays, at, passage)
  })

  receipt
}

pub fn stop(edit state: State) {
  // No report is left to pass for one from the next shift, whose cycles may have the same numbers.
  claim if succeeds {
    every station: Station {
      every cycle: Int { state.line.heard(station, cycle) is none }
    }
  }

  claim never uses Letter.spoil except [settle]
  claim never uses Letter.withdraw except [settle]
  claim before settle(_, _, at, passage) { last Line.step(_) returned some((at, passage)) }
  claim after Line.step(_) returned some((at, passage)) { settle(_, _, at, passage) called }

  claim has_only_settled(old state.jobs, state.jobs)
  claim if (old state).is_valid() { state.is_valid() }
  claim state.trays.has_only_grown_from(old state.trays)

  state.line.stop((at, passage) => {
    invariant has_only_settled(old state.jobs, state.jobs)
    invariant if (old state).is_valid() { state.is_valid() }
    invariant state.trays.has_only_grown_from(old state.trays)

    settle(edit state.jobs, edit state.trays, at, passage)
  })
}

fn settle(edit jobs: Jobs, edit trays: Trays, cycle: Int, passage: Passage) {
  // A letter is completed only by an envelope that was cleared for it.
  claim before Jobs.complete(_, print, _) { judge(passage) returned :cleared(print) }

  // The exact effect on each letter, and on the trays.
  claim every key: LetterKey {
    jobs.letters.row(key) == letter_after_pocket(old jobs, old trays, cycle, passage, key)
  }

  claim any stacked: Trays {
    is_tray_record(stacked, old trays, old jobs, passage) and trays.has_only_taken_back(stacked)
  }

  // An envelope is taken back exactly when it was cleared earlier, and its print is read here.
  claim if agree(old jobs, old trays) {
    every key: SlotKey {
      if (old trays).slots.row(key) is some(:cleared(print)) {
        trays.has_taken_back(old trays, key) == was_read(passage, print)
      }
    }
  }

  claim has_only_settled(old jobs, jobs)
  claim if agree(old jobs, old trays) { agree(jobs, trays) }

  // The harm: no letter is left waiting for a print that has already gone through.
  claim every print: Print {
    if was_read(passage, print) { not jobs.awaits(print) }
  }

  // Nor is a print with a sheet in this pocket left complete, unless this pocket completed it.
  claim every print: Print {
    if was_read(passage, print) and jobs.has_completed(print) { (old jobs).awaits(print) }
  }

  if passage.exit is :stacked(address, place) {
    match verdict_on(jobs, passage) {
      :cleared(print) => {
        if trays.stack(place, :cleared(print)) {
          return jobs.complete(print, Stacking { place, maker: :machine(cycle) })
        }
      }
      :suspect(fault) => _ = trays.stack(place, :suspect(fault, address))
    }
  }

  // It was rejected, it vanished, or it has to be pulled. No print with a sheet in it can be whole.
  reads = passage.feeder().reads() + passage.inserter().reads() + passage.exit.reads()
  _ = spoilage.give_up_on_all(edit jobs, edit trays, reads)
}

fn verdict_on(jobs: Jobs, passage: Passage) -> Verdict {
  claim result == judge(passage, entry_for(jobs, passage))

  :sheets([:code(first), ..]) = passage.feeder() else return judge(passage, none)
  judge(passage, jobs.expected(first.print))
}

// ## The terms of the claims

// A pocket is judged against the entry for its first sheet's print, if that's outstanding.
spec fn entry_for(jobs: Jobs, passage: Passage) -> Expected? {
  :sheets(reads) = passage.cycles[passage.layout.to_inserter].feeder else return none
  some(:code(first)) = reads.first() else return none
  jobs.entry(first.print)
}

// What a letter is once the pocket is settled. If its outstanding print was read there, it's
// complete when the envelope is cleared for it and has a place in a tray, and is listed in every
// other case. If its complete print was read there, it's listed.
spec fn letter_after_pocket(
  jobs: Jobs,
  trays: Trays,
  cycle: Int,
  passage: Passage,
  key: LetterKey,
) -> Letter? {
  letter = try jobs.letters.row(key)
  print = Print { job: key.0, run: letter.latest.run, letter: key.1 }
  if letter.status is :listed | :mailed(_) or not was_read(passage, print) { return letter }
  if letter.status is :outstanding
      and judge(passage, entry_for(jobs, passage)) == :cleared(print)
      and passage.exit is :stacked(_, place)
      and trays.has_room_at(place) {
    return letter.with_status(:complete(Stacking { place, maker: :machine(cycle) }))
  }

  letter.with_status(:listed)
}

// An envelope that was stacked goes on record at its own place, with its own verdict.
spec fn is_tray_record(trays: Trays, was: Trays, jobs: Jobs, passage: Passage) -> Bool {
  :stacked(address, place) = passage.exit else return identical(trays, was)
  if not was.has_room_at(place) { return trays.is_miscount_of(was, place.tray) }
  match judge(passage, entry_for(jobs, passage)) {
    :cleared(print) => trays.is_stacked_on(was, place, :cleared(print), is_hand: false)
    :suspect(fault) => trays.is_stacked_on(was, place, :suspect(fault, address), is_hand: false)
  }
}

// One of the three cameras read a sheet of this print in the pocket.
spec fn was_read(passage: Passage, print: Print) -> Bool {
  fed = passage.layout.to_inserter
  shows(passage.cycles[fed].feeder, print)
    or shows(passage.cycles[2 * fed].inserter, print)
    or shows(passage.exit, print)
}
