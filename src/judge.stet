// Decides whether one envelope was assembled correctly, from what the cameras saw while its pocket
// was on the line.
must not panic

import ./codes { Code, Print, Read, SheetNumber }
import ./reports { Report }

pub const max_line_length = 200

pub type Distance = Int where 1 <= it <= max_line_length

// The shape of the machine, in cycles. The track moves one pocket in each.
pub data Layout {
  to_inserter: Distance,  // from the feeder
  to_exit: Distance,      // from the feeder
  drift: Distance,        // how far from its own pocket a stray sheet can land
} where drift <= to_inserter < to_exit

// What the two stations that handle open sheets reported in one cycle.
pub data Cycle { feeder: Report, inserter: Report }

fn Cycle.has_jam(self) -> Bool { @feeder is :jam or @inserter is :jam }

fn Cycle.has_lost_report(self) -> Bool { @feeder is :lost or @inserter is :lost }

// What the two stations that look through an envelope's window reported about one pocket.
pub data Window { inserter: Report, exit: Report }

// How many more sets are suspect, for each reason. A sheet that a jam leaves in the machine can
// wait there through any number of empty cycles.
pub data Aftermath { jam: Size = 0, lost_report: Size = 0 }

pub fn Aftermath.after(self, cycle: Cycle, drift: Distance) -> Aftermath {
  sets = Int(cycle.feeder is :sheets(_))
  Aftermath {
    jam: max(@jam - sets, if cycle.has_jam() { drift } else { 0 }),
    lost_report: max(@lost_report - sets, if cycle.has_lost_report() { drift } else { 0 }),
  }
}

// The evidence about one pocket. `cycles` has the one in which it was fed in the middle, and ends
// with the one in which it was sealed. `windows` has each pocket within the drift, from the front.
pub data Passage {
  layout: Layout,
  aftermath: Aftermath,  // of all that came before `cycles`
  cycles: List<Cycle>,
  windows: List<Window>,
  exit: Report,
} where cycles.size == 2 * layout.to_inserter + 1 and windows.size == 2 * layout.drift + 1

// What the job list says about a print: its size, and the sheets that touched it in the printed
// stack. Those are none at the ends of a run.
pub data Expected { print: Print, sheets: SheetNumber, before: Code?, after: Code? }

// Why an envelope can't be cleared. If several apply, the first is given. The repair bench uses
// three of these, as README.md explains.
pub type Fault =
  | jam  // The set lay open during a jam or was among the first after one, or jammed at the exit.
  | lost_report  // A camera's report from that time never came.
  | unreadable  // An unreadable sheet could have entered it.
  | loose_sheets  // A set just ahead of it got no envelope, so those sheets could have entered it.
  | unexpected  // Its first sheet isn't from an outstanding print, or it has none.
  | wrong_sheets  // It lacks a sheet, has another, or has them out of order.
  | double_feed  // The sheet that was printed next to it wasn't seen there, and may be stuck to it.
  | mismatch  // The inserter or the exit didn't see this letter's address sheet.
  | stray_sheet  // A pocket nearby wasn't seen sealed as it was fed, so a sheet may have moved.
  | seen_again  // It was cleared, but a later pocket, the bench or the waste had a sheet of it.

pub type Verdict = cleared(Print) | suspect(Fault)

// `expected` is the outstanding print that the pocket's first sheet belongs to, if there's one.
pub fn judge(passage: Passage, expected: Expected?) -> Verdict {
  // An envelope is cleared exactly when nothing is in doubt, and it's cleared for the right print.
  claim (result is :cleared(_))
    == (expected is some(wanted)
      and all_sheets_and_no_others(passage, wanted)
      and no_unreadable_sheet_nearby(passage)
      and no_jam_or_silence(passage)
      and enough_sets_came_first(passage)
      and no_loose_sheets(passage)
      and neighbors_were_seen(passage, wanted)
      and address_was_seen(passage, wanted.print)
      and nearby_pockets_were_sealed_as_fed(passage))
  claim if result is :cleared(print) { expected is some(wanted) and wanted.print == print }

  // The harm: whichever way the stray sheets fell, none of a stranger's is in a cleared envelope.
  claim if result is :cleared(print) {
    every at in 0..passage.cycles.size {
      if passage.cycles[at].feeder is :sheets(reads) {
        every sheet in reads {
          if could_have_entered(passage, at, sheet) { sheet is :code(code) and code.print == print }
        }
      }
    }
  }

  // Nor did the inserter read a sheet in an envelope nearby that wasn't fed into it, and so could
  // be missing from this one.
  claim if result is :cleared(_) {
    every at in 0..passage.cycles.size {
      if window_of(passage, at)?.inserter is some(:sealed(sheet)) {
        passage.cycles[at].feeder is :sheets(reads) and (sheet is :unreadable or reads.has(sheet))
      }
    }
  }

  if passage.disturbance() is some(fault) { return :suspect(fault) }
  wanted = expected else return :suspect(:unexpected)
  if not passage.holds_exactly(wanted) { return :suspect(:wrong_sheets) }
  if not passage.was_fed_in_sequence(wanted) { return :suspect(:double_feed) }
  if not passage.shows_address_of(wanted.print) { return :suspect(:mismatch) }
  if passage.may_have_stray_sheet() { return :suspect(:stray_sheet) }
  :cleared(wanted.print)
}

// The index in `cycles` at which this pocket was fed.
pub fn Passage.fed_at(self) -> Distance { @layout.to_inserter }

pub fn Passage.feeder(self) -> read Report { @cycles[@fed_at()].feeder }

pub fn Passage.inserter(self) -> read Report { @cycles[@cycles.size - 1].inserter }

// Returns a reason to doubt the envelope that doesn't depend on which letter is in it.
fn Passage.disturbance(self) -> Fault? {
  first = @fed_at() - @layout.drift
  open = @cycles[first..]
  aftermath = @aftermath_when_fed()
  if @exit is :jam or aftermath.jam > 0 or open.any(cycle => cycle.has_jam()) { return :jam }

  // A report that's lost could have been a jam.
  if @exit is :lost or aftermath.lost_report > 0 or open.any(cycle => cycle.has_lost_report()) {
    return :lost_report
  }

  for at in first..=@fed_at() + @layout.drift {
    if @cycles[at].feeder is :sheets(reads) and reads.has(:unreadable) { return :unreadable }
  }

  for at in first..@fed_at() {
    is_sealed = @cycles[at + @layout.to_inserter].inserter is :sealed(_)
    if @cycles[at].feeder is :sheets(_) and not is_sealed { return :loose_sheets }
  }

  none
}

// It falls only on a pocket that got a set.
fn Passage.aftermath_when_fed(self) -> Aftermath {
  claim if @feeder() is :sheets(_) { (result == Aftermath {}) == enough_sets_came_first(self) }

  if @feeder() is not :sheets(_) { return Aftermath {} }
  earlier = @cycles[..@fed_at()]
  var aftermath = @aftermath
  for done, cycle in earlier {
    invariant is_worn_off_by(aftermath, earlier[done..])
      == (is_worn_off_by(@aftermath, earlier)
        and every at in 0..done { is_harmless(earlier, at, @layout.drift) })

    aftermath = aftermath.after(cycle, @layout.drift)
  }

  aftermath
}

fn Passage.holds_exactly(self, wanted: Expected) -> Bool {
  @feeder() is :sheets(reads) and is_whole_print(reads, wanted.print, wanted.sheets)
}

// Whether these are all of a print's sheets, in order, and no others.
pub fn is_whole_print(reads: [Read], print: Print, sheets: SheetNumber) -> Bool {
  if reads.size != sheets { return false }
  for index, sheet in reads {
    if not is_sheet(sheet, print, index + 1) { return false }
  }

  true
}

// When two sheets stick together, the camera sees only one. So the sheets on either side of this
// print in the stack have to have been seen on either side of its pocket. At the end of a run
// there's no telling what was loaded next, so the pocket on that side has to be empty.
fn Passage.was_fed_in_sequence(self, wanted: Expected) -> Bool {
  earlier = @cycles[..@fed_at()]
  later = @cycles[@fed_at() + 1..]
  is_front_clear = match wanted.before {
    none => earlier[earlier.size - 1].feeder is :empty
    some(code) => last_sheet(earlier) == :code(code)
  }

  is_back_clear = match wanted.after {
    none => later[0].feeder is :empty
    some(code) => first_sheet(later) == :code(code)
  }

  is_front_clear and is_back_clear
}

fn first_sheet(cycles: [Cycle]) -> Read? {
  at = try cycles.find_where(cycle => cycle.feeder is not :empty)
  :sheets(reads) = cycles[at].feeder else return none
  reads.first()
}

fn last_sheet(cycles: [Cycle]) -> Read? {
  at = try cycles.find_last_where(cycle => cycle.feeder is not :empty)
  :sheets(reads) = cycles[at].feeder else return none
  reads.last()
}

// The exit's read is what ties an envelope to its place in a tray, so it's needed. With it, the
// inserter's may be unreadable.
fn Passage.shows_address_of(self, print: Print) -> Bool {
  :sealed(at_inserter) = @inserter() else return false
  :stacked(at_exit, _) = @exit else return false
  is_sheet(at_exit, print, 1) and (at_inserter is :unreadable or is_sheet(at_inserter, print, 1))
}

// A sheet that's gone from a pocket nearby could be in this one, and one that has turned up there
// could be from this one.
fn Passage.may_have_stray_sheet(self) -> Bool {
  claim result == not nearby_pockets_were_sealed_as_fed(self)

  first = @fed_at() - @layout.drift
  for at, window in @windows {
    if not window.confirms(@cycles[first + at].feeder) { return true }
  }

  false
}

// The exit's read stands in for one that the inserter couldn't make.
fn Window.confirms(self, feeder: Report) -> Bool {
  :sheets([front, ..]) = feeder else return @inserter is :empty
  match @inserter {
    :sealed(:unreadable) => @exit is :stacked(address, _) | :rejected(address) and address == front
    :sealed(address) => address == front
    else => false
  }
}

fn is_sheet(scanned: Read, print: Print, sheet: Int) -> Bool {
  scanned is :code(code) and code.print == print and code.sheet == sheet
}

// ## The terms of the claims
// These call none of the functions above, so that one slip can't change both.

// A sheet stays in its own pocket, unless it's unreadable, its set gets no envelope, or it was fed
// first and wasn't seen in the window.
spec fn could_have_entered(passage: Passage, at: Int, sheet: Read) -> Bool {
  ahead = passage.layout.to_inserter - at
  drift = passage.layout.drift
  ahead == 0
    or (sheet is :unreadable and -drift <= ahead <= drift)
    or (0 < ahead <= drift and not was_sealed(passage, at))
    or (window_of(passage, at) is some(window)
      and passage.cycles.get(at)?.feeder is some(:sheets(reads))
      and reads.first() == sheet
      and not was_seen_in(window, sheet))
}

// This is none for a pocket that's beyond the drift.
spec fn window_of(passage: Passage, fed_at: Int) -> Window? {
  passage.windows.get(fed_at - passage.layout.to_inserter + passage.layout.drift)
}

spec fn was_seen_in(window: Window, sheet: Read) -> Bool {
  (sheet is :code(_) and window.inserter == :sealed(sheet))
    or (window.inserter is :sealed(:unreadable)
      and (window.exit == :rejected(sheet) or (window.exit is :stacked(seen, _) and seen == sheet)))
}

spec fn was_sealed(passage: Passage, fed_at: Int) -> Bool {
  passage.cycles.get(fed_at + passage.layout.to_inserter)?.inserter is some(:sealed(_))
}

spec fn all_sheets_and_no_others(passage: Passage, wanted: Expected) -> Bool {
  passage.cycles[passage.layout.to_inserter].feeder is :sheets(reads)
    and reads.size == wanted.sheets
    and every i in 0..reads.size {
      reads[i] is :code(code) and code.print == wanted.print and code.sheet == i + 1
    }
}

spec fn no_unreadable_sheet_nearby(passage: Passage) -> Bool {
  Layout { to_inserter, drift, .. } = passage.layout
  every at in to_inserter - drift..to_inserter + drift + 1 {
    if passage.cycles[at].feeder is :sheets(reads) { not reads.has(:unreadable) }
  }
}

spec fn no_jam_or_silence(passage: Passage) -> Bool {
  every at in passage.layout.to_inserter - passage.layout.drift..passage.cycles.size {
    passage.cycles[at].feeder is not :jam | :lost
      and passage.cycles[at].inserter is not :jam | :lost
  }
}

// As many sets as the drift were fed between each earlier jam or lost report and this pocket.
spec fn enough_sets_came_first(passage: Passage) -> Bool {
  earlier = passage.cycles[..passage.layout.to_inserter]
  is_worn_off_by(passage.aftermath, earlier)
    and every at in 0..earlier.size { is_harmless(earlier, at, passage.layout.drift) }
}

spec fn is_worn_off_by(aftermath: Aftermath, cycles: [Cycle]) -> Bool {
  sets_in(cycles) >= max(aftermath.jam, aftermath.lost_report)
}

// This cycle had no jam or lost report, or enough of those after it had a set.
spec fn is_harmless(cycles: [Cycle], at: Int, drift: Int) -> Bool {
  cycle = cycles.get(at) else return false
  (cycle.feeder is not :jam | :lost and cycle.inserter is not :jam | :lost)
    or sets_in(cycles[at + 1..]) >= drift
}

spec fn sets_in(cycles: [Cycle]) -> Int { cycles.count(cycle => cycle.feeder is :sheets(_)) }

spec fn no_loose_sheets(passage: Passage) -> Bool {
  every at in passage.layout.to_inserter - passage.layout.drift..passage.layout.to_inserter {
    if passage.cycles[at].feeder is :sheets(_) { was_sealed(passage, at) }
  }
}

spec fn neighbors_were_seen(passage: Passage, wanted: Expected) -> Bool {
  cycles = passage.cycles
  own = passage.layout.to_inserter
  is_front_seen = match wanted.before {
    none => cycles[own - 1].feeder is :empty
    some(code) => any at in 0..own {
      cycles[at].feeder is :sheets(reads)
        and reads.last() == Read.code(code)
        and every between in at + 1..own { cycles[between].feeder is :empty }
    }
  }

  is_back_seen = match wanted.after {
    none => cycles[own + 1].feeder is :empty
    some(code) => any at in own + 1..cycles.size {
      cycles[at].feeder is :sheets(reads)
        and reads.first() == Read.code(code)
        and every between in own + 1..at { cycles[between].feeder is :empty }
    }
  }

  is_front_seen and is_back_seen
}

spec fn address_was_seen(passage: Passage, print: Print) -> Bool {
  address = Read.code(Code { print, sheet: 1 })
  passage.exit is :stacked(at_exit, _)
    and at_exit == address
    and passage.cycles[2 * passage.layout.to_inserter].inserter is :sealed(at_inserter)
    and (at_inserter == address or at_inserter is :unreadable)
}

spec fn nearby_pockets_were_sealed_as_fed(passage: Passage) -> Bool {
  Layout { to_inserter, drift, .. } = passage.layout
  every at in 0..passage.windows.size {
    match passage.cycles[to_inserter - drift + at].feeder {
      :sheets([front, ..]) => was_seen_in(passage.windows[at], front)
      else => passage.windows[at].inserter is :empty
    }
  }
}
