// Decides whether one envelope was assembled correctly, from what the cameras saw while its pocket
// was on the line.
must not panic

import ./codes { Code, Piece, Read, SheetNumber }
import ./reports { Report }

pub const max_line_length = 200

pub type Distance = Int where 1 <= it <= max_line_length

// The shape of the machine, in cycles. The track moves one pocket in each.
pub data Layout {
  to_inserter: Distance,  // from the feeder
  to_exit: Distance,      // from the feeder
  drift: Distance,        // how far from its own pocket a stray sheet can land
} where drift <= to_inserter < to_exit

// What the two stations that handle open sheets reported in one cycle.
pub data Cycle { feeder: Report, inserter: Report }

// The evidence about one pocket. `cycles` has the one in which it was fed in the middle, and ends
// with the one in which it was sealed.
pub data Passage { layout: Layout, cycles: List<Cycle>, exit: Report }
  where cycles.size == 2 * layout.to_inserter + 1

// What the job list says about a piece: its size, and the sheets that touched it in the printed
// stack. Those are none at the ends of a run.
pub data Expected { piece: Piece, sheets: SheetNumber, before: Code?, after: Code? }

// Why an envelope can't be cleared. If several apply, the first is given.
pub type Fault =
  | jam  // The line jammed while the set lay open, or just before, or it jammed at the exit.
  | lost_report  // A camera's report from that time never came.
  | unreadable  // An unreadable sheet could have entered it.
  | loose_sheets  // A set just ahead of it got no envelope, so those sheets could have entered it.
  | unexpected  // Its first sheet isn't from an outstanding piece, or it has none.
  | wrong_sheets  // It lacks a sheet, has another, or has them out of order.
  | double_feed  // The sheet that was printed next to it wasn't seen there, and may be stuck to it.
  | mismatch  // The inserter or the exit didn't see this letter's address sheet.

pub type Verdict = cleared(Piece) | suspect(Fault)

// `expected` is the outstanding piece that the pocket's first sheet belongs to, if there's one.
pub fn judge(passage: Passage, expected: Expected?) -> Verdict {
  if passage.disturbance() is some(fault) { return :suspect(fault) }
  wanted = expected else return :suspect(:unexpected)
  if not passage.holds_exactly(wanted) { return :suspect(:wrong_sheets) }
  if not passage.was_fed_in_sequence(wanted) { return :suspect(:double_feed) }
  if not passage.shows_address_of(wanted.piece) { return :suspect(:mismatch) }
  :cleared(wanted.piece)
}

// The index in `cycles` at which this pocket was fed.
pub fn Passage.fed_at(self) -> Distance { @layout.to_inserter }

pub fn Passage.feeder(self) -> read Report { @cycles[@fed_at()].feeder }

pub fn Passage.inserter(self) -> read Report { @cycles[@cycles.size - 1].inserter }

// Returns a reason to doubt the envelope that doesn't depend on which letter is in it.
fn Passage.disturbance(self) -> Fault? {
  first = @fed_at() - @layout.drift
  open = @cycles[first..]
  if @exit is :jam or open.any(cycle => cycle.feeder is :jam or cycle.inserter is :jam) {
    return :jam
  }

  // A report that's lost could have been a jam.
  if @exit is :lost or open.any(cycle => cycle.feeder is :lost or cycle.inserter is :lost) {
    return :lost_report
  }

  for at in first..=@fed_at() + @layout.drift {
    if @cycles[at].feeder is :sheets(reads) and reads.has(:unreadable) { return :unreadable }
  }

  for at in first..@fed_at() {
    is_sealed = @cycles[at + @layout.to_inserter].inserter is :sealed(_)
    if @cycles[at].feeder is :sheets(_) and not is_sealed { return :loose_sheets }
  }

  none
}

fn Passage.holds_exactly(self, wanted: Expected) -> Bool {
  :sheets(reads) = @feeder() else return false
  if reads.size != wanted.sheets { return false }
  for index, sheet in reads {
    if not is_sheet(sheet, wanted.piece, index + 1) { return false }
  }

  true
}

// When two sheets stick together, the camera sees only one. So the sheets on either side of this
// piece in the stack have to have been seen on either side of its pocket. At the end of a run
// there's no telling what was loaded next, so the pocket on that side has to be empty.
fn Passage.was_fed_in_sequence(self, wanted: Expected) -> Bool {
  earlier = @cycles[..@fed_at()]
  later = @cycles[@fed_at() + 1..]
  is_front_clear = match wanted.before {
    none => earlier[earlier.size - 1].feeder is :empty
    some(code) => last_sheet(earlier) == :code(code)
  }

  is_back_clear = match wanted.after {
    none => later[0].feeder is :empty
    some(code) => first_sheet(later) == :code(code)
  }

  is_front_clear and is_back_clear
}

fn first_sheet(cycles: [Cycle]) -> Read? {
  at = try cycles.find_where(cycle => cycle.feeder is not :empty)
  :sheets(reads) = cycles[at].feeder else return none
  reads.first()
}

fn last_sheet(cycles: [Cycle]) -> Read? {
  at = try cycles.find_last_where(cycle => cycle.feeder is not :empty)
  :sheets(reads) = cycles[at].feeder else return none
  reads.last()
}

// The exit's read is what ties an envelope to its place in a tray, so it's needed. With it, the
// inserter's may be unreadable.
fn Passage.shows_address_of(self, piece: Piece) -> Bool {
  :sealed(at_inserter) = @inserter() else return false
  :stacked(at_exit, _) = @exit else return false
  is_sheet(at_exit, piece, 1) and (at_inserter is :unreadable or is_sheet(at_inserter, piece, 1))
}

fn is_sheet(scanned: Read, piece: Piece, sheet: Int) -> Bool {
  scanned is :code(code) and code.piece == piece and code.sheet == sheet
}
