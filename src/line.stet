// Puts the cameras' reports back in order, however they arrive, and gathers the evidence about each
// pocket as it reaches the exit.
import server/store
import ./codes { Name, Print, Read, RunNumber }
import ./judge { Aftermath, Cycle, Layout, Passage, Window }
import ./refusal { Refusal }
import ./reports { CycleNumber, Report, Station, has_sheet_of }

// A missing report is lost once this many later ones have come from its camera. Reports are
// counted, and not cycles, so that one wild cycle number can't make the server give up on others.
pub const patience = 100

// How many cycles a camera may be ahead of the line. One that resumes 10,000 ahead has to send
// `patience` reports before the line moves, and the others shouldn't be held up meanwhile.
const max_lead = 10_000 + patience

// A camera that the line is waiting for may go further, since some of those may be lost too.
const max_awaited_lead = 20_000

// The time from a start to a stop, in which the machine's cycle numbers only go up. The line was
// empty before `first_cycle`, and every pocket that reached the exit before `next_cycle` is
// settled.
pub data Shift {
  layout: Layout,
  first_cycle: Int,
  next_cycle: Int,
  // This covers just the cycles whose reports are gone, since the rest can still be contradicted.
  aftermath: Aftermath = Aftermath {},
}

pub type Line {
  pub readonly shift: Shift? = none,
  // by the station's name, and the cycle
  reports: store.Table<(Text, Int), Report> = store.Table(),
}

pub Line is store.Tables

pub fn Line.new() -> Line { Line {} }

pub fn Line.start(edit self, cycle: CycleNumber, layout: Layout) {
  // A missing report passes for an empty pocket only before this cycle.
  claim succeeds == (old @shift is none)
  claim if succeeds {
    @shift == Shift { layout, first_cycle: cycle, next_cycle: cycle }
  }

  if @shift is not none { fail Refusal.running }
  @shift = Shift { layout, first_cycle: cycle, next_cycle: cycle }
}

// Stops waiting for reports, and passes `settle` every pocket that's still on the line.
pub fn Line.stop(edit self, settle: fn(Int, Passage)) {
  shift = @shift else fail Refusal.stopped
  if @reports.all().keys().map(key => key.1).max() is some(last_reported) {
    for _ in shift.next_cycle..=last_reported + shift.layout.to_exit { @settle_next(settle) }
  }

  @reports.clear()
  @shift = none
}

pub type Receipt = accepted | conflict

// If a camera says two things about one cycle, neither is believed.
pub fn Line.record(edit self, station: Station, cycle: CycleNumber, report: Report) -> Receipt {
  // A repeat changes nothing, a contradiction loses the report, and a new one is kept as it came.
  claim if @shift is some(shift) {
    room = if (old self).awaited().has(station) { 20_000 } else { 10_100 }
    match (old self).heard(station, cycle) {
      some(earlier) if earlier == report =>
        succeeds and result is :accepted and identical(self, old self)
      some(_) => succeeds and result is :conflict and @heard(station, cycle) is some(:lost)
      none if 0 <= cycle - shift.next_cycle < room =>
        succeeds and result is :accepted and @heard(station, cycle) == report
      none => fails
    }
  } else {
    fails
  }

  // The harm: the line doesn't turn away a camera that it's waiting for, unless the cycle is wild.
  claim if @shift is some(shift) and 0 <= cycle - shift.next_cycle < 20_000 and fails {
    not (old self).awaited().has(station)
  }

  // No report is filed under another station or cycle.
  claim @shift == old @shift
  claim every other: Station {
    every at: Int {
      if other != station or at != cycle { @heard(other, at) == (old self).heard(other, at) }
    }
  }

  shift = @shift else fail Refusal.stopped
  if @reports.get((station.name, cycle)) is some(earlier) {
    if earlier == report { return :accepted }
    @reports.put((station.name, cycle), :lost)
    return :conflict
  }

  if cycle < shift.next_cycle { fail Refusal.late }
  lead = cycle - shift.next_cycle
  if lead >= max_awaited_lead or (lead >= max_lead and not @awaited().has(station)) {
    fail Refusal.ahead
  }

  @reports.insert((station.name, cycle), report)
  :accepted
}

// Moves on for as long as the reports are in. `settle` gets each pocket in which a camera saw
// something, with the cycle in which it reached the exit.
pub fn Line.advance(edit self, settle: fn(Int, Passage)) {
  while @shift is not none and @awaited().is_empty() { @settle_next(settle) }
}

// The stations from which the next cycle needs a report that may still come.
pub fn Line.awaited(self) -> List<Station> {
  shift = @shift else return []
  needed = List.filled_by(1 + @lookahead(shift), at => shift.next_cycle + at)
  Station.all.filter(station => needed.any(cycle => @may_still_come(station, cycle)))
}

// How many cycles after the next one are needed too. An envelope that's been stacked can't be
// judged until the pockets within the drift behind it have had their windows read.
fn Line.lookahead(self, shift: Shift) -> Int {
  if @report(shift, :exit, shift.next_cycle) is not :stacked(_, _) { return 0 }
  Layout { to_inserter, to_exit, drift } = shift.layout
  sealed = shift.next_cycle - to_exit + to_inserter
  var cycles = max(to_inserter + drift - to_exit, 0)
  for behind in 1..=drift {
    is_left_to_exit = @report(shift, :inserter, sealed + behind) is :sealed(:unreadable)
    if is_left_to_exit { cycles = max(cycles, behind) }
  }

  cycles
}

fn Line.may_still_come(self, station: Station, cycle: Int) -> Bool {
  if @reports.has((station.name, cycle)) { return false }
  later = @reports.all().under(station.name).from((station.name, cycle))
  later.limit(patience).count() < patience
}

// Whether the exit has reported an envelope in this tray that hasn't been settled yet.
pub fn Line.has_unsettled_envelope_in(self, tray: Name) -> Bool {
  claim result == @is_filling(tray)

  shift = @shift else return false
  @reports_from(:exit, shift.next_cycle)
    .any(report => report is :stacked(_, place) and place.tray == tray)
}

pub fn Line.check_tray_is_settled(self, tray: Name) {
  claim fails == @is_filling(tray)

  if @has_unsettled_envelope_in(tray) { fail Refusal.waiting }
}

// Fails if a camera has read a sheet from this run, and its pocket hasn't been settled yet.
pub fn Line.check_run_is_settled(self, job: Name, run: RunNumber) {
  claim fails == @is_carrying_run(job, run)

  reads = @unsettled_reads()
  if reads.any(sheet => sheet is :code(code) and code.print.job == job and code.print.run == run) {
    fail Refusal.waiting
  }
}

// Fails if a camera has read a sheet of one of these prints in a pocket that isn't settled.
pub fn Line.check_prints_are_settled(self, prints: [Print]) {
  claim fails == any print in prints { @is_carrying_print(print) }

  wanted = Set.of(prints)
  if @unsettled_reads().any(sheet => sheet is :code(code) and wanted.has(code.print)) {
    fail Refusal.waiting
  }
}

fn Line.unsettled_reads(self) -> List<Read> {
  claim every print: Print { has_sheet_of(result, print) == @is_carrying_print(print) }

  shift = @shift else return []
  fed = shift.next_cycle - shift.layout.to_exit
  unsettled = @reports_from(:feeder, fed)
    + @reports_from(:inserter, fed + shift.layout.to_inserter)
    + @reports_from(:exit, shift.next_cycle)
  unsettled.flat_map(report => report.reads())
}

fn Line.reports_from(self, station: Station, cycle: Int) -> List<Report> {
  claim every at: Int {
    if at >= cycle and @heard(station, at) is some(report) { result.has(report) }
  }

  claim every report in result {
    any at: Int { at >= cycle and @heard(station, at) == report }
  }

  rows = @reports.all().under(station.name).from((station.name, cycle)).to_list()
  prove every (key, report) in rows { key.1 >= cycle and @heard(station, key.1) == report }
  rows.map(((_, report)) => report)
}

fn Line.settle_next(edit self, settle: fn(Int, Passage)) {
  if @step() is some((cycle, passage)) { settle(cycle, passage) }
}

// Moves on by one cycle. Returns that cycle and the pocket that reached the exit in it, unless no
// camera saw anything in the pocket.
pub fn Line.step(edit self) -> (Int, Passage)? {
  claim old @shift is some(shift)
    and @shift is some(next)
    and next.next_cycle == shift.next_cycle + 1
    and next.first_cycle == shift.first_cycle
    and next.layout == shift.layout
  claim old @shift is some(shift) and match result {
    some((cycle, passage)) => cycle == shift.next_cycle and (old self).is_evidence(shift, passage)
    none => (old self).saw_nothing(shift)
  }

  // The harm: no report is forgotten or altered while a pocket that's still to come needs it.
  claim if @shift is some(next) {
    every station: Station {
      every cycle: Int {
        if cycle >= next.next_cycle - next.layout.to_exit - next.layout.to_inserter {
          @heard(station, cycle) == (old self).heard(station, cycle)
        }
      }
    }
  }

  // Nor is a jam or a lost report forgotten along with its cycle. Only a set wears it off.
  claim old @shift is some(shift)
    and @shift is some(next)
    and (old self).is_carried_over(shift, next.aftermath)

  shift = @shift else panic("only a line that's running moves")
  now = shift.next_cycle
  passage = @passage_at_exit(shift)

  oldest_needed = now - shift.layout.to_exit - shift.layout.to_inserter
  aftermath = shift.aftermath.after(@cycle_at(shift, oldest_needed), shift.layout.drift)
  for station in Station.all { @reports.remove((station.name, oldest_needed)) }
  @shift = Shift { ..shift, next_cycle: now + 1, aftermath }
  (now, try passage)
}

// Returns none if no camera saw anything in the pocket.
fn Line.passage_at_exit(self, shift: Shift) -> Passage? {
  claim (result is none) == @saw_nothing(shift)
  claim if result is some(passage) { @is_evidence(shift, passage) }

  layout = shift.layout
  fed = shift.next_cycle - layout.to_exit
  sealed = fed + layout.to_inserter
  exit = @report(shift, :exit, shift.next_cycle)
  own = [@report(shift, :feeder, fed), @report(shift, :inserter, sealed), exit]
  if own.all(report => report.reads().is_empty()) { return none }

  first = fed - layout.to_inserter
  cycles = List.filled_by(sealed - first + 1, at => @cycle_at(shift, first + at))
  windows = List.filled_by(2 * layout.drift + 1, at => Window {
    inserter: @report(shift, :inserter, sealed - layout.drift + at),
    exit: @report(shift, :exit, shift.next_cycle - layout.drift + at),
  })

  Passage { layout, aftermath: shift.aftermath, cycles, windows, exit }
}

fn Line.cycle_at(self, shift: Shift, cycle: Int) -> Cycle {
  Cycle { feeder: @report(shift, :feeder, cycle), inserter: @report(shift, :inserter, cycle) }
}

fn Line.report(self, shift: Shift, station: Station, cycle: Int) -> Report {
  if cycle < shift.first_cycle { return :empty }
  @reports.get((station.name, cycle)) else :lost
}

// ## The terms of the claims
// These call none of the functions above, so that one slip can't change both.

// What's on record from a station for one cycle. A proof's numbers can be too large for a key.
pub spec fn Line.heard(self, station: Station, cycle: Int) -> Report? {
  if Int.min_value() <= cycle <= Int.max_value() {
    @reports.row((station.name, cycle))
  } else {
    none
  }
}

// A report that's missing is lost, and is never taken for an empty pocket, except from before the
// start.
spec fn Line.is_report(self, shift: Shift, station: Station, cycle: Int, report: Report) -> Bool {
  if cycle < shift.first_cycle { return report is :empty }
  match @heard(station, cycle) {
    some(sent) => report == sent
    none => report is :lost
  }
}

// The passage has the reports about the pocket that's at the exit, each where `judge` looks for it.
spec fn Line.is_evidence(self, shift: Shift, passage: Passage) -> Bool {
  fed = shift.next_cycle - shift.layout.to_exit
  passage.layout == shift.layout
    and passage.aftermath == shift.aftermath
    and @is_report(shift, :exit, shift.next_cycle, passage.exit)
    and every at in 0..passage.cycles.size {
      cycle = fed + (at - shift.layout.to_inserter)
      @is_report(shift, :feeder, cycle, passage.cycles[at].feeder)
        and @is_report(shift, :inserter, cycle, passage.cycles[at].inserter)
    }
    and every at in 0..passage.windows.size {
      pocket = fed + (at - shift.layout.drift)
      @is_report(shift, :inserter, pocket + shift.layout.to_inserter, passage.windows[at].inserter)
        and @is_report(shift, :exit, pocket + shift.layout.to_exit, passage.windows[at].exit)
    }
}

// The aftermath has taken in the first cycle of the passage that's at the exit, which the next one
// won't have.
spec fn Line.is_carried_over(self, shift: Shift, aftermath: Aftermath) -> Bool {
  Layout { to_inserter, to_exit, drift } = shift.layout
  cycle = shift.next_cycle - to_exit - to_inserter
  if cycle < shift.first_cycle { return aftermath == shift.aftermath }
  (feeder, inserter) = (@heard(:feeder, cycle), @heard(:inserter, cycle))
  is_jam = feeder is some(:jam) or inserter is some(:jam)
  is_lost = feeder is none | some(:lost) or inserter is none | some(:lost)
  sets = if feeder is some(:sheets(_)) { 1 } else { 0 }
  Aftermath { jam, lost_report } = shift.aftermath
  aftermath.jam == max(jam - sets, if is_jam { drift } else { 0 })
    and aftermath.lost_report == max(lost_report - sets, if is_lost { drift } else { 0 })
}

// No camera saw a sheet or an envelope in the pocket that's at the exit.
spec fn Line.saw_nothing(self, shift: Shift) -> Bool {
  fed = shift.next_cycle - shift.layout.to_exit
  @is_blank(shift, :feeder, fed)
    and @is_blank(shift, :inserter, fed + shift.layout.to_inserter)
    and @is_blank(shift, :exit, shift.next_cycle)
}

spec fn Line.is_blank(self, shift: Shift, station: Station, cycle: Int) -> Bool {
  cycle < shift.first_cycle
    or @heard(station, cycle) is none | some(:empty | :jam | :lost | :sheets([]))
}

// The exit has stacked an envelope in this tray, in a cycle that the line hasn't gone past.
pub spec fn Line.is_filling(self, tray: Name) -> Bool {
  @shift is some(shift) and any cycle: Int {
    cycle >= shift.next_cycle
      and @heard(:exit, cycle) is some(:stacked(_, place))
      and place.tray == tray
  }
}

// A camera has read a sheet of this print, in a pocket that the line hasn't gone past.
pub spec fn Line.is_carrying_print(self, print: Print) -> Bool {
  shift = @shift else return false
  fed = shift.next_cycle - shift.layout.to_exit
  @has_read_print_since(:feeder, fed, print)
    or @has_read_print_since(:inserter, fed + shift.layout.to_inserter, print)
    or @has_read_print_since(:exit, shift.next_cycle, print)
}

spec fn Line.has_read_print_since(self, station: Station, first: Int, print: Print) -> Bool {
  any cycle: Int {
    cycle >= first
      and @heard(station, cycle) is some(report)
      and has_sheet_of(report.reads(), print)
  }
}

// The line is carrying some print from this run, whether or not its letter is in the job list.
pub spec fn Line.is_carrying_run(self, job: Name, run: RunNumber) -> Bool {
  any print: Print {
    print.job == job and print.run == run and @is_carrying_print(print)
  }
}
