// Puts the cameras' reports back in order, however they arrive, and gathers the evidence about each
// pocket as it reaches the exit.
import server/store
import ./codes { Name, RunNumber }
import ./judge { Cycle, Layout, Passage }
import ./refusal { Refusal }
import ./reports { CycleNumber, Report, Station }

// A missing report is lost once this many later ones have come from its camera. Reports are
// counted, and not cycles, so that one wild cycle number can't make the server give up on others.
pub const patience = 100

// How many cycles a camera may be ahead of the slowest.
const max_lead = 10_000

// The time from a start to a stop, in which the machine's cycle numbers only go up. The line was
// empty before `first_cycle`, and every pocket that reached the exit before `next_cycle` is
// settled.
pub data Shift { layout: Layout, first_cycle: Int, next_cycle: Int }

pub type Line {
  pub readonly shift: Shift? = none,
  // by the station's name, and the cycle
  reports: store.Table<(Text, Int), Report> = store.Table(),
}

pub Line is store.Tables

pub fn Line.new() -> Line { Line {} }

pub fn Line.start(edit self, cycle: CycleNumber, layout: Layout) {
  if @shift is not none { fail Refusal.running }
  @shift = Shift { layout, first_cycle: cycle, next_cycle: cycle }
}

// Stops waiting for reports, and passes `settle` every pocket that's still on the line.
pub fn Line.stop(edit self, settle: fn(Int, Passage)) {
  shift = @shift else fail Refusal.stopped
  if @reports.all().keys().map(key => key.1).max() is some(last_reported) {
    for _ in shift.next_cycle..=last_reported + shift.layout.to_exit { @step(settle) }
  }

  @reports.clear()
  @shift = none
}

pub type Receipt = accepted | conflict

// If a camera says two things about one cycle, neither is believed.
pub fn Line.record(edit self, station: Station, cycle: CycleNumber, report: Report) -> Receipt {
  shift = @shift else fail Refusal.stopped
  if @reports.get((station.name, cycle)) is some(earlier) {
    if earlier == report { return :accepted }
    @reports.put((station.name, cycle), :lost)
    return :conflict
  }

  if cycle < shift.next_cycle { fail Refusal.late }
  if cycle - shift.next_cycle >= max_lead { fail Refusal.ahead }
  @reports.insert((station.name, cycle), report)
  :accepted
}

// Moves on for as long as the reports are in. `settle` gets each pocket in which a camera saw
// something, with the cycle in which it reached the exit.
pub fn Line.advance(edit self, settle: fn(Int, Passage)) {
  while @shift is not none and @awaited().is_empty() { @step(settle) }
}

// The stations whose reports for the next cycle may still come.
pub fn Line.awaited(self) -> List<Station> {
  shift = @shift else return []
  Station.all.filter(station => {
    later = @reports.all().under(station.name).from((station.name, shift.next_cycle))
    not @reports.has((station.name, shift.next_cycle)) and later.limit(patience).count() < patience
  })
}

// Fails if the exit has reported an envelope in this tray that hasn't been settled yet.
pub fn Line.check_tray_is_settled(self, tray: Name) {
  shift = @shift else return
  if @reports_from(:exit, shift.next_cycle)
      .any(report => report is :stacked(_, place) and place.tray == tray) {
    fail Refusal.waiting
  }
}

// Fails if a sheet from this run has been fed, and its pocket hasn't been settled yet.
pub fn Line.check_run_is_settled(self, job: Name, run: RunNumber) {
  shift = @shift else return
  fed = @reports_from(:feeder, shift.next_cycle - shift.layout.to_exit)
    .flat_map(report => report.reads())
  if fed.any(sheet => sheet is :code(code) and code.piece.job == job and code.piece.run == run) {
    fail Refusal.waiting
  }
}

fn Line.reports_from(self, station: Station, cycle: Int) -> List<Report> {
  @reports.all().under(station.name).from((station.name, cycle)).values()
}

fn Line.step(edit self, settle: fn(Int, Passage)) {
  shift = @shift else panic("only a line that's running moves")
  now = shift.next_cycle
  if @passage_at_exit(shift) is some(passage) { settle(now, passage) }

  oldest_needed = now - shift.layout.to_exit - shift.layout.to_inserter
  for station in Station.all { @reports.remove((station.name, oldest_needed)) }
  @shift = Shift { ..shift, next_cycle: now + 1 }
}

// Returns none if no camera saw anything in the pocket.
fn Line.passage_at_exit(self, shift: Shift) -> Passage? {
  layout = shift.layout
  fed = shift.next_cycle - layout.to_exit
  sealed = fed + layout.to_inserter
  exit = @report(shift, :exit, shift.next_cycle)
  own = [@report(shift, :feeder, fed), @report(shift, :inserter, sealed), exit]
  if own.all(report => report.reads().is_empty()) { return none }

  first = fed - layout.to_inserter
  cycles = List.filled_by(sealed - first + 1, at => Cycle {
    feeder: @report(shift, :feeder, first + at),
    inserter: @report(shift, :inserter, first + at),
  })

  Passage { layout, cycles, exit }
}

fn Line.report(self, shift: Shift, station: Station, cycle: Int) -> Report {
  if cycle < shift.first_cycle { return :empty }
  @reports.get((station.name, cycle)) else :lost
}
