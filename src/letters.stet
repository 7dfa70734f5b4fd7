// One letter, and the steps that it can take. Other modules can't write its fields.
must not panic

import server/store
import ./codes { Code, Name, Print, RunNumber, SheetNumber }
import ./judge { Expected }
import ./reports { Place }

// Who made up an envelope.
pub type Maker = machine(cycle: Int) | hand(badge: Name)

// Where a letter's envelope was stacked, and by whom.
pub data Stacking { place: Place, maker: Maker }

pub Stacking is store.Row {
  version = 2
  fn upgrade(take old: StackingV1) -> Stacking {
    Stacking { place: old.place, maker: :machine(old.cycle) }
  }
}

// This is what was saved when only the machine made envelopes.
data StackingV1 { place: Place, cycle: Int }

pub StackingV1 is store.Row

// What became of the letter's latest print. Any earlier one is void.
pub type Status =
  | outstanding         // It has gone to the printer, and isn't accounted for yet.
  | complete(Stacking)  // Its envelope was cleared, and is in a tray.
  | listed              // It's spoiled or lost, so the letter is listed for reprinting.
  | mailed(Stacking)    // Its tray was released.

// The run that a print is in, and the sheets that touch it in that run's stack.
pub data PlaceInRun { run: RunNumber, before: Code?, after: Code? }

pub type Letter {
  pub readonly sheets: SheetNumber,
  pub readonly latest: PlaceInRun,  // of its latest print
  pub readonly status: Status = :outstanding,
}

pub Letter is Equal
pub Letter is store.Row { latest as "print" }

pub fn Letter.new(sheets: SheetNumber, latest: PlaceInRun) -> Letter { Letter { sheets, latest } }

pub fn Status.word(self) -> Str {
  match self {
    :outstanding => "outstanding"
    :complete(_) => "complete"
    :listed => "listed"
    :mailed(_) => "mailed"
  }
}

// Returns none unless the letter is complete or mailed.
pub fn Letter.stacking(self) -> Stacking? {
  if @status is :complete(stacking) | :mailed(stacking) { stacking } else { none }
}

// What the line should see of a print of this letter, or none if it shouldn't see it at all.
pub fn Letter.expected(self, print: Print) -> Expected? {
  claim (result is not none) == (@status is :outstanding and @latest.run == print.run)
  claim if result is some(wanted) { wanted.print == print and wanted.sheets == @sheets }

  if not @awaits(print.run) { return none }
  Expected { print, sheets: @sheets, before: @latest.before, after: @latest.after }
}

pub fn Letter.complete(edit self, stacking: Stacking) {
  require @status is :outstanding

  @status = :complete(stacking)
}

// Unlike the machine, the bench may save a print that's listed.
pub fn Letter.complete_by_hand(edit self, place: Place, badge: Name) {
  require @status is :outstanding | :listed

  @status = :complete(Stacking { place, maker: :hand(badge) })
}

// Gives up on this letter's print in one run. A stray sheet from an earlier run can't list a letter
// whose reprint is outstanding.
pub fn Letter.spoil(edit self, run: RunNumber) {
  claim if old @status is :outstanding and old @latest.run == run {
    self == Letter { ..old self, status: :listed }
  } else {
    self == old self
  }

  if @awaits(run) { @status = :listed }
}

// Its envelope was cleared, but has been taken back, or taken out of the tray.
pub fn Letter.withdraw(edit self) {
  require @status is :complete(_)

  @status = :listed
}

pub fn Letter.mail(edit self) {
  require @status is :complete(_)

  if @status is :complete(stacking) { @status = :mailed(stacking) }
}

pub fn Letter.reprint(edit self, latest: PlaceInRun) {
  require @status is :listed and latest.run > @latest.run
  claim self == Letter { sheets: old @sheets, latest, status: :outstanding }

  @latest = latest
  @status = :outstanding
}

pub fn Letter.can_be_canceled(self) -> Bool {
  @latest.run == 1 and @status is :outstanding | :listed
}

fn Letter.awaits(self, run: RunNumber) -> Bool { @status is :outstanding and @latest.run == run }

// For claims: the same print of this letter, at another step.
pub spec fn Letter.with_status(self, status: Status) -> Letter { Letter { ..self, status } }
