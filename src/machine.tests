// A faulty inserting line, for the mailroom's tests. It knows where each sheet really went, and
// uses none of the server's rules.
import random
import ./judge { Layout }

pub type Dice { rng: random.Rng, pub has_faults: Bool = true }

pub fn Dice.new(seed: Int) -> Dice { Dice { rng: random.new(seed) } }

pub fn Dice.below(edit self, n: Int) -> Int { @rng.below(n) }

pub fn Dice.shuffle<T>(edit self, edit items: List<T>) { @rng.shuffle(edit items) }

// Whether a fault with these odds happens.
pub fn Dice.one_in(edit self, n: Int) -> Bool { @has_faults and @below(n) == 0 }

pub data Paper { job: Text, run: Int, letter: Int, sheet: Int }

// One run's copy of a letter.
pub data Print { job: Text, run: Int, letter: Int }

pub fn Paper.print(self) -> Print { Print { job: @job, run: @run, letter: @letter } }

pub fn Paper.barcode(self) -> Text { "{@job}/{@run}/{@letter}/{@sheet}" }

// Returns none unless the word is a barcode.
pub fn print_in(word: Str) -> Print? {
  [job, run, letter, _] = word.split('/').list()[..] else return none
  Print { job, run: try run.to_int(), letter: try letter.to_int() }
}

// What the feeder picks up in one go. Its camera sees one sheet, however many are stuck together.
data Pick { visible: Paper, all: List<Paper>, is_readable: Bool }

data Pocket {
  picks: List<Pick> = [],
  contents: List<Paper> = [],
  front: Paper? = none,  // the sheet for the envelope's window, without which there's no envelope
  is_sealed: Bool = false,
}

pub data Envelope { position: Int, contents: List<Paper> }

pub data Tray {
  label: Text,
  envelopes: List<Envelope> = [],
  stacked: Int = 0,
  taken_out: Set<Int> = Set(),  // the positions that were emptied without telling the server
  is_on_stacker: Bool = true,
  is_hand: Bool = false,
  last_cycle: Int? = none,  // when it got its last envelope, if that was since the line was started
}

// What one camera saw in one cycle, and what it would have seen if nothing had jammed or smudged.
pub data Sighting { station: Text, cycle: Int, report: Text, flawless: Text }

pub fn Sighting.can_hide_fault(self) -> Bool { @flawless != @report }

// A wrong report for the same cycle, and if possible one that hides a fault.
pub fn Sighting.falsified(self) -> Sighting {
  report = if @can_hide_fault() { @flawless } else if @report == "EMPTY" { "JAM" } else { "EMPTY" }
  Sighting { ..self, report }
}

pub type Machine {
  pub readonly layout: Layout,
  pub readonly cycle: Int = 0,
  pub trays: List<Tray> = [],
  pub spent_labels: Set<Text> = Set(),  // those under which a tray was released or scrapped
  labels_made: Int = 0,
  tray_size: Int,
  hopper: Deque<List<Pick>> = Deque(),  // what the feeder will drop in each cycle
  gone: Set<Print> = Set(),             // those with a sheet that has left the line
  // copies of the sheets that have left it, which may be fed or scanned again
  pub readonly spares: List<Paper> = [],
  pockets: Map<Int, Pocket> = Map(),  // by the cycle in which they're under the feeder
  sets_fed: Int = 0,
  leftovers: Map<Int, List<Paper>> = Map(),  // what jams have left, by the set that will pick it up
}

pub fn Machine.new(edit dice: Dice) -> Machine {
  to_inserter = 1 + dice.below(5)
  layout = Layout {
    to_inserter,
    to_exit: to_inserter + 1 + dice.below(4),
    drift: 1 + dice.below(min(to_inserter, 3)),
  }

  Machine { layout, tray_size: 1 + dice.below([3, 10, 50][dice.below(3)]) }
}

pub fn Machine.is_empty(self) -> Bool {
  @hopper.is_empty()
    and @pockets.all((_, pocket) => pocket.picks.is_empty() and pocket.front is none)
}

pub fn Machine.has_fed_all_of(self, job: Str, run: Int) -> Bool {
  not @hopper.any(set => set.any(pick => pick.visible.job == job and pick.visible.run == run))
}

pub fn Machine.has_put_out(self, print: Print) -> Bool { @gone.has(print) }

fn Machine.put_out(edit self, pocket: Pocket) {
  for pick in pocket.picks {
    @gone.extend(pick.all.map(paper => paper.print()))
    @spares.extend(pick.all)
  }

  if pocket.front is some(paper) { _ = @gone.add(paper.print()) }
}

// Someone takes out whatever is on the line, and sets the counter.
pub fn Machine.clear(edit self, cycle: Int) {
  for pocket in @pockets.values() { @put_out(pocket) }
  @pockets.clear()
  @leftovers.clear()
  for edit tray in @trays { tray.last_cycle = none }
  @cycle = cycle
}

// ## The feeder

// Puts a run in the hopper, with an empty cycle before it.
pub fn Machine.load(edit self, edit dice: Dice, stack: [Paper]) {
  picks = pick_up(edit dice, stack)
  var sets: List<List<Pick>> = [[]]
  for at, pick in picks {
    is_new_letter = at == 0 or picks[at - 1].visible.letter != pick.visible.letter
    if is_new_letter != dice.one_in(50) {
      while dice.one_in(8) { sets.push([]) }
      sets.push([])
    }

    sets[sets.size - 1].push(pick)
  }

  for set in sets { @hopper.push_back(set) }
}

fn pick_up(edit dice: Dice, stack: [Paper]) -> List<Pick> {
  var picks = List<Pick>(), at = 0
  while at < stack.size {
    var end = at + 1
    while end < stack.size and dice.one_in(25) { end += 1 }
    visible = stack[at + dice.below(end - at)]
    picks.push(Pick { visible, all: copy stack[at..end], is_readable: not dice.one_in(40) })
    at = end
  }

  picks
}

// Finds a sheet for an operator to scan: one that's torn out of the hopper, or a copy of one that's
// on the line or has left it.
pub fn Machine.find_loose_sheet(edit self, edit dice: Dice) -> Paper? {
  match dice.below(3) {
    0 if not @hopper.is_empty() => @hopper[dice.below(@hopper.size)].pop()?.visible
    1 if not @spares.is_empty() => {
      recent = @spares.last_items([5, 50, 500][dice.below(3)])
      recent[dice.below(recent.size)]
    }
    else => (try @pockets.get(@cycle - 1 - dice.below(@layout.to_exit))).front
  }
}

// ## One cycle

pub fn Machine.turn(edit self, edit dice: Dice) -> List<Sighting> {
  cycle = @cycle
  picks = @feed(edit dice)
  fed = sheets_report(picks.map(pick => if pick.is_readable {
    pick.visible.barcode()
  } else {
    "?"
  }))

  if dice.one_in(25) { @slip(edit dice) }
  (feeder_jams, inserter_jams) = (dice.one_in(80), dice.one_in(80))
  if feeder_jams or inserter_jams { @disturb(edit dice) }
  inserted = @insert(edit dice)
  delivered = @deliver(edit dice)
  @cycle += 1
  [
    Sighting {
      station: "FEEDER",
      cycle,
      report: if feeder_jams { "JAM" } else { fed },
      flawless: sheets_report(picks.map(pick => pick.visible.barcode())),
    },
    Sighting {
      station: "INSERTER",
      cycle,
      report: if inserter_jams { "JAM" } else { inserted },
      flawless: inserted,
    },
    Sighting { station: "EXIT", cycle, report: delivered, flawless: delivered },
  ]
}

fn Machine.drop_into(edit self, at: Int, papers: [Paper]) {
  @pockets.get_or_insert(at, Pocket {}).contents.extend(papers)
}

// Now and then a sheet that has already gone through is fed again, in a pocket of its own.
fn Machine.next_set(edit self, edit dice: Dice) -> List<Pick> {
  if @hopper.is_empty() or @spares.is_empty() or not dice.one_in(30) {
    return @hopper.pop_front() else []
  }

  recent = @spares.last_items([5, 50, 500][dice.below(3)])
  paper = recent[dice.below(recent.size)]
  [Pick { visible: paper, all: [paper], is_readable: true }]
}

fn Machine.feed(edit self, edit dice: Dice) -> List<Pick> {
  picks = @next_set(edit dice)
  edit pocket = @pockets.get_or_insert(@cycle, Pocket {})
  pocket.picks = picks
  pocket.front = picks.first()?.visible
  for pick in picks {
    stray = if pick.is_readable { 0 } else { dice.below(2 * @layout.drift + 1) - @layout.drift }
    @drop_into(@cycle + stray, pick.all)
  }

  if not picks.is_empty() {
    @sets_fed += 1
    if @leftovers.swap_remove(@sets_fed) is some(papers) { @drop_into(@cycle, papers) }
  }

  picks
}

fn sheets_report(reads: [Text]) -> Text {
  if reads.is_empty() { "EMPTY" } else { "SHEETS {reads.join(" ")}" }
}

// A sheet that the feeder has read slides into a pocket nearby, on either side. It's the front
// sheet of the pocket that it leaves or of the one that it enters, since no camera could tell
// otherwise.
fn Machine.slip(edit self, edit dice: Dice) {
  ahead = @cycle - 1 - dice.below(@layout.drift)
  (from, to) = if dice.below(2) == 0 { (ahead, @cycle) } else { (@cycle, ahead) }
  is_vacant = @pockets.get_or_insert(to, Pocket {}).front is none

  // A sheet that has strayed already mustn't go any further.
  edit source = @pockets.get(from) else return
  if source.picks.is_empty() or source.contents != source.picks.map(pick => pick.visible) { return }

  paper = source.contents.remove(if is_vacant { dice.below(source.contents.size) } else { 0 })
  source.front = source.contents.first()
  @drop_into(to, [paper])
  if is_vacant { @pockets.get_or_insert(to, Pocket {}).front = paper }
}

// Whoever clears a jam puts a sheet from one open pocket into another, or leaves it for one of the
// next sets, whenever that's fed.
fn Machine.disturb(edit self, edit dice: Dice) {
  first = @cycle - @layout.to_inserter
  from = first + dice.below(@layout.to_inserter + 1)
  to = first + dice.below(@layout.to_inserter + @layout.drift + 1)
  paper = @pockets.get_or_insert(from, Pocket {}).contents.pop() else return
  if to <= @cycle {
    @drop_into(to, [paper])
  } else {
    @leftovers.get_or_insert(@sets_fed + to - @cycle, []).push(paper)
  }
}

fn Machine.insert(edit self, edit dice: Dice) -> Text {
  at = @cycle - @layout.to_inserter
  edit pocket = @pockets.get(at) else return "EMPTY"
  if pocket.front is none { return "EMPTY" }
  if not pocket.picks.is_empty() and dice.one_in(50) {
    loose = replace(edit pocket.contents, [])
    @drop_into(at + 1 + dice.below(@layout.drift), loose)
    return "EMPTY"
  }

  pocket.is_sealed = true
  "SEALED {read_address(edit dice, pocket)}"
}

// The envelope's window never gives away a stray that's behind the front sheet.
fn read_address(edit dice: Dice, pocket: Pocket) -> Text {
  front = pocket.front else panic("only a pocket with a front sheet is sealed")
  if dice.one_in(40) { "?" } else { front.barcode() }
}

fn Machine.deliver(edit self, edit dice: Dice) -> Text {
  pocket = @pockets.swap_remove(@cycle - @layout.to_exit) else return "EMPTY"
  @put_out(pocket)
  if not pocket.is_sealed { return "EMPTY" }
  if dice.one_in(80) { return "JAM" }
  if dice.one_in(20) { return "REJECTED {read_address(edit dice, pocket)}" }

  if not @trays.any(tray => tray.is_on_stacker) {
    label = @next_label(edit dice)
    @trays.push(Tray { label })
  }

  edit tray = @trays[@trays.size - 1]
  tray.stacked += 1
  tray.last_cycle = @cycle
  tray.envelopes.push(Envelope { position: tray.stacked, contents: pocket.contents })
  tray.is_on_stacker = tray.stacked < @tray_size
  "STACKED {read_address(edit dice, pocket)} {tray.label} {tray.stacked}"
}

// Each tray should get a new label, but one may be given the last that was spent.
fn Machine.next_label(edit self, edit dice: Dice) -> Text {
  if @spent_labels.keys().last() is some(spent)
      and not @trays.any(tray => tray.label == spent)
      and dice.one_in(5) {
    return spent
  }

  @labels_made += 1
  "t{@labels_made}"
}
