import ./codes { parse_read }
import ./reports { Place }

// The pocket is fed at index 3, and sealed at index 6.
const layout = Layout { to_inserter: 3, to_exit: 5, drift: 1 }

const no_envelope = Window { inserter: :empty, exit: :empty }

fn code(text: Str) -> Code {
  :code(parsed) = parse_read(text) else panic("{text} isn't a barcode")
  parsed
}

fn sheets(text: Str) -> Report { :sheets(text.words().map(word => parse_read(word))) }

fn stacked(text: Str) -> Report { :stacked(parse_read(text), Place { tray: "t", position: 1 }) }

// Letter 5 of a run in which each letter has two sheets.
fn letter_five() -> Expected {
  Expected {
    print: code("j/1/5/1").print,
    sheets: 2,
    before: code("j/1/4/2"),
    after: code("j/1/6/1"),
  }
}

fn clean_passage() -> Passage {
  cycles = List.filled_by(7, at => Cycle {
    feeder: sheets("j/1/{at + 2}/1 j/1/{at + 2}/2"),
    inserter: if at < 2 { :empty } else { :sealed(parse_read("j/1/{at - 1}/1")) },
  })

  windows = List.filled_by(3, at => Window {
    inserter: :sealed(parse_read("j/1/{at + 4}/1")),
    exit: stacked("j/1/{at + 4}/1"),
  })

  Passage { layout, aftermath: Aftermath {}, cycles, windows, exit: stacked("j/1/5/1") }
}

fn fault_after(make_edit: fn(edit Passage), expected: Expected? = letter_five()) -> Fault? {
  var passage = clean_passage()
  make_edit(edit passage)
  if judge(passage, expected) is :suspect(fault) { fault } else { none }
}

expect judge(clean_passage(), letter_five()) == :cleared(letter_five().print)
expect judge(clean_passage(), none) == :suspect(:unexpected)

test "an envelope needs all of its letter's sheets, in order, and no others" {
  fed = each(
    "j/1/5/1",
    "j/1/5/1 j/1/5/1",
    "j/1/5/2 j/1/5/1",
    "j/1/5/1 j/1/6/2",
    "j/1/5/1 j/2/5/2",
    "j/1/5/1 k/1/5/2",
    "j/1/5/1 j/1/5/2 j/1/5/3",
    "j/1/5/1 j/1/5/2 j/1/9/1",
  )
  expect fault_after(passage => { passage.cycles[3].feeder = sheets(fed) }) == :wrong_sheets
}

test "an unreadable sheet makes the envelopes within the drift suspect, and no others" {
  at = each(0..7)
  fault = fault_after(passage => { passage.cycles[at].feeder = sheets("j/1/1/1 ? j/1/1/3") })
  expect fault == if 2 <= at <= 4 { :unreadable } else { none }
}

test "a jam or a lost report spoils a set that lay open, or was fed just afterward" {
  at = each(0..7)
  (report, fault) = each((Report.jam, Fault.jam), (Report.lost, Fault.lost_report))
  wanted: Fault? = if at >= 2 { fault } else { none }
  expect fault_after(passage => { passage.cycles[at].feeder = report }) == wanted
  expect fault_after(passage => { passage.cycles[at].inserter = report }) == wanted
  expect fault_after(passage => { passage.exit = report }) == fault
}

test "a set that got no envelope spoils the one behind it" {
  expect fault_after(passage => { passage.cycles[5].inserter = :empty }) == :loose_sheets
  expect fault_after(passage => { passage.cycles[4].inserter = :empty }) is none
}

test "a neighbor's sheet that wasn't seen may be stuck to this letter" {
  (at, fed) = each((2, "j/1/4/1"), (2, "j/1/3/2"), (4, "j/1/6/2"), (4, "j/1/7/1 j/1/7/2"))
  expect fault_after(passage => { passage.cycles[at].feeder = sheets(fed) }) == :double_feed
}

test "the feeder may skip a few cycles, but the next letter has to follow" {
  expect fault_after(passage => {
    passage.cycles[6].feeder = passage.cycles[4].feeder
    for at in 4..6 { passage.cycles[at].feeder = :empty }
    passage.windows[2] = no_envelope
  }) is none

  expect fault_after(passage => {
    for at in 4..7 { passage.cycles[at].feeder = :empty }
  }) == :double_feed
}

test "a run needs an empty pocket at each end" {
  (at, expected) = each(
    (2, Expected { ..letter_five(), before: none }),
    (4, Expected { ..letter_five(), after: none }),
  )
  expect fault_after(_ => {}, expected) == :double_feed
  expect fault_after(passage => {
    passage.cycles[at].feeder = :empty
    passage.windows[at - 2] = no_envelope
  }, expected) is none
}

test "the exit has to read the address, and the inserter mustn't read another" {
  expect fault_after(passage => { passage.cycles[6].inserter = :sealed(:unreadable) }) is none
  expect fault_after(passage => { passage.cycles[6].inserter = :empty }) == :mismatch
  for other in ["j/1/6/1", "j/1/5/2", "j/2/5/1"] {
    sealed = Report.sealed(parse_read(other))
    expect fault_after(passage => { passage.cycles[6].inserter = sealed }) == :mismatch
    expect fault_after(passage => { passage.exit = stacked(other) }) == :mismatch
  }

  for exit in [stacked("?"), :empty, :rejected(parse_read("j/1/5/1"))] {
    expect fault_after(passage => { passage.exit = exit }) == :mismatch
  }
}

test "a neighbor's front sheet has to be read at the inserter, or failing that at the exit" {
  at = each(0, 2)
  (front, second) = (parse_read("j/1/{at + 4}/1"), parse_read("j/1/{at + 4}/2"))
  cases: List<(Report, Report, Fault?)> = [
    (:sealed(front), :lost, none),
    (:sealed(:unreadable), stacked(front.text()), none),
    (:sealed(:unreadable), :rejected(front), none),
    (:sealed(:unreadable), :rejected(second), :stray_sheet),
    (:sealed(:unreadable), stacked("?"), :stray_sheet),
    (:sealed(:unreadable), :lost, :stray_sheet),
    (:sealed(second), :rejected(front), :stray_sheet),
    (:empty, :empty, :stray_sheet),
    (:jam, :empty, :stray_sheet),
    (:lost, :rejected(front), :stray_sheet),
  ]
  for (inserter, exit, fault) in cases {
    expect fault_after(passage => { passage.windows[at] = Window { inserter, exit } }) == fault
  }
}
