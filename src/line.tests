import random
import ./codes { parse_read }

const layout = Layout { to_inserter: 2, to_exit: 3, drift: 1 }

fn started() -> Line {
  var line = Line()
  line.start(10, layout)
  line
}

// A report that says which station and cycle it's from.
fn marked(station: Station, cycle: Int) -> Report {
  :sheets([parse_read("{station.name}/1/{cycle}/1")])
}

// Records a report, and returns the pockets that it settled.
fn Line.hear(edit self, station: Station, cycle: Int, report: Report) -> List<(Int, Passage)> {
  var settled = List<(Int, Passage)>()
  _ = @record(station, cycle, report)
  @advance((at, passage) => settled.push((at, passage)))
  settled
}

test "each pocket is settled once, with its own reports, whatever their order" (seed: u32) {
  var arrivals = List<(Station, Int)>(), line = started(), settled = List<(Int, Passage)>()
  for cycle in 10..20 {
    for station in Station.all { arrivals.push((station, cycle)) }
  }

  var rng = random.new(seed)
  rng.shuffle(edit arrivals)
  for (station, cycle) in arrivals {
    settled.append(line.hear(station, cycle, marked(station, cycle)))
    expect line.hear(station, cycle, marked(station, cycle)).is_empty() catch :late { true }
  }

  expect settled.map(pocket => pocket.0) == List.filled_by(10, i => 10 + i)
  (_, last) = settled[9]
  expect last.exit == marked(:exit, 19)
  expect last.feeder() == marked(:feeder, 16) and last.inserter() == marked(:inserter, 18)
  expect last.cycles.map(cycle => cycle.feeder) == List.filled_by(5, i => marked(:feeder, 14 + i))
  expect settled[0].1.feeder() == :empty
  expect line.reports.size() == 3 * 5
}

test "a report is lost only once its own camera has sent enough later ones" {
  var line = started()
  for cycle in 10..10 + 2 * patience {
    for station in [Station.feeder, :inserter] { _ = line.hear(station, cycle, :empty) }
  }

  _ = line.hear(:exit, 9_000, :empty)
  for cycle in 11..9 + patience { _ = line.hear(:exit, cycle, :empty) }
  expect line.shift?.next_cycle == 10 and line.awaited() == [:exit]

  _ = line.hear(:exit, 9 + patience, :empty)
  expect line.shift?.next_cycle == 10 + patience
  expect line.record(:exit, 10, :empty) fails :late
}

test "a report that's contradicted is lost for good" {
  var line = started()
  expect line.record(:feeder, 10, :empty) == :accepted
  expect line.record(:feeder, 10, :empty) == :accepted
  expect line.record(:feeder, 10, :jam) == :conflict
  expect line.record(:feeder, 10, :empty) == :conflict
  expect line.reports.get(("feeder", 10)) == :lost
}

test "a report has to be from this shift, and not too far ahead" {
  var line = Line()
  expect line.record(:feeder, 10, :empty) fails :stopped
  line.start(10, layout)
  expect line.start(11, layout) fails :running
  expect line.record(:feeder, 9, :empty) fails :late
  expect line.record(:feeder, 10 + max_awaited_lead, :empty) fails :ahead
  expect line.record(:feeder, 9 + max_awaited_lead, :empty) == :accepted
  expect line.record(:feeder, 10, :empty) == :accepted
  expect line.record(:feeder, 10 + max_lead, :empty) fails :ahead
  expect line.record(:feeder, 9 + max_lead, :empty) == :accepted
}

test "the line carries on when the exit's camera alone comes back without its old reports" {
  var line = started()
  for cycle in 10..10_100 {
    for station in Station.all {
      if station is not :exit or cycle >= 9_959 { _ = line.hear(station, cycle, :empty) }
    }
  }

  expect line.shift?.next_cycle == 10_100
}

// Up to 10,000 cycles, and most often near that.
fn outage(edit rng: random.Rng) -> Int { 10_000 - rng.below([1, 150, 10_001][rng.below(3)]) }

test "the line carries on wherever each camera resumes, even if more reports are lost" (seed: u32) {
  set_time_limit(120s)
  var line = started(), rng = random.new(seed)
  resumed = Station.all.map(_ => 10 + outage(edit rng))
  percent_lost = rng.below(50)
  for cycle in 10..11_000 {
    for station in Station.all {
      is_lost = cycle < 10_800 and rng.below(100) < percent_lost
      if cycle >= resumed[Int(station)] and not is_lost {
        _ = line.hear(station, cycle, :empty) catch :ahead { [] }
      }
    }
  }

  expect line.shift?.next_cycle == 11_000
}

test "a stop settles the pockets that never reached the exit, and the cycles can begin again" {
  var line = started(), settled = List<(Int, Passage)>()
  expect line.hear(:feeder, 10, marked(:feeder, 10)).is_empty()
  line.stop((at, passage) => settled.push((at, passage)))
  expect settled.map(((at, passage)) => (at, passage.exit)) == [(13, Report.lost)]

  line.start(10, layout)
  expect line.record(:feeder, 10, :empty) == :accepted
}
