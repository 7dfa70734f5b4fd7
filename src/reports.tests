import ./helpers { saved_row }

fn report_in(text: Str) -> Report? { (parse(text) else panic("it has no heading")).report }

test "each station's reports are understood" {
  first = parse_read("acme/1/7/1")
  expect parse("FEEDER 12 SHEETS acme/1/7/1 ?\n")
    == Datagram { station: :feeder, cycle: 12, report: :sheets([first, :unreadable]) }
  expect report_in("INSERTER 12 SEALED acme/1/7/1") == :sealed(first)
  expect report_in("EXIT 12 STACKED acme/1/7/1 t1 40")
    == :stacked(first, Place { tray: "t1", position: 40 })
  expect report_in("EXIT 12 REJECTED ?") == :rejected(:unreadable)
  for station in Station.all {
    expect report_in("{station.word} 0 EMPTY") == :empty
    expect report_in("{station.word} 0 JAM") == :jam
  }
}

test "a code with stray bytes is an unreadable sheet" {
  expect parse(concat(["FEEDER 1 SHEETS a/1/1/", [0xff]]))?.report == :sheets([:unreadable])
}

test "a report that its station can't make is malformed" {
  text = each(
    "FEEDER 1",
    "FEEDER 1 SHEETS",
    "FEEDER 1 SEALED ?",
    "INSERTER 1 SHEETS ?",
    "INSERTER 1 SEALED ? ?",
    "EXIT 1 STACKED ? t1 0",
    "EXIT 1 STACKED ? t1 5001",
    "EXIT 1 STACKED ? t/1 1",
  )
  expect report_in(text) is none
}

test "a datagram without a station and a cycle isn't a camera's" {
  text = each("", "FEEDER", "FEEDER -1 JAM", "FEEDER 99999999999999999999 JAM", "OK FEEDER 1")
  expect parse(text) is none
}

test "a report that an earlier build saved keeps its reads" {
  expect saved_row<Report>("c197f062c1c595824006641c83076439b508f20203416104c0b368")
    == :sheets([parse_read("a/2/3/4"), :unreadable])
}
