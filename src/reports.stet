// What the cameras send. Each sends one datagram for every machine cycle, even one in which it saw
// nothing, so a datagram that's lost can't be taken for an empty pocket.
import ./codes { Name, Print, Read, parse_read }

pub table Station | word: Str {
  feeder          | "FEEDER"
  inserter        | "INSERTER"
  exit            | "EXIT"
}

pub type CycleNumber = Int where 0 <= it <= 1_000_000_000_000_000

// An envelope's place in its tray, as the stacker counted it.
pub type Position = Int where 1 <= it <= 5_000

pub data Place { tray: Name, position: Position }

// What happened at one station in one cycle.
pub type Report =
  | empty
  | sheets(List<Read>)    // The feeder dropped these into a pocket, in this order.
  | sealed(Read)          // The inserter closed an envelope.
  | stacked(Read, Place)  // An envelope left the exit for a tray.
  | rejected(Read)        // An envelope left the exit for the reject bin.
  | jam
  | lost  // The report never came, or the camera contradicted it.

// The report is none if it's malformed, which the camera can still be told.
pub data Datagram { station: Station, cycle: CycleNumber, report: Report? }

// Returns none unless it begins with a station and a cycle.
pub fn parse(bytes: [u8]) -> Datagram? {
  // A misread code may hold any bytes, and shouldn't cost the rest of the report.
  text = bytes.utf8_lossy()
  words = text.words().list()
  [first, second, ..] = words[..] else return none
  station = try Station.all.first_where(station => station.word == first)
  cycle = try CycleNumber.of(try second.parse_digits(10))
  Datagram { station, cycle, report: parse_report(station, words[2..]) }
}

fn parse_report(station: Station, words: [Str]) -> Report? {
  match (station, words) {
    (_, ["EMPTY"]) => :empty
    (_, ["JAM"]) => :jam
    (:feeder, ["SHEETS", _, ..]) => :sheets(words[1..].map(word => parse_read(word)))
    (:inserter, ["SEALED", word]) => :sealed(parse_read(word))
    (:exit, ["REJECTED", word]) => :rejected(parse_read(word))
    (:exit, ["STACKED", word, tray, position]) => {
      place = Place {
        tray: try Name.of(tray),
        position: try Position.of(try position.parse_digits(10)),
      }

      :stacked(parse_read(word), place)
    }
    else => none
  }
}

pub fn Report.reads(self) -> List<Read> {
  claim every print: Print { has_sheet_of(result, print) == shows(self, print) }

  match self {
    :sheets(reads) => reads
    :sealed(address) | :stacked(address, _) | :rejected(address) => [address]
    :empty | :jam | :lost => []
  }
}

// ## The terms of the claims

pub spec fn shows(report: Report, print: Print) -> Bool {
  match report {
    :sheets(reads) => has_sheet_of(reads, print)
    :sealed(address) | :stacked(address, _) | :rejected(address) =>
      address is :code(code) and code.print == print
    :empty | :jam | :lost => false
  }
}

pub spec fn has_sheet_of(reads: [Read], print: Print) -> Bool {
  any scanned in reads { scanned is :code(code) and code.print == print }
}
