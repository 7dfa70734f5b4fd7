// Parses a line from an operator. README.md lists the requests.
import ./codes { LetterNumber, Name, Print, RunNumber, SheetNumber, parse_code, parse_read }
import ./refusal { Refusal }
import ./repair { HandSet, Scans }
import ./reports { CycleNumber, Place, Position }

pub type Request = query(Query) | command(Command)

// A request that only reads.
pub type Query =
  | line
  | letter(job: Name, letter: LetterNumber)
  | trays
  | pulls(tray: Name)
  | status(job: Name)
  | by_hand(job: Name)
  | reprints(job: Name)
  | run(job: Name, run: RunNumber)

// A request that changes what's saved.
pub type Command =
  | load_job(job: Name, sheet_counts: List<SheetNumber>)
  | cancel(job: Name)
  | forget(job: Name)
  | start(cycle: CycleNumber)
  | stop
  | hand(HandSet)
  | pulled(Place)
  | release(tray: Name, count: Int)
  | scrap(tray: Name)
  | waste(Print)
  | reprint(job: Name)
  | end_run(job: Name, run: RunNumber)

const verbs: List<Text> = [
  "JOB", "LETTER", "START", "STOP", "LINE", "TRAYS", "PULLS", "PULLED", "RELEASE", "SCRAP",
  "STATUS", "REPRINTS", "REPRINT", "RUN", "END", "CANCEL", "FORGET", "HAND", "BYHAND", "WASTE",
]

pub fn parse(line: [u8]) -> Request {
  text = line.utf8_lossy()
  words = text.words().list()

  // A misread code may hold any bytes, and its request still needs the usual answer.
  if line.utf8() is none and words.first() is not some("HAND" | "WASTE") { fail Refusal.unknown }

  match words[..] {
    ["JOB", job, ..] => :command(:load_job(name(job), sheet_counts(words[2..])))
    ["CANCEL", job] => :command(:cancel(name(job)))
    ["FORGET", job] => :command(:forget(name(job)))
    ["LETTER", job, letter] => :query(:letter(name(job), letter_number(letter)))
    ["START", cycle] => :command(:start(CycleNumber.of(number(cycle)) else fail Refusal.bad))
    ["STOP"] => :command(:stop)
    ["LINE"] => :query(:line)
    ["TRAYS"] => :query(:trays)
    ["PULLS", tray] => :query(:pulls(name(tray)))
    ["HAND", tray, position, badge, ..] => :command(:hand(HandSet {
      place: place(tray, position),
      badge: name(badge),
      scans: scans(words[4..]),
    }))
    ["PULLED", tray, position] => :command(:pulled(place(tray, position)))
    ["RELEASE", tray, count] => :command(:release(name(tray), number(count)))
    ["SCRAP", tray] => :command(:scrap(name(tray)))
    ["WASTE", code] => :command(:waste(parse_code(code)?.print else fail Refusal.bad))
    ["STATUS", job] => :query(:status(name(job)))
    ["BYHAND", job] => :query(:by_hand(name(job)))
    ["REPRINTS", job] => :query(:reprints(name(job)))
    ["REPRINT", job] => :command(:reprint(name(job)))
    ["RUN", job, run] => :query(:run(name(job), run_number(run)))
    ["END", job, run] => :command(:end_run(name(job), run_number(run)))
    [verb, ..] if verbs.any(known => known == verb) => fail Refusal.bad
    else => fail Refusal.unknown
  }
}

fn sheet_counts(words: [Str]) -> List<SheetNumber> {
  if not (1 <= words.size <= codes.max_letters) { fail Refusal.bad }
  words.map(word => SheetNumber.of(number(word)) else fail Refusal.bad)
}

fn scans(words: [Str]) -> Scans {
  Scans.of(words.map(word => parse_read(word))) else fail Refusal.bad
}

fn name(word: Str) -> Name { Name.of(word) else fail Refusal.bad }

fn number(word: Str) -> Int { word.parse_digits(10) else fail Refusal.bad }

fn letter_number(word: Str) -> LetterNumber { LetterNumber.of(number(word)) else fail Refusal.bad }

fn run_number(word: Str) -> RunNumber { RunNumber.of(number(word)) else fail Refusal.bad }

fn place(tray: Str, position: Str) -> Place {
  Place { tray: name(tray), position: Position.of(number(position)) else fail Refusal.bad }
}
