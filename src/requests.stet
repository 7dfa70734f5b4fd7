// Parses a line from an operator. README.md lists the requests.
import ./codes { LetterNumber, Name, Print, RunNumber, SheetNumber, parse_code, parse_read }
import ./refusal { Refusal }
import ./repair { HandSet, Scans }
import ./reports { CycleNumber, Place, Position }

pub type Request = query(Query) | command(Command)

// A request that only reads.
pub type Query =
  | line
  | letter(job: Name, letter: LetterNumber)
  | trays
  | pulls(tray: Name)
  | status(job: Name)
  | by_hand(job: Name)
  | reprints(job: Name)
  | run(job: Name, run: RunNumber)

// A request that changes what's saved.
pub type Command =
  | load_job(job: Name, sheet_counts: List<SheetNumber>)
  | cancel(job: Name)
  | forget(job: Name)
  | start(cycle: CycleNumber)
  | stop
  | hand(HandSet)
  | pulled(Place)
  | release(tray: Name, count: Int)
  | scrap(tray: Name)
  | waste(Print)
  | reprint(job: Name)
  | end_run(job: Name, run: RunNumber)

// Returns none for a blank line. It fails with `unknown` if the line isn't a request, and with
// `bad` if it's one with the wrong arguments.
pub fn parse(line: [u8]) -> Request? {
  text = line.utf8_lossy()
  if text.is_blank() { return none }
  words = text.words().list()
  arguments = words[1..]
  match words[0] {
    // These carry a scanner's reads. A misread code may hold any bytes, and its request still needs
    // the usual answer. Every other request has to be UTF-8.
    "HAND" => {
      [tray, position, badge, ..] = arguments else fail Refusal.bad
      :command(:hand(HandSet {
        place: place(tray, position),
        badge: name(badge),
        scans: scans(arguments[3..]),
      }))
    }
    "WASTE" => :command(:waste(parse_code(only_word(arguments))?.print else fail Refusal.bad))
    _ if line.utf8() is none => fail Refusal.unknown

    "JOB" => {
      [job, ..] = arguments else fail Refusal.bad
      :command(:load_job(name(job), sheet_counts(arguments[1..])))
    }
    "CANCEL" => :command(:cancel(name(only_word(arguments))))
    "FORGET" => :command(:forget(name(only_word(arguments))))
    "START" => :command(:start(cycle_number(only_word(arguments))))
    "STOP" => if arguments.is_empty() { :command(:stop) } else { fail Refusal.bad }
    "PULLED" => {
      [tray, position] = arguments else fail Refusal.bad
      :command(:pulled(place(tray, position)))
    }
    "RELEASE" => {
      [tray, count] = arguments else fail Refusal.bad
      :command(:release(name(tray), number(count)))
    }
    "SCRAP" => :command(:scrap(name(only_word(arguments))))
    "REPRINT" => :command(:reprint(name(only_word(arguments))))
    "END" => {
      [job, run] = arguments else fail Refusal.bad
      :command(:end_run(name(job), run_number(run)))
    }

    "LINE" => if arguments.is_empty() { :query(:line) } else { fail Refusal.bad }
    "TRAYS" => if arguments.is_empty() { :query(:trays) } else { fail Refusal.bad }
    "PULLS" => :query(:pulls(name(only_word(arguments))))
    "STATUS" => :query(:status(name(only_word(arguments))))
    "BYHAND" => :query(:by_hand(name(only_word(arguments))))
    "REPRINTS" => :query(:reprints(name(only_word(arguments))))
    "LETTER" => {
      [job, letter] = arguments else fail Refusal.bad
      :query(:letter(name(job), letter_number(letter)))
    }
    "RUN" => {
      [job, run] = arguments else fail Refusal.bad
      :query(:run(name(job), run_number(run)))
    }

    else => fail Refusal.unknown
  }
}

fn only_word(words: [Str]) -> Str {
  [word] = words else fail Refusal.bad
  word
}

fn sheet_counts(words: [Str]) -> List<SheetNumber> {
  if not (1 <= words.size <= codes.max_letters) { fail Refusal.bad }
  words.map(word => SheetNumber.of(number(word)) else fail Refusal.bad)
}

fn scans(words: [Str]) -> Scans {
  Scans.of(words.map(word => parse_read(word))) else fail Refusal.bad
}

fn name(word: Str) -> Name { Name.of(word) else fail Refusal.bad }

fn number(word: Str) -> Int { word.parse_digits(10) else fail Refusal.bad }

fn cycle_number(word: Str) -> CycleNumber { CycleNumber.of(number(word)) else fail Refusal.bad }

fn letter_number(word: Str) -> LetterNumber { LetterNumber.of(number(word)) else fail Refusal.bad }

fn run_number(word: Str) -> RunNumber { RunNumber.of(number(word)) else fail Refusal.bad }

fn place(tray: Str, position: Str) -> Place {
  Place { tray: name(tray), position: Position.of(number(position)) else fail Refusal.bad }
}
