// The barcode on each sheet, and the names and numbers in it. Each range is checked once, where the
// value is read.
import server/store

pub const max_letters = 100_000

// The name of a job, a tray or an operator's badge.
pub type Name = Text where is_name(it)

// A run is one stack from the printer. Run 1 is the whole job, and each later one has reprints.
pub type RunNumber = Int where 1 <= it

// A letter's place in its job list.
pub type LetterNumber = Int where 1 <= it <= max_letters

// A sheet's place in its letter. A letter's last one is also its count of sheets.
pub type SheetNumber = Int where 1 <= it <= 99

// One run's copy of a letter. A reprint has a new run, so its sheets can't be taken for old ones.
pub data Print { job: Name, run: RunNumber, letter: LetterNumber }

// A sheet's barcode, which is written JOB/RUN/LETTER/SHEET.
pub data Code { print: Print, sheet: SheetNumber }

pub Code is store.Row { print as "piece" }

// What a camera made of one sheet, or of the sheet in an envelope's window.
pub type Read = code(Code) | unreadable

fn is_name(text: Str) -> Bool {
  1 <= text.size <= 32 and text.bytes.all(c => c.is_letter() or c.is_digit() or c is '-' | '_')
}

// A camera sends "?" for a code that it can't read. Any other text that isn't a barcode says no
// more about the sheet, so it counts as unreadable too.
pub fn parse_read(word: Str) -> Read {
  if parse_code(word) is some(code) { :code(code) } else { :unreadable }
}

pub fn parse_code(word: Str) -> Code? {
  [job, run, letter, sheet] = word.split('/').list()[..] else return none
  print = Print {
    job: try Name.of(job),
    run: try RunNumber.of(try run.parse_digits(10)),
    letter: try LetterNumber.of(try letter.parse_digits(10)),
  }

  Code { print, sheet: try SheetNumber.of(try sheet.parse_digits(10)) }
}

pub fn Read.text(self) -> Text {
  match self {
    :code(Code { print, sheet }) => "{print.job}/{print.run}/{print.letter}/{sheet}"
    :unreadable => "?"
  }
}
