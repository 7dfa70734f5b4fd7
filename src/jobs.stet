// The job lists, with a row for each letter.
import server/store
import ./codes { Code, LetterNumber, Name, Piece, RunNumber, SheetNumber }
import ./judge { Expected }
import ./letters { Letter, Print, Stacking }
import ./refusal { Refusal }

pub type LetterKey = (Name, LetterNumber)

pub type Jobs { pub readonly letters: store.Table<LetterKey, Letter> = store.Table() }

pub Jobs is store.Tables

pub fn Jobs.new() -> Jobs { Jobs {} }

// Adds a job, given the number of sheets in each of its letters. They make up its first run.
pub fn Jobs.load(edit self, job: Name, sheet_counts: [SheetNumber]) {
  require 1 <= sheet_counts.size <= codes.max_letters

  if @letters.count_under(job) > 0 { fail Refusal.exists }
  stack =
    List.filled_by(sheet_counts.size, at => Printed { letter: at + 1, sheets: sheet_counts[at] })
  for at, item in stack {
    @letters.insert((job, item.letter), Letter(item.sheets, print_at(job, 1, stack, at)))
  }
}

// A letter in the stack that the printer makes for a run.
data Printed { letter: LetterNumber, sheets: SheetNumber }

fn print_at(job: Name, run: RunNumber, stack: [Printed], at: Size) -> Print {
  Print {
    run,
    before: stack.get(at - 1)
      .map(item => Code { piece: Piece { job, run, letter: item.letter }, sheet: item.sheets }),
    after: stack.get(at + 1)
      .map(item => Code { piece: Piece { job, run, letter: item.letter }, sheet: 1 }),
  }
}

pub fn Jobs.letter(self, key: LetterKey) -> Letter { @letters.get(key) else fail Refusal.missing }

// Returns none unless the piece is outstanding.
pub fn Jobs.expected(self, piece: Piece) -> Expected? {
  (try @letters.get((piece.job, piece.letter))).expected(piece)
}

pub fn Jobs.complete(edit self, piece: Piece, stacking: Stacking) {
  @edit_letter(piece, letter => letter.complete(stacking))
}

pub fn Jobs.withdraw(edit self, piece: Piece) { @edit_letter(piece, letter => letter.withdraw()) }

pub fn Jobs.mail(edit self, piece: Piece) { @edit_letter(piece, letter => letter.mail()) }

// A camera may read any barcode at all, so this ignores one that's in no job list.
pub fn Jobs.spoil(edit self, piece: Piece) {
  _ = @letters.update((piece.job, piece.letter), letter => letter.spoil(piece.run))
}

fn Jobs.edit_letter(edit self, piece: Piece, make_edit: fn(edit Letter)) {
  was_found = @letters.update((piece.job, piece.letter), make_edit)
  if not was_found { panic("a cleared envelope's letter is in a job list") }
}
