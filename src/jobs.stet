// The job lists, with a row for each letter.
import server/store
import ./codes { LetterNumber, Name, SheetNumber }
import ./refusal { Refusal }

pub data Letter { sheets: SheetNumber }

pub type LetterKey = (Name, LetterNumber)

pub type Jobs { pub readonly letters: store.Table<LetterKey, Letter> = store.Table() }

pub Jobs is store.Tables

pub fn Jobs.new() -> Jobs { Jobs {} }

// Adds a job, given the number of sheets in each of its letters.
pub fn Jobs.load(edit self, job: Name, sheet_counts: [SheetNumber]) {
  require 1 <= sheet_counts.size <= codes.max_letters

  if @letters.count_under(job) > 0 { fail Refusal.exists }
  for index, sheets in sheet_counts { @letters.insert((job, index + 1), Letter { sheets }) }
}

pub fn Jobs.letter(self, key: LetterKey) -> Letter { @letters.get(key) else fail Refusal.missing }
