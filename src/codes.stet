// The names and numbers that identify a sheet of paper. Each range is checked once, where the value
// is read.

pub const max_letters = 100_000

// The name of a job.
pub type Name = Text where is_name(it)

// A letter's place in its job list.
pub type LetterNumber = Int where 1 <= it <= max_letters

// A sheet's place in its letter. A letter's last one is also its count of sheets.
pub type SheetNumber = Int where 1 <= it <= 99

fn is_name(text: Str) -> Bool {
  1 <= text.size <= 32 and text.bytes.all(c => c.is_letter() or c.is_digit() or c is '-' | '_')
}
