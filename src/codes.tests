test "a barcode reads back as it was written" (
  run: RunNumber,
  letter: LetterNumber,
  sheet: SheetNumber,
) {
  scanned = Read.code(Code { print: Print { job: "Acme_2-b", run, letter }, sheet })
  expect parse_read(scanned.text()) == scanned
}

expect parse_read("acme/01/0007/02").text() == "acme/1/7/2"

test "whatever isn't a barcode is unreadable" {
  word = each("?", "", "a/1/1", "a/1/1/1/1", "/1/1/1", "a/0/1/1", "a/1/100001/1", "a/1/1/100")
  expect parse_read(word) == :unreadable
}
