// A request for each verb, with as few arguments as it may have.
const samples: List<Text> = [
  "JOB a 1", "CANCEL a", "FORGET a", "START 0", "STOP", "HAND h 1 b7 ?", "PULLED t 1",
  "RELEASE t 0", "SCRAP t", "WASTE a/1/1/1", "REPRINT a", "END a 1", "LINE", "TRAYS", "PULLS t",
  "STATUS a", "BYHAND a", "REPRINTS a", "LETTER a 1", "RUN a 1",
]

test "a request is bad if it lacks an argument, or has one too many" {
  line = each(samples)
  expect parse(line) is not none
  if line.has(' ') { expect parse(line.cut_last(' ').0) fails :bad }
  if line.cut(' ').0 is not "JOB" | "HAND" { expect parse("{line} 1") fails :bad }
}

test "only a scanner's request may have bytes that aren't UTF-8" {
  line = each(samples)
  garbled = concat([line, " ", [0xff]])
  match line.cut(' ').0 {
    "HAND" => expect parse(garbled) is some(:command(:hand(_)))
    "WASTE" => expect parse(garbled) fails :bad
    else => expect parse(garbled) fails :unknown
  }
}
