test "a length is whole pages and a reduced fraction" {
  expect [0, 1, 2, 3, 4, 5, 6, 7, 8].map(length => format(length))
    == ["0", "1/8", "1/4", "3/8", "1/2", "5/8", "3/4", "7/8", "1"]
  expect format(19) == "2 3/8"
  expect format(836) == "104 1/2"
}

test "a printed length reads back" (length: Eighths) { expect parse(format(length)) == length }

test "a fraction may be left in eighths" {
  expect parse("2/8") == 2 and parse("4 4/8") == 36 and parse("0 6/8") == 6
}

test "other text isn't a length" {
  expect parse(each("", " ", "-1", "+1", "2.5", "1/3", "8/8", "1 9/8", "1 ", "1  1/8", "1 2"))
    is none
}

test "the largest count is read, and the next isn't" {
  expect parse("1152921504606846975 7/8") == Int.max_value()
  expect parse("1152921504606846976") is none
}
