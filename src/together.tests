test "a list's numbers come in any order, and spaces around them don't matter" {
  expect parse(each("3,12A", "12A,3", " 12A , 3 ", "3,\t12A\u{a0}")).numbers.keys().sorted()
    == ["12A", "3"]
}

test "a list needs two or more numbers, and none may be empty or repeated" {
  text = each("", " ", ",", "3", "3 4", "3;4", "3,", ",3,4", "3, ,4", "2,2", "2, 2", "1,2,1")
  expect parse(text) fails BadList.malformed(text)
}

fn check(lists: [Str]) {
  scenes = ["1", "3", "12A"].map(number => {
    Scene { index: 0, number, heading: "", location: "", cast: [], lines: 1, eighths: 1 }
  })

  check_numbers(lists.map(text => parse(text)), scenes)
}

test "a number has to be exactly as it is on the board" {
  check(["1,3", "12A,1"])

  number = each("2", "12a", "12", "12 A", "03", "#3#", "1-3")
  expect check(["1,3", "1, {number}, 9"]) fails BadList.not_on_board(number)
}
