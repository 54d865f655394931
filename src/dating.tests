import ./breakdown { Breakdown }
import ./calendar_file
import ./fixtures { script_of }

// Undated, these are the days 1, 2 and then 3 with 4.
fn film() -> Breakdown {
  script_of([
    ("PIER", "MARA TOM", 2),
    ("CAFE", "IDA TOM", 2),
    ("SCHOOL", "COLE MARA", 1),
    ("ROAD", "IDA MARA", 1),
  ])
}

// Each day's first location and its day of March, in a shoot from Monday the 1st to the 14th.
fn dated(rules: Str) -> Text {
  script = film()
  calendar = calendar_file.parse("shoot: 2027-03-01 to 2027-03-14\n{rules}", script.scenes)
  timetable(schedule.plan(script, 2), calendar)
    .map(each => "{each.day.scenes[0].location} {each.date.day}")
    .join(", ")
}

test "days keep their order, around the dates that are off" {
  expect dated("off: 2027-03-01 to 2027-03-04, Sat, Sun") == "PIER 5, CAFE 8, SCHOOL 9"
}

test "a day needs the cast and the location of each of its scenes" {
  expect dated("location ROAD: only Fri") == "PIER 1, CAFE 2, SCHOOL 5"
  expect dated("actor IDA: not Mon, Tue, Wed") == "PIER 1, CAFE 4, SCHOOL 5"
  expect dated("actor COLE: only Mon, Wed\nlocation ROAD: only 2027-03-02 to 2027-03-08, Tue")
    == "PIER 1, CAFE 2, SCHOOL 3"
}

test "days are put in date order" {
  expect dated("location SCHOOL: only Mon") == "SCHOOL 1, PIER 2, CAFE 3"
}

test "a date that's off can't be had back by an only line" {
  expect dated("off: 2027-03-01\nlocation PIER: only Mon") == "CAFE 2, SCHOOL 3, PIER 8"
}

test "the first day that can't be dated is reported" {
  expect dated("actor IDA: only 2027-03-05") fails Undatable { index: 2, .. }
  expect dated("actor TOM: only 2027-03-15") fails Undatable { index: 0, .. }
}
