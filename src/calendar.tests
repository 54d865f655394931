import ./fixtures { march }

// Which dates from Monday the 1st to Sunday the 14th of March are allowed.
fn allowed(availability: Availability) -> List<Int> {
  march(1).through(march(14)).filter(date => availability.allows(date)).map(date => Int(date.day))
}

test "a week runs from Monday to Sunday" {
  expect march(1).through(march(7)).map(date => weekday(date)) == Weekday.all
}

test "a range includes both of its ends" {
  expect allowed(Availability { only: [:range(march(3), march(5))] }) == [3, 4, 5]
  expect allowed(Availability { never_on: [:range(march(2), march(13))] }) == [1, 14]
}

test "a date may be in any of the spans that are listed" {
  expect allowed(Availability { only: [:weekly(:mon), :range(march(9), march(9))] }) == [1, 8, 9]
}

test "not wins over only" {
  expect allowed(Availability { only: [:range(march(5), march(8))], never_on: [:weekly(:sun)] })
    == [5, 6, 8]
}

test "only dates that are all somewhere else leave none" {
  expect allowed(Availability { only: [:range(march(20), march(31))] }).is_empty()
}
