// Each row is a day, with an x for each date that it may be on.
fn dated(rows: [Str]) -> List<Size> {
  earliest_dates(rows.map(row => row.bytes.map(mark => mark == 'x')), rows[0].size)
}

test "days that can be on any date stay in order" {
  expect dated(["xxxx", "xxxx", "xxxx"]) == [0, 1, 2]
}

test "a day gives way if that finishes earlier" { expect dated(["xx..", "x..x"]) == [1, 0] }

test "a chain of days gives way" {
  expect dated(["xx..", ".xx.", "..xx", "x..."]) == [1, 2, 3, 0]
}

test "a day doesn't give way if that finishes no earlier" {
  expect dated(["xx..", "x.x.", "...x"]) == [0, 2, 3]
}

test "the first day that can't join those before it is named" {
  expect dated(["xx..", "xx..", "xxxx", "xx..", "...."]) fails Stuck { day: 3 }
  expect dated(["x", "x"]) fails Stuck { day: 1 }
  expect dated([""]) fails Stuck { day: 0 }
}

// Lists every way to date the days, and compares `earliest_dates` with the best.
fn check_against_every_way(open: [List<Bool>], date_count: Size) {
  var ways: List<List<Size>> = [[]]
  for day, row in open {
    var longer = List<List<Size>>()
    for way in ways {
      for date in 0..date_count {
        if row[date] and not way.has(date) { longer.push(way + [date]) }
      }
    }

    if longer.is_empty() {
      expect earliest_dates(open, date_count) fails Stuck { day }
      return
    }

    ways = longer
  }

  expect ways.min_by(way => (way.max() else 0, way[..])) == earliest_dates(open, date_count)
}

test "it finds the best way for any four days and four dates" {
  for bits in 0..1 << 16 {
    open =
      List.filled_by(4, day => List.filled_by(4, date => ((bits >> (4 * day + date)) & 1) == 1))
    check_against_every_way(open, 4)
  }
}

type DayCount = Int where 0 <= it <= 6

test "it finds the best way for up to six days and eight dates" (rows: [u8; 6], days: DayCount) {
  open = rows[..days].map(bits => List.filled_by(8, date => ((Int(bits) >> date) & 1) == 1))
  check_against_every_way(open, 8)
}
