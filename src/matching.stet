// Gives each day a date of its own, as a bipartite matching. Here days and dates are just numbers
// from 0, and `open[day][date]` says whether that day may be on that date.

// The first day that can't be dated along with those before it.
pub data Stuck { day: Size }

// Returns each day's date. The last date is as early as it can be, and within that, so is the first
// day's, then the second's, and so on.
pub fn earliest_dates(open: [List<Bool>], date_count: Size) -> List<Size> {
  (dates, end) = finish_earliest(open, date_count)
  settle_in_order(open, dates, closed_from(end, date_count))
}

// Returns a date for each day, and the lowest number that they can all be below.
fn finish_earliest(open: [List<Bool>], date_count: Size) -> (List<Size>, Size) {
  var dates = List<Size>(), end: Size = 0
  while dates.size < open.size {
    day = dates.size
    if make_room(open[day], open[..day], edit dates, closed_from(end, date_count)) is some(date) {
      dates.push(date)
    } else if end < date_count {
      end += 1
    } else {
      fail Stuck { day }
    }
  }

  (dates, end)
}

fn closed_from(end: Size, date_count: Size) -> List<Bool> {
  List.filled_by(date_count, date => date >= end)
}

// Moves each day in turn to the earliest date that leaves room for the days after it.
fn settle_in_order(
  open: [List<Bool>],
  take unsettled: List<Size>,
  take closed: List<Bool>,
) -> List<Size> {
  var settled = List<Size>()
  for day, wanted in open {
    _ = unsettled.remove(0)
    date = make_room(wanted, open[day + 1..], edit unsettled, closed)
      else panic("a day can always have its own date back")

    closed[date] = true
    settled.push(date)
  }

  settled
}

// Frees the earliest wanted date that can be freed by moving days, and returns it. Closed dates
// aren't used.
fn make_room(wanted: [Bool], open: [List<Bool>], edit dates: List<Size>, closed: [Bool]) -> Size? {
  var tried = copy closed
  for date, is_wanted in wanted {
    if is_wanted and not tried[date] and vacate(date, open, edit dates, edit tried) { return date }
  }

  none
}

// Moves any day that's on this date to one that hasn't been tried, which may move others in turn.
// If it can't, no day is moved. Each date is tried once, so the calls go no deeper than that.
fn vacate(date: Size, open: [List<Bool>], edit dates: List<Size>, edit tried: List<Bool>) -> Bool {
  tried[date] = true
  day = dates.find(date) else return true
  for other, is_open in open[day] {
    if not tried[other] and is_open and vacate(other, open, edit dates, edit tried) {
      dates[day] = other
      return true
    }
  }

  false
}
