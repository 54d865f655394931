// Gives each day a date of its own, as a bipartite matching. Here days and dates are just numbers
// from 0, and `open[day][date]` says whether that day may be on that date.

// The first day that can't be dated along with those before it.
pub data Stuck { day: Size }

// Returns each day's date. The last date is as early as it can be, and within that, so is the first
// day's, then the second's, and so on.
pub fn earliest_dates(open: [List<Bool>], date_count: Size) -> List<Size> {
  proved require every row in open { row.size == date_count }
  claim if succeeds { fits(open, result) }
  claim if succeeds {
    every rival: List<Size> {
      if fits(open, rival) { is_as_good(result, rival) }
    }
  }

  claim if fails Stuck(stuck) { is_first_stuck(open, stuck.day) }

  (dates, end) = finish_earliest(open, date_count)
  settle_in_order(open, dates, closed_from(end, date_count))
}

// Returns a date for each day, and the lowest number that they can all be below.
fn finish_earliest(open: [List<Bool>], date_count: Size) -> (List<Size>, Size) {
  proved require every row in open { row.size == date_count }
  claim if succeeds {
    fits(open, result.0) and every date in result.0 { date < result.1 }
  }

  claim if succeeds and result.1 > 0 { cannot_end_before(open, result.1 - 1) }
  claim if fails Stuck(stuck) { is_first_stuck(open, stuck.day) }

  var dates = List<Size>(), end: Size = 0
  while dates.size < open.size {
    invariant end <= date_count and every date in dates { date < end }

    // The end only moves when the days so far can't fit without it.
    invariant if end > 0 { cannot_end_before(open, end - 1) }

    day = dates.size
    closed = closed_from(end, date_count)
    if make_room(open[day], open[..day], edit dates, closed) is some(date) {
      dates.push(date)
    } else if end < date_count {
      proof no_room(open, day, closed, end)
      end += 1
    } else {
      proof no_room(open[..day + 1], day, closed, end)
      fail Stuck { day }
    }
  }

  (dates, end)
}

fn closed_from(end: Size, date_count: Size) -> List<Bool> {
  claim result.size == date_count and every date, is_closed in result { is_closed == (date >= end) }

  List.filled_by(date_count, date => date >= end)
}

// Moves each day in turn to the earliest date that leaves room for the days after it.
fn settle_in_order(
  open: [List<Bool>],
  take unsettled: List<Size>,
  take closed: List<Bool>,
) -> List<Size> {
  proved require every row in open { row.size == closed.size }
  proved require fits(open, unsettled) and avoids(unsettled, closed)
  claim fits(open, result) and avoids(result, old closed)
  claim every rival: List<Size> {
    if fits(open, rival) and avoids(rival, old closed) { comes_first(result, rival) }
  }

  var settled = List<Size>()
  for day, wanted in open {
    invariant every date, is_closed in closed {
      is_closed == ((old closed)[date] or settled.has(date))
    }

    // The unsettled days always have dates that work, so settling one never strands another.
    invariant fits(open[day..], unsettled) and avoids(unsettled, closed)
    invariant every rival: List<Size> {
      if fits(open, rival) and avoids(rival, old closed) { comes_first(settled, rival) }
    }

    own = unsettled.remove(0)

    // The date that this day has just given up is free, so the search can find it again.
    proof left_free(open[day + 1..], closed, unsettled, own)
    found = make_room(wanted, open[day + 1..], edit unsettled, closed)
    prove found is some(earliest) and earliest <= own  // So the panic below can't happen.
    date = found else panic("a day can always have its own date back")

    prove every rival: List<Size> {
      if fits(open, rival) and avoids(rival, old closed) { comes_first(settled + [date], rival) }
    } by {
      if settled == rival[..day] {
        prove avoids(rival[day + 1..], closed) and fits(open[day + 1..], rival[day + 1..])
      }
    }

    closed[date] = true
    settled.push(date)
  }

  settled
}

// Frees the earliest wanted date that can be freed by moving days, and returns it. Closed dates
// aren't used.
fn make_room(wanted: [Bool], open: [List<Bool>], edit dates: List<Size>, closed: [Bool]) -> Size? {
  proved require wanted.size == closed.size and every row in open { row.size == closed.size }
  proved require fits(open, dates) and avoids(dates, closed)
  claim fits(open, dates) and avoids(dates, closed)
  claim if result is some(date) {
    date < wanted.size and wanted[date] and not closed[date] and not dates.has(date)
  }

  claim every date in 0..(result else wanted.size) {
    if wanted[date] and not closed[date] { is_always_taken(open, closed, date) }
  }

  var tried = copy closed
  for date, is_wanted in wanted {
    // A date that couldn't be vacated stays that way, so `tried` is kept from one to the next.
    invariant dates == old dates and is_dead_end(open, dates, closed, tried)
    invariant every earlier in 0..date {
      if wanted[earlier] { tried[earlier] }
    }

    proof dead_end_is_full(open, dates, closed, tried)
    if is_wanted and not tried[date] and vacate(date, open, edit dates, edit tried) { return date }
  }

  proof dead_end_is_full(open, dates, closed, tried)
  none
}

// Moves any day that's on this date to one that hasn't been tried, which may move others in turn.
// If it can't, no day is moved. Each date is tried once, so the calls go no deeper than that.
fn vacate(date: Size, open: [List<Bool>], edit dates: List<Size>, edit tried: List<Bool>) -> Bool {
  proved require every row in open { row.size == tried.size }
  proved require fits(open, dates) and date < tried.size and not tried[date]
  claim fits(open, dates) and tried.size == (old tried).size
  claim every day, before in old dates {
    dates[day] == before or not (old tried)[before] and not (old tried)[dates[day]]
  }

  claim if result {
    not dates.has(date)
  } else {
    dates == old dates and tried[date] and is_dead_end(open, dates, old tried, tried)
  }

  tried[date] = true
  spec at_start = tried
  day = dates.find(date) else return true
  for other, is_open in open[day] {
    invariant dates == old dates and is_dead_end(open, dates, at_start, tried)
    invariant every earlier in 0..other {
      if open[day][earlier] { tried[earlier] }
    }

    if not tried[other] and is_open and vacate(other, open, edit dates, edit tried) {
      dates[day] = other
      return true
    }
  }

  false
}

// What the claims mean, from here on.

// Each day has a date of its own, on which it may be.
pub spec fn fits(open: [List<Bool>], dates: [Size]) -> Bool {
  dates.size == open.size
    and dates.all_distinct(date => date)
    and every day, date in dates { date < open[day].size and open[day][date] }
}

// It finishes no later than the rival. If that finishes no later either, the tie isn't the rival's.
pub spec fn is_as_good(dates: [Size], rival: [Size]) -> Bool {
  finishes_by(dates, rival) and if finishes_by(rival, dates) { comes_first(dates, rival) }
}

pub spec fn finishes_by(dates: [Size], rival: [Size]) -> Bool {
  every date in dates {
    any other in rival { date <= other }
  }
}

// The first day that they date differently, if there is one, is earlier in `dates`.
pub spec fn comes_first(dates: [Size], rival: [Size]) -> Bool {
  dates.size <= rival.size and every day, date in dates {
    if dates[..day] == rival[..day] { date <= rival[day] }
  }
}

pub spec fn is_first_stuck(open: [List<Bool>], day: Int) -> Bool {
  0 <= day < open.size
    and (any dates: List<Size> { fits(open[..day], dates) })
    and every dates: List<Size> { not fits(open[..day + 1], dates) }
}

spec fn cannot_end_before(open: [List<Bool>], end: Int) -> Bool {
  every dates: List<Size> {
    if fits(open, dates) {
      any date in dates { date >= end }
    }
  }
}

spec fn avoids(dates: [Size], closed: [Bool]) -> Bool {
  every date in dates { date < closed.size and not closed[date] }
}

// These days need this date, however they're arranged.
spec fn is_always_taken(open: [List<Bool>], closed: [Bool], date: Int) -> Bool {
  every dates: List<Size> {
    if fits(open, dates) and avoids(dates, closed) {
      any taken in dates { taken == date }
    }
  }
}

// Each date that's been tried since `before` has a day on it, whose open dates have all been tried.
spec fn is_dead_end(open: [List<Bool>], dates: [Size], before: [Bool], tried: [Bool]) -> Bool {
  tried.size == before.size
    and dates.size == open.size
    and (every date, was_tried in before {
      if was_tried { tried[date] }
    })
    and (every date, is_tried in tried {
      if is_tried and not before[date] {
        any taken in dates { taken == date }
      }
    })
    and every day, date in dates {
      if date < tried.size and tried[date] and not before[date] {
        every other, is_open in open[day] {
          if is_open { other < tried.size and tried[other] }
        }
      }
    }
}

// A dead end has as many days as dates, and its days have nowhere else to go. So they fill it.
proof fn dead_end_is_full(open: [List<Bool>], dates: [Size], closed: [Bool], tried: [Bool]) {
  require fits(open, dates), avoids(dates, closed), is_dead_end(open, dates, closed, tried)
  claim every date, is_tried in tried {
    if is_tried and not closed[date] { is_always_taken(open, closed, date) }
  }

  inside = range_list(0, dates.size).filter(day => tried[dates[day]])
  held = inside.map(day => dates[day])
  prove inside.all_distinct(day => day)
  prove every date, is_tried in tried {
    if is_tried and not closed[date] {
      any taken in held { taken == date }
    }
  }

  prove every rival: List<Size> {
    if fits(open, rival) and avoids(rival, closed) {
      every date in held { rival.has(date) }
    }
  } by {
    pigeonhole(inside, day => rival[day], held)
  }
}

proof fn left_free(open: [List<Bool>], closed: [Bool], dates: List<Size>, date: Size) {
  require dates.size <= Size.max_items()
  require fits(open, dates), avoids(dates, closed), not dates.has(date)
  claim not is_always_taken(open, closed, date)
}

proof fn no_room(open: [List<Bool>], day: Int, closed: [Bool], end: Int) {
  require 0 <= day < open.size, every row in open { row.size == closed.size }
  require every date, is_closed in closed { is_closed == (date >= end) }
  require every date, is_open in open[day] {
    if is_open and not closed[date] { is_always_taken(open[..day], closed, date) }
  }

  claim cannot_end_before(open, end)

  prove every rival: List<Size> {
    if fits(open, rival) {
      any date in rival { date >= end }
    }
  } by {
    if every date in rival { date < end } {
      prove fits(open[..day], rival[..day]) and avoids(rival[..day], closed)
    }
  }
}
