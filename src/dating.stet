// Puts the shooting days on a calendar.
import time { Date, epoch_day }
import ./calendar { Calendar, Need, can_have, is_available, is_working_date, is_in_spans }
import ./matching
import ./measurer
import ./schedule { Day }

pub data DatedDay { day: Day, date: Date }

// The first day that can't be dated along with those before it, and its place from 0.
pub data Undatable { index: Size, day: Day }

pub fn Undatable.message(self) -> Text {
  claim every scene in @day.scenes { measurer.has_line_for(result, scene) }

  "no order of the days fits the calendar. Day {@index + 1} of the undated board is the first "
    + "that can't be dated along with those before it:{measurer.label_lines(@day.scenes)}"
}

// Gives each day its date, and puts them in date order.
pub fn timetable(days: [Day], calendar: Calendar) -> List<DatedDay> {
  // They're the same days, and each is on a date of its own that the calendar permits.
  claim if succeeds { is_permutation(result.map(dated => dated.day), days) }
  claim if succeeds { is_in_date_order(result) }
  claim if succeeds {
    every dated in result { permits(calendar, dated.day, dated.date) }
  }

  // If any way suits the calendar, there's a timetable, and it finishes no later.
  claim every rival: List<Date> {
    if suits(calendar, days, rival) {
      succeeds and every dated in result {
        any other in rival { epoch_day(dated.date) <= epoch_day(other) }
      }
    }
  }

  claim if succeeds {
    best_dates(days, calendar) returns dates and every index, day in days {
      any dated in result { identical(dated.day, day) and dated.date == dates[index] }
    }
  }

  claim if fails Undatable(undatable) { is_first_undatable(calendar, days, undatable) }

  dates = best_dates(days, calendar)
  List
    .filled_by(days.size, index => DatedDay { day: days[index], date: dates[index] })
    .sorted_by(dated => dated.date.day_number())
}

fn best_dates(days: [Day], calendar: Calendar) -> List<Date> {
  claim if succeeds { suits(calendar, days, result) }
  claim every rival: List<Date> {
    if suits(calendar, days, rival) { succeeds and is_as_good(result, rival) }
  }

  claim if fails Undatable(undatable) { is_first_undatable(calendar, days, undatable) }

  shoot = calendar.shoot()
  open = open_dates(days, calendar)
  chosen = matching.earliest_dates(open, shoot.size) catch stuck {
    proof stuck_on_calendar(calendar, days, shoot, open, stuck.day)
    fail Undatable { index: stuck.day, day: days[stuck.day] }
  }

  dates = chosen.map(at => shoot[at])
  proof fit_suits(calendar, days, shoot, open, chosen)
  prove every rival: List<Date> {
    if suits(calendar, days, rival) { is_as_good(dates, rival) }
  } by {
    places = places_in(calendar, rival)
    suit_fits(calendar, days, shoot, open, rival)
    prove matching.is_as_good(chosen, places)
    as_good_on_calendar(shoot, chosen, places, dates, rival)
  }

  dates
}

// For each day, whether it may be on each date of the shoot.
fn open_dates(days: [Day], calendar: Calendar) -> List<List<Bool>> {
  claim is_table_for(calendar, days, calendar.shoot(), result)

  shoot = calendar.shoot()
  var open = List.filled(days.size, shoot.map(date => not calendar.is_off(date)))
  for need, availability in calendar.availability {
    invariant open.size == days.size and every row in open { row.size == shoot.size }
    invariant every index, day in days {
      every at, date in shoot {
        open[index][at]
          == (not is_in_spans(calendar.off, date) and every done, its in calendar.availability {
            if not _rest.has(done) and is_needed(day, done) { is_available(its, date) }
          })
      }
    }

    allowed = shoot.map(date => availability.allows(date))
    spec before = open
    for index, day in days {
      invariant open.size == days.size and every row in open { row.size == shoot.size }
      invariant every other in 0..days.size {
        every at, date in shoot {
          open[other][at]
            == (before[other][at]
              and if other < index and is_needed(days[other], need) {
                is_available(availability, date)
              } else {
                true
              })
        }
      }

      if needs(day, need) { open[index] = both(open[index], allowed) }
    }
  }

  open
}

fn needs(day: Day, need: Need) -> Bool {
  claim result == is_needed(day, need)

  match need.kind {
    :actor => day.calls(need.name)
    :location => day.scenes.any(scene => scene.location == need.name)
  }
}

fn both(left: [Bool], right: [Bool]) -> List<Bool> {
  List.filled_by(left.size, at => left[at] and right[at])
}

// What the claims mean, from here on.

// The crew works on that date, and each of the day's scenes can have its location and its cast.
pub spec fn permits(calendar: Calendar, day: Day, date: Date) -> Bool {
  is_working_date(calendar, date) and every scene in day.scenes {
    can_have(calendar, :location, scene.location, date)
      and every name in scene.cast { can_have(calendar, :actor, name, date) }
  }
}

pub spec fn suits(calendar: Calendar, days: [Day], dates: [Date]) -> Bool {
  dates.size == days.size
    and dates.all_distinct(date => epoch_day(date))
    and every index, day in days { permits(calendar, day, dates[index]) }
}

pub spec fn is_in_date_order(timetable: [DatedDay]) -> Bool {
  every later, dated in timetable {
    every earlier in 0..later { epoch_day(timetable[earlier].date) < epoch_day(dated.date) }
  }
}

// It finishes no later than the rival. If they finish together, then the first day that they date
// differently is earlier in `dates`.
spec fn is_as_good(dates: [Date], rival: [Date]) -> Bool {
  dates.size == rival.size
    and finishes_by(dates, rival)
    and if finishes_by(rival, dates) {
      every index, date in dates {
        if dates[..index] == rival[..index] { epoch_day(date) <= epoch_day(rival[index]) }
      }
    }
}

spec fn finishes_by(dates: [Date], rival: [Date]) -> Bool {
  every date in dates {
    any other in rival { epoch_day(date) <= epoch_day(other) }
  }
}

pub spec fn is_first_undatable(calendar: Calendar, days: [Day], undatable: Undatable) -> Bool {
  undatable.index < days.size
    and identical(undatable.day, days[undatable.index])
    and (any dates: List<Date> { suits(calendar, days[..undatable.index], dates) })
    and every dates: List<Date> { not suits(calendar, days[..undatable.index + 1], dates) }
}

spec fn is_needed(day: Day, need: Need) -> Bool {
  any scene in day.scenes {
    if need.kind == :actor { scene.cast.has(need.name) } else { scene.location == need.name }
  }
}

// The rest carries what's proved of the matching's numbers over to dates.

spec fn is_table_for(calendar: Calendar, days: [Day], shoot: [Date], open: [List<Bool>]) -> Bool {
  shoot.size == max(0, epoch_day(calendar.last) - epoch_day(calendar.first) + 1)
    and (every at, date in shoot { epoch_day(date) == epoch_day(calendar.first) + at })
    and open.size == days.size
    and every index, row in open {
      row.size == shoot.size
        and every at, date in shoot { row[at] == permits(calendar, days[index], date) }
    }
}

spec fn places_in(calendar: Calendar, dates: [Date]) -> [Size] {
  dates.map(date => Size(max(0, epoch_day(date) - epoch_day(calendar.first))))
}

proof fn fit_suits(
  calendar: Calendar,
  days: [Day],
  shoot: [Date],
  open: [List<Bool>],
  places: [Size],
) {
  require is_table_for(calendar, days, shoot, open), matching.fits(open, places)
  claim suits(calendar, days, places.map(at => shoot[at]))
}

proof fn suit_fits(
  calendar: Calendar,
  days: [Day],
  shoot: [Date],
  open: [List<Bool>],
  dates: [Date],
) {
  require is_table_for(calendar, days, shoot, open), suits(calendar, days, dates)
  claim matching.fits(open, places_in(calendar, dates))
  claim every index, at in places_in(calendar, dates) {
    at < shoot.size and shoot[at] == dates[index]
  }

  places = places_in(calendar, dates)
  prove every index, at in places { at < shoot.size and shoot[at] == dates[index] } by {
    time.epoch_day_round_trip(dates[index])
  }
}

proof fn as_good_on_calendar(
  shoot: [Date],
  chosen: [Size],
  places: [Size],
  dates: [Date],
  rival: [Date],
) {
  require every at, date in shoot { epoch_day(date) == epoch_day(shoot[0]) + at }
  require chosen.size == places.size, dates.size == chosen.size, rival.size == places.size
  require every index, at in chosen { at < shoot.size and shoot[at] == dates[index] }
  require every index, at in places { at < shoot.size and shoot[at] == rival[index] }
  require matching.is_as_good(chosen, places)
  claim is_as_good(dates, rival)

  prove if finishes_by(rival, dates) { matching.finishes_by(places, chosen) }
  prove every index in 0..dates.size {
    if dates[..index] == rival[..index] { chosen[..index] == places[..index] }
  }
}

proof fn stuck_on_calendar(
  calendar: Calendar,
  days: [Day],
  shoot: [Date],
  open: [List<Bool>],
  stuck: Int,
) {
  require is_table_for(calendar, days, shoot, open), matching.is_first_stuck(open, stuck)
  claim any dates: List<Date> { suits(calendar, days[..stuck], dates) }
  claim every dates: List<Date> { not suits(calendar, days[..stuck + 1], dates) }
  claim every dates: List<Date> { not suits(calendar, days, dates) }

  prove every places: List<Size> {
    if matching.fits(open[..stuck], places) {
      any dates: List<Date> { suits(calendar, days[..stuck], dates) }
    }
  } by {
    fit_suits(calendar, days[..stuck], shoot, open[..stuck], places)
  }

  prove every dates: List<Date> {
    if suits(calendar, days[..stuck + 1], dates) { false }
  } by {
    suit_fits(calendar, days[..stuck + 1], shoot, open[..stuck + 1], dates)
  }

  prove every dates: List<Date> {
    if suits(calendar, days, dates) { false }
  } by {
    prove suits(calendar, days[..stuck + 1], dates[..stuck + 1])
  }
}
