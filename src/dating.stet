// Puts the shooting days on a calendar.
import time { Date }
import ./calendar { Calendar, Need }
import ./matching
import ./schedule { Day }

pub data DatedDay { day: Day, date: Date }

// The first day that can't be dated along with those before it, and its place from 0.
pub data Undatable { index: Size, day: Day }

// Gives each day its date, and puts them in date order.
pub fn timetable(days: [Day], calendar: Calendar) -> List<DatedDay> {
  dates = best_dates(days, calendar)
  List
    .filled_by(days.size, index => DatedDay { day: days[index], date: dates[index] })
    .sorted_by(dated => dated.date.day_number())
}

fn best_dates(days: [Day], calendar: Calendar) -> List<Date> {
  shoot = calendar.shoot()
  chosen = matching.earliest_dates(open_dates(days, calendar), shoot.size) catch stuck {
    fail Undatable { index: stuck.day, day: days[stuck.day] }
  }

  chosen.map(at => shoot[at])
}

// For each day, whether it may be on each date of the shoot.
fn open_dates(days: [Day], calendar: Calendar) -> List<List<Bool>> {
  shoot = calendar.shoot()
  var open = List.filled(days.size, shoot.map(date => not calendar.is_off(date)))
  for need, availability in calendar.availability {
    allowed = shoot.map(date => availability.allows(date))
    for index, day in days {
      if needs(day, need) { open[index] = both(open[index], allowed) }
    }
  }

  open
}

fn needs(day: Day, need: Need) -> Bool {
  match need.kind {
    :actor => day.calls(need.name)
    :location => day.scenes.any(scene => scene.location == need.name)
  }
}

fn both(left: [Bool], right: [Bool]) -> List<Bool> {
  List.filled_by(left.size, at => left[at] and right[at])
}
