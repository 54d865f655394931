// The user's calendar: when the shoot is, and when each actor and location can be had.
import time { Date, epoch_day }

pub table Weekday | label: Str {
  mon             | "Mon"
  tue             | "Tue"
  wed             | "Wed"
  thu             | "Thu"
  fri             | "Fri"
  sat             | "Sat"
  sun             | "Sun"
}

// One item of a list. A single date is a range that ends where it starts.
pub type Span = range(Date, Date) | weekly(Weekday)

pub type Kind = actor | location

// An actor or a location, by the name that's on the board.
pub data Need { kind: Kind, name: Text }

// What all of one name's `only` lines list, and what all of its `not` lines do.
pub data Availability { only: List<Span> = [], never_on: List<Span> = [] }

pub data Calendar {
  first: Date,
  last: Date,
  off: List<Span>,
  availability: Map<Need, Availability>,
}

pub fn weekday(date: Date) -> Weekday { Weekday.all[date.weekday() - 1] }

// Both ends are included, and it runs on through the weekend if it has to.
pub fn Weekday.through(self, last: Weekday) -> List<Weekday> {
  claim every day: Weekday {
    result.has(day) == (days_until(self, day) <= days_until(self, last))
  }

  Weekday.all.filter(day => {
    if Int(self) <= Int(last) {
      Int(self) <= Int(day) <= Int(last)
    } else {
      Int(self) <= Int(day) or Int(day) <= Int(last)
    }
  })
}

// Every date of the shoot, including those that are off.
pub fn Calendar.shoot(self) -> List<Date> { @first.through(@last) }

pub fn Calendar.is_off(self, date: Date) -> Bool {
  claim result == is_in_spans(@off, date)

  covers(@off, date)
}

pub fn Availability.allows(self, date: Date) -> Bool {
  claim result == is_available(self, date)

  (@only.is_empty() or covers(@only, date)) and not covers(@never_on, date)
}

fn covers(spans: [Span], date: Date) -> Bool {
  claim result == is_in_spans(spans, date)

  spans.any(span => match span {
    :range(first, last) => first <= date <= last
    :weekly(day) => weekday(date) == day
  })
}

// What the claims take a calendar to mean, from here on.

spec fn days_until(from: Weekday, day: Weekday) -> Int { (Int(day) - Int(from) + 7) % 7 }

pub spec fn is_working_date(calendar: Calendar, date: Date) -> Bool {
  epoch_day(calendar.first) <= epoch_day(date) <= epoch_day(calendar.last)
    and not is_in_spans(calendar.off, date)
}

pub spec fn can_have(calendar: Calendar, kind: Kind, name: Text, date: Date) -> Bool {
  every need, availability in calendar.availability {
    if need.kind == kind and need.name == name { is_available(availability, date) }
  }
}

pub spec fn is_available(availability: Availability, date: Date) -> Bool {
  if is_in_spans(availability.never_on, date) { return false }
  availability.only.size == 0 or is_in_spans(availability.only, date)
}

pub spec fn is_in_spans(spans: [Span], date: Date) -> Bool {
  any span in spans {
    match span {
      :range(first, last) => epoch_day(first) <= epoch_day(date) <= epoch_day(last)
      :weekly(day) => Int(day) + 1 == time.weekday_of(date)
    }
  }
}
