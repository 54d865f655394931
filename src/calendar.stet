// The user's calendar: when the shoot is, and when each actor and location can be had.
import time { Date }

pub table Weekday | label: Str {
  mon             | "Mon"
  tue             | "Tue"
  wed             | "Wed"
  thu             | "Thu"
  fri             | "Fri"
  sat             | "Sat"
  sun             | "Sun"
}

// One item of a list. A single date is a range that ends where it starts.
pub type Span = range(Date, Date) | weekly(Weekday)

pub type Kind = actor | location

// An actor or a location, by the name that's on the board.
pub data Need { kind: Kind, name: Text }

// What all of one name's `only` lines list, and what all of its `not` lines do.
pub data Availability { only: List<Span> = [], never_on: List<Span> = [] }

pub data Calendar {
  first: Date,
  last: Date,
  off: List<Span>,
  availability: Map<Need, Availability>,
}

pub fn weekday(date: Date) -> Weekday { Weekday.all[date.weekday() - 1] }

// Every date of the shoot, including those that are off.
pub fn Calendar.shoot(self) -> List<Date> { @first.through(@last) }

pub fn Calendar.is_off(self, date: Date) -> Bool { covers(@off, date) }

pub fn Availability.allows(self, date: Date) -> Bool {
  (@only.is_empty() or covers(@only, date)) and not covers(@never_on, date)
}

fn covers(spans: [Span], date: Date) -> Bool {
  spans.any(span => match span {
    :range(first, last) => first <= date <= last
    :weekly(day) => weekday(date) == day
  })
}
