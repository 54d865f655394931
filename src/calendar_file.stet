// Reads the text of a calendar.
import time { Date }
import unicode
import ./calendar { Availability, Calendar, Kind, Need, Span, Weekday }
import ./measurer { Scene }

const max_shoot_dates = 1000

pub type BadCalendar = no_shoot | bad_line(Int, Mistake)

pub type Mistake =
  | malformed
  | not_an_item(Text)
  | not_a_date(Text)
  | backward_range(Text)
  | mixed_range(Text)
  | shoot_not_a_range
  | shoot_too_long
  | second_shoot
  | unknown_name(Kind, Text)

pub fn BadCalendar.message(self) -> Text {
  match self {
    :no_shoot => "the calendar needs a line such as \"shoot: 2027-03-01 to 2027-04-30\""
    :bad_line(number, mistake) => "line {number} of the calendar: {mistake.message()}"
  }
}

fn Mistake.message(self) -> Text {
  match self {
    :malformed => "expected \"shoot:\", \"off:\", or \"actor NAME:\" or \"location NAME:\" "
      + "and then \"not\" or \"only\""
    :not_an_item(item) => "expected a real date such as 2027-03-01, a weekday such as Mon or a "
      + "range of either, but found \"{item}\""
    :not_a_date(word) => "\"{word}\" isn't a real date, written as in 2027-03-01"
    :backward_range(range) => "{range} runs backward"
    :mixed_range(range) => "expected a range between two dates, or two weekdays as in Mon to Fri, "
      + "but found \"{range}\""
    :shoot_not_a_range => "the shoot has to be one range, such as 2027-03-01 to 2027-04-30"
    :shoot_too_long => "the shoot has more than {max_shoot_dates.with_commas()} dates"
    :second_shoot => "there's already a shoot line"
    :unknown_name(kind, name) => "the board has no {kind.name} called \"{name}\""
  }
}

// The names in the calendar have to be ones from these scenes.
pub fn parse(text: Str, scenes: [Scene]) -> Calendar {
  var reader = Reader { names: names_on_board(scenes) }
  for index, line in text.lines() {
    reader.read_line(tidied(line)) catch mistake { fail BadCalendar.bad_line(index + 1, mistake) }
  }

  (first, last) = reader.shoot else fail BadCalendar.no_shoot
  Calendar { first, last, off: reader.off, availability: reader.availability }
}

data Reader {
  names: Map<(Kind, Text), List<Need>>,  // By `name_key`, which two names on a board may share.
  shoot: (Date, Date)? = none,
  off: List<Span> = [],
  availability: Map<Need, Availability> = Map(),
}

fn Reader.read_line(edit self, line: Str) {
  if line.is_empty() or line.starts_with("#") { return }

  (subject, some(rest)) = line.cut_last(':') else fail Mistake.malformed
  (keyword, name) = subject.trim().cut(' ')
  match (keyword.lower_ascii()[..], name) {
    ("shoot", none) => @read_shoot(rest.trim())
    ("off", none) => @off.append(parse_list(rest))
    ("actor", some(actor)) => @read_availability(:actor, actor, rest.trim())
    ("location", some(location)) => @read_availability(:location, location, rest.trim())
    else => fail Mistake.malformed
  }
}

fn Reader.read_shoot(edit self, text: Str) {
  if @shoot is not none { fail Mistake.second_shoot }

  (first, last) = parse_range(text) else fail Mistake.shoot_not_a_range
  if time.days_between(first, last) + 1 > max_shoot_dates { fail Mistake.shoot_too_long }
  @shoot = (first, last)
}

fn Reader.read_availability(edit self, kind: Kind, name: Str, text: Str) {
  (word, list) = text.cut(' ')
  is_only = word.equals_no_case_ascii("only")
  if not is_only and not word.equals_no_case_ascii("not") { fail Mistake.malformed }

  spans = parse_list(list else "")
  needs = @names.get((kind, name_key(name))) else fail Mistake.unknown_name(kind, name)
  for need in needs {
    edit availability = @availability.get_or_insert(need, Availability {})
    if is_only { availability.only.extend(spans) } else { availability.never_on.extend(spans) }
  }
}

fn parse_list(text: Str) -> List<Span> {
  text.split(',').list().flat_map(item => parse_item(item.trim()))
}

fn parse_item(item: Str) -> List<Span> {
  if parse_weekdays(item) is some(days) { return days.map(day => Span.weekly(day)) }
  if parse_range(item) is some((first, last)) { return [:range(first, last)] }

  date = Date.parse(item) else fail Mistake.not_an_item(item)
  [:range(date, date)]
}

// Reads a weekday or a range of them. Returns none if the text is neither.
fn parse_weekdays(text: Str) -> List<Weekday>? {
  (start, end) = range_ends(text) else (text, text)
  match (Weekday.from_name(start.lower_ascii()), Weekday.from_name(end.lower_ascii())) {
    (some(first), some(last)) => first.through(last)
    (none, none) => none
    else => fail Mistake.mixed_range(text)
  }
}

// Returns none if the text isn't two words with "to" between them.
fn range_ends(text: Str) -> (Str, Str)? {
  [start, joiner, end] = text.words().list() else return none
  if joiner.equals_no_case_ascii("to") { (start, end) } else { none }
}

fn parse_range(text: Str) -> (Date, Date)? {
  (start, end) = try range_ends(text)
  first = Date.parse(start) else fail Mistake.not_a_date(start)
  last = Date.parse(end) else fail Mistake.not_a_date(end)
  if last < first { fail Mistake.backward_range(text) }
  (first, last)
}

fn names_on_board(scenes: [Scene]) -> Map<(Kind, Text), List<Need>> {
  var needs = Set<Need>()
  for scene in scenes {
    needs.add(Need { kind: :location, name: scene.location })
    for name in scene.cast { needs.add(Need { kind: :actor, name }) }
  }

  needs.keys().group_by(need => (need.kind, name_key(need.name)))
}

// The board's names are in capitals, so a name is put in capitals first: "Işık" is on it as IŞIK.
fn name_key(name: Str) -> Text {
  var key = ""
  for c in unicode.name_key(unicode.upper(name)).chars {
    key.push_char(if c is '’' | '‘' | 'ʼ' | '`' | '´' { '\'' } else { c })
  }

  key
}

// A line with single spaces, and without the invisible marks that the measurer leaves out of names.
fn tidied(line: Str) -> Text {
  var visible = ""
  for c in line.chars {
    if not is_invisible(c) { visible.push_char(c) }
  }

  unicode.words(visible).join(" ")
}

fn is_invisible(c: Char) -> Bool {
  c is '\u{feff}' | '\u{200b}' | '\u{2060}' | '\u{ad}' | '\u{200e}' | '\u{200f}' | '\u{61c}'
    or c is '\u{202a}'..='\u{202e}' | '\u{2066}'..='\u{2069}'
}
