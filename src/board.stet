// Lays out the strip board.
import printf
import time { Date, date_text, epoch_day }
import unicode
import ./breakdown { Breakdown }
import ./calendar { Calendar, is_working_date }
import ./dating { DatedDay, Undatable }
import ./lengths { Eighths }
import ./measurer { Scene }
import ./schedule { Day, speaks_in }
import ./together { SceneList }

// A day as the board shows it. It has a date if there's a calendar.
data BoardDay { day: read Day, date: Date? }

pub fn strip_board(script: Breakdown, target: Eighths, lists: [SceneList] = []) -> Text {
  claim if schedule.plan_with(script, target, lists) returns days {
    succeeds and result.line_list() == written_undated_board(script, days, target)
  } else {
    fails
  }

  // No scene goes missing, and nothing in a script can put an escape character on the board.
  claim if succeeds {
    every scene in script.scenes {
      result.line_list().has(written_strip(scene, Columns.fitting(script.scenes)))
    }
  }

  claim if succeeds {
    every byte in result.bytes { byte == '\n' or byte >= ' ' and byte != 127 }
  }

  planned = schedule.plan_with(script, target, lists)
  text_of(board_lines(script, planned.map(day => BoardDay { day, date: none }), target))
}

// The same days in date order, with what the calendar adds below them.
pub fn dated_board(
  script: Breakdown,
  target: Eighths,
  calendar: Calendar,
  lists: [SceneList] = [],
) -> Text {
  claim if schedule.plan_with(script, target, lists) returns days {
    if dating.timetable(days, calendar) returns timetable {
      succeeds and result.line_list() == written_dated_board(script, timetable, target, calendar)
    } else {
      fails Undatable(_)
    }
  } else {
    fails
  }

  claim if fails Undatable(undatable) {
    schedule.plan_with(script, target, lists) returns days
      and dating.is_first_undatable(calendar, days, undatable)
  }

  claim if succeeds {
    every scene in script.scenes {
      result.line_list().has(written_strip(scene, Columns.fitting(script.scenes)))
    }
  }

  claim if succeeds {
    every byte in result.bytes { byte == '\n' or byte >= ' ' and byte != 127 }
  }

  planned = schedule.plan_with(script, target, lists)
  timetable = dating.timetable(planned, calendar)
  spec reordered = timetable.map(dated => dated.day)
  proof permutation_sum(reordered, planned, day => day.total)
  prove every scene in script.scenes { schedule.times_shot(reordered, scene) == 1 } by {
    permutation_sum(reordered, planned, day => day.scenes.count_of(scene))
  }

  days = timetable.map(dated => BoardDay { day: dated.day, date: dated.date })
  text_of(
    board_lines(script, days, target)
      + date_summary(timetable, calendar)
      + day_out_of_days(timetable)
  )
}

fn board_lines(script: Breakdown, days: [BoardDay], target: Eighths) -> List<Text> {
  proved require days.sum(shown => shown.day.total) == script.scenes.sum(scene => scene.eighths)
  proved require every scene in script.scenes {
    days.sum(shown => shown.day.scenes.count_of(scene)) == 1
  }

  claim result == written_board(script, days, target, Columns.fitting(script.scenes))
  claim every scene in script.scenes {
    result.has(written_strip(scene, Columns.fitting(script.scenes)))
  }

  claim every line in result { is_one_line(line) }

  columns = Columns.fitting(script.scenes)

  var lines = List<Text>()
  for index, shown in days {
    invariant lines == written_days(days[..index], target, columns)
    invariant every done in days[..index] {
      every scene in done.day.scenes { lines.has(written_strip(scene, columns)) }
    }

    invariant every line in lines { is_one_line(line) }

    lines.append(day_lines(index + 1, shown.day, shown.date, target, columns))
  }

  prove every scene in script.scenes {
    any shown in days { shown.day.scenes.has(scene) }
  }

  lines.append(summary(script, days, target))
  lines
}

fn text_of(lines: [Text]) -> Text {
  proved require every line in lines { is_one_line(line) }
  claim result.bytes.line_list() == lines
  claim every byte in result.bytes { byte == '\n' or byte >= ' ' and byte != 127 }

  var text = ""
  for index, line in lines {
    invariant text == lines[..index].flat_map(each => each.bytes + "\n")

    text.add("{line}\n")
  }

  proof lines_read_back(lines)
  text
}

fn day_lines(number: Int, day: Day, date: Date?, target: Eighths, columns: Columns) -> List<Text> {
  claim result == written_day(number, day, date, target, columns)
  claim every scene in day.scenes { result.has(written_strip(scene, columns)) }
  claim every line in result { is_one_line(line) }

  var lines: List<Text> = [day_heading(number, day, date)]
  for index, scene in day.scenes {
    invariant lines
      == [written_heading(number, day, date)]
        + day.scenes[..index].map(each => written_strip(each, columns))

    lines.push(strip(scene, columns))
  }

  cast = day.cast_list()
  if not cast.is_empty() { lines.push("  Cast: {comma_list(cast)}") }

  over_mark = if day.total > target { " (one scene, over the target)" } else { "" }
  lines.push("  {day_total(day)}{over_mark}")
  lines.push("")
  lines
}

fn day_heading(number: Int, day: Day, date: Date?) -> Text {
  claim result == written_heading(number, day, date)
  claim is_one_line(result)

  when = if date is some(given) { ", {calendar.weekday(given).label} {given}" } else { "" }
  "DAY {number}{when}: {comma_list(Set.of(day.scenes.map(scene => scene.location)).keys())}"
}

fn day_total(day: Day) -> Text {
  claim result == "Pages: ".bytes + lengths.written(day.scenes.sum(scene => scene.eighths))
  claim is_one_line(result)

  "Pages: {lengths.format(day.total)}"
}

fn summary(script: Breakdown, days: [BoardDay], target: Eighths) -> List<Text> {
  proved require days.sum(shown => shown.day.total) == script.scenes.sum(scene => scene.eighths)
  claim result == written_summary(script, days.size, target)
  claim every line in result { is_one_line(line) }

  [
    "{script.scenes.size.with_noun("scene", "scenes")} in {days.size.with_noun("day", "days")}",
    "Daily target: {lengths.format(target)}",
    "Script pages: {lengths.format(days.sum(shown => shown.day.total))}",
  ]
}

fn date_summary(timetable: [DatedDay], calendar: Calendar) -> List<Text> {
  claim result == written_date_summary(timetable, calendar)
  claim every line in result { is_one_line(line) }

  dates = timetable.map(dated => dated.date)
  last = dates.last() else return []
  idle = calendar.shoot()
    .count(date => date < last and not calendar.is_off(date) and not dates.has(date))
  ["Last day: {last}", "Idle dates: {idle}"]
}

fn day_out_of_days(timetable: [DatedDay]) -> List<Text> {
  claim result == written_day_out_of_days(timetable)
  claim every line in result { is_one_line(line) }

  actors = whole_cast(timetable)
  if actors.is_empty() { return [] }

  heading: List<Text> = ["", "Day out of days"]
  heading + actors.map(name => actor_line(name, timetable))
}

fn whole_cast(timetable: [DatedDay]) -> List<Text> {
  claim every name: Text {
    result.count_of(name)
      == if timetable.any(dated => speaks_in(dated.day.scenes, name)) { 1 } else { 0 }
  }

  claim result.is_sorted()

  var cast = Set<Text>()
  for index, dated in timetable {
    invariant every name: Text {
      cast.has(name) == timetable[..index].any(done => speaks_in(done.day.scenes, name))
    }

    called = dated.day.cast_list()
    prove every name: Text { called.has(name) == speaks_in(dated.day.scenes, name) } by {
      count_of_positive(called, name)
    }

    cast.extend(called)
  }

  cast.keys().sorted()
}

fn actor_line(name: Text, timetable: [DatedDay]) -> Text {
  claim result == written_actor_line(name, timetable)
  claim is_one_line(result)

  worked = timetable.filter_map(dated => if dated.day.calls(name) { dated.date } else { none })
  prove worked
    == timetable.filter(dated => speaks_in(dated.day.scenes, name)).map(dated => dated.date)
  start = worked[0]
  finish = worked[worked.size - 1]
  hold = timetable.count(dated => start < dated.date < finish and not dated.day.calls(name))
  prove hold == timetable.count(dated => {
    epoch_day(start) < epoch_day(dated.date) < epoch_day(finish)
      and not speaks_in(dated.day.scenes, name)
  })

  "  {comma_list([name])}: start {start}, finish {finish}, work {worked.size}, hold {hold}"
}

// The widths are the same for all the days, so that the columns line up down the board.
data Columns { number: Int, heading: Int, length: Int }

fn Columns.fitting(scenes: [Scene]) -> Columns {
  var columns = Columns { number: 0, heading: 0, length: 0 }
  for scene in scenes {
    columns.number = max(columns.number, unicode.display_width(cell(scene.number)))
    columns.heading = max(columns.heading, unicode.display_width(cell(scene.heading)))
    columns.length = max(columns.length, lengths.format(scene.eighths).size)
  }

  columns
}

fn strip(scene: Scene, columns: Columns) -> Text {
  claim result == written_strip(scene, columns)
  claim is_one_line(result)

  length = lengths.format(scene.eighths)
  var line = "  {padded_cell(scene.number, columns.number)}"
  line.add("  {padded_cell(scene.heading, columns.heading)}")
  line.add("  {" ".repeat(columns.length - length.size)}{length}")
  if not scene.cast.is_empty() { line.add("  {comma_list(scene.cast)}") }
  line
}

fn padded_cell(text: Str, width: Int) -> Text {
  claim is_one_line(result)
  claim if is_plain(text) {
    result.starts_with(text) and every at in text.size..result.size { result[at] == ' ' }
  }

  shown = cell(text)
  shown + " ".repeat(width - unicode.display_width(shown))
}

// Text from the script mustn't be able to break a line, or send commands to a terminal. The marks
// that are left out here are invisible, and common in Hebrew and Arabic.
fn cell(text: Str) -> Text {
  claim is_one_line(result)
  claim if is_plain(text) { result == text }

  var kept = ""
  for c in text.chars {
    invariant if is_plain(text) { kept.bytes + _rest.bytes == text and is_plain(_rest) }

    if c is not '\u{200e}' | '\u{200f}' | '\u{61c}' { kept.push_char(c) }
  }

  printf.replace_control_chars(kept)
}

fn comma_list(names: [Text]) -> Text {
  claim is_one_line(result)
  claim if is_plain(names.join(", ")) { result == names.join(", ") }

  printf.replace_control_chars(names.join(", "))
}

// What the claims say is printed, from here on.

// It has no line break, or any other of ASCII's control characters.
spec fn is_one_line(text: [u8]) -> Bool {
  every byte in text { byte >= ' ' and byte != 127 }
}

spec fn is_plain(text: Str) -> Bool {
  every c in text.chars { not c.is_unsafe_to_print() }
}

spec fn written_strip(scene: Scene, columns: Columns) -> [u8] {
  length = lengths.written(scene.eighths)
  cast = if scene.cast.is_empty() { [] } else { "  ".bytes + comma_list(scene.cast) }
  "  ".bytes
    + padded_cell(scene.number, columns.number)
    + "  "
    + padded_cell(scene.heading, columns.heading)
    + "  "
    + " ".repeat(columns.length - length.size)
    + length
    + cast
}

spec fn written_board(
  script: Breakdown,
  days: [BoardDay],
  target: Int,
  columns: Columns,
) -> [List<u8>] {
  written_days(days, target, columns) + written_summary(script, days.size, target)
}

spec fn written_days(days: [BoardDay], target: Int, columns: Columns) -> [List<u8>] {
  last = days.last() else return []
  written_days(days[..days.size - 1], target, columns)
    + written_day(days.size, last.day, last.date, target, columns)
}

spec fn written_day(
  number: Int,
  day: Day,
  date: Date?,
  target: Int,
  columns: Columns,
) -> [List<u8>] {
  total = day.scenes.sum(scene => scene.eighths)
  over_mark = if total > target { " (one scene, over the target)" } else { "" }
  cast = day.cast_list()
  [written_heading(number, day, date)]
    + day.scenes.map(scene => written_strip(scene, columns))
    + (if cast.is_empty() { [] } else { ["  Cast: ".bytes + comma_list(cast)] })
    + ["  Pages: ".bytes + lengths.written(total) + over_mark, []]
}

spec fn written_heading(number: Int, day: Day, date: Date?) -> [u8] {
  when = if date is some(given) {
    ", ".bytes + written_weekday(given) + " " + date_text(given)
  } else {
    []
  }

  "DAY ".bytes
    + signed_decimal(number)
    + when
    + ": "
    + comma_list(Set.of(day.scenes.map(scene => scene.location)).keys())
}

spec fn written_weekday(date: Date) -> [u8] {
  "MonTueWedThuFriSatSun".bytes[3 * date.weekday() - 3..3 * date.weekday()]
}

spec fn written_summary(script: Breakdown, days: Int, target: Int) -> [List<u8>] {
  [
    counted(script.scenes.size, "scene") + " in " + counted(days, "day"),
    "Daily target: ".bytes + lengths.written(target),
    "Script pages: ".bytes
      + lengths.written((8 * script.page_total.lines).ceil_div(script.page_total.lines_per_page)),
  ]
}

spec fn written_undated_board(script: Breakdown, planned: [Day], target: Int) -> [List<u8>] {
  days = planned.map(day => BoardDay { day, date: none })
  written_board(script, days, target, Columns.fitting(script.scenes))
}

spec fn written_dated_board(
  script: Breakdown,
  timetable: [DatedDay],
  target: Int,
  calendar: Calendar,
) -> [List<u8>] {
  days = timetable.map(dated => BoardDay { day: dated.day, date: dated.date })
  written_board(script, days, target, Columns.fitting(script.scenes))
    + written_date_summary(timetable, calendar)
    + written_day_out_of_days(timetable)
}

spec fn written_date_summary(timetable: [DatedDay], calendar: Calendar) -> [List<u8>] {
  dates = timetable.map(dated => dated.date)
  last = dates.last() else return []
  idle = calendar.first.through(calendar.last).count(date => {
    is_working_date(calendar, date) and epoch_day(date) < epoch_day(last) and not dates.has(date)
  })

  ["Last day: ".bytes + date_text(last), "Idle dates: ".bytes + signed_decimal(idle)]
}

spec fn written_day_out_of_days(timetable: [DatedDay]) -> [List<u8>] {
  actors = whole_cast(timetable)
  if actors.is_empty() { return [] }
  [[], "Day out of days".bytes] + actors.map(name => written_actor_line(name, timetable))
}

spec fn written_actor_line(name: Text, timetable: [DatedDay]) -> [u8] {
  worked = timetable.filter(dated => speaks_in(dated.day.scenes, name)).map(dated => dated.date)
  start = worked.first() else return []
  finish = worked.last() else return []
  hold = timetable.count(dated => {
    epoch_day(start) < epoch_day(dated.date) < epoch_day(finish)
      and not speaks_in(dated.day.scenes, name)
  })

  "  ".bytes
    + comma_list([name])
    + ": start "
    + date_text(start)
    + ", finish "
    + date_text(finish)
    + ", work "
    + signed_decimal(worked.size)
    + ", hold "
    + signed_decimal(hold)
}

spec fn counted(count: Int, noun: [u8]) -> [u8] {
  decimal_with_commas(count) + " " + noun + if count == 1 { "" } else { "s" }
}

proof fn lines_read_back(lines: [Text]) {
  require every line in lines { is_one_line(line) }
  claim lines.flat_map(line => line.bytes + "\n").line_list() == lines

  if lines.size > 0 {
    lines_read_back(lines[1..])
    rest = lines[1..].flat_map(line => line.bytes + "\n")
    text = lines[0].bytes + "\n" + rest
    prove lines.flat_map(line => line.bytes + "\n") == text
  }
}
