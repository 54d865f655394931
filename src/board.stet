// Lays out the strip board.
import printf
import unicode
import ./breakdown { Breakdown }
import ./lengths { Eighths }
import ./measurer { Scene }
import ./schedule { Day }

pub fn strip_board(script: Breakdown, target: Eighths) -> Text {
  days = schedule.plan(script, target)
  columns = Columns.fitting(script.scenes)

  var lines = List<Text>()
  for index, day in days { lines.append(day_lines(index + 1, day, target, columns)) }
  lines.append(summary(script, days, target))

  var board = ""
  for line in lines { board.add("{line}\n") }
  board
}

fn day_lines(number: Int, day: Day, target: Eighths, columns: Columns) -> List<Text> {
  var lines: List<Text> = [day_heading(number, day)]
  for scene in day.scenes { lines.push(strip(scene, columns)) }

  cast = day.cast_list()
  if not cast.is_empty() { lines.push("  Cast: {listed(cast)}") }

  warning = if day.total > target { " (one scene, over the target)" } else { "" }
  lines.push("  {day_total(day)}{warning}")
  lines.push("")
  lines
}

fn day_heading(number: Int, day: Day) -> Text {
  "DAY {number}: {listed(Set.of(day.scenes.map(scene => scene.location)).keys())}"
}

fn day_total(day: Day) -> Text {
  claim result == "Pages: ".bytes + lengths.written(day.scenes.sum(scene => scene.eighths))

  "Pages: {lengths.format(day.total)}"
}

fn summary(script: Breakdown, days: [Day], target: Eighths) -> List<Text> {
  [
    "{script.scenes.size.with_noun("scene", "scenes")} in {days.size.with_noun("day", "days")}",
    "Daily target: {lengths.format(target)}",
    "Script pages: {lengths.format(days.sum(day => day.total))}",
  ]
}

// The widths are the same for all the days, so that the columns line up down the board.
data Columns { number: Int, heading: Int, length: Int }

fn Columns.fitting(scenes: [Scene]) -> Columns {
  var columns = Columns { number: 0, heading: 0, length: 0 }
  for scene in scenes {
    columns.number = max(columns.number, unicode.display_width(cell(scene.number)))
    columns.heading = max(columns.heading, unicode.display_width(cell(scene.heading)))
    columns.length = max(columns.length, lengths.format(scene.eighths).size)
  }

  columns
}

fn strip(scene: Scene, columns: Columns) -> Text {
  claim result == written_strip(scene, columns)
  claim is_one_line(result)

  length = lengths.format(scene.eighths)
  var line = "  {padded_cell(scene.number, columns.number)}"
  line.add("  {padded_cell(scene.heading, columns.heading)}")
  line.add("  {" ".repeat(columns.length - length.size)}{length}")
  if not scene.cast.is_empty() { line.add("  {listed(scene.cast)}") }
  line
}

fn padded_cell(text: Str, width: Int) -> Text {
  claim is_one_line(result)
  claim if is_plain(text) {
    result.starts_with(text) and every at in text.size..result.size { result[at] == ' ' }
  }

  shown = cell(text)
  shown + " ".repeat(width - unicode.display_width(shown))
}

// Text from the script mustn't be able to break a line, or send commands to a terminal. The marks
// that are left out here are invisible, and common in Hebrew and Arabic.
fn cell(text: Str) -> Text {
  claim is_one_line(result)
  claim if is_plain(text) { result == text }

  var kept = ""
  for c in text.chars {
    invariant if is_plain(text) { kept.bytes + _rest.bytes == text and is_plain(_rest) }

    if c is not '\u{200e}' | '\u{200f}' | '\u{61c}' { kept.push_char(c) }
  }

  printf.replace_control_chars(kept)
}

fn listed(names: [Text]) -> Text {
  claim is_one_line(result)
  claim if is_plain(names.join(", ")) { result == names.join(", ") }

  printf.replace_control_chars(names.join(", "))
}

// It has no line break, or any other of ASCII's control characters.
spec fn is_one_line(text: [u8]) -> Bool {
  every byte in text { byte >= ' ' and byte != 127 }
}

spec fn is_plain(text: Str) -> Bool {
  every c in text.chars { not c.is_unsafe_to_print() }
}

spec fn written_strip(scene: Scene, columns: Columns) -> [u8] {
  length = lengths.written(scene.eighths)
  cast = if scene.cast.is_empty() { [] } else { "  ".bytes + listed(scene.cast) }
  "  ".bytes
    + padded_cell(scene.number, columns.number)
    + "  "
    + padded_cell(scene.heading, columns.heading)
    + "  "
    + " ".repeat(columns.length - length.size)
    + length
    + cast
}
