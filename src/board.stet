// Lays out the strip board.
import printf
import unicode
import ./breakdown { Breakdown }
import ./lengths { Eighths }
import ./measurer { Scene }
import ./schedule { Day }

pub fn strip_board(script: Breakdown, target: Eighths) -> Text {
  days = schedule.plan(script, target)

  // One table holds the strips of all the days, so that the columns line up down the board.
  strip_table =
    unicode.format_table(script.scenes.map(scene => strip(scene)), [:left, :left, :right])
  strips = strip_table.lines()

  var board = ""
  for index, day in days {
    board.add("{day_heading(index + 1, day)}\n")
    for scene in day.scenes { board.add("  {strips[scene.index]}\n") }
    if not day.cast_list().is_empty() { board.add("  Cast: {listed(day.cast_list())}\n") }
    board.add("  {day_total(day)}")
    if day.total > target { board.add(" (one scene, over the target)") }
    board.add("\n\n")
  }

  board.add(
    "{script.scenes.size.with_noun("scene", "scenes")} in {days.size.with_noun("day", "days")}\n"
  )
  board.add("Daily target: {lengths.format(target)}\n")
  board.add("Script pages: {lengths.format(days.sum(day => day.total))}\n")
  board
}

fn strip(scene: Scene) -> List<Text> {
  claim result.size == 4 and lengths.parse(result[2]) == some(scene.eighths)

  [scene.number, scene.heading, lengths.format(scene.eighths), listed(scene.cast)]
}

fn day_heading(number: Int, day: Day) -> Text {
  "DAY {number}: {listed(Set.of(day.scenes.map(scene => scene.location)).keys())}"
}

fn day_total(day: Day) -> Text {
  claim result == "Pages: ".bytes + lengths.written(day.scenes.sum(scene => scene.eighths))

  "Pages: {lengths.format(day.total)}"
}

// These names come from the script, which mustn't be able to send commands to a terminal.
fn listed(names: [Text]) -> Text { printf.replace_control_chars(names.join(", ")) }
