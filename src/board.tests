import ./measurer { Script }

fn board_for(text: Str, target: Eighths) -> Text {
  script = Script.parse(text)
  strip_board(Breakdown.accept(script.scenes(), script.page_total()), target)
}

fn action(lines: Size) -> Text { "Rain.\n".repeat(lines) }

test "a board has a strip for each scene, and a total for each day" {
  text = [
    "INT. CAFÉ - DAY\n\nZOË\nTea?\n\nAL\nNo.\n\n{action(18)}",
    "EXT. PIER - NIGHT #12A#\n\nAL\nWait.\n\n{action(124)}",
    "EXT. ROAD - DAY\n\n{action(4)}",
    "INT. CAFÉ - BACK ROOM - DAY\n\nZOË\nWell.\n\n{action(50)}",
  ].join("\n")

  expect board_for(text, 16) == """
    DAY 1: CAFÉ, ROAD
      1    INT. CAFÉ - DAY                1/2  AL, ZOË
      4    INT. CAFÉ - BACK ROOM - DAY      1  ZOË
      3    EXT. ROAD - DAY                1/8
      Cast: AL, ZOË
      Pages: 1 5/8

    DAY 2: PIER
      12A  EXT. PIER - NIGHT            2 3/8  AL
      Cast: AL
      Pages: 2 3/8 (one scene, over the target)

    4 scenes in 2 days
    Daily target: 2
    Script pages: 4

    """
}

test "a script can't put escape codes on the board" {
  expect not board_for("INT. A\x1b[2J\n\nAL\x1b[2J\nHello.", 8).has(0x1b)
}

type Place = barn | pier | road
type ActionLines = Int where 5 <= it <= 150
type SmallTarget = Int where 1 <= it <= 40

test "read back, the board has each scene once, and its lengths add up" (
  first: (Place, ActionLines),
  rest: List<(Place, ActionLines)>,
  target: SmallTarget,
) {
  scenes = [first] + rest
  text = scenes.map(((place, lines)) => "INT. {place.name}\n\n{action(lines)}").join("\n")
  board = board_for(text, target)

  var numbers = List<Int>(), day_sum = 0, script_sum = 0
  for line in board.lines() {
    if line.strip_prefix("  Pages: ") is some(total) {
      expect lengths.parse(total.trim_suffix(" (one scene, over the target)")) == Eighths(day_sum)
      expect total.contains("over") == (day_sum > target)
      script_sum += replace(edit day_sum, 0)
    } else if line.starts_with("  ") {
      cells = line.split_text("  ").map(cell => cell.trim()).filter(cell => not cell.is_empty())
      numbers.push(cells[0].to_int() else panic("a strip starts with its number"))
      day_sum += lengths.parse(cells[2]) else panic("a strip's third cell is its length")
    }
  }

  expect numbers.sorted() == List.filled_by(scenes.size, index => index + 1)
  expect script_sum == (8 * text.lines().size).ceil_div(55)
  expect board.ends_with("Script pages: {lengths.format(script_sum)}\n")
}
