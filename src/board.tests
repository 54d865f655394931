import ./calendar_file
import ./fixtures { Sketch, breakdown_of }
import ./measurer { Script }

fn board_for(text: Str, target: Eighths) -> Text {
  script = Script.parse(text)
  strip_board(Breakdown.accept(script.scenes(), script.page_total()), target)
}

fn action(lines: Size) -> Text { "Rain.\n".repeat(lines) }

test "a board has a strip for each scene, and a total for each day" {
  text = [
    "INT. CAFÉ - DAY\n\nZOË\nTea?\n\nAL\nNo.\n\n{action(18)}",
    "EXT. PIER - NIGHT #12A#\n\nAL\nWait.\n\n{action(124)}",
    "EXT. ROAD - DAY\n\n{action(4)}",
    "INT. CAFÉ - BACK ROOM - DAY\n\nZOË\nWell.\n\n{action(50)}",
  ].join("\n")

  expect board_for(text, 16) == """
    DAY 1: CAFÉ, ROAD
      1    INT. CAFÉ - DAY                1/2  AL, ZOË
      4    INT. CAFÉ - BACK ROOM - DAY      1  ZOË
      3    EXT. ROAD - DAY                1/8
      Cast: AL, ZOË
      Pages: 1 5/8

    DAY 2: PIER
      12A  EXT. PIER - NIGHT            2 3/8  AL
      Cast: AL
      Pages: 2 3/8 (one scene, over the target)

    4 scenes in 2 days
    Daily target: 2
    Script pages: 4

    """
}

test "a script can't put escape codes on the board" {
  expect not board_for("INT. A\x1b[2J\n\nAL\x1b[2J\nHello.", 8).has(0x1b)
}

type Place = barn | pier | road
type ActionLines = Int where 5 <= it <= 150
type SmallTarget = Int where 1 <= it <= 40

test "read back, the board has each scene once, and its lengths add up" (
  first: (Place, ActionLines),
  rest: List<(Place, ActionLines)>,
  target: SmallTarget,
) {
  scenes = [first] + rest
  text = scenes.map(((place, lines)) => "INT. {place.name}\n\n{action(lines)}").join("\n")
  board = board_for(text, target)

  var numbers = List<Int>(), day_sum = 0, script_sum = 0
  for line in board.lines() {
    if line.strip_prefix("  Pages: ") is some(total) {
      expect lengths.parse(total.trim_suffix(" (one scene, over the target)")) == Eighths(day_sum)
      expect total.contains("over") == (day_sum > target)
      script_sum += replace(edit day_sum, 0)
    } else if line.starts_with("  ") {
      cells = line.split_text("  ").map(cell => cell.trim()).filter(cell => not cell.is_empty())
      numbers.push(cells[0].to_int() else panic("a strip starts with its number"))
      day_sum += lengths.parse(cells[2]) else panic("a strip's third cell is its length")
    }
  }

  expect numbers.sorted() == List.filled_by(scenes.size, index => index + 1)
  expect script_sum == (8 * text.lines().size).ceil_div(55)
  expect board.ends_with("Script pages: {lengths.format(script_sum)}\n")
}

// Names that could break a line, a column or a terminal, or pass for another part of the board.
table OddName  | text: Str                  | on_strip: Str               | in_list: Str {
  plain        | "BARN"                     | "BARN"                      | "BARN"
  accented     | "ZOE\u{308}"               | "ZOE\u{308}"                | "ZOE\u{308}"
  wide         | "東京 🎬"                  | "東京 🎬"                   | "東京 🎬"
  like_a_total | "Pages: 9"                 | "Pages: 9"                  | "Pages: 9"
  two_lines    | "A\n\nB"                   | "A\u{fffd}\u{fffd}B"        | "A\u{fffd}\u{fffd}B"
  other_breaks | "C\u{2028}\u{85}\r"        | "C\u{fffd}\u{fffd}\u{fffd}" | "C\u{fffd}\u{fffd}\u{fffd}"
  escape       | "\x1b[2J\t"                | "\u{fffd}[2J\u{fffd}"       | "\u{fffd}[2J\u{fffd}"
  override     | "\u{202e}D"                | "\u{fffd}D"                 | "\u{fffd}D"
  marks        | "E\u{200e}\u{200f}\u{61c}" | "E"                         | "E\u{fffd}\u{fffd}\u{fffd}"
}

type SmallCount = Int where 1 <= it <= 100
data OddScene { suffix: OddName?, place: OddName, cast: List<OddName>, eighths: SmallCount }

fn odd_breakdown(drawn: [OddScene]) -> Breakdown {
  breakdown_of(List.filled_by(drawn.size, index => {
    odd = drawn[index]
    Sketch {
      number: "{index}#{odd.suffix?.text else ""}",
      heading: "INT. {odd.place.text}",
      location: odd.place.text,
      cast: odd.cast.map(name => "{name.text}"),
      eighths: odd.eighths,
    }
  }))
}

fn odd_list(names: [OddName]) -> Text { names.map(name => name.in_list).join(", ") }

// The strips as the library's table lays them out.
fn odd_strips(drawn: [OddScene]) -> List<Text> {
  rows = List.filled_by(drawn.size, index => {
    odd = drawn[index]
    cells: List<Text> = [
      "{index}#{odd.suffix?.on_strip else ""}",
      "INT. {odd.place.on_strip}",
      lengths.format(odd.eighths),
      odd_list(odd.cast),
    ]
    cells
  })

  unicode.format_table(rows, [:left, :left, :right]).lines().map(row => "  {row}")
}

test "whatever the names, each day lists its own strips, cast and total" (
  drawn: List<OddScene>,
  target: SmallCount,
) {
  strips = odd_strips(drawn)
  blocks = strip_board(odd_breakdown(drawn), target).split_text("\n\n").map(block => "{block}")

  var shot = List<Int>()
  for index, block in blocks[..blocks.size - 1] {
    lines = block.lines()
    numbers = lines.filter_map(line => line.trim().cut('#').0.to_int())
    scenes = numbers.map(number => drawn[number])
    places = Set.of(scenes.map(scene => scene.place)).keys()
    cast = Set.of(scenes.flat_map(scene => scene.cast)).keys().sorted_by(name => name.text)
    total = scenes.sum(scene => Int(scene.eighths))
    over_mark = if total > target { " (one scene, over the target)" } else { "" }

    var expected: List<Text> = ["DAY {index + 1}: {odd_list(places)}"]
    expected.append(numbers.map(number => strips[number]))
    if not cast.is_empty() { expected.push("  Cast: {odd_list(cast)}") }
    expected.push("  Pages: {lengths.format(total)}{over_mark}")
    expect block == expected.join("\n")
    expect total <= target or scenes.size == 1
    shot.extend(numbers)
  }

  expect shot.sorted() == List.filled_by(drawn.size, index => index)
  expect blocks[blocks.size - 1] == """
    {drawn.size.with_noun("scene")} in {(blocks.size - 1).with_noun("day")}
    Daily target: {lengths.format(target)}
    Script pages: {lengths.format(drawn.sum(scene => Int(scene.eighths)))}

    """
}

test "a name can't put escape codes in the day out of days" {
  script = odd_breakdown([OddScene { suffix: none, place: :plain, cast: [:escape], eighths: 1 }])
  calendar = calendar_file.parse("shoot: 2027-03-01 to 2027-03-01", script.scenes)
  expect dated_board(script, 8, calendar)
    .ends_with("\n  \u{fffd}[2J\u{fffd}: start 2027-03-01, finish 2027-03-01, work 1, hold 0\n")
}

// A slow model of the calendar follows. Its dates are days of March 2027, which starts on a Monday.
type MarchDay = Int where 1 <= it <= 12
type WeekdayIndex = Int where 0 <= it <= 6

type Item =
  | single(MarchDay)
  | between(MarchDay, MarchDay)
  | weekly(WeekdayIndex)
  | weekly_between(WeekdayIndex, WeekdayIndex)

type Actor = ann | bob | cy
type Subject = crew | actor(Actor) | place(Place)
type Tiny = Int where 1 <= it <= 3
data Rule { subject: Subject, is_only: Bool, item: Item, second: Item? }
data TinyScene { place: Place, cast: [Actor?; 2], eighths: Tiny }

const weekdays = ["Mon", "Tue", "Wed", "Thu", "Fri", "Sat", "Sun"]

// The model writes its own dates, so that it doesn't share the board's way of writing them.
fn typed_date(day: Int) -> Text { "2027-03-{day.zero_pad(2)}" }

fn Item.typed(self) -> Text {
  match self {
    :single(day) => typed_date(day)
    :between(one, other) => "{typed_date(min(one, other))} to {typed_date(max(one, other))}"
    :weekly(index) => weekdays[index]
    :weekly_between(first, last) => "{weekdays[first]} to {weekdays[last]}"
  }
}

fn Item.holds(self, date: Int) -> Bool {
  match self {
    :single(day) => date == day
    :between(one, other) => min(one, other) <= date <= max(one, other)
    :weekly(index) => (date - 1) % 7 == index
    :weekly_between(first, last) => {
      var index: Int = first
      while index != last and index != (date - 1) % 7 { index = (index + 1) % 7 }
      index == (date - 1) % 7
    }
  }
}

fn Rule.typed(self) -> Text {
  list = if @second is some(second) { "{@item.typed()}, {second.typed()}" } else { @item.typed() }
  word = if @is_only { "only" } else { "not" }
  match @subject {
    :crew => "off: {list}\n"
    :actor(actor) => "actor {actor.name}: {word} {list}\n"
    :place(place) => "location {place.name}: {word} {list}\n"
  }
}

fn Rule.holds(self, date: Int) -> Bool {
  @item.holds(date) or @second is some(second) and second.holds(date)
}

fn can_have(subject: Subject, date: Int, rules: [Rule]) -> Bool {
  own = rules.filter(rule => rule.subject == subject)
  only = own.filter(rule => rule.is_only and subject != :crew)
  not own.any(rule => not only.has(rule) and rule.holds(date))
    and (only.is_empty() or only.any(rule => rule.holds(date)))
}

// Whether a day of the undated board, or the whole board, has this subject in it.
fn involves(block: Str, subject: Subject) -> Bool {
  match subject {
    :crew => true
    :actor(actor) => block.contains(" {actor.name.upper_ascii()}")
    :place(place) => block.contains(" {place.name.upper_ascii()}")
  }
}

fn TinyScene.sketch(self) -> Sketch {
  cast = @cast.filter_map(actor => actor?.name.upper_ascii())
  Sketch { location: @place.name.upper_ascii(), cast, lines: 1, eighths: @eighths }
}

// The board, made from the undated one's days and summary, if `way` has each day's date.
fn model_board(blocks: [Text], way: [Int], first: Int, rules: [Rule]) -> Text {
  var text = "", worked = Map<Actor, List<Int>>()
  for index, date in way.sorted() {
    block = blocks[way.find(date) else panic("it's from that list")]
    text.add(
      "DAY {index + 1}, {weekdays[(date - 1) % 7]} {typed_date(date)}:{block.cut(':').1 else ""}\n\n"
    )
    for actor in Actor.all {
      if involves(block, :actor(actor)) { worked.get_or_insert(actor, []).push(date) }
    }
  }

  last = way.max() else panic("there's a scene")
  var idle = -way.size
  for date in first..=last { idle += Int(can_have(:crew, date, rules)) }
  text.add("{blocks[way.size]}Last day: {typed_date(last)}\nIdle dates: {idle}\n")

  if not worked.is_empty() { text.add("\nDay out of days\n") }
  for actor in Actor.all {
    dates = worked.get(actor) else continue
    (start, finish) = (dates[0], dates[dates.size - 1])
    hold = way.count(date => start <= date <= finish) - dates.size
    text.add(
      "  {actor.name.upper_ascii()}: start {typed_date(start)}, finish {typed_date(finish)}, "
    )
    text.add("work {dates.size}, hold {hold}\n")
  }

  text
}

test "a dated board is the undated one, in the best of all the ways to date it" (
  opening: TinyScene,
  others: [TinyScene?; 4],
  drawn_rules: [Rule?; 6],
  first: Tiny,
) {
  drawn = [opening] + others.filter_map(scene => scene)
  script = breakdown_of(drawn.map(scene => scene.sketch()))
  undated = strip_board(script, 3)
  blocks = undated.split_text("\n\n").map(block => "{block}")
  rules = drawn_rules.filter_map(rule => rule).filter(rule => involves(undated, rule.subject))
  text = "{rules.map(rule => rule.typed()).join("")}shoot: {typed_date(first)} to {typed_date(10)}"
  calendar = calendar_file.parse(text, script.scenes)

  var ways: List<List<Int>> = [[]]
  for index, block in blocks[..blocks.size - 1] {
    var longer = List<List<Int>>()
    for date in first..=10 {
      if rules.all(
        rule => not involves(block, rule.subject) or can_have(rule.subject, date, rules)
      ) {
        longer.append(ways.filter(way => not way.has(date)).map(way => way + [date]))
      }
    }

    if longer.is_empty() {
      day = schedule.plan(script, 3)[index]
      expect dated_board(script, 3, calendar) fails dating.Undatable { index, day }
      return
    }

    ways = longer
  }

  best = ways.min_by(way => (way.max() else 0, way[..])) else panic("there's a way")
  expect dated_board(script, 3, calendar) == model_board(blocks, best, first, rules)
}
