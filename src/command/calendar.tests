// The whole command, with a calendar.
import server/scenarios { CommandResult, run_command }
import /src/lengths
import /src/main { SmallTarget, stopped, with_script }
import /src/passages { montage, rain, speech }

const film =
  "EXT. PIER - DAY\n\nFog on the water.\n\nMARA\nOne crate short.\n\nTOM\nCount again.\n\n"
    + "INT. CAFE - DAY\n\nChairs on tables.\n\nIDA\nWe're closed.\n\nTOM\nNot to me.\n\n"
    + "INT. SCHOOL - DAY\n\nAn empty classroom.\n\nMARA\nWhere is he?\n\nCOLE\nNot here.\n\n"
    + "EXT. ROAD - DAY\n\nA bicycle in the ditch.\n\nMARA\nTom?\n\nIDA\nOver there.\n"

const march_weekdays = "shoot: 2027-03-01 to 2027-03-31\noff: Sat, Sun\n"

fn expect_with_calendar(script: Str, calendar: [u8], expected: CommandResult) {
  with_script(script, () => {
    scenarios.write_file("dates", calendar)
    expect run_command("script --target 1/4 --calendar dates") == expected
    expect run_command("script --target 1/4 -c dates") == expected
  })
}

// The dated board.

test "a calendar dates the days, and counts the idle dates" with scenarios {
  tide = "The tide comes in over the flats, and lifts each boat in turn, and sets it down again a "
    + "little further from where it was left.\n\n"

  script =
    "EXT. FLATS - DAY\n\n{tide.repeat(5)}EXT. DUNES - DAY\n\nGrass bends.\n\nA gull lands.\n\n"
      + "EXT. CLIFF - DAY\n\nChalk falls.\n\nThe gull leaves.\n"

  calendar = "shoot: 2028-02-28 to 2028-03-03\nlocation DUNES: not 2028-02-28\n"
    + "location CLIFF: not Tue\nlocation FLATS: not Mon\n"

  expect_with_calendar(script, calendar, CommandResult {
    stdout: """
      DAY 1, Tue 2028-02-29: FLATS
        1  EXT. FLATS - DAY  3/8
        Pages: 3/8 (one scene, over the target)

      DAY 2, Wed 2028-03-01: DUNES, CLIFF
        2  EXT. DUNES - DAY  1/8
        3  EXT. CLIFF - DAY  1/8
        Pages: 1/4

      3 scenes in 2 days
      Daily target: 1/4
      Script pages: 5/8
      Last day: 2028-03-01
      Idle dates: 1

      """,
  })
}

test "days that are off count as neither idle nor hold" with scenarios {
  calendar = """
    shoot: 2027-03-04 to 2027-03-19
    off: Sat, Sun, 2027-03-08

    """

  expect_with_calendar(film, calendar, CommandResult {
    stdout: """
      DAY 1, Thu 2027-03-04: PIER
        1  EXT. PIER - DAY    1/4  MARA, TOM
        Cast: MARA, TOM
        Pages: 1/4

      DAY 2, Fri 2027-03-05: CAFE
        2  INT. CAFE - DAY    1/4  IDA, TOM
        Cast: IDA, TOM
        Pages: 1/4

      DAY 3, Tue 2027-03-09: SCHOOL, ROAD
        3  INT. SCHOOL - DAY  1/8  COLE, MARA
        4  EXT. ROAD - DAY    1/8  IDA, MARA
        Cast: COLE, IDA, MARA
        Pages: 1/4

      4 scenes in 3 days
      Daily target: 1/4
      Script pages: 3/4
      Last day: 2027-03-09
      Idle dates: 0

      Day out of days
        COLE: start 2027-03-09, finish 2027-03-09, work 1, hold 0
        IDA: start 2027-03-05, finish 2027-03-09, work 2, hold 0
        MARA: start 2027-03-04, finish 2027-03-09, work 2, hold 1
        TOM: start 2027-03-04, finish 2027-03-05, work 2, hold 0

      """,
  })
}

test "days are printed and numbered in date order" with scenarios {
  calendar = """
    shoot: 2027-03-01 to 2027-03-19
    off: Sat, Sun
    location SCHOOL: only Mon
    actor IDA: not 2027-03-04 to 2027-03-10

    """

  expect_with_calendar(film, calendar, CommandResult {
    stdout: """
      DAY 1, Mon 2027-03-01: SCHOOL, ROAD
        3  INT. SCHOOL - DAY  1/8  COLE, MARA
        4  EXT. ROAD - DAY    1/8  IDA, MARA
        Cast: COLE, IDA, MARA
        Pages: 1/4

      DAY 2, Tue 2027-03-02: PIER
        1  EXT. PIER - DAY    1/4  MARA, TOM
        Cast: MARA, TOM
        Pages: 1/4

      DAY 3, Wed 2027-03-03: CAFE
        2  INT. CAFE - DAY    1/4  IDA, TOM
        Cast: IDA, TOM
        Pages: 1/4

      4 scenes in 3 days
      Daily target: 1/4
      Script pages: 3/4
      Last day: 2027-03-03
      Idle dates: 0

      Day out of days
        COLE: start 2027-03-01, finish 2027-03-01, work 1, hold 0
        IDA: start 2027-03-01, finish 2027-03-03, work 2, hold 1
        MARA: start 2027-03-01, finish 2027-03-02, work 2, hold 0
        TOM: start 2027-03-02, finish 2027-03-03, work 2, hold 0

      """,
  })
}

test "an idle date isn't a hold" with scenarios {
  calendar = """
    shoot: 2027-03-01 to 2027-03-04
    actor TOM: not Mon
    location ROAD: not Thu
    actor COLE: only 2027-03-03 to 2027-03-31

    """

  expect_with_calendar(film, calendar, CommandResult {
    stdout: """
      DAY 1, Tue 2027-03-02: PIER
        1  EXT. PIER - DAY    1/4  MARA, TOM
        Cast: MARA, TOM
        Pages: 1/4

      DAY 2, Wed 2027-03-03: SCHOOL, ROAD
        3  INT. SCHOOL - DAY  1/8  COLE, MARA
        4  EXT. ROAD - DAY    1/8  IDA, MARA
        Cast: COLE, IDA, MARA
        Pages: 1/4

      DAY 3, Thu 2027-03-04: CAFE
        2  INT. CAFE - DAY    1/4  IDA, TOM
        Cast: IDA, TOM
        Pages: 1/4

      4 scenes in 3 days
      Daily target: 1/4
      Script pages: 3/4
      Last day: 2027-03-04
      Idle dates: 1

      Day out of days
        COLE: start 2027-03-03, finish 2027-03-03, work 1, hold 0
        IDA: start 2027-03-03, finish 2027-03-04, work 2, hold 0
        MARA: start 2027-03-02, finish 2027-03-03, work 2, hold 0
        TOM: start 2027-03-02, finish 2027-03-04, work 2, hold 1

      """,
  })
}

// Which actors and locations a calendar's line covers.

test "a calendar's names and lines may be typed in any way" with scenarios {
  script =
    "INT. O'NEILL'S - DAY\n\nA bar at noon.\n\nMcCOY\nThe usual.\n\nIDA\nYou have no usual.\n\n"
      + "EXT. YARD - DAY\n\nIda hangs out sheets.\n\nIDA\nHe'll be back.\n\nMcCOY (V.O.)\nI never left.\n\n"
      + "INT. STUDIO: B - DAY\n\nA red lamp comes on.\n\nTOM, JR.\nAre we live?\n\nIDA\nWe were.\n"

  calendar = """
    # The second draft
    actor McCoy: only 2027-03-01 to 2027-03-03
    ACTOR MCCOY: ONLY FRI
    actor mccoy: not 2027-02-20 to 2027-03-02

    location O’Neill’s: not Wed
    location Studio: B: only Sat, Sun
    actor Tom, Jr.: not 2027-03-01
    off: sun
    Shoot: 2027-03-01 to 2027-03-12

    """

  expect_with_calendar(script, calendar, CommandResult {
    stdout: """
      DAY 1, Wed 2027-03-03: YARD
        2  EXT. YARD - DAY       1/4  IDA, MCCOY
        Cast: IDA, MCCOY
        Pages: 1/4

      DAY 2, Fri 2027-03-05: O'NEILL'S
        1  INT. O'NEILL'S - DAY  1/4  IDA, MCCOY
        Cast: IDA, MCCOY
        Pages: 1/4

      DAY 3, Sat 2027-03-06: STUDIO: B
        3  INT. STUDIO: B - DAY  1/8  IDA, TOM, JR.
        Cast: IDA, TOM, JR.
        Pages: 1/8

      3 scenes in 3 days
      Daily target: 1/4
      Script pages: 5/8
      Last day: 2027-03-06
      Idle dates: 3

      Day out of days
        IDA: start 2027-03-03, finish 2027-03-06, work 3, hold 0
        MCCOY: start 2027-03-03, finish 2027-03-05, work 2, hold 0
        TOM, JR.: start 2027-03-06, finish 2027-03-06, work 1, hold 0

      """,
  })
}

test "a calendar covers a speaker with V.O. or CONT'D after their name" with scenarios {
  script = "EXT. PIER - DAY\n\n"
    + "{speech("MARA CONT'D")}{speech("MARA V.O., O.S.")}{speech("MARA (V.O.) CONT’D")}"
    + "INT. CAFE - DAY\n\n{speech("MARA, V.O. AND TOM")}{speech("IDA V.O. / O.S.")}{rain(2)}"
    + "EXT. ROOF - DAY\n\n{speech("O.C. SMITH")}{speech("O.C.")}{rain(2)}"

  expect_with_calendar(script, "{march_weekdays}actor MARA: not Mon\n", CommandResult {
    stdout: """
      DAY 1, Mon 2027-03-01: ROOF
        3  EXT. ROOF - DAY  1/8  O.C., O.C. SMITH
        Cast: O.C., O.C. SMITH
        Pages: 1/8

      DAY 2, Tue 2027-03-02: PIER
        1  EXT. PIER - DAY  1/4  MARA
        Cast: MARA
        Pages: 1/4

      DAY 3, Wed 2027-03-03: CAFE
        2  INT. CAFE - DAY  1/4  IDA, MARA, TOM
        Cast: IDA, MARA, TOM
        Pages: 1/4

      3 scenes in 3 days
      Daily target: 1/4
      Script pages: 5/8
      Last day: 2027-03-03
      Idle dates: 0

      Day out of days
        IDA: start 2027-03-03, finish 2027-03-03, work 1, hold 0
        MARA: start 2027-03-02, finish 2027-03-03, work 2, hold 0
        O.C.: start 2027-03-01, finish 2027-03-01, work 1, hold 0
        O.C. SMITH: start 2027-03-01, finish 2027-03-01, work 1, hold 0
        TOM: start 2027-03-03, finish 2027-03-03, work 1, hold 0

      """,
  })
}

test "a calendar covers a speaker whose name follows a parenthesis" with scenarios {
  script = "EXT. PIER - DAY\n\n{rain(1)}{speech("MARA (V.O.), TOM (O.S.)")}{rain(4)}"
    + "INT. CAFE - DAY\n\n{rain(1)}{speech("(YOUNG) MARA")}{rain(3)}"

  expect_with_calendar(script, "{march_weekdays}actor TOM: not Mon\n", CommandResult {
    stdout: """
      DAY 1, Mon 2027-03-01: CAFE
        2  INT. CAFE - DAY  1/4  MARA
        Cast: MARA
        Pages: 1/4

      DAY 2, Tue 2027-03-02: PIER
        1  EXT. PIER - DAY  1/4  MARA, TOM
        Cast: MARA, TOM
        Pages: 1/4

      2 scenes in 2 days
      Daily target: 1/4
      Script pages: 1/2
      Last day: 2027-03-02
      Idle dates: 0

      Day out of days
        MARA: start 2027-03-01, finish 2027-03-02, work 2, hold 0
        TOM: start 2027-03-02, finish 2027-03-02, work 1, hold 0

      """,
  })
}

test "a calendar covers a location whose heading has a parenthesis" with scenarios {
  script = "INT. CAR (MOVING) - DAY\n\n{speech("MARA")}"
    + "INT. CAFE - DAY\n\n{rain(1)}{speech("IDA")}{rain(6)}"
    + "INT. CAR--NIGHT (FLASHBACK)\n\n{speech("TOM")}"
    + "EXT. CAR (PARKED - ENGINE ON) - DAY\n\n{speech("MARA")}"

  with_script(script, () => {
    scenarios.write_file("dates", "{march_weekdays}location CAR: not Mon\n")
    expect run_command("script --target 1/2 --calendar dates") == CommandResult {
      stdout: """
        DAY 1, Mon 2027-03-01: CAFE
          2  INT. CAFE - DAY                      1/4  IDA
          Cast: IDA
          Pages: 1/4

        DAY 2, Tue 2027-03-02: CAR
          1  INT. CAR (MOVING) - DAY              1/8  MARA
          4  EXT. CAR (PARKED - ENGINE ON) - DAY  1/8  MARA
          3  INT. CAR--NIGHT (FLASHBACK)          1/8  TOM
          Cast: MARA, TOM
          Pages: 3/8

        4 scenes in 2 days
        Daily target: 1/2
        Script pages: 5/8
        Last day: 2027-03-02
        Idle dates: 0

        Day out of days
          IDA: start 2027-03-01, finish 2027-03-01, work 1, hold 0
          MARA: start 2027-03-02, finish 2027-03-02, work 1, hold 0
          TOM: start 2027-03-02, finish 2027-03-02, work 1, hold 0

        """,
    }
  })
}

// Calendars that are refused.

test "if no order fits, the first day that can't be dated is named" with scenarios {
  calendar = "shoot: 2027-03-01 to 2027-03-12\noff: Sat, Sun\n"
    + "actor IDA: only 2027-03-05 to 2027-03-07\n"

  message = "no order of the days fits the calendar. Day 3 of the undated board is the first that "
    + "can't be dated along with those before it:\n"
    + "  scene 3, INT. SCHOOL - DAY\n  scene 4, EXT. ROAD - DAY"

  expect_with_calendar(film, calendar, stopped(1, message))
}

test "a calendar with a mistake is refused" with scenarios {
  (calendar, message): (Str, Str) = each(
    (
      "shoot: 2027-03-01 to 2027-03-12\n\nactor MARRA: not Mon\n",
      "line 3 of the calendar: the board has no actor called \"MARRA\"",
    ),
    (
      "shoot: 2027-02-22 to 2027-03-12\noff: Sun, 2027-02-29\n",
      "line 2 of the calendar: expected a real date such as 2027-03-01, a weekday such as Mon or a "
        + "range of either, but found \"2027-02-29\"",
    ),
    (
      "location \x1b[2J: not Mon",
      "line 1 of the calendar: the board has no location called \"\\x1b[2J\"",
    ),
    ("off: Sun\n", "the calendar needs a line such as \"shoot: 2027-03-01 to 2027-04-30\""),
  )

  expect_with_calendar(film, calendar, stopped(2, message))
}

test "a calendar that can't be read is refused" with scenarios {
  with_script(film, () => {
    expect run_command("script -c dates") == stopped(2, "\"dates\": no such file or folder")

    scenarios.write_file("dates", [0xff, 0xfe])
    outcome = run_command("script -c dates")
    expect outcome.exit_code == 2 and outcome.stdout == "" and outcome.stderr.contains("UTF-8")
  })
}

test "the counts are checked and warned of, whatever the calendar" with scenarios {
  calendar =
    each("shoot: 2027-03-01 to 2027-03-09", "shoot: 2027-03-01 to 2027-03-01\noff: Mon", "?")
  with_script("INT. HALL - DAY\n\n{rain(27)}{montage(6)}", () => {
    scenarios.write_file("dates", calendar)
    expect run_command("script -c dates").stderr.starts_with(run_command("script").stderr)

    scenarios.write_file("script", "INT. A\n\nINT. B\n")
    expect run_command("script -c dates") == run_command("script")
  })
}

// Giving the option more than once.

const second_calendar = "--calendar: only one calendar can be given (see --help)"

test "a second calendar is refused" with scenarios {
  with_script("EXT. PIER - DAY\n\n{speech("TOM")}", () => {
    scenarios.write_file("cast", "shoot: 2027-03-01 to 2027-03-31\nactor TOM: not Mon\n")
    scenarios.write_file("crew", march_weekdays)
    expect run_command("script -c cast --calendar crew") == stopped(2, second_calendar)
  })
}

table CalendarOption | typed: Str {
  short              | "-c "
  short_joined       | "-c"
  long               | "--calendar "
  long_joined        | "--calendar="
}

// The calendar in the file of this name keeps TOM to that weekday.
type FreeDay = tue | wed
type Argument = calendar(CalendarOption, FreeDay) | target(SmallTarget)
type Arguments = List<Argument> where it.size <= 4

test "no calendar is ignored, and the last target counts" (arguments: Arguments) with scenarios {
  var line = "", free_days = List<FreeDay>(), target = "5"
  for argument in arguments {
    match argument {
      :calendar(option, day) => {
        line.add(" {option.typed}{day.name}")
        free_days.push(day)
      }
      :target(length) => {
        target = lengths.format(length)
        line.add(" --target \"{target}\"")
      }
    }
  }

  with_script("EXT. PIER - DAY\n\n{speech("TOM")}", () => {
    for day in FreeDay.all {
      scenarios.write_file(day.name, "{march_weekdays}actor TOM: only {day.name}")
    }

    outcome = run_command("script{line}")
    if free_days.size > 1 {
      expect outcome == stopped(2, second_calendar)
      expect run_command("missing{line}") == outcome  // The script isn't read.
      return
    }

    expect outcome.exit_code == 0 and outcome.stdout.contains("\nDaily target: {target}\n")
    for day in free_days {
      expect outcome.stdout.lower_ascii().starts_with("day 1, {day.name} ")
    }
  })
}
