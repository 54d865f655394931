// The whole command, with lists of scenes to shoot together.
import server/scenarios { CommandResult, run_command }
import /src/main { stopped, with_script }
import /src/passages { exchange, rain, speech }

fn three_places() -> Text {
  exchange("EXT. PIER - DAY") + exchange("INT. CAFE - DAY") + exchange("EXT. ROOF - DAY", "IDA")
}

test "a list's scenes are shot on one day" with scenarios {
  with_script(three_places(), () => {
    expect run_command("script --target 1/2 --together 3,1") == CommandResult {
      stdout: """
        DAY 1: PIER, ROOF
          1  EXT. PIER - DAY  1/4  MARA, TOM
          3  EXT. ROOF - DAY  1/4  IDA, TOM
          Cast: IDA, MARA, TOM
          Pages: 1/2

        DAY 2: CAFE
          2  INT. CAFE - DAY  1/4  MARA, TOM
          Cast: MARA, TOM
          Pages: 1/4

        3 scenes in 2 days
        Daily target: 1/2
        Script pages: 3/4

        """,
    }
  })
}

test "lists that share a scene count as one" with scenarios {
  script = ["PIER - DAY", "CAFE - DAY", "ROOF - DAY", "BARN - DAY", "YARD - DAY #12A#"]
    .map(place => exchange("EXT. {place}"))
    .join("")

  with_script(script, () => {
    expect run_command(`script --target 7/8 --together "1, 3" --together " 12A ,3"`)
      == CommandResult {
        stdout: """
          DAY 1: PIER, ROOF, YARD
            1    EXT. PIER - DAY  3/8  MARA, TOM
            3    EXT. ROOF - DAY  1/4  MARA, TOM
            12A  EXT. YARD - DAY  1/4  MARA, TOM
            Cast: MARA, TOM
            Pages: 7/8

          DAY 2: CAFE, BARN
            2    EXT. CAFE - DAY  1/4  MARA, TOM
            4    EXT. BARN - DAY  1/4  MARA, TOM
            Cast: MARA, TOM
            Pages: 1/2

          5 scenes in 2 days
          Daily target: 7/8
          Script pages: 1 3/8

          """,
      }
  })
}

test "a list decides how a long location is split" with scenarios {
  script = ["HALL", "ATTIC", "CELLAR"].map(room => exchange("INT. HOUSE - {room} - DAY")).join("")

  with_script(script, () => {
    expect run_command("script --target 1/2 --together 1,3") == CommandResult {
      stdout: """
        DAY 1: HOUSE
          1  INT. HOUSE - HALL - DAY    1/4  MARA, TOM
          3  INT. HOUSE - CELLAR - DAY  1/4  MARA, TOM
          Cast: MARA, TOM
          Pages: 1/2

        DAY 2: HOUSE
          2  INT. HOUSE - ATTIC - DAY   1/4  MARA, TOM
          Cast: MARA, TOM
          Pages: 1/4

        3 scenes in 2 days
        Daily target: 1/2
        Script pages: 3/4

        """,
    }
  })
}

test "a list that's on one day already changes nothing" with scenarios {
  script = exchange("EXT. PIER - DAY")
    + exchange("INT. CAFE - DAY", "IDA", "COLE")
    + exchange("EXT. ROOF - DAY")

  with_script(script, () => {
    expect run_command("script --target 3/4 --together 1,2") == CommandResult {
      stdout: """
        DAY 1: PIER, ROOF, CAFE
          1  EXT. PIER - DAY  1/4  MARA, TOM
          3  EXT. ROOF - DAY  1/4  MARA, TOM
          2  INT. CAFE - DAY  1/4  COLE, IDA
          Cast: COLE, IDA, MARA, TOM
          Pages: 3/4

        3 scenes in 1 day
        Daily target: 3/4
        Script pages: 3/4

        """,
    }
  })
}

test "a calendar dates the days that the lists give" with scenarios {
  with_script(three_places(), () => {
    scenarios.write_file(
      "dates",
      """
        shoot: 2027-03-04 to 2027-03-31
        off: Fri to Mon
        actor IDA: only Wed to Wed
        location CAFE: only Mon to Fri

        """,
    )

    expect run_command("script --target 1/2 --together 1,3 --calendar dates") == CommandResult {
      stdout: """
        DAY 1, Thu 2027-03-04: CAFE
          2  INT. CAFE - DAY  1/4  MARA, TOM
          Cast: MARA, TOM
          Pages: 1/4

        DAY 2, Wed 2027-03-10: PIER, ROOF
          1  EXT. PIER - DAY  1/4  MARA, TOM
          3  EXT. ROOF - DAY  1/4  IDA, TOM
          Cast: IDA, MARA, TOM
          Pages: 1/2

        3 scenes in 2 days
        Daily target: 1/2
        Script pages: 3/4
        Last day: 2027-03-10
        Idle dates: 1

        Day out of days
          IDA: start 2027-03-10, finish 2027-03-10, work 1, hold 0
          MARA: start 2027-03-04, finish 2027-03-10, work 2, hold 0
          TOM: start 2027-03-04, finish 2027-03-10, work 2, hold 0

        """,
    }
  })
}

test "lists that add up to more than the target are refused" with scenarios {
  calendar = each("", "-c dates")
  message = "these scenes can't be shot together, since their day would be 3/4, which is over the "
    + "target of 1/2:\n"
    + "  scene 1, EXT. PIER - DAY\n  scene 2, INT. CAFE - DAY\n  scene 3, EXT. ROOF - DAY"

  with_script(three_places(), () => {
    scenarios.write_file("dates", "shoot: 2027-03-01 to 2027-03-31")
    expect run_command("script --target 1/2 --together 1,2 --together 2,3 {calendar}")
      == stopped(1, message)
  })
}

test "a list is refused if the rest of a location makes its day too long" with scenarios {
  script = "EXT. PIER - DAY\n\n{speech("MARA")}{rain(4)}"
    + "INT. CAFE - DAY\n\n{speech("IDA")}{rain(4)}"
    + "EXT. PIER - NIGHT\n\n{speech("MARA")}{rain(5)}"

  message = "these scenes can't be shot together, since their day would be 3/4, which is over the "
    + "target of 1/2. That includes every scene at PIER, as a location that fits in one day is "
    + "never split:\n  scene 1, EXT. PIER - DAY\n  scene 2, INT. CAFE - DAY"

  with_script(script, () => {
    expect run_command("script --target 1/2 --together 1,2") == stopped(1, message)
  })
}

test "each list that can't be done is explained" with scenarios {
  script = ["A", "B", "A", "C", "D", "E"].map(place => exchange("INT. {place}")).join("")
  message = "these scenes can't be shot together, since their day would be 7/8, which is over the "
    + "target of 5/8. That includes every scene at A, as a location that fits in one day is never "
    + "split:\n  scene 1, INT. A\n  scene 2, INT. B\n"
    + "eighths: these scenes can't be shot together, since their day would be 3/4, which is over "
    + "the target of 5/8:\n  scene 4, INT. C\n  scene 5, INT. D\n  scene 6, INT. E"

  with_script(script, () => {
    expect run_command("script --target 5/8 --together 6,5,4 --together 1,2") == stopped(1, message)
  })
}

test "a malformed list is quoted" with scenarios {
  list = each("2,2", "2", "", "1,,2", "-x")
  message = "--together takes two or more different scene numbers with commas between them, such "
    + "as 3,12A, but found \"{list}\""

  with_script(three_places(), () => {
    expect run_command("script --target 1/2 --together 1,3 --together \"{list}\"")
      == stopped(2, message)
  })
}

test "a number that isn't on the board is quoted, even if it's an omitted scene's" with scenarios {
  number = each("47B", "4")
  with_script("{three_places()}.OMITTED\n", () => {
    expect run_command("script --target 1/2 --together 1,{number}")
      == stopped(2, "--together: the board has no scene numbered \"{number}\"")
  })
}
