// The whole command, on scripts whose headings and speakers are typed in different ways.
import server/scenarios { CommandResult, run_command }
import /src/main { stopped, with_script }
import /src/passages { rain, speech }

// Headings and locations.

test "a heading or a speaker may be in bold, in italics or underlined" with scenarios {
  script = "INT. CAR - DAY\n\n{rain(2)}AL\nHi.\n\n"
    + "**INT. BAR - NIGHT** #7A#\n\n{rain(1)}**AL** (V.O.)\nHi.\n\nGUARD_2\nHalt.\n\n"
    + "_*EXT. PIER - DAY*_\n\n{rain(3)}_BO_\nHi.\n"

  with_script(script, () => {
    expect run_command("script") == CommandResult {
      stdout: """
        DAY 1: CAR, BAR, PIER
          1   INT. CAR - DAY    1/8  AL
          7A  INT. BAR - NIGHT  1/4  AL, GUARD_2
          3   EXT. PIER - DAY   1/4  BO
          Cast: AL, BO, GUARD_2
          Pages: 5/8

        3 scenes in 1 day
        Daily target: 5
        Script pages: 5/8

        """,
    }
  })
}

test "a forced heading may start with a quotation mark or a parenthesis" with scenarios {
  forced = [
    (".'70S DINER", "TOM"),
    (`."THE PIT"`, "IDA"),
    (".(FLASHBACK) THE ROOF", "SAL"),
    (".’70S DINER - NIGHT", "TOM"),
  ]

  script =
    "INT. CAFE - DAY\n\n{speech("MARA")}...and then it rains.\n\n. . . and then it stops.\n\n"
      + forced.map(((heading, cue)) => "{heading}\n\n{speech(cue)}{rain(2)}").join("")

  with_script(script, () => {
    expect run_command("script --target 5") == CommandResult {
      stdout: """
        DAY 1: CAFE, '70S DINER, "THE PIT", THE ROOF
          1  INT. CAFE - DAY       1/4  MARA
          2  '70S DINER            1/4  TOM
          5  ’70S DINER - NIGHT    1/8  TOM
          3  "THE PIT"             1/8  IDA
          4  (FLASHBACK) THE ROOF  1/8  SAL
          Cast: IDA, MARA, SAL, TOM
          Pages: 7/8

        5 scenes in 1 day
        Daily target: 5
        Script pages: 7/8

        """,
    }
  })
}

test "a location is shot together, however its time of day is set off" with scenarios {
  script = "INT. CAR. DAY\n\n{rain(3)}EXT. ALL-NIGHT DINER - DAY\n\n{rain(3)}"
    + "INT. CAR, NIGHT\n\n{rain(2)}INT. ST. MARY'S. EVENING.\n\n{rain(3)}"
    + "INT. CAR--DAY\n\n{rain(2)}EXT. ST. MARY'S - DAY\n\n{rain(2)}"

  with_script(script, () => {
    expect run_command("script --target 3/8") == CommandResult {
      stdout: """
        DAY 1: CAR
          1  INT. CAR. DAY               1/8
          3  INT. CAR, NIGHT             1/8
          5  INT. CAR--DAY               1/8
          Pages: 3/8

        DAY 2: ALL-NIGHT DINER, ST. MARY'S
          2  EXT. ALL-NIGHT DINER - DAY  1/8
          4  INT. ST. MARY'S. EVENING.   1/8
          6  EXT. ST. MARY'S - DAY       1/8
          Pages: 3/8

        6 scenes in 2 days
        Daily target: 3/8
        Script pages: 3/4

        """,
    }
  })
}

test "a location only keeps a parenthesis that's all of it, or is never closed" with scenarios {
  script = ["INT. (UNKNOWN) - DAY", "INT. CAR (MOVING - DAY", "EXT. OLD (DISUSED) MILL - DAY"]
    .map(heading => "{heading}\n\n{speech("MARA")}{rain(2)}")
    .join("")

  with_script("{script}EXT. OLD MILL - NIGHT\n\n{speech("MARA")}", () => {
    expect run_command("script --target 5") == CommandResult {
      stdout: """
        DAY 1: (UNKNOWN), CAR (MOVING, OLD MILL
          1  INT. (UNKNOWN) - DAY           1/4  MARA
          2  INT. CAR (MOVING - DAY         1/8  MARA
          3  EXT. OLD (DISUSED) MILL - DAY  1/8  MARA
          4  EXT. OLD MILL - NIGHT          1/8  MARA
          Cast: MARA
          Pages: 5/8

        4 scenes in 1 day
        Daily target: 5
        Script pages: 5/8

        """,
    }
  })
}

test "a location that's only parentheses keeps them all, and others keep none" with scenarios {
  headings = [
    "INT. (UNKNOWN) - DAY",
    "INT. (UNKNOWN) (DREAM)",
    "INT. AL (OLD)'S BAR - DAY",
    "INT. CAR - (MOVING)",
    "EXT - AL’S BAR - BACK DOOR - NIGHT",
    "INT./EXT. CAR (PARKED), DUSK.",
  ]

  script = headings.map(heading => "{heading}\n\n{speech("MARA")}{rain(1)}").join("")
  with_script(script, () => {
    expect run_command("script") == CommandResult {
      stdout: """
        DAY 1: (UNKNOWN), (UNKNOWN) (DREAM), AL'S BAR, CAR
          1  INT. (UNKNOWN) - DAY                1/8  MARA
          2  INT. (UNKNOWN) (DREAM)              1/8  MARA
          3  INT. AL (OLD)'S BAR - DAY           1/8  MARA
          5  EXT - AL’S BAR - BACK DOOR - NIGHT  1/8  MARA
          4  INT. CAR - (MOVING)                 1/8  MARA
          6  INT./EXT. CAR (PARKED), DUSK.       1/8  MARA
          Cast: MARA
          Pages: 3/4

        6 scenes in 1 day
        Daily target: 5
        Script pages: 3/4

        """,
    }
  })
}

// Speakers.

test "each speaker is called, and nobody else" with scenarios {
  script = "INT. BAR - DAY\n\n{rain(1)}McCOY\nHi.\n\nMARA V.O.\nHi.\n\nMARA & TOM\nHi.\n\n"
    + "INT. BAR - NIGHT\n\n{rain(1)}MARA (V.O./O.S.), TOM AND IDA\nHi.\n\n"
    + "DR. MacRAE/SANDY O.S.\nHi.\n"

  with_script(script, () => {
    expect run_command("script") == CommandResult {
      stdout: """
        DAY 1: BAR
          1  INT. BAR - DAY    1/4  MARA, MCCOY, TOM
          2  INT. BAR - NIGHT  1/4  DR. MACRAE, IDA, MARA, SANDY, TOM
          Cast: DR. MACRAE, IDA, MARA, MCCOY, SANDY, TOM
          Pages: 1/2

        2 scenes in 1 day
        Daily target: 5
        Script pages: 1/2

        """,
    }
  })
}

test "one name may hold a comma or an ampersand" with scenarios {
  script = "INT. BAR - DAY\n\n{rain(1)}@SALT & PEPPER\nHi.\n\nTOM, JR.\nHi.\n\nR&B SINGER\nHi.\n\n"
    + "Macy waits.\nNobody comes.\n"

  with_script(script, () => {
    expect run_command("script") == CommandResult {
      stdout: """
        DAY 1: BAR
          1  INT. BAR - DAY  3/8  R&B SINGER, SALT & PEPPER, TOM, JR.
          Cast: R&B SINGER, SALT & PEPPER, TOM, JR.
          Pages: 3/8

        1 scene in 1 day
        Daily target: 5
        Script pages: 3/8

        """,
    }
  })
}

test "a name goes on after a parenthesis, and a comma there starts another" with scenarios {
  script = "INT. STATION - DAY\n\n{speech("COP (FEMALE) #1")}{speech("COP (MALE) #2")}"
    + "EXT. YARD - DAY\n\n{speech("MARA (V.O.).")}{speech("TOM, JR. (O.S.)")}"
    + "EXT. ROAD - DAY\n\n{speech("@Cop (female) #1")}{speech("IDA (cont'd), SAL, DEV")}"

  with_script(script, () => {
    expect run_command("script --target 5") == CommandResult {
      stdout: """
        DAY 1: STATION, YARD, ROAD
          1  INT. STATION - DAY  1/4  COP #1, COP #2
          2  EXT. YARD - DAY     1/8  MARA, TOM, JR.
          3  EXT. ROAD - DAY     1/8  COP #1, DEV, IDA, SAL
          Cast: COP #1, COP #2, DEV, IDA, MARA, SAL, TOM, JR.
          Pages: 1/2

        3 scenes in 1 day
        Daily target: 5
        Script pages: 1/2

        """,
    }
  })
}

test "the mark before a name or an extension decides who is cast" with scenarios {
  script = "EXT. PIER - DAY\n\n{speech("MARA/O.C.")}{speech("MARA V.O./O.S.")}{rain(2)}"
    + "INT. CAFE - DAY\n\n{speech("IDA & O.C.")}{speech("TOM (V.O.) / ???")}{rain(2)}"
    + "EXT. ROOF - DAY\n\n{speech("MARA V.O., TOM")}{speech("@Al (O.S.), Jr.")}{rain(1)}"
    + "EXT. YARD - DAY\n\n{speech("SAL (V.O.):")}{speech("DEV (O.S.) CONT’D ^")}{rain(1)}"

  with_script(script, () => {
    expect run_command("script --target 1/4") == CommandResult {
      stdout: """
        DAY 1: PIER
          1  EXT. PIER - DAY  1/4  MARA
          Cast: MARA
          Pages: 1/4

        DAY 2: CAFE
          2  INT. CAFE - DAY  1/4  ???, IDA, O.C., TOM
          Cast: ???, IDA, O.C., TOM
          Pages: 1/4

        DAY 3: ROOF
          3  EXT. ROOF - DAY  1/4  AL, JR., MARA V.O., TOM
          Cast: AL, JR., MARA V.O., TOM
          Pages: 1/4

        DAY 4: YARD
          4  EXT. YARD - DAY  1/8  DEV, SAL
          Cast: DEV, SAL
          Pages: 1/8

        4 scenes in 4 days
        Daily target: 1/4
        Script pages: 7/8

        """,
    }
  })
}

// Text that isn't printed.

test "a title page, notes, cuts and sections add no scene, speaker or length" with scenarios {
  script = [
    "\u{feff}Title: Rain\nAuthor: Ann\nContact:\n    ext. 204",
    "# Act one",
    "= They meet.",
    "IDA (V.O.)\nOnce.",
    "EXT. PIER - DAY [[find a pier]]",
    "MARA\n[[softer?]]\nWe should go now.",
    "TOM ^\n(quietly)\nNot yet.",
    "===",
    "/*\nINT. BARN - DAY\n\nCOLE\nGone.\n*/",
    "INT. CAFE - NIGHT",
    "They wait.",
    "IDA\nWell.\n  \nWe're closed.\n",
  ].join("\n\n").replace("\n", "\r\n")

  with_script(script, () => {
    expect run_command("script") == CommandResult {
      stdout: """
        DAY 1: PIER, CAFE
          1  EXT. PIER - DAY    1/4  IDA, MARA, TOM
          2  INT. CAFE - NIGHT  1/8  IDA
          Cast: IDA, MARA, TOM
          Pages: 3/8

        2 scenes in 1 day
        Daily target: 5
        Script pages: 3/8

        """,
    }
  })
}

// Omitted scenes.

test "an omitted scene isn't on the board, unless it has text below it" with scenarios {
  script = "INT. CAR - DAY\n\n{rain(4)}.OMITTED #2#\n\n[[Cut in the blue draft.]]\n\n"
    + "INT. BAR - NIGHT\n\n{rain(4)}.Omitted\n\n"
    + ".OMITTED\n\n{rain(1)}AL\nStill here.\n\n.OMITTED\n"

  with_script(script, () => {
    expect run_command("script") == CommandResult {
      stdout: """
        DAY 1: CAR, BAR, OMITTED
          1  INT. CAR - DAY    1/4
          3  INT. BAR - NIGHT  1/8
          5  OMITTED           1/8  AL
          Cast: AL
          Pages: 1/2

        3 scenes in 1 day
        Daily target: 5
        Script pages: 1/2

        """,
    }
  })
}

test "an omitted scene's number can't be used again" with scenarios {
  omitted = each(".OMITTED #2#", ".OMITTED")
  with_script(
    "INT. CAR - DAY #1#\n\n{rain(3)}{omitted}\n\nINT. BAR - NIGHT #2#\n\n{rain(3)}",
    () => {
      expect run_command("script")
        == stopped(1, "two scenes are numbered 2: OMITTED and INT. BAR - NIGHT")
    },
  )
}

test "a script with only omitted scenes has no scenes" with scenarios {
  opening = each("", "FADE IN:\n\n")
  with_script("{opening}.OMITTED #1#\n\n.OMITTED #2#\n", () => {
    expect run_command("script")
      == stopped(1, "there's no scene heading, such as INT. KITCHEN - DAY")
  })
}
