// These tests run the real main and the real Python on a simulated machine.
import server/scenarios { CommandResult, run_command, start_command }
import ./drafts { Draft }
import ./measurer { Measurer, Scene }
import ./passages { montage, one_page, rain, speech }

pub fn with_script(script: [u8], scene: fn()) {
  scenarios.run(main, autostart: false, files: [("script", script)], scene)
}

pub fn stopped(exit_code: u8, message: Str) -> CommandResult {
  CommandResult { exit_code, stderr: "eighths: {message}\n" }
}

test "the target is five pages unless another is given" with scenarios {
  with_script(one_page, () => {
    expect run_command("script") == CommandResult {
      stdout: """
        DAY 1: BARN, PIER
          1  INT. BARN  1/2
          2  EXT. PIER  1/2  AL
          Cast: AL
          Pages: 1

        2 scenes in 1 day
        Daily target: 5
        Script pages: 1

        """,
    }

    expect run_command("script --target 7/8").stdout.contains("in 2 days\nDaily target: 7/8\n")
  })
}

test "the help gives the default target as a length" with scenarios {
  with_script(one_page, () => {
    expect run_command("--help").stdout.contains("pages to shoot in a day (5 by default)")
  })
}

test "a target that isn't a length is refused" with scenarios {
  target = each("0", "4.5", "1/3", "99999999999999999999")
  with_script(one_page, () => {
    outcome = run_command("script --target {target}")
    expect outcome.exit_code == 2 and outcome.stdout == ""
    expect outcome.stderr.contains("at least 1/8")
  })
}

test "more scenes than eighths stops the command, and the short ones are named" with scenarios {
  with_script("INT. A\n\nINT. B\n\n{"Rain.\n".repeat(5)}\nINT. C", () => {
    expect run_command("script") == stopped(1, """
      the counts add up to more than the script's page total of 1/4. These scenes are involved:
        scene 1, INT. A: 2 lines, counted as 1/8
        scene 3, INT. C: 1 line, counted as 1/8
      """)
  })
}

test "a scene that's counted as less than it runs gets a warning" with scenarios {
  with_script("INT. HALL - DAY\n\n{rain(27)}{montage(6)}", () => {
    expect run_command("script") == CommandResult {
      stdout: """
        DAY 1: HALL, ROAD
          1  INT. HALL - DAY  3/4
          2  EXT. ROAD - DAY  1/8
          3  EXT. ROAD - DAY  1/8
          4  EXT. ROAD - DAY  1/8
          5  EXT. ROAD - DAY  1/8
          6  EXT. ROAD - DAY  1/8
          7  EXT. ROAD - DAY  1/8
          Pages: 1 1/2

        7 scenes in 1 day
        Daily target: 5
        Script pages: 1 1/2

        """,
      stderr: "eighths: warning: scene 1, INT. HALL - DAY, runs 1 but is counted as 3/4\n",
    }
  })
}

test "warnings are in script order, and can't hold an escape code" with scenarios {
  script = "INT. HALL #90#\n\n{rain(27)}INT. \x1b[31mBAR\n\n{rain(27)}INT. HALL #1#\n\n{rain(27)}"
  with_script("{script}{montage(9)}", () => {
    expect run_command("script").stderr == """
      eighths: warning: scene 90, INT. HALL, runs 1 but is counted as 7/8
      eighths: warning: scene 2, INT. \\x1b[31MBAR, runs 1 but is counted as 7/8
      eighths: warning: scene 1, INT. HALL, runs 1 but is counted as 7/8

      """
  })
}

// Makes the measurer give this count for the first scene of `one_page`.
fn miscount(eighths: Int) {
  Measurer.scene.answer_next(Scene {
    index: 0,
    number: "1",
    heading: "INT. BARN",
    location: "BARN",
    cast: [],
    lines: 28,
    eighths,
  })
}

test "a count under one eighth stops the command" with scenarios {
  (eighths, shown) = each((0, "0"), (-3, "less than 0"))
  miscount(eighths)
  with_script(one_page, () => {
    expect run_command("script") == stopped(1, """
      every scene needs at least one eighth, and these don't have it:
        scene 1, INT. BARN: 28 lines, counted as {shown}
      """)
  })
}

test "a sum that's an eighth short stops the command" with scenarios {
  miscount(3)
  with_script(one_page, () => {
    expect run_command("script") == stopped(1, """
      the counts add up to less than the script's page total of 1. These scenes are involved:
        scene 1, INT. BARN: 28 lines, counted as 3/8
      """)
  })
}

test "a heading or a speaker may be in bold, in italics or underlined" with scenarios {
  script = "INT. CAR - DAY\n\n{rain(2)}AL\nHi.\n\n"
    + "**INT. BAR - NIGHT** #7A#\n\n{rain(1)}**AL** (V.O.)\nHi.\n\nGUARD_2\nHalt.\n\n"
    + "_*EXT. PIER - DAY*_\n\n{rain(3)}_BO_\nHi.\n"

  with_script(script, () => {
    expect run_command("script") == CommandResult {
      stdout: """
        DAY 1: CAR, BAR, PIER
          1   INT. CAR - DAY    1/8  AL
          7A  INT. BAR - NIGHT  1/4  AL, GUARD_2
          3   EXT. PIER - DAY   1/4  BO
          Cast: AL, BO, GUARD_2
          Pages: 5/8

        3 scenes in 1 day
        Daily target: 5
        Script pages: 5/8

        """,
    }
  })
}

test "each speaker is called, and nobody else" with scenarios {
  script = "INT. BAR - DAY\n\n{rain(1)}McCOY\nHi.\n\nMARA V.O.\nHi.\n\nMARA & TOM\nHi.\n\n"
    + "INT. BAR - NIGHT\n\n{rain(1)}MARA (V.O./O.S.), TOM AND IDA\nHi.\n\n"
    + "DR. MacRAE/SANDY O.S.\nHi.\n"

  with_script(script, () => {
    expect run_command("script") == CommandResult {
      stdout: """
        DAY 1: BAR
          1  INT. BAR - DAY    1/4  MARA, MCCOY, TOM
          2  INT. BAR - NIGHT  1/4  DR. MACRAE, IDA, MARA, SANDY, TOM
          Cast: DR. MACRAE, IDA, MARA, MCCOY, SANDY, TOM
          Pages: 1/2

        2 scenes in 1 day
        Daily target: 5
        Script pages: 1/2

        """,
    }
  })
}

test "one name may hold a comma or an ampersand" with scenarios {
  script = "INT. BAR - DAY\n\n{rain(1)}@SALT & PEPPER\nHi.\n\nTOM, JR.\nHi.\n\nR&B SINGER\nHi.\n\n"
    + "Macy waits.\nNobody comes.\n"

  with_script(script, () => {
    expect run_command("script") == CommandResult {
      stdout: """
        DAY 1: BAR
          1  INT. BAR - DAY  3/8  R&B SINGER, SALT & PEPPER, TOM, JR.
          Cast: R&B SINGER, SALT & PEPPER, TOM, JR.
          Pages: 3/8

        1 scene in 1 day
        Daily target: 5
        Script pages: 3/8

        """,
    }
  })
}

test "a location is shot together, however its time of day is set off" with scenarios {
  script = "INT. CAR. DAY\n\n{rain(3)}EXT. ALL-NIGHT DINER - DAY\n\n{rain(3)}"
    + "INT. CAR, NIGHT\n\n{rain(2)}INT. ST. MARY'S. EVENING.\n\n{rain(3)}"
    + "INT. CAR--DAY\n\n{rain(2)}EXT. ST. MARY'S - DAY\n\n{rain(2)}"

  with_script(script, () => {
    expect run_command("script --target 3/8") == CommandResult {
      stdout: """
        DAY 1: CAR
          1  INT. CAR. DAY               1/8
          3  INT. CAR, NIGHT             1/8
          5  INT. CAR--DAY               1/8
          Pages: 3/8

        DAY 2: ALL-NIGHT DINER, ST. MARY'S
          2  EXT. ALL-NIGHT DINER - DAY  1/8
          4  INT. ST. MARY'S. EVENING.   1/8
          6  EXT. ST. MARY'S - DAY       1/8
          Pages: 3/8

        6 scenes in 2 days
        Daily target: 3/8
        Script pages: 3/4

        """,
    }
  })
}

test "an omitted scene isn't on the board, unless it has text below it" with scenarios {
  script = "INT. CAR - DAY\n\n{rain(4)}.OMITTED #2#\n\n[[Cut in the blue draft.]]\n\n"
    + "INT. BAR - NIGHT\n\n{rain(4)}.Omitted\n\n"
    + ".OMITTED\n\n{rain(1)}AL\nStill here.\n\n.OMITTED\n"

  with_script(script, () => {
    expect run_command("script") == CommandResult {
      stdout: """
        DAY 1: CAR, BAR, OMITTED
          1  INT. CAR - DAY    1/4
          3  INT. BAR - NIGHT  1/8
          5  OMITTED           1/8  AL
          Cast: AL
          Pages: 1/2

        3 scenes in 1 day
        Daily target: 5
        Script pages: 1/2

        """,
    }
  })
}

test "an omitted scene's number can't be used again" with scenarios {
  omitted = each(".OMITTED #2#", ".OMITTED")
  with_script(
    "INT. CAR - DAY #1#\n\n{rain(3)}{omitted}\n\nINT. BAR - NIGHT #2#\n\n{rain(3)}",
    () => {
      expect run_command("script")
        == stopped(1, "two scenes are numbered 2: OMITTED and INT. BAR - NIGHT")
    },
  )
}

test "a script with only omitted scenes has no scenes" with scenarios {
  opening = each("", "FADE IN:\n\n")
  with_script("{opening}.OMITTED #1#\n\n.OMITTED #2#\n", () => {
    expect run_command("script")
      == stopped(1, "there's no scene heading, such as INT. KITCHEN - DAY")
  })
}

test "a file that isn't a script is refused" with scenarios {
  with_script("Dear Ann,", () => {
    expect run_command("script")
      == stopped(1, "there's no scene heading, such as INT. KITCHEN - DAY")
    expect run_command("missing") == stopped(2, "\"missing\": no such file or folder")
  })
}

test "a file that isn't UTF-8 is refused" with scenarios {
  with_script([0xff, 0xfe], () => {
    outcome = run_command("script")
    expect outcome.exit_code == 2 and outcome.stderr.contains("UTF-8")
  })
}

test "a board that can't be written is reported" with scenarios {
  with_script(one_page, () => {
    process = start_command("script")
    process.close_output()
    expect process.wait_for_exit(1m) == 3
  })
}

test "a damaged script gives a board or a message" (position: u16, new_byte: u8?) with scenarios {
  var script =
    copy "Title: A\n\n.B #1#\n\n/* c */ [[d]]\n@E (V.O.) ^\n(f)\ng\n\nINT. H - DAY\n\n!I".bytes
  index = Int(position) % script.size
  if new_byte is some(byte) { script[index] = byte } else { script.truncate(index) }
  with_script(script, () => {
    outcome = run_command("script")
    expect outcome.exit_code <= 2 and outcome.stdout.is_empty() == (outcome.exit_code != 0)
  })
}

pub type SmallTarget = Int where 1 <= it <= 16

test "a drawn script's board has each scene once, under its location and with its cast" (
  draft: Draft,
  target: SmallTarget,
) with scenarios {
  scenes = draft.measured()
  page_total = (8 * scenes.sum(scene => scene.lines)).ceil_div(55)
  with_script(draft.typed(), () => {
    outcome = run_command("script --target \"{lengths.format(target)}\"")
    if scenes.size > page_total {
      expect outcome.exit_code == 1 and outcome.stdout == ""
      expect scenes.any(scene => outcome.stderr.contains("\n  scene {scene.number}, "))
      return
    }

    expect outcome.exit_code == 0
    blocks = outcome.stdout.split_text("\n\n").list()
    var numbers = List<Text>(), warnings = Map<Text, Text>(), script_sum = 0
    for index, block in blocks[..blocks.size - 1] {
      lines = block.lines()
      var locations = Set<Text>(), cast = Set<Text>(), day_sum = 0
      for line in lines[1..].filter(line => not line.has(':')) {
        cells = line.split_text("  ").map(cell => cell.trim()).filter(cell => not cell.is_empty())
        scene = scenes.first_where(it => it.number == cells[0]) else panic("no such scene")
        expect cells[3..].join("") == scene.cast.join(", ")
        numbers.push(scene.number)
        locations.add(scene.location)
        cast.extend(scene.cast)
        count = lengths.parse(cells[2]) else panic("a strip's third cell is its length")
        day_sum += count

        runs = Eighths(8 * scene.lines / 55)
        if count < runs {
          warnings[scene.number] = "eighths: warning: scene {cells[0]}, {cells[1]}, "
            + "runs {lengths.format(runs)} but is counted as {cells[2]}\n"
        }
      }

      warning = if day_sum > target { " (one scene, over the target)" } else { "" }
      expect lines[0] == "DAY {index + 1}: {locations.keys().join(", ")}"
      expect cast.is_empty() or lines.has("  Cast: {cast.keys().sorted().join(", ")}")
      expect lines[lines.size - 1] == "  Pages: {lengths.format(day_sum)}{warning}"
      script_sum += day_sum
    }

    expect numbers.sorted() == scenes.map(scene => scene.number).sorted()
    expect outcome.stderr == scenes.map(scene => "{warnings.get(scene.number) else ""}").join("")
    expect script_sum == page_total
    expect outcome.stdout.ends_with("\nScript pages: {lengths.format(page_total)}\n")
  })
}

test "a name goes on after a parenthesis, and a comma there starts another" with scenarios {
  script = "INT. STATION - DAY\n\n{speech("COP (FEMALE) #1")}{speech("COP (MALE) #2")}"
    + "EXT. YARD - DAY\n\n{speech("MARA (V.O.).")}{speech("TOM, JR. (O.S.)")}"
    + "EXT. ROAD - DAY\n\n{speech("@Cop (female) #1")}{speech("IDA (cont'd), SAL, DEV")}"

  with_script(script, () => {
    expect run_command("script --target 5") == CommandResult {
      stdout: """
        DAY 1: STATION, YARD, ROAD
          1  INT. STATION - DAY  1/4  COP #1, COP #2
          2  EXT. YARD - DAY     1/8  MARA, TOM, JR.
          3  EXT. ROAD - DAY     1/8  COP #1, DEV, IDA, SAL
          Cast: COP #1, COP #2, DEV, IDA, MARA, SAL, TOM, JR.
          Pages: 1/2

        3 scenes in 1 day
        Daily target: 5
        Script pages: 1/2

        """,
    }
  })
}

test "a location only keeps a parenthesis that's all of it, or is never closed" with scenarios {
  script = ["INT. (UNKNOWN) - DAY", "INT. CAR (MOVING - DAY", "EXT. OLD (DISUSED) MILL - DAY"]
    .map(heading => "{heading}\n\n{speech("MARA")}{rain(2)}")
    .join("")

  with_script("{script}EXT. OLD MILL - NIGHT\n\n{speech("MARA")}", () => {
    expect run_command("script --target 5") == CommandResult {
      stdout: """
        DAY 1: (UNKNOWN), CAR (MOVING, OLD MILL
          1  INT. (UNKNOWN) - DAY           1/4  MARA
          2  INT. CAR (MOVING - DAY         1/8  MARA
          3  EXT. OLD (DISUSED) MILL - DAY  1/8  MARA
          4  EXT. OLD MILL - NIGHT          1/8  MARA
          Cast: MARA
          Pages: 5/8

        4 scenes in 1 day
        Daily target: 5
        Script pages: 5/8

        """,
    }
  })
}

test "a forced heading may start with a quotation mark or a parenthesis" with scenarios {
  forced = [
    (".'70S DINER", "TOM"),
    (`."THE PIT"`, "IDA"),
    (".(FLASHBACK) THE ROOF", "SAL"),
    (".’70S DINER - NIGHT", "TOM"),
  ]

  script =
    "INT. CAFE - DAY\n\n{speech("MARA")}...and then it rains.\n\n. . . and then it stops.\n\n"
      + forced.map(((heading, cue)) => "{heading}\n\n{speech(cue)}{rain(2)}").join("")

  with_script(script, () => {
    expect run_command("script --target 5") == CommandResult {
      stdout: """
        DAY 1: CAFE, '70S DINER, "THE PIT", THE ROOF
          1  INT. CAFE - DAY       1/4  MARA
          2  '70S DINER            1/4  TOM
          5  ’70S DINER - NIGHT    1/8  TOM
          3  "THE PIT"             1/8  IDA
          4  (FLASHBACK) THE ROOF  1/8  SAL
          Cast: IDA, MARA, SAL, TOM
          Pages: 7/8

        5 scenes in 1 day
        Daily target: 5
        Script pages: 7/8

        """,
    }
  })
}

test "the help doesn't say that a calendar can be repeated" with scenarios {
  with_script(one_page, () => {
    expect run_command(each("--help", "-h")) == CommandResult {
      stdout: """
        usage: eighths [options] SCRIPT
        Measures a screenplay's scenes in eighths of a page, and prints a strip board of shooting days.
          SCRIPT               a screenplay in plain text (Fountain)
          -t, --target PAGES   pages to shoot in a day (5 by default)
          -c, --calendar FILE  the shoot's dates, and when actors and locations can be had
          --together LIST      scenes to shoot on one day, such as 3,12A (can be repeated)
          -h, --help

        """,
    }
  })
}
