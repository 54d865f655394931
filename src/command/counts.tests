// The whole command, when the measurer's counts are refused or get a warning.
import server/scenarios { CommandResult, run_command }
import /src/main { stopped, with_script }
import /src/measurer { Measurer, Scene }
import /src/passages { montage, one_page, rain }

// Counts that are refused.

test "more scenes than eighths stops the command, and the short ones are named" with scenarios {
  with_script("INT. A\n\nINT. B\n\n{"Rain.\n".repeat(5)}\nINT. C", () => {
    expect run_command("script") == stopped(1, """
      the counts add up to more than the script's page total of 1/4. These scenes are involved:
        scene 1, INT. A: 2 lines, counted as 1/8
        scene 3, INT. C: 1 line, counted as 1/8
      """)
  })
}

test "a heading with nothing below it is a scene, which can make the sum too high" with scenarios {
  script = "INT. HALL - DAY\n\nINT. CAFE - DAY\n\n{"Rain.\n".repeat(5)}\nEXT. PIER - DAY\n"
  with_script(script, () => {
    expect run_command("script") == stopped(1, """
      the counts add up to more than the script's page total of 1/4. These scenes are involved:
        scene 1, INT. HALL - DAY: 2 lines, counted as 1/8
        scene 3, EXT. PIER - DAY: 1 line, counted as 1/8
      """)
  })
}

// Makes the measurer give this count for the first scene of `one_page`.
fn miscount(eighths: Int) {
  Measurer.scene.answer_next(Scene {
    index: 0,
    number: "1",
    heading: "INT. BARN",
    location: "BARN",
    cast: [],
    lines: 28,
    eighths,
  })
}

test "a count under one eighth stops the command" with scenarios {
  (eighths, shown) = each((0, "0"), (-3, "less than 0"))
  miscount(eighths)
  with_script(one_page, () => {
    expect run_command("script") == stopped(1, """
      every scene needs at least one eighth, and these don't have it:
        scene 1, INT. BARN: 28 lines, counted as {shown}
      """)
  })
}

test "a sum that's an eighth short stops the command" with scenarios {
  miscount(3)
  with_script(one_page, () => {
    expect run_command("script") == stopped(1, """
      the counts add up to less than the script's page total of 1. These scenes are involved:
        scene 1, INT. BARN: 28 lines, counted as 3/8
      """)
  })
}

// Warnings.

test "a scene that's counted as less than it runs gets a warning" with scenarios {
  with_script("INT. HALL - DAY\n\n{rain(27)}{montage(6)}", () => {
    expect run_command("script") == CommandResult {
      stdout: """
        DAY 1: HALL, ROAD
          1  INT. HALL - DAY  3/4
          2  EXT. ROAD - DAY  1/8
          3  EXT. ROAD - DAY  1/8
          4  EXT. ROAD - DAY  1/8
          5  EXT. ROAD - DAY  1/8
          6  EXT. ROAD - DAY  1/8
          7  EXT. ROAD - DAY  1/8
          Pages: 1 1/2

        7 scenes in 1 day
        Daily target: 5
        Script pages: 1 1/2

        """,
      stderr: "eighths: warning: scene 1, INT. HALL - DAY, runs 1 but is counted as 3/4\n",
    }
  })
}

test "warnings are in script order, and can't hold an escape code" with scenarios {
  script = "INT. HALL #90#\n\n{rain(27)}INT. \x1b[31mBAR\n\n{rain(27)}INT. HALL #1#\n\n{rain(27)}"
  with_script("{script}{montage(9)}", () => {
    expect run_command("script").stderr == """
      eighths: warning: scene 90, INT. HALL, runs 1 but is counted as 7/8
      eighths: warning: scene 2, INT. \\x1b[31MBAR, runs 1 but is counted as 7/8
      eighths: warning: scene 1, INT. HALL, runs 1 but is counted as 7/8

      """
  })
}
