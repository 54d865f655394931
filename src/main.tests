// These tests run the real main and the real Python on a simulated machine. So do those in
// command/, which has a file for each of the command's features.
import server/scenarios { CommandResult, run_command, start_command }
import ./drafts { Draft }
import ./passages { one_page, rain, speech }
import ./lengths

pub fn with_script(script: [u8], scene: fn()) {
  scenarios.run(main, autostart: false, files: [("script", script)], scene)
}

pub fn stopped(exit_code: u8, message: Str) -> CommandResult {
  CommandResult { exit_code, stderr: "eighths: {message}\n" }
}

pub type SmallTarget = Int where 1 <= it <= 16

// The options.

test "the target is five pages unless another is given" with scenarios {
  with_script(one_page, () => {
    expect run_command("script") == CommandResult {
      stdout: """
        DAY 1: BARN, PIER
          1  INT. BARN  1/2
          2  EXT. PIER  1/2  AL
          Cast: AL
          Pages: 1

        2 scenes in 1 day
        Daily target: 5
        Script pages: 1

        """,
    }

    expect run_command("script --target 7/8").stdout.contains("in 2 days\nDaily target: 7/8\n")
  })
}

test "the last target counts, and divides a long location by cast" with scenarios {
  script = "INT. HOUSE - HALL - DAY\n\n{speech("MARA")}{rain(4)}"
    + "INT. HOUSE - ATTIC - DAY\n\n{speech("TOM")}{rain(4)}"
    + "EXT. PIER - NIGHT\n\n{speech("IDA")}{rain(15)}"
    + "INT. HOUSE - HALL - NIGHT\n\n{speech("MARA")}{rain(4)}"
    + "INT. HOUSE - ATTIC - NIGHT\n\n{speech("TOM")}{rain(5)}"

  with_script(script, () => {
    expect run_command("script -t 5 --target 4/8") == CommandResult {
      stdout: """
        DAY 1: HOUSE
          1  INT. HOUSE - HALL - DAY     1/4  MARA
          4  INT. HOUSE - HALL - NIGHT   1/4  MARA
          Cast: MARA
          Pages: 1/2

        DAY 2: HOUSE
          2  INT. HOUSE - ATTIC - DAY    1/4  TOM
          5  INT. HOUSE - ATTIC - NIGHT  1/4  TOM
          Cast: TOM
          Pages: 1/2

        DAY 3: PIER
          3  EXT. PIER - NIGHT           5/8  IDA
          Cast: IDA
          Pages: 5/8 (one scene, over the target)

        5 scenes in 3 days
        Daily target: 1/2
        Script pages: 1 5/8

        """,
    }
  })
}

test "a target that isn't a length is refused" with scenarios {
  target = each("0", "4.5", "1/3", "99999999999999999999")
  with_script(one_page, () => {
    outcome = run_command("script --target {target}")
    expect outcome.exit_code == 2 and outcome.stdout == ""
    expect outcome.stderr.contains("at least 1/8")
  })
}

test "the help gives the default target as a length" with scenarios {
  with_script(one_page, () => {
    expect run_command("--help").stdout.contains("pages to shoot in a day (5 by default)")
  })
}

test "the help doesn't say that a calendar can be repeated" with scenarios {
  with_script(one_page, () => {
    expect run_command(each("--help", "-h")) == CommandResult {
      stdout: """
        usage: eighths [options] SCRIPT
        Measures a screenplay's scenes in eighths of a page, and prints a strip board of shooting days.
          SCRIPT               a screenplay in plain text (Fountain)
          -t, --target PAGES   pages to shoot in a day (5 by default)
          -c, --calendar FILE  the shoot's dates, and when actors and locations can be had
          --together LIST      scenes to shoot on one day, such as 3,12A (can be repeated)
          -h, --help

        """,
    }
  })
}

// Reading the file, and writing the board.

test "a file that isn't a script is refused" with scenarios {
  with_script("Dear Ann,", () => {
    expect run_command("script")
      == stopped(1, "there's no scene heading, such as INT. KITCHEN - DAY")
    expect run_command("missing") == stopped(2, "\"missing\": no such file or folder")
  })
}

test "a file that isn't UTF-8 is refused" with scenarios {
  with_script([0xff, 0xfe], () => {
    outcome = run_command("script")
    expect outcome.exit_code == 2 and outcome.stderr.contains("UTF-8")
  })
}

test "a board that can't be written is reported" with scenarios {
  with_script(one_page, () => {
    process = start_command("script")
    process.close_output()
    expect process.wait_for_exit(1m) == 3
  })
}

// Generated scripts.

test "a damaged script gives a board or a message" (position: u16, new_byte: u8?) with scenarios {
  var script =
    copy "Title: A\n\n.B #1#\n\n/* c */ [[d]]\n@E (V.O.) ^\n(f)\ng\n\nINT. H - DAY\n\n!I".bytes
  index = Int(position) % script.size
  if new_byte is some(byte) { script[index] = byte } else { script.truncate(index) }
  with_script(script, () => {
    outcome = run_command("script")
    expect outcome.exit_code <= 2 and outcome.stdout.is_empty() == (outcome.exit_code != 0)
  })
}

test "a drawn script's board has each scene once, under its location and with its cast" (
  draft: Draft,
  target: SmallTarget,
) with scenarios {
  scenes = draft.measured()
  page_total = (8 * scenes.sum(scene => scene.lines)).ceil_div(55)
  with_script(draft.typed(), () => {
    outcome = run_command("script --target \"{lengths.format(target)}\"")
    if scenes.size > page_total {
      expect outcome.exit_code == 1 and outcome.stdout == ""
      expect scenes.any(scene => outcome.stderr.contains("\n  scene {scene.number}, "))
      return
    }

    expect outcome.exit_code == 0
    blocks = outcome.stdout.split_text("\n\n").list()
    var numbers = List<Text>(), warnings = Map<Text, Text>(), script_sum = 0
    for index, block in blocks[..blocks.size - 1] {
      lines = block.lines()
      var locations = Set<Text>(), cast = Set<Text>(), day_sum = 0
      for line in lines[1..].filter(line => not line.has(':')) {
        cells = line.split_text("  ").map(cell => cell.trim()).filter(cell => not cell.is_empty())
        scene = scenes.first_where(it => it.number == cells[0]) else panic("no such scene")
        expect cells[3..].join("") == scene.cast.join(", ")
        numbers.push(scene.number)
        locations.add(scene.location)
        cast.extend(scene.cast)
        count = lengths.parse(cells[2]) else panic("a strip's third cell is its length")
        day_sum += count

        runs = lengths.Eighths(8 * scene.lines / 55)
        if count < runs {
          warnings[scene.number] = "eighths: warning: scene {cells[0]}, {cells[1]}, "
            + "runs {lengths.format(runs)} but is counted as {cells[2]}\n"
        }
      }

      over_mark = if day_sum > target { " (one scene, over the target)" } else { "" }
      expect lines[0] == "DAY {index + 1}: {locations.keys().join(", ")}"
      expect cast.is_empty() or lines.has("  Cast: {cast.keys().sorted().join(", ")}")
      expect lines[lines.size - 1] == "  Pages: {lengths.format(day_sum)}{over_mark}"
      script_sum += day_sum
    }

    expect numbers.sorted() == scenes.map(scene => scene.number).sorted()
    expect outcome.stderr == scenes.map(scene => "{warnings.get(scene.number) else ""}").join("")
    expect script_sum == page_total
    expect outcome.stdout.ends_with("\nScript pages: {lengths.format(page_total)}\n")
  })
}
