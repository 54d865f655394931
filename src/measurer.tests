// These tests call the real Python.
import unicode
import ./drafts { Draft, Measured, Parenthesis, Place, Setting, Speakers, Style, Time }

fn scenes_of(text: Str) -> List<Scene> { Script.parse(text).scenes() }
fn lines_of(text: Str) -> List<Int> { scenes_of(text).map(scene => Int(scene.lines)) }

test "a script is split at its headings" {
  scenes = scenes_of("""
    FADE IN:

    INT. HOUSE - KITCHEN - DAY

    Interior lights flicker.

    ext. house -- night #1A#

    INT./EXT. CAR - MOVING
    ...and it won't start.
    I/E BARN

    .A DREAM
    """)

  expect scenes.map(scene => "{scene.number}|{scene.heading}|{scene.location}|{scene.lines}") == [
    "1|INT. HOUSE - KITCHEN - DAY|HOUSE|6",
    "1A|EXT. HOUSE -- NIGHT|HOUSE|2",
    "3|INT./EXT. CAR - MOVING|CAR|4",
    "4|I/E BARN|BARN|2",
    "5|A DREAM|A DREAM|1",
  ]
}

table Opener   | typed: Str {
  double       | `"`
  double_left  | "“"
  double_right | "”"
  double_low   | "„"
  single       | "'"
  single_left  | "‘"
  single_right | "’"
  single_low   | "‚"
  parenthesis  | "("
}

type Openers = List<Opener> where it.size <= 4

test "a full stop forces a heading if only quotes and parentheses come before its first word" (
  openers: Openers,
) {
  (rest, is_heading) = each(
    ("ROOF", true),
    ("70S", true),
    ("ÉTÉ", true),
    ("..and then", false),
    (" . . and then", false),
    (" ROOF", false),
    ("-ROOF", false),
    ("", false),
  )

  heading = "{openers.map(opener => opener.typed).join("")}{rest}"
  scenes = scenes_of("INT. A\n\nAL\nHi.\n\n.{heading}\n\nBO\nHo.")
  expect scenes.map(scene => "{scene.heading}: {scene.cast.join(" + ")}").join("; ")
    == if is_heading { "INT. A: AL; {heading}: BO" } else { "INT. A: AL + BO" }
}

test "a place is one location, however its heading is punctuated" {
  heading = each("INT. / EXT. AL'S CAR", "INT - AL'S CAR - DAY", "INT\tAL'S CAR", "INT. AL’S CAR")
  expect scenes_of("EXT. AL'S CAR\n\n{heading}").map(scene => scene.location)
    == ["AL'S CAR", "AL'S CAR"]
}

test "a time of day is kept if it's all of the location, or isn't the heading's last word" {
  (heading, location) = each(
    ("EXT. DAY", "DAY"),
    ("EXT. DAY.", "DAY."),
    ("EXT - NIGHT", "NIGHT"),
    ("EXT. -NIGHT", "-NIGHT"),
    (".LATER", "LATER"),
    ("EXT. ALL-NIGHT - DAY", "ALL-NIGHT"),
    ("INT. CAR, DAY, LATER", "CAR, DAY"),
  )
  expect scenes_of(heading)[0].location == location
}

test "a location runs to the first dash, and keeps a time of day that no mark sets off" {
  expect scenes_of("INT. KITCHEN - SMITH HOUSE")[0].location == "KITCHEN"
  expect scenes_of("INT. HOUSE DAY")[0].location == "HOUSE DAY"
}

test "a line that starts with its scene number is no heading" {
  expect scenes_of("INT. A\n\n12 INT. HOUSE") == scenes_of("INT. A\n\nRain.")
}

test "parentheses change no location, wherever they stand" (
  setting: Setting,
  place: Place,
  time: Time?,
  parentheses: List<Parenthesis>,
) {
  // Right below text, a heading only counts if it's in capitals.
  above = each("Rain.\n", "Rain.\n\n")
  plain = unicode.upper("{place.typed}{time?.typed() else ""}")
  typed = drafts.with_parentheses(plain, parentheses, " ,")

  // A full stop before an empty parenthesis forces no heading.
  lead = if setting is :forced and (typed.starts_with("()") or typed.starts_with("( ")) {
    "INT."
  } else {
    setting.typed()
  }

  scenes = scenes_of("INT. A\n\n{above}{unicode.upper(lead)}{typed}")
  expect scenes.map(scene => scene.location) == ["A", "{place.location}"]
}

test "a parenthesis leaves no dash behind, and stays if there's no other place" {
  (heading, location) = each(
    ("INT. CAR - (MOVING)", "CAR"),
    ("INT. CAR - (MOVING).", "CAR"),
    ("INT. CAR (MOVING)- BACK SEAT", "CAR"),
    ("INT. AL (OLD)'S DRIVE (OLD)-IN", "AL'S DRIVE-IN"),
    ("INT (DREAM)'70S DINER", "'70S DINER"),
    (`INT (DREAM)"THE PIT (EMPTY)"`, `"THE PIT"`),
    ("INT. ??? (DREAM)", "???"),
    ("EXT. -NIGHT (DREAM)", "-NIGHT"),
    ("INT. (UNKNOWN)", "(UNKNOWN)"),
    ("INT. (UNKNOWN).", "(UNKNOWN)."),
    ("INT. (UNKNOWN), DAY (DREAM)", "(UNKNOWN)"),
    ("INT - (UNKNOWN) - HALL - DAY", "(UNKNOWN)"),
    ("INT. (HERE - OR THERE) (DREAM) - DAY", "(HERE - OR THERE) (DREAM)"),
  )
  expect scenes_of(heading)[0].location == location
}

test "a curly apostrophe doesn't make two people of one" {
  expect scenes_of("INT. A\n\nO'NEIL\nYes.\n\nO’NEIL\nNo.")[0].cast == ["O'NEIL"]
}

test "the cast is whoever speaks" {
  scenes = scenes_of("""
    INT. HALL - DAY

    MARA (V.O.)
    Hello.

    @McCoy ^
    Hello.

    MARA (CONT'D)
    Anyone?

    BANG!

    !THE DOOR
    swings open on TOM.

    CUT TO:
    black.
    """)

  expect scenes[0].cast == ["MARA", "MCCOY"]
}

fn cast_of(cue: Str) -> List<Text> { scenes_of("INT. A\n\n{cue}\nHi.")[0].cast }

test "a speaker's line casts the names on it, and nobody else" (speakers: Speakers) {
  expect cast_of(speakers.typed()) == Set.of(speakers.names()).keys().sorted()
}

test "parentheses change no speaker, wherever they stand" (
  speakers: Speakers,
  parentheses: List<Parenthesis>,
) {
  // One before a comma would make two people of TOM, JR.
  breaks = if speakers is :one(_) { " /" } else { " /," }
  cue = drafts.with_parentheses(speakers.typed(), parentheses, breaks)
  expect cast_of(cue) == Set.of(speakers.names()).keys().sorted()
}

test "punctuation after a parenthesis is no part of a name, and divides only names" {
  (cue, cast) = each(
    ("MARA (V.O.):", "MARA"),
    ("MARA (V.O.) - CONT'D", "MARA"),
    ("MARA (V.O.). / TOM (O.S.)!", "MARA + TOM"),
    ("MARA (V.O.) , TOM", "MARA + TOM"),
    ("MARA (V.O.) / ???", "??? + MARA"),
    ("MARA(V.O.)AND TOM", "MARA + TOM"),
    ("MARA & (OTHERS)", "MARA"),
    ("MARA & (OTHERS", "MARA"),
    ("TOM, JR. (O.S.),", "TOM, JR."),
    ("TOM, JR. (O.S.)/", "JR. + TOM"),
    ("TOM, JR. (O.S.)/CONT'D", "TOM, JR."),
    ("TOM, JR. (O.S.), CONT'D", "TOM, JR."),
    ("@Mara (V.O.)/(O.S.)", "MARA"),
  )
  expect cast_of(cue).join(" + ") == cast
}

test "a line that's no speaker without its parentheses is none with them" {
  line = each(
    "(MORE)",
    "(MORE) (CONT'D).",
    "@(MORE).",
    "(YOUNG MARA",
    "(YOUNG) Mara",
    "(LATER) !BANG",
    "(FLASHBACK) INT. BAR",
    "DISSOLVE (SLOW) TO:",
    "CUT TO: (LATER)",
  )
  expect cast_of(line).is_empty()
}

test "V.O. and the like are only left out at the end of a name" {
  (cue, cast) = each(
    ("O.C. V.O.", "O.C."),
    ("O.C./MARA", "MARA + O.C."),
    ("MARA & O.C.", "MARA + O.C."),
    ("MARA, AND O.C., V.O.", "MARA + O.C."),
    ("MARA/O.C.", "MARA"),
    ("MARA V.O., TOM", "MARA V.O., TOM"),
    ("MARA V.O./O.S., TOM", "MARA V.O., TOM"),
    ("MARA [V.O.]", "MARA [V.O.]"),
    ("MARA V.O", "MARA V.O"),
    ("MARA-V.O.", "MARA-V.O."),
    ("MARA - CONT'D", "MARA -"),
    ("MARA CONT‘D", "MARA"),
    ("MARA CONTD", "MARA CONTD"),
    ("MARA cont'd", ""),
  )
  expect cast_of(cue).join(" + ") == cast
}

test "a parenthesis that's never closed holds no more speakers" {
  expect scenes_of("INT. A\n\nAL & BO (V.O./ON PHONE\nHi.")[0].cast == ["AL", "BO"]
}

test "Mc and Mac count as capitals in a heading that's right below text" {
  name = each("McCOY'S", "OLD MacRAE'S", "SMITH-McÉWAN'S")
  expect scenes_of("INT. A\n\nRain.\nINT. {name}") == scenes_of("INT. A\n\nRain.\n\nINT. {name}")
}

test "action that starts with a name and a parenthesis isn't a speech" {
  action = each(
    "TOM (17) and IDA (70s) watch.\nNobody speaks.",
    "CLOSE ON (the knife) as it falls.\nIt sticks.",
    "TOM (17, in borrowed boots and\nan oilskin) watches.",
  )
  expect scenes_of("INT. A\n\n{action}") == scenes_of("INT. A\n\n!{action}")
}

test "a mark at the start of a line overrules a wrong guess" {
  (text, summary) = each(
    (".45 caliber", "A: ; 45 CALIBER: "),
    ("!.45 caliber", "A: "),
    ("AL\nEXT. 204!", "A: ; 204!: "),
    ("AL\n!EXT. 204!", "A: AL"),
    ("THE ROOF\nRain.", "A: THE ROOF"),
    (".THE ROOF\nRain.", "A: ; THE ROOF: "),
    ("FADE OUT.\nTHE END", "A: FADE OUT."),
    ("!FADE OUT.\nTHE END", "A: "),
    ("DeWITT\nHi.", "A: "),
    ("@DeWITT\nHi.", "A: DEWITT"),
    ("AC/DC\nHi.", "A: AC + DC"),
    ("@AC/DC\nHi.", "A: AC/DC"),
    ("AL\n# 1 fan", "A: "),
    ("AL\n!# 1 fan", "A: AL"),
    ("#1 FAN\nHi.", "A: "),
    ("@#1 FAN\nHi.", "A: #1 FAN"),
    ("SILENCE.\n===\nAL\nHi.", "A: SILENCE."),
    ("!SILENCE.\n===\nAL\nHi.", "A: AL"),
  )

  scenes = scenes_of("INT. A\n\n{text}")
  expect scenes.map(scene => "{scene.location}: {scene.cast.join(" + ")}").join("; ") == summary
}

test "right below text, a mark only forces a heading in capitals" {
  line = each(".The Roof", "@Mara", "@MARA")
  expect scenes_of("INT. A\n\nRain.\n{line}\nHi.") == scenes_of("INT. A\n\nRain.\nMore rain.\nHi.")
  expect scenes_of("INT. A\n\nRain.\n.THE ROOF").size == 2
}

test "dialogue may start with # or =" {
  line = each("#1 fan, that's me.", "#blessed", "=)")
  expect scenes_of("INT. A\n\nAL\n{line}") == scenes_of("INT. A\n\nAL\nHello.")
}

test "someone who speaks above the first heading is in the first scene's cast" {
  scenes = scenes_of("OVER BLACK\n\nIDA (V.O.)\nOnce.\n\nINT. A\n\nAL\nHello.\n\nINT. B")
  expect scenes[0].cast == ["AL", "IDA"] and scenes[1].cast.is_empty()
}

test "action, dialogue and parentheticals wrap at their own widths" {
  expect lines_of("INT. A\n\n{"x".repeat(61)}") == [3]
  expect lines_of("INT. A\n\n{"x".repeat(62)}") == [4]
  expect lines_of("INT. A\n\nMARA\n{"x".repeat(35)}") == [4]
  expect lines_of("INT. A\n\nMARA\n{"x".repeat(36)}") == [5]
  expect lines_of("INT. A\n\nMARA\n({"x".repeat(23)})") == [4]
  expect lines_of("INT. A\n\nMARA\n({"x".repeat(24)})") == [5]
}

test "emphasis takes space in action and dialogue, but not in a heading" {
  expect lines_of("INT. A\n\n*{"x".repeat(60)}*") == [4]
  expect lines_of("INT. A\n\nMARA\n_{"x".repeat(34)}_") == [5]
  expect lines_of("**INT. {"X".repeat(56)}**") == [1]
}

test "a note between two words leaves one space" {
  hidden = each("[[a]]", "/* a */", "[[a]][[b]]", "[[a]] /* b */")
  expect lines_of("INT. A\n\n{"x".repeat(30)} {hidden} {"x".repeat(30)}") == [3]
  expect lines_of("INT. A\n\n{"x".repeat(30)} {hidden} {"x".repeat(31)}") == [4]
}

test "a line of two spaces keeps a speech or a note going" {
  expect lines_of("INT. A\n\nAL\nWell.\n  \n{"x".repeat(36)}") == [7]
  expect lines_of("INT. A\n\nAL\nWell.\n===\n  \n{"x".repeat(36)}") == [7]
  expect scenes_of("INT. A\n\n[[Was:\n  \nINT. OLD\nIDA\nGone.]]") == scenes_of("INT. A")
}

test "two lines of two spaces end a speech, and so does one right below its cue" {
  expect lines_of("INT. A\n\nAL\nWell.\n  \n  \n{"x".repeat(36)}") == [6]
  expect scenes_of("INT. A\n\nAL\n  \nWell.")[0].cast.is_empty()
}

test "a cue below a line of two spaces starts another speech" {
  cue = each("BO", "@x é")
  expect scenes_of("INT. A\n\nAL\nWell.\n  \n{cue}\nNo.")
    == scenes_of("INT. A\n\nAL\nWell.\n\n{cue}\nNo.")
}

test "an accented letter is one character, however it's encoded" {
  letter = each("\u{e9}", "e\u{301}")
  expect lines_of("INT. A\n\n{letter.repeat(61)}") == [3]
  expect lines_of("INT. A\n\n{letter.repeat(62)}") == [4]
}

test "what isn't printed takes no space" {
  text = """
    Title: Rain
    Author: Ann

    # Act one
    = They meet.

    INT. A [[find a place]]


    MARA
    [[softer?]]
    Hello.

    ===

    /*
    INT. CUT SCENE

    TOM
    Gone.
    */
    """

  expect scenes_of(text) == scenes_of("INT. A\n\nMARA\nHello.")
}

test "a /* in a note doesn't start a cut" {
  expect scenes_of("INT. A [[see refs/*.jpg]]\n\nINT. B\n\nAL\nHello. /* old */")
    == scenes_of("INT. A\n\nINT. B\n\nAL\nHello.")
}

test "emphasis beside a slash doesn't start or end a cut" {
  expect scenes_of("INT. A\n\n**AL**/**BO**\nHi.\n\nINT./*EXT.* B\n\n*CY*/*DI*/*ED*\nBye.")
    == scenes_of("INT. A\n\nAL/BO\nHi.\n\nINT./EXT. B\n\nCY/DI/ED\nBye.")
  expect scenes_of("INT. A\n\n/*\n**AL**/BO\nGone.\n*/") == scenes_of("INT. A")
}

test "a cut that touches a heading or a name is still a cut" {
  line = each(
    "**INT. BAR**/*OLD*/",
    "INT. /*OLD*/**BAR**",
    "INT. BA/*OLD*/R",
    "INT. BAR/**OLD**/",
    "INT. BAR /***OLD**\n\n**AL***/",
  )
  expect scenes_of("{line}\n\n**AL**/*BO*/ (V.O.)\nHi.") == scenes_of("INT. BAR\n\nAL\nHi.")
}

test "a stray /* in action or dialogue starts a cut, even if it's meant as emphasis" {
  above = each("", "AL\n")
  expect scenes_of("INT. A\n\n{above}Say *yes*/*no*.\n\nINT. B /* old */")
    == scenes_of("INT. A\n\n{above}Say *yes*")
}

test "a speech or a heading is found where a cut or a page break took its blank line" {
  hidden = each("\n/*\nBO\nGone.\n*/\n", " /* More.\n\nINT. CUT\n*/\n", "\n===\n", "\n# Act two\n")
  expect scenes_of("INT. A\n\nAL\nHello.{hidden}CY\nBye.{hidden}EXT. McCOY'S")
    == scenes_of("INT. A\n\nAL\nHello.\n\nCY\nBye.\n\nEXT. McCOY'S")
}

test "notes and cuts that are never closed are printed, and don't slow the measurer" {
  expect lines_of("INT. A\n\n{"/* x [[ y\n".repeat(20_000)}\nINT. B") == [20_003, 1]
}

test "a title page doesn't swallow a heading that's right below it" {
  margin = each("", "    ")
  expect scenes_of("{margin}Title: Rain\n{margin}INT. A") == scenes_of("INT. A")
}

test "an indented line on the title page isn't a scene" {
  line = each("    ext. 204", "\tEst. 1900", "   INT. SALES: ACME FILMS")
  expect scenes_of("Title: Rain\nContact:\n{line}\n    555 0100\n\nINT. A") == scenes_of("INT. A")
}

test "a title page that starts with another key is counted as script" {
  expect lines_of("Copyright: Ann\nTitle: Rain\n\nINT. A") == [4]
  expect lines_of("Title: Rain\nCopyright: Ann\n\nINT. A") == [1]
}

test "notes and cuts in or above the title page take no space, and hold no scenes" {
  opening = each(
    "[[second draft]]\nTitle: Rain",
    "/* second draft */\n\nTitle: Rain",
    "Title: Rain\n/*\nINT. CUT\n*/",
    "Title: Rain\n/* old\n\nINT. CUT\n\nTOM\nGone.\n*/",
  )
  expect scenes_of("{opening}\n\nINT. A") == scenes_of("INT. A")
}

test "a byte-order mark and Windows line endings change nothing" {
  expect scenes_of("\u{feff}INT. A\r\n\r\nMARA\r\nHello.\r\n")
    == scenes_of("INT. A\n\nMARA\nHello.")
}

test "a NUL is left out, as a note is" {
  expect scenes_of("I\x00NT. A\n\nA\x00L\n\x00\nHello.") == scenes_of("INT. A\n\nAL\nHello.")
}

test "lines that end CR CR LF have blank lines between them" {
  expect scenes_of("INT. A\r\r\n\r\r\nAL\r\r\nHello.") == scenes_of("INT. A\n\nAL\n\nHello.")
}

test "an invisible mark doesn't hide a heading, or make two people of one" {
  mark = each("\u{feff}", "\u{200f}")
  expect scenes_of("INT. A\n\n{mark}INT. B\n\n@{mark}דנה\nכן\n\n@דנה\nלא")
    == scenes_of("INT. A\n\nINT. B\n\n@דנה\nכן\n\n@דנה\nלא")
}

test "the page total counts every line" {
  expect Script.parse("INT. A\n\nRain.\n\nINT. B").page_total()
    == PageTotal { lines: 5, lines_per_page: 55 }
}

test "a script with no scenes is refused" {
  expect Script.parse(each("", "Just some words.")) fails Unmeasurable {
    reason: "there's no scene heading, such as INT. KITCHEN - DAY",
  }
}

test "two scenes can't share a number" {
  expect Script.parse("INT. A #2#\n\nINT. B") fails Unmeasurable {
    reason: "two scenes are numbered 2: INT. A and INT. B",
  }
}

// A heading, a line of action and the blank line after each.
type SceneLines = Int where 4 <= it <= 200

// Returns the counts for a script whose scenes take these numbers of lines.
fn eighths_of(sizes: [SceneLines]) -> List<Int> {
  // The last scene has no blank line after it, so it gets another line of action.
  text = sizes.map(size => "INT. A\n\n{"Rain.\n".repeat(size - 3)}").join("\n") + "Rain."
  expect lines_of(text) == sizes.map(size => Int(size))
  scenes_of(text).map(scene => scene.eighths)
}

test "a full page is eight eighths, and another line makes it nine" {
  expect eighths_of([55]) == [8]
  expect eighths_of([56]) == [9]
}

test "spare eighths go to the scenes that lost most by rounding down" {
  expect eighths_of([15, 20, 20]) == [2, 3, 3]
}

test "very short scenes get their eighths from longer ones" {
  expect eighths_of([4, 4, 4, 43]) == [1, 1, 1, 5]
}

test "the counts add up, unless there are more scenes than eighths" (
  first: SceneLines,
  rest: List<SceneLines>,
) {
  sizes = [first] + rest
  counts = eighths_of(sizes)
  expect counts.all(count => count >= 1)
  expect counts.sum() == max((8 * sizes.sum(size => Int(size))).ceil_div(55), sizes.size)
}

type LongSceneLines = SceneLines where it >= 7

test "with no very short scene, each count is within an eighth of its true length" (
  first: LongSceneLines,
  rest: List<LongSceneLines>,
) {
  sizes = ([first] + rest).map(size => SceneLines(size))
  for index, count in eighths_of(sizes) { expect (count * 55 - sizes[index] * 8).abs() < 55 }
}

// Settles the difference from the page total as NOTES.md says, by trying every scene each time.
fn shared_out(sizes: [Int]) -> List<Int> {
  total = max((8 * sizes.sum()).ceil_div(55), sizes.size)
  var counts = sizes.map(size => max(8 * size / 55, 1))
  while counts.sum() != total {
    step = (total - counts.sum()).sign()
    able = List.filled_by(sizes.size, index => index).filter(index => counts[index] + step >= 1)
    nearest = able.min_by(index => ((counts[index] + step) * 55 - 8 * sizes[index]).abs())
      else panic("the total has an eighth for each scene")
    counts[nearest] += step
  }

  counts
}

test "a script that mixes dialogue, wrapping, notes and cuts is measured by the rules" (
  draft: Draft,
) {
  script = Script.parse(draft.typed())
  scenes = script.scenes()
  expected = draft.measured()
  sizes = expected.map(scene => scene.lines)

  expect scenes.map(scene => Measured {
    number: scene.number,
    location: scene.location,
    cast: scene.cast,
    lines: scene.lines,
  }) == expected

  expect script.page_total() == PageTotal { lines: sizes.sum(), lines_per_page: 55 }
  expect scenes.map(scene => scene.eighths) == shared_out(sizes)
}

test "emphasis on the headings and the cues changes nothing" (draft: Draft, style: Style) {
  expect scenes_of(draft.typed(style)) == scenes_of(draft.typed())
}

test "omitted scenes change nothing in a fully numbered script" (drawn: Draft) {
  draft = drawn.fully_numbered()
  script = Script.parse(draft.typed())
  without = Script.parse(draft.without_omitted().typed())
  expect script.scenes() == without.scenes() and script.page_total() == without.page_total()
}

table Invisible | typed: Str {
  byte_order    | "\u{feff}"
  zero_width    | "\u{200b}"
  word_joiner   | "\u{2060}"
  soft_hyphen   | "\u{ad}"
  left_to_right | "\u{200e}"
  right_to_left | "\u{200f}"
  arabic_letter | "\u{61c}"
  embedding     | "\u{202b}"
  isolate       | "\u{2067}"
}

type Spacing = Int where 1 <= it <= 20

test "invisible marks change nothing, wherever they are" (
  draft: Draft,
  mark: Invisible,
  spacing: Spacing,
) {
  text = draft.typed()
  var marked = ""
  for index, c in text.char_list() {
    if index % spacing == 0 { marked.add(mark.typed) }
    marked.push_char(c)
  }

  expect scenes_of(marked) == scenes_of(text)
}
