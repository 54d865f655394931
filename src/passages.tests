// Passages of script, from which the command's tests put their own scripts together.

// Two scenes of half a page each.
pub const one_page = "INT. BARN\n\n{"Rain.\n".repeat(25)}\nEXT. PIER\n\nAL\n{"Wait.\n".repeat(24)}"

// This many paragraphs of action, of one line each.
pub fn rain(paragraphs: Size) -> Text { "Rain falls on the roof.\n\n".repeat(paragraphs) }

// One line of dialogue, below this speaker's line.
pub fn speech(cue: Str) -> Text { "{cue}\nWe should go now.\n\n" }

// A scene of about a quarter of a page, with two speakers.
pub fn exchange(heading: Str, first: Str = "MARA", second: Str = "TOM") -> Text {
  "{heading}\n\n{rain(1)}{speech(first)}{speech(second)}{rain(2)}"
}

// Each of these scenes is too short to fill the eighth that it gets.
pub fn montage(scenes: Size) -> Text { "EXT. ROAD - DAY\n\n{rain(1)}".repeat(scenes) }
