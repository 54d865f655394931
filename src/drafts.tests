// Scripts for tests to draw. Each part says how it's typed, and how the rules in README.md and
// NOTES.md measure it.

table Emphasis | opens: Str | closes: Str {
  italic       | "*"        | "*"
  bold         | "**"       | "**"
  bold_italic  | "***"      | "***"
  underlined   | "_"        | "_"
  line_outside | "_**"      | "**_"
  line_inside  | "*_"       | "_*"
}

fn Emphasis.around(self, text: Str) -> Text { "{@opens}{text}{@closes}" }

fn Emphasis.around_words(self, text: Str) -> Text {
  var typed = "", was_in_word = false
  for c in text.chars {
    is_in_word = not " \t./,&@()^-—'’".char_list().has(c)
    if is_in_word and not was_in_word { typed.add(@opens) }
    if was_in_word and not is_in_word { typed.add(@closes) }
    typed.push_char(c)
    was_in_word = is_in_word
  }

  if was_in_word { typed.add(@closes) }
  typed
}

// How a script sets off its headings and its cues.
pub type Style = plain | whole_line(Emphasis) | after_lead(Emphasis) | each_word(Emphasis)

// The lead is what's typed before a place or a name, such as INT. or @.
fn Style.typed(self, lead: Str, rest: Str) -> Text {
  match self {
    :plain => "{lead}{rest}"
    :whole_line(emphasis) => emphasis.around("{lead}{rest}")
    :after_lead(emphasis) => "{lead}{emphasis.around(rest)}"
    :each_word(emphasis) => emphasis.around_words("{lead}{rest}")
  }
}

table Side     | typed: Str {
  inside       | "INT"
  outside      | "ext"
  short        | "I/E"
  establishing | "EST"
}

table Slash   | typed: Str {
  tight       | "/"
  after_stop  | "./"
  spaced      | " / "
  spaced_stop | ". / "
  space_after | "./ "
}

table Lead   | typed: Str {
  stop       | ". "
  tight_stop | "."
  space      | " "
  tab        | "\t"
  dash       | " - "
  stop_dash  | ". — "
}

// What's typed in a heading before its place.
pub type Setting = one(Side, Lead) | inside_first(Slash, Lead) | outside_first(Slash, Lead) | forced

pub fn Setting.typed(self) -> Text {
  match self {
    :one(side, lead) => "{side.typed}{lead.typed}"
    :inside_first(slash, lead) => "INT{slash.typed}EXT{lead.typed}"
    :outside_first(slash, lead) => "Ext{slash.typed}Int{lead.typed}"
    :forced => "."
  }
}

pub table Place | typed: Str              | location: Str {
  house         | "HOUSE"                 | "HOUSE"
  kitchen       | "House - Kitchen - DAY" | "HOUSE"
  cafe          | "cafe\u{301} — night"   | "CAFÉ"
  straight      | "AL'S BAR"              | "AL'S BAR"
  curly         | "Al’s bar"              | "AL'S BAR"
  drive_in      | "DRIVE-IN  LOT -- DUSK" | "DRIVE-IN LOT"
  diner         | "ALL-NIGHT DINER"       | "ALL-NIGHT DINER"
  church        | "St. Mary's"            | "ST. MARY'S"
  town          | "PARIS, DAYTON"         | "PARIS, DAYTON"
  parade        | "PARADE, MAY DAY"       | "PARADE, MAY DAY"
  moving        | "CAR (moving - fast)"   | "CAR"
  mill          | "OLD (DISUSED) MILL"    | "OLD MILL"
  unclosed      | "CAR (MOVING"           | "CAR (MOVING"
  decade        | "’70s diner"            | "'70S DINER"
  quoted        | `"THE PIT"`             | `"THE PIT"`
  flashback     | "(Flashback) The Roof"  | "THE ROOF"
}

type TimeWord = day | night | dawn | dusk | morning | afternoon | evening | continuous | later

table TimeMark | typed: Str {
  stop         | "."
  comma        | ","
  hyphen       | "-"
  two_hyphens  | "--"
  en_dash      | "–"
  em_dash      | "—"
}

// The time of day at the end of a heading.
pub data Time {
  space_before: Bool,
  mark: TimeMark,
  space_after: Bool,
  word: TimeWord,
  has_stop: Bool,
}

pub fn Time.typed(self) -> Text {
  before = if @space_before { " " } else { "" }
  after = if @space_after { " " } else { "" }
  "{before}{@mark.typed}{after}{@word.name}{if @has_stop { "." } else { "" }}"
}

table Cue    | typed: Str                    | speaker: Str {
  plain      | "MARA"                        | "MARA"
  voice_over | "MARA (V.O.)"                 | "MARA"
  extensions | "MARA (O.S.) (as (old) self)" | "MARA"
  dual       | "OLD TOM (cont'd) ^"          | "OLD TOM"
  straight   | "O'NEIL"                      | "O'NEIL"
  curly      | "O’NEIL"                      | "O'NEIL"
  forced     | "@McCoy"                      | "MCCOY"
  accented   | "ZOË"                         | "ZOË"
  combining  | "ZOE\u{308}"                  | "ZOË"
  numbered   | "GUARD_2"                     | "GUARD_2"
  starred    | "ZOE\u{308}*2"                | "ZOË*2"
  initials   | "O.C."                        | "O.C."
  comma      | "MARA, V.O."                  | "MARA"
  junior     | "TOM, JR. (O.S./V.O.)"        | "TOM, JR."
  duo        | "@Salt & Pepper/Al V.O."      | "SALT & PEPPER/AL"
  junior_run | "TOM, JR. V.O. / CONT'D"      | "TOM, JR."
  forced_run | "@Mara,v.o./Cont’d"           | "MARA"
  young      | "(young) MARA"                | "MARA"
  cop        | "COP (FEMALE) #1"             | "COP #1"
  full_stop  | "MARA (V.O.)."                | "MARA"
  undivided  | "@Al (O.S.), Jr."             | "AL, JR."
}

// A name that can share a cue with others.
table Name  | typed: Str      | speaker: Str {
  plain     | "MARA"          | "MARA"
  mc        | "McCOY"         | "MCCOY"
  mac       | "DR. MacRAE"    | "DR. MACRAE"
  hyphened  | "LEE-McÉWAN"    | "LEE-MCÉWAN"
  holds_and | "SANDY AND-OR"  | "SANDY AND-OR"
  ampersand | "R&B SINGER"    | "R&B SINGER"
  initials  | "O.C. WEST"     | "O.C. WEST"
  middle    | "DR. O.C. WEST" | "DR. O.C. WEST"
}

table Extension | typed: Str {
  voice_over    | " V.O."
  off_screen    | " O.S."
  off_camera    | " O.C."
  either        | " V.O./O.S."
  continued     | " V.O. (cont'd)"
  slashed       | " (V.O./O.S.)"
  listed        | "(to AL, BO (17) & CY AND DI)"
}

table Separator | typed: Str {
  space         | " "
  comma         | ","
  comma_space   | ", "
  spaced_comma  | " , "
  slash         | "/"
  spaced_slash  | " / "
}

// These need no parentheses.
table BareExtension | typed: Str {
  voice_over        | "V.O."
  off_screen        | "O.S."
  off_camera        | "O.C."
  continued         | "CONT'D"
  curly             | "CONT’D"
}

type Run = List<(Separator, BareExtension)> where it.size <= 3

data Voice { name: Name, extension: Extension?, run: Run }

fn Voice.typed(self) -> Text {
  run = @run.map(((separator, extension)) => "{separator.typed}{extension.typed}")
  "{@name.typed}{@extension?.typed else ""}{run.join("")}"
}

table Joiner   | typed: Str {
  slash        | "/"
  spaced_slash | " / "
  ampersand    | " & "
  word         | " AND "
  comma_word   | ", AND\t"
  parenthesis  | " (O.S.), "
}

// Those who come before a joiner are listed with commas.
type Voices = List<Voice> where 1 <= it.size <= 2
type Groups = List<(Voices, Joiner)> where it.size <= 2

// The line above a speech.
pub type Speakers = one(Cue) | together(Groups, Voice, is_dual: Bool)

pub fn Speakers.typed(self, style: Style = :plain) -> Text {
  match self {
    :one(cue) =>
      style.typed(if cue.typed.starts_with("@") { "@" } else { "" }, cue.typed.trim_prefix("@"))
    :together(groups, last, is_dual) => {
      others = groups.map(((voices, joiner)) => {
        "{voices.map(voice => voice.typed()).join(", ")}{joiner.typed}"
      })

      style.typed("", "{others.join("")}{last.typed()}") + if is_dual { " ^" } else { "" }
    }
  }
}

pub fn Speakers.names(self) -> List<Text> {
  match self {
    :one(cue) => ["{cue.speaker}"]
    :together(groups, last, _) =>
      (groups.flat_map(group => group.0) + [last]).map(voice => "{voice.name.speaker}")
  }
}

// Text that would count for something if it weren't in parentheses.
table Remark | typed: Str {
  nothing    | ""
  voice_over | "V.O."
  small      | "cont'd"
  names      | "TO AL, BO & CY/DI AND ED:"
  dash       | "PARKED - ENGINE ON"
  time       | "INT. BAR, NIGHT"
}

type Depth = Int where 1 <= it <= 4

// `gap` chooses where in a line it goes.
pub data Parenthesis { remark: Remark, depth: Depth, has_space: Bool, gap: u8 }

fn Parenthesis.typed(self) -> Text {
  var text = "({@remark.typed})"
  for _ in 1..@depth { text = "({@remark.typed} {text})" }
  text
}

// Types each parenthesis at an end of the line, or before one of the `breaks` in it.
pub fn with_parentheses(line: Str, parentheses: [Parenthesis], breaks: Str) -> Text {
  gaps = List
    .filled_by(line.size + 1, at => at)
    .filter(at => at == 0 or at == line.size or breaks.bytes.has(line.bytes[at]))

  var text = "{line}"
  placed = parentheses.map(it => (gaps[Int(it.gap) % gaps.size], it))
  for (at, it) in placed.sorted_by(pair => -pair.0) {
    space = if it.has_space { " " } else { "" }
    text.insert(at, if at == 0 { "{it.typed()}{space}" } else { "{space}{it.typed()}" })
  }

  text
}

// Text that would count for something if it weren't hidden.
table Scrap   | typed: Str     | ends_note: Bool {
  words       | "ask IDA"      | false
  heading     | "\nINT. X #1#" | false
  speech      | "\nIDA\nGone." | false
  section     | "\n# Act one"  | false
  cut_opens   | "/*"           | false
  cut_closes  | "*/"           | false
  note_opens  | "[["           | true
  note_closes | "]]"           | true
  two_spaces  | "\n  \nINT. X" | false
  blank_line  | "\n\nIDA\nOh." | true
}

type Scraps = List<Scrap> where it.size <= 4

// This can go anywhere in a line, and can hold anything that doesn't end it.
type Hidden = note(Scraps) | cut(Scraps)

fn Hidden.typed(self) -> Text {
  match self {
    :note(scraps) => "[[{joined(scraps.filter(scrap => not scrap.ends_note))}]]"
    :cut(scraps) => "/*{inside_cut(scraps)}*/"
  }
}

fn inside_cut(scraps: [Scrap]) -> Text { joined(scraps.filter(scrap => scrap is not :cut_closes)) }
fn joined(scraps: [Scrap]) -> Text { scraps.map(scrap => scrap.typed).join(" ") }

// What's typed between a paragraph and the heading or speech below it.
type Divider =
  | blank_line
  | two_spaces
  | cut_lines(Scraps)
  | cut_from_line_end(Scraps)
  | section
  | page_break

fn Divider.typed(self) -> Text {
  match self {
    :blank_line => "\n\n"
    :two_spaces => "\n  \n"
    :cut_lines(scraps) => "\n{cut_of_lines(scraps)}\n"
    :cut_from_line_end(scraps) => " {cut_of_lines(scraps)}\n"
    :section => "\n## Act two\n"
    :page_break => "\n===\n"
  }
}

fn cut_of_lines(scraps: Scraps) -> Text { "/*\n{inside_cut(scraps)}\n*/" }

// Other paragraphs, which have no speaker.
table Other      | typed: Str                 | height: Int {
  transition     | "CUT TO:"                  | 1
  bold_cut       | "**CUT TO:**\nblack."      | 2
  shout          | "BANG!"                    | 1
  stars          | "* * *\nLater."            | 2
  forced_action  | "!THE DOOR\nopens on IDA." | 2
  ellipsis       | "...and then"              | 1
  interior       | "Interior lights flicker.\nest. 1900, says the sign." | 2
  small_mac      | "Macy/MARA\nwait."         | 2
  only_mac       | "BIG Mac\nsizzles."        | 2
  small_and      | "MARA and TOM\nwait."      | 2
  section        | "# Act two"                | 0
  tight_section  | "#Act two"                 | 0
  tight_synopsis | "=IDA leaves."             | 0
  synopsis       | "= IDA leaves."            | 0
  page_break     | "==="                      | 0
  extra_blanks   | "\n \n"                    | 0
}

// In parentheses, the longest word just fits a parenthetical's line.
type WordSize = Int where 1 <= it <= 23
type Repeats = Int where 0 <= it <= 12

// These mean something at the start of a paragraph, but not further down.
table Mark | typed: Str {
  section  | "#"
  synopsis | "="
  centered | ">"
  lyric    | "~"
  speaker  | "@"
}

data Line {
  mark: Mark?,
  word: WordSize,
  repeats: Repeats,
  last_word: WordSize,
  hidden: Hidden?,
  is_aside: Bool,
}

fn Line.words(self) -> List<Text> {
  words = List.filled(@repeats, "x".repeat(@word)) + ["é".repeat(@last_word)]
  if @mark is some(mark) { ["{mark.typed}x"] + words } else { words }
}

fn Line.typed(self) -> Text {
  var words = @words()
  if @hidden is some(hidden) { words.insert(words.size - 1, hidden.typed()) }
  if @is_aside and @repeats > 0 { "({words.join(" ")})" } else { words.join(" ") }
}

fn Line.height(self, width: Int, aside_width: Int) -> Int {
  var sizes = @words().map(word => Int(word.char_count())), limit = width
  if @is_aside and @repeats > 0 {
    sizes[0] += 1
    sizes[sizes.size - 1] += 1
    limit = aside_width
  }

  var height = 0, room = 0
  for size in sizes {
    if size < room {
      room -= 1 + size
    } else {
      height += 1
      room = limit - size
    }
  }

  height
}

// A line of action that begins as a cue would, and goes on in small letters.
data Introduction { cue: Cue, sequel: Sequel }

table Sequel | typed: Str {
  verb       | " waits."
  age        | " (17) waits."
  two_people | " (17) and IDA (70s)"
  runs_on    | " (17, in boots and"
}

// A line that starts with @ is a cue, whatever follows.
fn Introduction.typed(self) -> Text { "{@cue.typed.trim_prefix("@")}{@sequel.typed}" }

type Lines = List<Line> where 1 <= it.size <= 3
type ActionLines = Lines where it[0].mark is none

// A speech's further paragraphs. One that started with a cue would be the next speech.
type Continuation = Lines where it[0].mark is not some(:speaker)
type MoreLines = List<Continuation> where it.size <= 2

type Paragraph =
  | action(ActionLines)
  | introduction(Introduction, Lines)
  | speech(Divider, Speakers, Hidden?, Lines, MoreLines)
  | hidden(Hidden)
  | other(Other)

fn parts(first: Lines, more: MoreLines) -> List<Lines> { [first] + more.map(part => Lines(part)) }

fn typed_lines(lines: [Line]) -> Text { lines.map(line => line.typed()).join("\n") }

fn Paragraph.typed(self, style: Style) -> Text {
  match self {
    :action(lines) => typed_lines(lines)
    :introduction(first, lines) => "{first.typed()}\n{typed_lines(lines)}"
    :speech(_, speakers, hidden, lines, more) => {
      between = if hidden is some(it) { "\n{it.typed()}\n" } else { "\n" }
      speech = parts(lines, more).map(part => typed_lines(part)).join("\n  \n")
      "{speakers.typed(style)}{between}{speech}"
    }
    :hidden(hidden) => hidden.typed()
    :other(other) => other.typed
  }
}

fn Paragraph.height(self) -> Int {
  match self {
    :action(lines) => lines.sum(line => line.height(61, 61))
    :introduction(_, lines) => 1 + lines.sum(line => line.height(61, 61))
    :speech(_, _, _, lines, more) =>
      parts(lines, more).sum(part => 1 + part.sum(line => line.height(35, 25)))
    :hidden(_) => 0
    :other(other) => other.height
  }
}

type Paragraphs = List<Paragraph> where it.size <= 8

table Omission | typed: Str {
  capitals     | "OMITTED"
  capitalized  | "Omitted"
  small        | "omitted"
}

// A scene that's left out. All that's below its heading is hidden.
data Omitted { divider: Divider, word: Omission, has_number: Bool, hidden: Hidden? }
type OmittedScenes = List<Omitted> where it.size <= 2

// The numbers of these scenes start with `prefix`.
fn add_omitted(edit text: Text, scenes: OmittedScenes, prefix: Str, style: Style) {
  for index, scene in scenes {
    number = if scene.has_number { " #{prefix}.{index}#" } else { "" }
    text.add("{scene.divider.typed()}{style.typed(".", scene.word.typed)}{number}")
    if scene.hidden is some(it) { text.add("\n\n{it.typed()}") }
  }
}

data DraftScene {
  omitted_above: OmittedScenes,
  divider: Divider,
  setting: Setting,
  place: Place,
  time: Time?,
  has_number: Bool,
  hidden: Hidden?,
  body: Paragraphs,
}

type DraftScenes = List<DraftScene> where 1 <= it.size <= 8

// A value on the title page, which could pass for part of the script.
type TitleValue = heading(Setting, Place) | cue(Cue) | hidden(Hidden)
type TitleValues = List<TitleValue> where it.size <= 4
data TitlePage { contact: TitleValues, has_tabs: Bool }

fn TitlePage.typed(self) -> Text {
  indent = if @has_tabs { "\t" } else { "   " }
  values = @contact.map(value => match value {
    :heading(setting, place) => "\n{indent}{setting.typed()}{place.typed}"
    :cue(cue) => "\n{indent}{cue.typed}"
    :hidden(hidden) => "\n{indent}{hidden.typed()}"
  })

  "Title: Rain\nContact:{values.join("")}\nAUTHOR: ANN"
}

pub type Draft {
  title: TitlePage?,
  opening: Paragraphs,
  scenes: DraftScenes,
  omitted_at_end: OmittedScenes,
  is_from_windows: Bool,
}

fn add_paragraphs(edit text: Text, paragraphs: [Paragraph], style: Style) {
  for index, paragraph in paragraphs {
    // With no blank line below it, a shout would be a cue, and the title page would go on.
    can_run_on = index == 0 or paragraphs[index - 1] is :other(:shout)
    divider = if paragraph is :speech(drawn, _, _, _, _) and not can_run_on {
      drawn
    } else {
      Divider.blank_line
    }

    text.add("{divider.typed()}{paragraph.typed(style)}")
  }
}

pub fn Draft.typed(self, style: Style = :plain) -> Text {
  var text = if @title is some(page) { page.typed() } else { "" }
  add_paragraphs(edit text, @opening, style)
  for index, scene in @scenes {
    add_omitted(edit text, scene.omitted_above, "{index}", style)
    number = if scene.has_number { " #{90 - index}A#" } else { "" }
    hidden = if scene.hidden is some(it) { it.typed() } else { "" }
    time = if scene.time is some(it) { it.typed() } else { "" }
    heading = style.typed(scene.setting.typed(), "{scene.place.typed}{time}")
    text.add("{scene.divider.typed()}{heading}{number} {hidden}")
    add_paragraphs(edit text, scene.body, style)
  }

  add_omitted(edit text, @omitted_at_end, "end", style)
  text = text.trim_start()
  if @is_from_windows { "\u{feff}{text.replace("\n", "\r\n")}" } else { text }
}

pub fn Draft.fully_numbered(take self) -> Draft {
  var draft = self
  for edit scene in draft.scenes { scene.has_number = true }
  draft
}

pub fn Draft.without_omitted(take self) -> Draft {
  var draft = self
  for edit scene in draft.scenes { scene.omitted_above = [] }
  draft.omitted_at_end = []
  draft
}

pub data Measured { number: Text, location: Text, cast: List<Text>, lines: Int }

pub fn Draft.measured(self) -> List<Measured> {
  List.filled_by(@scenes.size, index => {
    scene = @scenes[index]
    var paragraphs: List<Paragraph> = scene.body
    if index == 0 { paragraphs.extend(@opening) }

    // A blank line follows each paragraph that's printed, except for the script's last.
    heights = [1] + paragraphs.map(paragraph => paragraph.height()).filter(height => height > 0)
    blanks = if index == @scenes.size - 1 { heights.size - 1 } else { heights.size }
    speakers = paragraphs.flat_map(paragraph => {
      if paragraph is :speech(_, cue, _, _, _) { cue.names() } else { List<Text>() }
    })

    position = @scenes[..index + 1].sum(each => each.omitted_above.size + 1)
    Measured {
      number: if scene.has_number { "{90 - index}A" } else { "{position}" },
      location: scene.place.location,
      cast: Set.of(speakers).keys().sorted(),
      lines: heights.sum() + blanks,
    }
  })
}
