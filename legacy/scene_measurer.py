"""Splits a screenplay in Fountain's plain-text format into scenes, and counts their eighths.

This module stands alone: it needs only the standard library, and knows nothing of its callers.
"""
import functools
import heapq
import itertools
import re
import textwrap
import unicodedata

LINES_PER_PAGE = 55

# Characters to a line, in 12-point Courier with the usual margins.
ACTION_WIDTH = 61
DIALOGUE_WIDTH = 35
PARENTHETICAL_WIDTH = 25

SCENE_NUMBER = re.compile(r"#([\w.-]+)#$")


class ScriptError(ValueError):
    """The script can't be measured."""


class Scene:
    def __init__(self, heading_line, position):
        words = _without_emphasis(heading_line).lstrip(".").split()
        heading = unicodedata.normalize("NFC", " ".join(words))
        numbered = SCENE_NUMBER.search(heading)
        self.number = numbered.group(1) if numbered else str(position)
        self.heading = SCENE_NUMBER.sub("", heading).strip().upper()
        self.location = _location(self.heading)
        self.cast = set()
        self.lines = 0
        self.eighths = 0


class Screenplay:
    def __init__(self, scenes, lines):
        self.scenes = scenes
        self.lines = lines


def measure(text):
    """Returns the Screenplay in `text`, or raises ScriptError."""
    scenes = []
    numbered = []  # The scenes, and the omitted ones, which still hold a number and a place.
    starts = []  # The line of the laid-out script on which each scene starts.
    opening_cast = set()  # Those who speak above the first scene.
    lines = 0
    for paragraph, below in itertools.pairwise([*_paragraphs(_printed_lines(text)), None]):
        is_heading = _is_heading(paragraph[0])
        if is_heading:
            numbered.append(Scene(paragraph[0], len(numbered) + 1))
            if numbered[-1].heading == "OMITTED" and (not below or _is_heading(below[0])):
                continue

        if lines:
            lines += 1  # The blank line between paragraphs.

        if is_heading:
            # Anything above the first scene, such as FADE IN:, is part of it.
            starts.append(lines if scenes else 0)
            scenes.append(numbered[-1])
            lines += _height(scenes[-1].heading, ACTION_WIDTH)
        elif speakers := _speakers(paragraph):
            (scenes[-1].cast if scenes else opening_cast).update(speakers)
            lines += 1 + sum(_dialogue_height(line) for line in paragraph[1:])
        else:
            lines += sum(_height(line.removeprefix("!"), ACTION_WIDTH) for line in paragraph)

    if not scenes:
        raise ScriptError("there's no scene heading, such as INT. KITCHEN - DAY")
    _check_numbers(numbered)
    scenes[0].cast |= opening_cast

    for scene, start, end in zip(scenes, starts, starts[1:] + [lines]):
        scene.lines = end - start
    _share_out_eighths(scenes, total=-(-8 * lines // LINES_PER_PAGE))
    return Screenplay(scenes, lines)


def _check_numbers(scenes):
    """A crew knows a scene by its number, so two scenes can't share one."""
    headings = {}
    for scene in scenes:
        if scene.number in headings:
            raise ScriptError(
                f"two scenes are numbered {scene.number}: "
                f"{headings[scene.number]} and {scene.heading}"
            )
        headings[scene.number] = scene.heading


def _share_out_eighths(scenes, total):
    """Gives each scene at least one eighth, and makes the counts add up to `total` if they can.

    Rounding each scene by itself would drift from the page total. So each is rounded down, and the
    difference is settled an eighth at a time, with whichever scene that leaves nearest its true
    length. If there are more scenes than eighths, each gets one, and the sum is too high.
    """
    for scene in scenes:
        scene.eighths = max(1, 8 * scene.lines // LINES_PER_PAGE)

    missing = total - sum(scene.eighths for scene in scenes)
    step = 1 if missing > 0 else -1

    def turn(index):
        scene = scenes[index]
        return step * (scene.eighths * LINES_PER_PAGE - 8 * scene.lines), index

    queue = sorted(turn(index) for index in range(len(scenes)))
    while missing and queue:
        _, index = heapq.heappop(queue)
        if scenes[index].eighths + step >= 1:
            scenes[index].eighths += step
            missing -= step
            heapq.heappush(queue, turn(index))


def _dialogue_height(line):
    is_parenthetical = line.startswith("(") and line.endswith(")")
    return _height(line, PARENTHETICAL_WIDTH if is_parenthetical else DIALOGUE_WIDTH)


def _height(line, width):
    return max(1, len(textwrap.wrap(unicodedata.normalize("NFC", line), width)))


# The lines that are printed
# --------------------------

# This stands for lines that aren't printed, and may have been typed over a blank one.
GAP = object()

# Fountain's way to leave a line blank without ending a speech or a note.
PAUSE = "  "

# Byte-order marks, direction marks and line-break hints. Joiners stay, since they change letters.
INVISIBLE = re.compile(r"[\ufeff\u200e\u200f\u061c\u202a-\u202e\u2066-\u2069\u200b\u2060\xad]")
OUTLINE = re.compile(r"(?:#+|=+)(?:\s|$)")  # A section, a synopsis or a page break.
TITLE_KEY = re.compile(r"(?:title|credit|authors?|source|draft date|contact):", re.IGNORECASE)


def _printed_lines(text):
    """The lines that are printed, below any title page. Some may be a GAP or a PAUSE."""
    lines = INVISIBLE.sub("", text).splitlines()
    lines = _without_hidden(line if line == PAUSE else line.rstrip() for line in lines)
    lines = [
        line if line is GAP or line == PAUSE else line.lstrip() for line in _below_title_page(lines)
    ]
    lines = [GAP if line is GAP or OUTLINE.match(line) else line for line in lines]
    return [line for above, line in zip([GAP] + lines, lines) if not above is line is GAP]


def _below_title_page(lines):
    lines = list(itertools.dropwhile(lambda line: line in ("", GAP, PAUSE), lines))
    if not lines or not TITLE_KEY.match(lines[0].lstrip()):
        return lines

    # A line that's indented further than the first is a key's value, even if it's "ext. 204".
    def is_on_page(line):
        if line is GAP:
            return True
        is_value = len(_indent(line)) > len(_indent(lines[0]))
        return line.strip() and (is_value or not _is_heading(line.lstrip()))

    return itertools.dropwhile(is_on_page, lines)


def _indent(line):
    return line[:len(line) - len(line.lstrip(" \t"))]


# Notes and cuts
# --------------

NOTE = re.compile(r"\[\[(?:(?!\n\n|\[\[).)*?\]\]", re.DOTALL)  # It ends within its paragraph.
NOTE_OR_CUT = re.compile(rf"(?P<note>{NOTE.pattern})|/\*.*?\*/", re.DOTALL)

# Hidden text is first replaced by one of these masks. No line of a script can hold either, since
# splitlines ends a line at them.
HIDDEN = "\v"  # A note, or a cut within a line.
HIDDEN_LINES = "\f"  # A cut that runs over several lines.

# Between two spaces, a run of masks takes one of the spaces with it.
MASKS = re.compile(rf"(?<= )[{HIDDEN}{HIDDEN_LINES}]+ |[{HIDDEN}{HIDDEN_LINES}]+")


def _without_hidden(lines):
    """The lines, without their notes and cut passages. A cut of several lines may leave a GAP."""
    for line in _mask_hidden("\n".join(map(_without_false_cuts, lines))).split("\n"):
        if HIDDEN not in line and HIDDEN_LINES not in line:
            yield line
            continue

        ends = line.strip(HIDDEN + " \t")
        if ends.startswith(HIDDEN_LINES):
            yield GAP

        # A line that held only a note goes altogether, since a blank one would end its paragraph.
        if shown := MASKS.sub("", line).strip():
            yield _indent(line) + shown

        if ends.endswith(HIDDEN_LINES):
            yield GAP


def _mask_hidden(text):
    """Replaces each /* cut passage */ and [[note]] with a mask. A NUL is hidden too."""
    text = text.replace("\0", HIDDEN)

    # Past the last */, each unclosed /* would cost a search to the end of the script.
    before, close, after = text.rpartition("*/")
    return NOTE.sub(HIDDEN, NOTE_OR_CUT.sub(_mask_cut, before + close) + after)


def _mask_cut(match):
    """Passes over a note whole, so that a /* in it can't start a cut."""
    return match["note"] or (HIDDEN_LINES if "\n" in match[0] else HIDDEN)


# A cut within a line, or text with the same number of stars on each side.
CUT_OR_STARRED = re.compile(r"""
    (?P<cut> (?<!\*) /\* [^*]* \*/ (?!\*) )      # A/*B*/C is a cut, but *A*/*B*/*C* isn't.
    | (?<![^\W_]|\*) (?<!\s/) (?<!^/)            # Any slash before it joins it to a word.
      (?P<stars>\*+) [^\s*/] (?:[^*]*[^\s*/])? (?P=stars)
      (?![^\W_]|\*) (?!/(?![\w*]))               # So does any slash after it.
""", re.VERBOSE)


def _without_false_cuts(line):
    """Turns a heading or a cue such as *AL*/*BO* into _AL_/_BO_, which holds no /* or */."""
    if "/*" not in line and "*/" not in line:
        return line

    underlined = CUT_OR_STARRED.sub(lambda match: match["cut"] or match[0].replace("*", "_"), line)
    shown = MASKS.sub("", _mask_hidden(underlined)).strip()
    return underlined if _is_heading(shown) or _names_in_cue(shown) else line


# Paragraphs
# ----------


def _paragraphs(lines):
    """Groups lines into paragraphs. A heading is always a paragraph by itself."""
    paragraph = []
    for index, line in enumerate(lines):
        if line is GAP or line == PAUSE:
            if not _goes_on(paragraph, line, _two_below(lines, index)):
                line = ""
            elif line is GAP:
                continue

        # At the start of a paragraph, a section or a synopsis needs no space after its mark.
        if not paragraph and line.startswith(("#", "=")):
            continue

        # A heading in capitals counts even if the writer left out the blank line above it.
        is_heading = _is_heading(line) and (
            not paragraph or _is_in_capitals(line) or _is_in_capitals(_mask_parentheses(line))
        )
        if paragraph and (is_heading or not line):
            yield paragraph
            paragraph = []

        if is_heading:
            yield [line]
        elif line:
            paragraph.append(line)

    if paragraph:
        yield paragraph


def _two_below(lines, index):
    """Up to two printed lines below this one, stopping at a blank. Gaps don't come in pairs."""
    printed = [line for line in lines[index + 1:index + 5] if line is not GAP]
    return list(itertools.takewhile(str.strip, printed[:2]))


def _goes_on(paragraph, divider, below):
    """Whether a paragraph goes on past a GAP or a PAUSE. A heading or a new speech ends it."""
    if below and _is_heading(below[0]):
        return False
    if divider == PAUSE and not (below and _speakers(paragraph)):
        return False

    # What's right below a cue is its own dialogue, even if it's shouted.
    is_cue_above = len(paragraph) == 1 and _speakers(paragraph + below)
    return bool(is_cue_above) or not _speakers(below)


# What headings and speakers' lines have in common
# ------------------------------------------------

EMPHASIS = re.compile(r"[*_]")
MAC = re.compile(r"\bMa?c(?=[^\W\d_])")  # As in McCOY.


def _without_emphasis(line):
    """Leaves out each * and _, unless it's between two letters or digits, as in GUARD_2."""
    def kept(mark):
        sides = line[mark.start() - 1:mark.start()] + line[mark.end():mark.end() + 1]

        # A combining accent is part of its letter.
        is_in_word = len(sides) == 2 and all(unicodedata.category(c)[0] in "LMN" for c in sides)
        return mark[0] if is_in_word else ""

    return EMPHASIS.sub(kept, line).strip() if "*" in line or "_" in line else line


def _is_in_capitals(text):
    return MAC.sub("M", text).isupper()


def _one_spelling(name):
    """Writes a place's or a person's name the same way, however it was typed."""
    return unicodedata.normalize("NFC", name).upper().replace("’", "'")


# Parentheses
# -----------

# This masks each character of a parenthesis, so that nothing inside one is taken for a name, a dash
# or a slash. No printed line holds a NUL of its own.
PAREN = "\0"


def _mask_parentheses(text):
    """Masks each character of each parenthesis that's closed, however deeply they're nested."""
    opened, spans = [], []
    for mark in re.finditer(r"[()]", text):
        if mark[0] == "(":
            opened.append(mark.start())
        elif opened:
            start = opened.pop()
            while spans and spans[-1][0] > start:
                spans.pop()
            spans.append((start, mark.end()))

    pieces, done = [], 0
    for start, end in spans:
        pieces += text[done:start], PAREN * (end - start)
        done = end
    return "".join(pieces) + text[done:]


PARENTHESES = re.compile(rf" ?{PAREN}[ {PAREN}]*")
PARENTHESES_BEFORE_MARK = re.compile(rf"""
    (?<![-–— {PAREN}]) [ {PAREN}]*{PAREN}          # They don't follow a dash.
    (?= [,.;:!?/] | ['’"”]S?(?!\w) | [-–—]+\w )  # What's next belongs with the word before them.
""", re.VERBOSE)


def _closed_up(masked):
    """Leaves one space where there were parentheses, or none in the likes of AL (OLD)'S."""
    if PAREN not in masked:
        return masked
    return PARENTHESES.sub(" ", PARENTHESES_BEFORE_MARK.sub("", masked))


# Headings
# --------

SETTING = re.compile(r"(?:(?:INT|EXT)\.? ?/ ?(?:INT|EXT)|I/E|INT|EXT|EST)[.\s]", re.IGNORECASE)
FORCED_HEADING = re.compile(r"""\.["“”„‟'‘’‚‛(]*[^\W_]""")


def _is_heading(line):
    line = _without_emphasis(line)
    return bool(SETTING.match(line) or FORCED_HEADING.match(line))


# Locations
# ---------

DASH = r"(?:--?|–|—)"
HEADING_DASH = re.compile(rf"(?:^| ){DASH} ")
TIME_OF_DAY = re.compile(
    r" ?(?:[.,–—]|(?<!-)-+) ?(?:DAY|NIGHT|DAWN|DUSK|MORNING|AFTERNOON|EVENING|CONTINUOUS|LATER)\.?$"
)


def _location(heading):
    """The place that the crew travels to: HOUSE, for INT. HOUSE (DREAM) - KITCHEN - DAY."""
    masked = _mask_parentheses(heading)
    place = _place_in_parentheses(heading, masked) or _place(_after_setting(_closed_up(masked)))
    return _one_spelling(place)


def _after_setting(heading):
    """What follows any INT or EXT."""
    heading = heading.lstrip()
    setting = SETTING.match(heading)
    return heading[setting.end():].lstrip() if setting else heading


def _place(text):
    """The first of the parts that dashes divide. If it's the only one, it loses its time of day."""
    place, *rest = list(filter(None, HEADING_DASH.split(text))) or [""]
    place = place.rstrip()
    if not rest:
        place = TIME_OF_DAY.sub("", place) or place
    return place


PARENTHESES_AT_PLACE = re.compile(
    rf"(?:[ {PAREN}]*{SETTING.pattern} ?)?"  # Any INT or EXT.
    rf"(?:{DASH} )?"
    rf"(?P<parentheses>{PAREN}(?:[ {PAREN}]*{PAREN})?)"
)


def _place_in_parentheses(heading, masked):
    """The place as it's typed, if it has no word outside parentheses: INT. (UNKNOWN) - DAY."""
    opening = PARENTHESES_AT_PLACE.match(masked)
    if not opening:
        return None

    start, end = opening.span("parentheses")
    place = _place(masked[start:end] + _closed_up(masked[end:]))
    if any(map(str.isalnum, place)):
        return None
    return heading[start:end] + place[end - start:]


# Speakers
# --------
# A cue is the speaker's line above a speech. It's divided into items, which each give one name.

DUAL_MARK = re.compile(rf" ?\^(?=[ {PAREN}]*$)")  # It ends a cue in dual dialogue.

# CUT TO: is one, but MARA (V.O.): isn't.
TRANSITION = re.compile(rf"\w[^\w{PAREN}]*: ?(?:{PAREN}\W*)?$")


def _speakers(paragraph):
    """The characters who speak this paragraph. There are none if it isn't dialogue."""
    return _names_in_cue(paragraph[0]) if len(paragraph) >= 2 else ()


@functools.lru_cache(maxsize=1024)  # A script uses the same few cues over and over.
def _names_in_cue(line):
    """The names on a speaker's line. There are none if it can't be one."""
    masked = _mask_parentheses(" ".join(_without_emphasis(line).split()))
    start = masked.lstrip(PAREN + " ")
    is_forced = start.startswith("@")
    if not is_forced and not _looks_like_cue(start):
        return ()

    # A parenthesis that's never closed holds the rest of the line.
    cue = _one_spelling(DUAL_MARK.sub("", masked.partition("(")[0]))
    if is_forced:
        names = [_name(cue.partition("@")[2])]
    elif TRANSITION.search(cue):
        names = []
    else:
        names = _divided(cue)
    return tuple(filter(None, names))


def _looks_like_cue(line):
    """It's in capitals, even up to any unclosed parenthesis, and isn't marked as anything else."""
    return (
        _is_in_capitals(line)
        and _is_in_capitals(line.partition("(")[0])
        and not line.startswith(("!", ">", "~"))
        and not _is_heading(line)
    )


# Extensions, such as V.O.
# ------------------------

UNSEEN = r"(?:V\.O\.|O\.S\.|O\.C\.)"
EXTENSION = re.compile(rf"(?:{UNSEEN}|CONT['‘]D)")  # _one_spelling has turned ’ to ', but not ‘.

# The /O.S. of V.O./O.S., which is one extension. If a word follows, it starts a name: /O.C. SMITH.
SECOND_HALF = re.compile(rf"(?<= {UNSEEN})(?:/{UNSEEN})+(?![ {PAREN}]*(?!AND )\w)")

BEFORE_FIRST_WORD = re.compile(rf"^[ {PAREN}]+(?=\w)")
ENDING = re.compile(rf"""(?:
    # An extension, after a space, a comma, a slash, or a parenthesis and any punctuation.
    (?<![ ,/]) (?: [ ,/]*{PAREN}\W* | [ ,/]+ ) {EXTENSION.pattern}
    # A parenthesis and any punctuation, with no extension after them.
    | (?P<remainder> [ ]?{PAREN}\W* )
)+""", re.VERBOSE)


def _without_extensions(text):
    """Returns the name that `text` starts with, and the remainder that follows its extensions.

    For MARA V.O., O.S. (SOFTLY)! those are MARA and (SOFTLY)!, with the parentheses still masked.
    The first word is always part of the name, since someone may be called O.C.
    """
    if "/" in text:
        text = SECOND_HALF.sub("", text)
    text = BEFORE_FIRST_WORD.sub("", text).rstrip()

    # With a $ in the pattern, each ending that isn't the last would be searched again and again.
    for ending in ENDING.finditer(text):
        if ending.end() == len(text):
            return text[:ending.start()], ending["remainder"] or ""
    return text, ""


def _name(item, follows_name=False):
    """The name in one item of a cue, without its extensions and parentheses. It may be empty."""
    name = _closed_up(_without_extensions(item)[0]).strip()

    # O.C. is a person when alone or after AND, but in MARA/O.C. it's MARA's extension.
    return "" if follows_name and EXTENSION.fullmatch(name) else name


# Speeches that several people share
# ----------------------------------

WORD_JOINER = re.compile(rf"(?<=[ {PAREN}])(?:&|AND)(?=[ {PAREN}])")
COMMA_AFTER_PARENTHESIS = re.compile(rf"{PAREN}[^\w{PAREN},]*,")
ITEM = re.compile(rf"(?:[^,/]+|{SECOND_HALF.pattern})+")  # It runs to a comma or a slash.


def _divided(cue):
    """The names in a cue such as MARA (V.O.), TOM AND IDA."""
    lists = WORD_JOINER.split(cue)
    if len(lists) == 1 and not _has_dividing_mark(cue):
        return [_name(cue)]  # A comma alone divides nothing, as in TOM, JR.
    return [name for text in lists for name in _names_in_list(text)]


def _has_dividing_mark(cue):
    """Whether it has a slash outside its extensions, or goes on after a parenthesis and a comma."""
    name, remainder = _without_extensions(cue)
    return "/" in name + remainder or bool(COMMA_AFTER_PARENTHESIS.search(name))


def _names_in_list(text):
    """The names in a list that has commas or slashes between them."""
    names = []
    for item in ITEM.findall(text):
        if name := _name(item, follows_name=bool(names)):
            names.append(name)
    return names
