# Notes

## Rules that must always hold
1. I never get a board unless every scene has at least one eighth, and the counts add up exactly to the script's page total, rounded up to the next eighth.
2. When the counts are refused, I'm told which scenes to look at.
3. Every length is whole pages and a reduced fraction, and reads back as the count that it was printed from.
4. Every scene is on exactly one shooting day.
5. A day's printed total is the sum of its scenes' eighths.
6. No day is over my target, unless it's one scene that's longer than the target by itself.
7. A day's cast is everyone who speaks in its scenes, and nobody else.
8. A location that fits in one day is never split, even by `--together`.
9. Bold, italics or underlining on a heading or a speaker's name never changes my board, unless it's written as a cut is, or the name starts with # or =.
10. Adding an omitted scene with an unused number never changes a fully numbered script's board.
11. When the counts are accepted, I'm warned of each scene that's counted as less than it runs, and of no other.
12. No day is on a date that my calendar rules out, for the crew, its cast or its locations, and no date has two days.
13. A calendar never changes which scenes share a day, and the day out of days agrees with the board above it.
14. If any order of the days fits my calendar, I get a board, and no order finishes earlier.
15. Whenever I get a board, the scenes of each `--together` list are on one day.
16. If my board already has each list on one day, `--together` changes nothing.
17. Adding a parenthesis after a speaker's name, or after a location's, never loses a speaker or changes the location, unless the location is nothing but parentheses: `INT. (UNKNOWN) (DREAM)` isn't at (UNKNOWN).
18. No calendar that I give is ignored.

## Other rules
These are the rules that neither SPEC.md nor README.md gives.

### Lines and eighths
- The page total is the lines of the laid-out script, at 55 to a page. Action wraps at 61 characters, dialogue at 35 and parentheticals at 25, with one blank line between paragraphs. Dual dialogue counts as one speech after the other. An accented letter is one character.
- Each scene's eighths are rounded down, to no less than one. The difference from the page total is then settled an eighth at a time, with whichever scene that leaves nearest its true length.
- A length leaves out a part that's zero, as in "2" and "3/8". An unreduced fraction such as 4/8 is read too.

### Text that isn't counted
- Sections, synopses and forced page breaks take no space. A line such as "#1 fan" or "=)" is only a section or a synopsis if it starts a paragraph. A note or a cut that's never closed counts as ordinary text.
- There's a title page if the script starts with Title:, Credit:, Author:, Authors:, Source:, Draft date: or Contact:, leaving aside notes and cuts. It ends at a blank line, or at one that begins as a heading does and isn't indented under its key.
- A cut of several lines, a section, a synopsis or a page break will do for the blank line above a heading. It will above a speech too, unless the paragraph above is one line that could be a speaker's.
- A line of exactly two spaces keeps a note going, and a speech too unless a heading or another speech is next.
- Byte-order marks, direction marks, zero-width spaces and soft hyphens are left out of a script or a calendar, wherever they are. On the board, a control character from the script is shown as U+FFFD.

### Headings and speakers
- A heading may also begin with EST, INT/EXT or I/E. It has to start a paragraph or be in capitals. Anything above the first scene is part of it, including whoever speaks there. A speaker's line has to be the first of its paragraph.
- What's in parentheses needn't be in capitals, and a word that begins Mc or Mac and goes on in capitals counts as capitals. Locations and speakers are listed in capitals, with straight apostrophes, so McCOY is MCCOY.
- A heading or a speaker's line is read and printed without each `*` and `_`, unless it's between two letters or digits, as in `GUARD_2`. In action and dialogue, those marks take space like any others.
- An omitted scene's heading is just OMITTED, in any case, with nothing printed below it before the next heading or the end. It takes no space and isn't in the count of scenes. It still holds its place and its number, so a second use of that number is refused.
- Parentheses are left out of a location or a speaker's line first, with their contents, wherever they stand and however they're nested. One space stays between the words on each side, even if none was typed, but none before a mark such as a comma, as in AL (OLD)'S.
- A location that's nothing but parentheses stays as it is, as in INT. (UNKNOWN) - DAY, and so does a parenthesis in it that's never closed. In a speaker's line, such a parenthesis holds the rest of the line, punctuation alone after a parenthesis is dropped, and (MORE) is nobody.
- A dash right after INT or EXT doesn't end the location, so EXT - HOUSE - NIGHT is at HOUSE. A heading's last word is no part of its location if it's DAY, NIGHT, DAWN, DUSK, MORNING, AFTERNOON, EVENING, CONTINUOUS or LATER, and it follows a full stop, a comma or a dash, with or without spaces. That mark goes with it, and so does a full stop after it, unless no location would be left.
- At the end of a name, any run of V.O., O.S., O.C. and CONT'D (with a straight or curly apostrophe), each after a space, a comma or a slash, is no part of the name, and no actor. O.C. SMITH is a name, and so is O.C. by itself or after & or AND.
- Names are divided by /, by a comma right after a parenthesis, or by & or AND between spaces, and in such a line by other commas too. Their shared speech is measured once.

### Days and lists
- A day may reach the target exactly. It's filled with whatever fits and calls the fewest extra actors, from its own location first. Any number of small locations may share it, and so may day and night scenes.
- Spaces around a number in a `--together` list don't matter, but its case does. No number may be empty or repeated, so `1,2,1` is malformed, and an omitted scene's number isn't on the board.
- Lists that share a location that fits in one day are on one day. If several days would be over the target, each gets its own message.
- On a board that's planned again, a list's day is filled from its own locations first, taken in script order. Days are begun in script order, but with those begun at one location together. A list's day may then gain an earlier scene, or one from elsewhere, that becomes its first strip.

### Calendars
- Only a calendar's first wrong line is reported, and skipped lines count in the numbering. Extra spaces don't matter, even before a `#`. A `#` later in a line isn't a comment.
- `shoot` takes a range even for one date, and its 1,000 dates include those that are off. A list can't be empty or have an empty item. A weekday is just its three letters, `Mon to Mon` is one weekday, and a range can't mix a weekday with a date.
- An actor and a location that have the same name are kept apart. In a name, ' ’ ‘ ʼ ` and ´ are all one apostrophe, and if that makes it match several on the board, the line holds for them all. Its `only` lines hold even if all their dates are outside the shoot.

### The order of the checks
- The options are checked first, including each list's form and that there's no second calendar, even for the same file. A second `--target` replaces the first.
- Then the script is read, and its counts are checked and warned of. After that come the lists' numbers, the calendar's lines, whether each list fits in a day, and last whether the days can be dated. Only the first of those to fail is reported, so a refused script exits with 1 whatever its calendar holds, and a refused calendar still gets the warnings.
