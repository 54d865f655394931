# Notes

## Rules that must always hold
1. I never get a board unless every scene has at least one eighth, and the counts add up exactly to the script's page total, rounded up to the next eighth.
2. When the counts are refused, I'm told which scenes to look at.
3. Every length is whole pages and a reduced fraction, and reads back as the count that it was printed from.
4. Every scene is on exactly one shooting day.
5. A day's printed total is the sum of its scenes' eighths.
6. No day is over my target, unless it's one scene that's longer than the target by itself.
7. A day's cast is everyone who speaks in its scenes, and nobody else.
8. A location that fits in one day is never split, even by `--together`.
9. Bold, italics or underlining on a heading or a speaker's name never changes my board, unless it's written as a cut is, or the name starts with # or =.
10. Adding an omitted scene with an unused number never changes a fully numbered script's board.
11. When the counts are accepted, I'm warned of each scene that's counted as less than it runs, and of no other.
12. No day is on a date that my calendar rules out, for the crew, its cast or its locations, and no date has two days.
13. A calendar never changes which scenes share a day, and the day out of days agrees with the board above it.
14. If any order of the days fits my calendar, I get a board, and no order finishes earlier.
15. Whenever I get a board, the scenes of each `--together` list are on one day.
16. If my board already has each list on one day, `--together` changes nothing.
17. Adding a parenthesis after a speaker's name, or after a location's, never loses a speaker or changes the location, unless the location is nothing but parentheses: `INT. (UNKNOWN) (DREAM)` isn't at (UNKNOWN).
18. No calendar that I give is ignored.

## Other rules
- The page total is the measurer's own: the lines of the laid-out script over the lines on a page.
- A page has 55 lines. Action wraps at 61 characters, dialogue at 35 and parentheticals at 25, with one blank line between paragraphs. Dual dialogue counts as one speech after the other. An accented letter is one character.
- The title page, notes, cut passages, sections, synopses and forced page breaks take no space. A note or a cut that's never closed counts as ordinary text. So does a line such as "#1 fan" or "=)", unless it starts a paragraph. There it's a section or a synopsis, so the speaker `#1 FAN` isn't cast, though `@#1 FAN` and `**#1 FAN**` are.
- A `/*` outside a note starts a cut, which runs to the next `*/`, taking any scenes between them. A line that starts with # or = and then a space is a section or a synopsis, even in dialogue. Neither gives a warning.
- A line of exactly two spaces keeps a note going, and a speech too unless a heading or another speech is next. Two in a row end a speech, and the rest is action. One right below a speaker's line ends it too, and then nobody is cast.
- A cut of several lines, a section, a synopsis or a page break will do for the blank line above a heading or a speech. But if the paragraph above is one line that could be a speaker's, such as SILENCE., it's cast, and the speech below is read as its dialogue.
- There's a title page if the script starts with Title:, Credit:, Author:, Authors:, Source:, Draft date: or Contact:, leaving aside notes and cuts. It ends at a blank line, or at one that begins as a heading does and isn't indented under its key.
- A scene starts at a line that begins with INT, EXT, EST, INT/EXT or I/E, or with one full stop and then a letter or a digit. Quotation marks and apostrophes, straight or curly, and opening parentheses may come between those two. The line has to start a paragraph or be in capitals, apart from what's in parentheses. Anything above the first scene is part of it, including whoever speaks there.
- A heading or a speaker's line is read and printed without each `*` and `_`, unless it's between two letters or digits, as in `GUARD_2`. In action and dialogue, those marks take space like any others.
- In a heading or a speaker's line, emphasis on words that a slash joins, as in `**MARA**/**TOM**`, neither starts nor ends a cut. But `MARA/*TOM*/IDA` holds a cut, and `MARA /*TOM*` starts one.
- A scene's number is the one in its heading, as in `#12A#`, or else its place in the script. A script is refused if two scenes have the same number, or if it has no scenes.
- A heading that's just OMITTED, in any case, with nothing printed below it before the next heading or the end, isn't a scene. It takes no space, and isn't on the board or in its count. It still holds its number and its place, so a second use of that number is refused.
- A location is what follows INT or EXT in the heading, up to the next dash with spaces around it. So INT. HOUSE - KITCHEN - DAY and EXT - HOUSE - NIGHT are one location. Locations and speakers are written in capitals, with straight apostrophes.
- Parentheses and their contents are no part of a location, and are left out before a dash or a time of day is looked for. A location that's nothing else stays as it is, as in INT. (UNKNOWN) - DAY, and so does a parenthesis that's never closed.
- A heading's last word is no part of its location if it's DAY, NIGHT, DAWN, DUSK, MORNING, AFTERNOON, EVENING, CONTINUOUS or LATER, and it follows a full stop, a comma or a dash, with or without spaces. That mark goes with it, and so does a full stop after it, unless no location would be left. Strips show the whole heading.
- A scene's cast is whoever speaks in it, voice-overs included. Someone who is only in the action isn't listed. A speaker's line is the first of its paragraph. It starts with @, or is all in capitals apart from what's in parentheses.
- A speaker's line is read without its parentheses and their contents, wherever they stand and however they're nested. So COP (FEMALE) #1 is COP #1, and (MORE) is nobody. Punctuation alone after one is dropped, and one that's never closed holds the rest of the line.
- Where a parenthesis is left out, one space stays between the words on each side of it, even if none was typed. None stays before a mark such as a comma, as in AL (OLD)'S.
- A word that begins Mc or Mac and goes on in capitals counts as capitals, in a speaker's line and in a heading. McCOY is listed as MCCOY.
- At the end of a name, any run of V.O., O.S., O.C. and CONT'D (with a straight or curly apostrophe), each after a space, a comma or a slash, is no part of the name, and no actor. O.C. SMITH is a name, and so is O.C. by itself or after & or AND. Other spellings, such as MARA [V.O.], stay in the name.
- One speech can have several speakers. Each is cast, and it's measured once. Outside parentheses, names are divided by /, by a comma right after a parenthesis, or by & or AND between spaces, and in such a line by commas too. A line that starts with @ is never divided.
- A doubtful heading or speaker gets no warning. A paragraph that starts ".45 caliber" is a scene. So is "EXT. 204!" in dialogue, and "Est. 1900" on a title page if it isn't indented. FADE OUT. with THE END right below it is a speech.
- Each scene's eighths are rounded down, to no less than one. The difference from the page total is then settled an eighth at a time, with whichever scene that leaves nearest its true length.
- What a scene runs is its own lines in eighths, rounded down. Each scene that's counted as less gets one warning on standard error, in script order. That doesn't change the board or the exit code.
- If the sum is too high, the scenes involved are those counted longer than their lines, and if it's too low, those counted shorter. If there are none of those, it's every scene.
- A length leaves out a part that's zero, as in "2" and "3/8". Half a page is printed as 1/2, and 4/8 is read too.
- A day may reach the target exactly. A scene that's longer than the target gets a day of its own, marked as over the target.
- Small locations share a day for as long as they fit under the target, however many there are.
- A day is filled with whatever fits and calls the fewest extra actors, from its own location first. Day and night scenes may share a day.
- A `--together` list has two or more scene numbers, with commas between them, and none empty or repeated, so `1,2,1` is malformed. Spaces around a number don't matter, but its case does. A malformed list exits with 2 before the script is read.
- A listed number that isn't on the board, such as an omitted scene's, exits with 2. That's checked after the counts and before the calendar. Whether the lists fit in a day is checked after the calendar is read.
- Lists that share a scene, or a location that fits in one day, are on one day. If that day would be over the target, the command exits with 1. For each such day it gives the length, the listed scenes and any location that had to be kept whole.
- If any list isn't on one day already, the whole board is planned again, so other days may change too. A list's day is filled from its own locations first, taken in script order, and then like any other.
- On a board that's planned again, a list's day has its strips in script order, but with each location's together. Days are begun in script order, but with those begun at one location together. A list's day may then be filled with an earlier scene, or one from elsewhere, that becomes its first strip. So the days' first strips needn't be in that order.
- Byte-order marks, direction marks, zero-width spaces and soft hyphens are left out, wherever they are. On the board, a control character from the script is shown as U+FFFD.
- Giving `-c` or `--calendar` more than once, even for the same file, exits with 2 before the script is read. A second `--target` replaces the first.
- The calendar is read after the counts are checked and warned of. So a refused script exits with 1 whatever its calendar holds, and a refused calendar still gets the warnings.
- A calendar is UTF-8 text, and only its first wrong line is reported. Skipped lines count in the numbering. Extra spaces don't matter, even before a `#`, and the invisible marks that are left out of a script are left out here too. A `#` later in a line isn't a comment.
- `shoot` takes one range, even for one date, and its 1,000 dates include those that are off. A list can't be empty or have an empty item. A weekday is just its three letters.
- A list may hold a range of weekdays, with both ends included. `Fri to Mon` is four weekdays, and `Mon to Mon` is one. A range can't mix a weekday with a date, and `shoot` takes dates alone.
- An `actor` has to be in a cast, and a `location` has to be a location, as the board gives them. An actor and a location that have the same name are kept apart.
- In a calendar's names, ' ’ ‘ ʼ ` and ´ are all one apostrophe. If that makes a name match several on the board, the line holds for them all.
- With any `only` lines for a name, a date must be in one of them, even if they're all outside the shoot. `not` and `off` always win.
- Of the ways to date the days, the board takes one whose last day is earliest. Among those, the undated board's first day gets the earliest date that it can, then its second, and so on.
- If there's no way, the message names the undated board's first day that can't be dated along with those before it, and each of its scenes.
