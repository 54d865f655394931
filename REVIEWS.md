# Reviews

## 2027-01-07, at 3c9e2c4
Three small bugs. I saw no panic, wrong sum, split list or forbidden date.

### What I tried
- 4,000 random scripts with `--together` lists, against a separate model: exit codes, the scenes that a refusal names, each list on one day, lists merged and shuffled, and the order of days and strips. Only the order of days broke a rule (bug 2).
- Malformed lists, targets at their limits, and about 45 calendars with weekday ranges, odd dates and odd spacing.
- About 80 odd headings, speakers, notes and cuts, and 10,000 placings of emphasis, given straight to the measurer.
- A script joined to itself, a board piped back in, links, pipes, and a full or closed output.
- Size: 5,000 scenes take 0.9 s with a list, and 30,000 take 16 s. 10,000 at one location take 9 s. 1,000 days on 1,000 dates take about 2 s at worst.

### Bugs
**1. A heading that's forced with a full stop is lost if punctuation comes next.**

    INT. CAFE - DAY

    MARA
    Hi.

    .'70S DINER

    TOM
    Ho.

- Right: two scenes, as with `.THE ROOF`. NOTES.md says that a line that begins "with one full stop" starts a scene, and README.md that a full stop overrules the measurer's guess.
- Got: exit 0, no warning and "1 scene in 1 day", with TOM called to the CAFE. `."THE ROOF"` and `.(FLASHBACK) THE ROOF` are lost too.
- Fountain itself wants a letter or a digit after the full stop, so the owner may prefer to change the two pages.

**2. With `--together`, days can be out of the order that NOTES.md gives.** Make a script with the loop below, and run it with `--target 3/8 --together 3,7`.

    for s in HOUSE:17 CAFE:17 PIER:4 ROOF:4 HOUSE:4 HOUSE:17 BARN:4; do
      printf 'INT. %s - DAY\n\n' "${s%:*}"; yes Rain. | head -n "${s#*:}"; echo
    done > film.fountain

- Right: the days `1 | 6 | 2 | 3 5 7 | 4`. NOTES.md says "Days go in script order, but with those that start at one location together."
- Got: `1 | 3 5 7 | 6 | 2 | 4`. Day 2 starts with scene 3 at PIER. It comes before scene 2's day, and between the two days that start at HOUSE. A calendar dates the days in that order too.
- Here that keeps HOUSE on consecutive days, which the owner may like. About 1 in 130 of the random boards that were planned again broke the rule.

**3. Bold on a name that starts with `#` changes the cast.** The script is `EXT. PIER - DAY`, a blank line, `#1 FAN` and `Hello.`

- Right: the same board with `**#1 FAN**` as with `#1 FAN`, by rule 9 in NOTES.md.
- Got: the bold one casts #1 FAN, and the plain one casts nobody, with no warning.

### For the owner to decide
I saw each of these. They look deliberate, but could hurt a user.
- **Raising the target can get a list refused.** Take PIER 1/8, CAFE 1/8 and PIER 3/8, with `--together 1,2`. Targets of 1/4, 3/8 and 5/8 get a board, but 1/2 exits with 1, though the listed scenes are only 1/4. This is the first open question in NOTES.md.
- **A second `--calendar` replaces the first, with no warning.** With `-c a -c b`, where only a has `actor TOM: not Mon`, TOM is called on a Monday. `--together` adds up when it's repeated, so a user may expect this to.
- **A second spelling escapes the calendar.** `MARA CONT'D`, `MARA V.O` and `MARA [V.O.]` aren't MARA. `INT. HOUSE DAY`, `INT. HOUSE. - DAY` and `INT. HOUSE (FLASHBACK) - DAY` aren't HOUSE. With both MARA and HOUSE `not Mon to Fri`, MARA CONT'D was called to HOUSE (FLASHBACK) on a Monday.
- **A stray `/*` takes scenes off the board, with no warning.** `*Yes*/*no*?` in one scene's dialogue and `*In*/*out*?` in the next scene's lose that scene and its speaker. Later scenes are numbered one lower, which changes what a `--together` list means.
- **A missed heading or speaker gets no warning.** `INT: HOUSE - DAY`, `I./E. CAR - DAY` and `12 INT. HOUSE - DAY 12` become part of the scene above. `.The Roof` and `@Mara` do nothing right below a line of text, though README.md says that those marks overrule a guess.
- **Some names are divided wrongly.** `MR. AND MRS. SMITH` casts MR. and MRS. SMITH, and `COP #1 & #2` casts COP #1 and #2.
- **A calendar can be refused though the scenes could be shot.** examples/last-ferry.fountain is one day at the default target. So with TOM `only Mon` and IDA `only Tue` there's no board, though they share no scene.

## 2027-01-07, second review, at f4ec93e
Five more small bugs, all in reading a script, and each with exit 0 and no warning. I found none in the counts' check, the lists or the dates. The code hasn't changed since the review above, so its three bugs are still open.

### What I tried
- About 1,000 random scripts of up to 45 scenes with calendars, some with a list too, against a separate model: every date, idle dates, the day out of days, and the day that a refusal names. The calendars mixed case, line endings, spacing, apostrophes and accents, and crossed a new year, a leap day and 1970. All agreed.
- About 3,000 names from across Unicode, typed back into a calendar. All were accepted. Shoots in the years 0000, 2100 and 9999 were right too.
- About 120 headings, speakers and speeches in which two rules meet, given straight to the measurer. I ran each case below through the built program.
- CR and CRLF scripts, UTF-16, Latin-1, escapes in messages, closed input, an empty or hostile Python environment, and the program run through a link.
- Size: 3,999 chained lists take 4 s, and 2,000 actors' calendar lines of 100 dates each take 2 s. Tens of thousands of unclosed notes, cuts, stars or parentheses take under 1 s. The slowest was a picture pasted in as one 4 MB word, at 13 s.

### Bugs
Each script starts with `EXT. PIER - DAY` and a blank line. In bugs 1, 3 and 4, the speaker's line has `Hello.` below it.

**1. A name after a parenthesis is dropped.** The speaker's line is `MARA (V.O.), TOM (O.S.)`.

- Right: TOM is in the cast, by rule 7, as he is with `MARA (V.O.), TOM AND IDA`. If a comma alone doesn't divide names, the strip should at least show `MARA, TOM`, as it does without the parentheses. NOTES.md doesn't say that a name ends at a parenthesis.
- Got: `Cast: MARA`. With TOM in a second scene, `--target 1/8` and `actor TOM: not Mon`, the PIER was shot on a Monday, and his day out of days left it out.
- Likewise, `COP (FEMALE) #1` and `COP (MALE) #2` become one actor, COP.

**2. A page break, a section or a cut loses the speech below it, if one line of capitals is above it.**

    SILENCE.
    ===
    MARA
    Hello.

- Right: `Cast: MARA`, as with a blank line for the `===`, or with `Silence.` above it. NOTES.md says that each of those "will do for the blank line above a heading or a speech", with no exception.
- Got: `Cast: SILENCE.`, and MARA isn't called. It's the same with `# Act Two`, or a cut of two lines.
- The text could also be a speaker with a shouted first line, so the owner may prefer to change NOTES.md.

**3. V.O. or O.S. is cast as an actor, or stays in the name.** NOTES.md says that it's no part of a name, "nor is a comma before it, or a second one".

| Speaker's line | Right | Got |
|-|-|-|
| `MARA, V.O. AND TOM` | MARA and TOM | MARA, TOM and an actor called V.O. |
| `MARA V.O. / O.S.` | MARA | MARA and an actor called O.S. |
| `MARA V.O., O.S.` | MARA | an actor called MARA V.O., and no MARA |

**4. A speaker's line that starts with a parenthesis casts nobody.** The line is `(YOUNG) MARA`.

- Right: `Cast: MARA`. NOTES.md says that a speaker's line "is all in capitals apart from what's in parentheses".
- Got: no cast.

**5. Two lines of two spaces end a speech.** Type `MARA`, `Hi.`, two lines that each hold exactly two spaces, and `word` 400 times on one line.

- Right: about 1 1/4 pages, which is what one such line gives. NOTES.md says that it keeps a speech going "unless a heading or another speech is next".
- Got: 3/4, as if the rest of the speech were action.
- One such line between `MARA` and `Hello.` also ends the speech, and then nobody is cast.

### For the owner to decide
I saw each of these. They look deliberate, or are outside what README.md asks for, but could hurt a user.
- **The calendar doesn't cover an actor who is silent in a scene.** With `actor TOM: not Mon`, a scene that's just "Tom drowns." is shot on a Monday, and isn't in his day out of days. README.md's part on calendars doesn't warn of this.
- **A plan that's longer than it need be can cost a board.** Take four scenes at four locations, of 1/4, 1/4, 3/8 and 3/8, with `--target 5/8`. They get three days, so a shoot of two dates is refused. With `--together 1,3` they get two, and it fits.
- **A day may have many moves.** Of 40 random scripts of 150 scenes, at the default target, every one had a day at four or more locations, and the worst had eleven.
- **One small letter loses a speaker.** `MARA and TOM` and `POLICÍA 1º` cast nobody.
- **A heading that gives the room first is filed under the room.** `INT. KITCHEN - SMITH HOUSE - DAY` is at KITCHEN, apart from `EXT. SMITH HOUSE - DAY`, so to a calendar they're two places.
- **Some wrongly saved files get a wrong board.** UTF-16 with a byte-order mark is refused. Without one, examples/last-ferry.fountain gets exit 0, no cast and 7/8 of a page for 1 3/8. With lines that end CR CR LF, it gets no cast either.
- **A calendar's comment can hide a line.** A lone CR ends a line in a script, but not in a calendar. So with one between `# days off` and `off: Mon`, there's shooting on a Monday.
