# Reviews

## 2027-01-07, at 3c9e2c4
Three small bugs. I saw no panic, wrong sum, split list or forbidden date.

### What I tried
- 4,000 random scripts with `--together` lists, against a separate model: exit codes, the scenes that a refusal names, each list on one day, lists merged and shuffled, and the order of days and strips. Only the order of days broke a rule (bug 2).
- Malformed lists, targets at their limits, and about 45 calendars with weekday ranges, odd dates and odd spacing.
- About 80 odd headings, speakers, notes and cuts, and 10,000 placings of emphasis, given straight to the measurer.
- A script joined to itself, a board piped back in, links, pipes, and a full or closed output.
- Size: 5,000 scenes take 0.9 s with a list, and 30,000 take 16 s. 10,000 at one location take 9 s. 1,000 days on 1,000 dates take about 2 s at worst.

### Bugs
**1. A heading that's forced with a full stop is lost if punctuation comes next.**

    INT. CAFE - DAY

    MARA
    Hi.

    .'70S DINER

    TOM
    Ho.

- Right: two scenes, as with `.THE ROOF`. NOTES.md says that a line that begins "with one full stop" starts a scene, and README.md that a full stop overrules the measurer's guess.
- Got: exit 0, no warning and "1 scene in 1 day", with TOM called to the CAFE. `."THE ROOF"` and `.(FLASHBACK) THE ROOF` are lost too.
- Fountain itself wants a letter or a digit after the full stop, so the owner may prefer to change the two pages.

**2. With `--together`, days can be out of the order that NOTES.md gives.** Make a script with the loop below, and run it with `--target 3/8 --together 3,7`.

    for s in HOUSE:17 CAFE:17 PIER:4 ROOF:4 HOUSE:4 HOUSE:17 BARN:4; do
      printf 'INT. %s - DAY\n\n' "${s%:*}"; yes Rain. | head -n "${s#*:}"; echo
    done > film.fountain

- Right: the days `1 | 6 | 2 | 3 5 7 | 4`. NOTES.md says "Days go in script order, but with those that start at one location together."
- Got: `1 | 3 5 7 | 6 | 2 | 4`. Day 2 starts with scene 3 at PIER. It comes before scene 2's day, and between the two days that start at HOUSE. A calendar dates the days in that order too.
- Here that keeps HOUSE on consecutive days, which the owner may like. About 1 in 130 of the random boards that were planned again broke the rule.

**3. Bold on a name that starts with `#` changes the cast.** The script is `EXT. PIER - DAY`, a blank line, `#1 FAN` and `Hello.`

- Right: the same board with `**#1 FAN**` as with `#1 FAN`, by rule 9 in NOTES.md.
- Got: the bold one casts #1 FAN, and the plain one casts nobody, with no warning.

### For the owner to decide
I saw each of these. They look deliberate, but could hurt a user.
- **Raising the target can get a list refused.** Take PIER 1/8, CAFE 1/8 and PIER 3/8, with `--together 1,2`. Targets of 1/4, 3/8 and 5/8 get a board, but 1/2 exits with 1, though the listed scenes are only 1/4. This is the first open question in NOTES.md.
- **A second `--calendar` replaces the first, with no warning.** With `-c a -c b`, where only a has `actor TOM: not Mon`, TOM is called on a Monday. `--together` adds up when it's repeated, so a user may expect this to.
- **A second spelling escapes the calendar.** `MARA CONT'D`, `MARA V.O` and `MARA [V.O.]` aren't MARA. `INT. HOUSE DAY`, `INT. HOUSE. - DAY` and `INT. HOUSE (FLASHBACK) - DAY` aren't HOUSE. With both MARA and HOUSE `not Mon to Fri`, MARA CONT'D was called to HOUSE (FLASHBACK) on a Monday.
- **A stray `/*` takes scenes off the board, with no warning.** `*Yes*/*no*?` in one scene's dialogue and `*In*/*out*?` in the next scene's lose that scene and its speaker. Later scenes are numbered one lower, which changes what a `--together` list means.
- **A missed heading or speaker gets no warning.** `INT: HOUSE - DAY`, `I./E. CAR - DAY` and `12 INT. HOUSE - DAY 12` become part of the scene above. `.The Roof` and `@Mara` do nothing right below a line of text, though README.md says that those marks overrule a guess.
- **Some names are divided wrongly.** `MR. AND MRS. SMITH` casts MR. and MRS. SMITH, and `COP #1 & #2` casts COP #1 and #2.
- **A calendar can be refused though the scenes could be shot.** examples/last-ferry.fountain is one day at the default target. So with TOM `only Mon` and IDA `only Tue` there's no board, though they share no scene.
