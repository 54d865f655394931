# Notes

## Open questions about the spec
- **Is half a page "1/2" or "4/8"?** Crews often write 4/8, but the spec says "reduced", so it's printed as 1/2. Both are read.
- **Where does the page total come from?** A text file has no pages, so it's the measurer's own: the lines of the laid-out script over the lines on a page. Eight times that, rounded up, is what the counts must add up to.
- **Which scenes are "involved" in a wrong sum?** If the sum is too high, those counted longer than their lines run, and if it's too low, those counted shorter. If there are none of those, it's every scene.
- **What about a scene that's longer than the daily target?** It can't be on two days, so it gets a day of its own, marked as over the target.
- **How many locations may one day have?** The spec gives no limit, so small locations share a day for as long as they fit under the target.

## Rules that must always hold
1. I never get a board unless every scene has at least one eighth, and the counts add up exactly to the script's page total, rounded up to the next eighth.
2. When the counts are refused, I'm told which scenes to look at.
3. Every length is whole pages and a reduced fraction, and reads back as the count that it was printed from.
4. Every scene is on exactly one shooting day.
5. A day's printed total is the sum of its scenes' eighths.
6. No day is over my target, unless it's one scene that's longer than the target by itself.
