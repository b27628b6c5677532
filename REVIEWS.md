# Reviews

## 2027-01-09, after the match for third place (eb7c542)

**No bug was found.** The gaps below were all seen in the built page, in Chromium.

### What was tried

- About 1,200 random plans, with odd hours, lunches, limits, late entries and third place. A checker
  that shares no code with the page read some 2,700 downloads. It checked hours, courts, rests,
  waiting for results, counts, the guarantee, the daily limit, the busiest day, third place, and a
  followed team's list and days. 270 remedies were pressed, and each fitted.
- The bound and the daily limit's counting, against 2 million random timetables of up to 22 teams,
  each given the tightest limit and closing times that it keeps. None was wrongly ruled out.
- Real PDFs of lists of 32 to 2,020 matches, scrolled and printed twice, and of brackets of up to
  65 teams. No row or match was lost.
- Numbers that are out of range, decimal or in Thai digits; a link cut at each letter; changing
  earlier entries; accepting two late entries; reloading; and opening another plan and going back.

### For the owner to decide

README.md allows that the search can miss a timetable. These are what a miss can cost. They're rare:
the first came up 20 times in 175,000 plans that had a limit.

1. **Under a daily limit, closing later can lose a format that fitted.** Open
   `?teams=12&courts=4&match=25&rest=50&limit=6&fri=no&sat=0830-1430&sun=1000-1800&lunch=no`.
   It recommends League, with 11 matches each, ending on Sunday at 17:55. Close Sunday at 19:00, and
   it recommends 5 matches each. League has "No timetable found", though the one that was just shown
   is still good. The verdict does say "Not ruled out". Should more time ever give a worse answer?
2. **The advice on a late entry gives no such warning.** Take that plan with 11 teams and Sunday
   closing at 19:00. The page says "With 12 teams, the format to play is 2 groups + quarter-finals",
   with 5 matches each, and the chart of entries drops from 10 to 5. Yet 12 teams can play the
   league, with 11 each. She might turn a team away for nothing. Should these say "Not ruled out"?
3. **Staying open as late as the page says may not be enough.** Open
   `?teams=22&courts=4&match=35&rest=75&limit=6&third=yes&format=2x1&fri=no&sat=0830-1930&sun=0830-1530&lunch=no`.
   It draws a timetable that's "3 h 55 min late", so it ends at 19:25, but says "No single small
   change was found that makes it fit". Close Sunday at 19:30, and it's "35 min late". Should the
   page keep the timetable that it had?
4. **A daily limit can find what "No limit" misses.** Open
   `?teams=10&courts=3&match=30&rest=20&fri=no&sat=0830-1330&sun=0800-1330&lunch=1200-1300`.
   It recommends 4 matches each, with League not ruled out. Set a limit of 5, and League fits, with
   9 each. Is that worth a longer search?

Smaller things:

- Printed on A4, the example's chart says "L29 v L30" without "3rd place". The other rounds lose
  their names too, and the printed draw has it.
- The slowest plan that was found holds the page for about 6 seconds at a change:
  `?teams=64&courts=9&match=30&rest=80&limit=8&third=yes&format=5x2&fri=0900-2000&sat=1000-1530&sun=0830-2030&lunch=no`.

## 2027-01-09, a second look, where the first didn't go (cf3adb8)

**No bug was found.** The first review checked the downloads and the bound, so this one checked what
the page draws and says, and what it does as it's used. The gaps below were all seen in the built
page, in Chromium.

### What was tried

- About 4,000 random clicks and edits, on a laptop's screen and a phone's. At 800 points the page was
  compared with a fresh load of its own address, and nothing was ever stale.
- About 1,000 random plans, with 1,800 charts and 1,600 brackets. Each block was measured against the
  hours above it and the closed shading. Each bracket was checked against its chart, and for its
  rounds, byes, groups and first-round rematches.
- In those plans, "Accept the entry" and a bar of the entries chart were pressed, and each gave what
  the page had foretold. The table's sorting and the recommendation's tie-breaks held too.
- 10,000 ordinary plans, run through the rules alone, and each eased in seven ways: another court,
  shorter matches, less rest, Friday, an earlier opening, no lunch and a higher limit. None of those
  lowered the guarantee.
- Printing in dark mode, from a phone and in landscape. A held arrow key, a tooltip during an edit,
  and links with a tracker's parameter, an anchor, or a format that isn't on offer.

### For the owner to decide

1. **"Accept the entry" can redraw the groups, though the format on show still fits.** In the
   example, set 20 teams. The verdict says "Still fits", and "Show it in the timetable" draws 6
   groups, with team 21 added to D and nobody moved. Accept the entry, and there are 7 groups, with
   the same guarantee, and 14 of the 20 teams are in another group. The panel does name that as
   "the format to play", and she can pick the old one again. But picking it beforehand doesn't
   hold it, since it's the recommended one. If the draw has been announced, should accepting keep
   the format that she was shown?
2. **The search can't pick out a court, a team or some of the groups.** README.md says that it looks
   for each word anywhere in a row. In the example's order of play:
   - "Court 1" finds nothing, and "#29" finds only the final, and not match 29.
   - "Group A" and "Group D" each find all 24 group matches, where "Group B" finds its 6.
   - "Team 5" finds 17 matches, though that team is named in 3. "Follow a team" gets it right.

   A search narrows the printout, so she may try these to make a sheet for a court or a group.
   Should it match such a phrase as a whole?

Smaller things:

- A double click on a bar of the entries chart picks another number, since the bars move after the
  first click. In the example, 20 gives 24 teams.
- On A4 in landscape, a day of 12 courts spills a sliver of its last court onto a sheet of its own.
- The printed list can wrap a team's number onto the next line, as in "Team 1 v Team" and then "48",
  though the other columns have room to spare.
