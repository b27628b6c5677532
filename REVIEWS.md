# Reviews

## 2027-01-09, after the match for third place (eb7c542)

**No bug was found.** The gaps below were all seen in the built page, in Chromium.

### What was tried

- About 1,200 random plans, with odd hours, lunches, limits, late entries and third place. A checker
  that shares no code with the page read some 2,700 downloads. It checked hours, courts, rests,
  waiting for results, counts, the guarantee, the daily limit, the busiest day, third place, and a
  followed team's list and days. 270 remedies were pressed, and each fitted.
- The bound and the daily limit's counting, against 2 million random timetables of up to 22 teams,
  each given the tightest limit and closing times that it keeps. None was wrongly ruled out.
- Real PDFs of lists of 32 to 2,020 matches, scrolled and printed twice, and of brackets of up to
  65 teams. No row or match was lost.
- Numbers that are out of range, decimal or in Thai digits; a link cut at each letter; changing
  earlier entries; accepting two late entries; reloading; and opening another plan and going back.

### For the owner to decide

README.md allows that the search can miss a timetable. These are what a miss can cost. They're rare:
the first came up 20 times in 175,000 plans that had a limit.

1. **Under a daily limit, closing later can lose a format that fitted.** Open
   `?teams=12&courts=4&match=25&rest=50&limit=6&fri=no&sat=0830-1430&sun=1000-1800&lunch=no`.
   It recommends League, with 11 matches each, ending on Sunday at 17:55. Close Sunday at 19:00, and
   it recommends 5 matches each. League has "No timetable found", though the one that was just shown
   is still good. The verdict does say "Not ruled out". Should more time ever give a worse answer?
2. **The advice on a late entry gives no such warning.** Take that plan with 11 teams and Sunday
   closing at 19:00. The page says "With 12 teams, the format to play is 2 groups + quarter-finals",
   with 5 matches each, and the chart of entries drops from 10 to 5. Yet 12 teams can play the
   league, with 11 each. She might turn a team away for nothing. Should these say "Not ruled out"?
3. **Staying open as late as the page says may not be enough.** Open
   `?teams=22&courts=4&match=35&rest=75&limit=6&third=yes&format=2x1&fri=no&sat=0830-1930&sun=0830-1530&lunch=no`.
   It draws a timetable that's "3 h 55 min late", so it ends at 19:25, but says "No single small
   change was found that makes it fit". Close Sunday at 19:30, and it's "35 min late". Should the
   page keep the timetable that it had?
4. **A daily limit can find what "No limit" misses.** Open
   `?teams=10&courts=3&match=30&rest=20&fri=no&sat=0830-1330&sun=0800-1330&lunch=1200-1300`.
   It recommends 4 matches each, with League not ruled out. Set a limit of 5, and League fits, with
   9 each. Is that worth a longer search?

Smaller things:

- Printed on A4, the example's chart says "L29 v L30" without "3rd place". The other rounds lose
  their names too, and the printed draw has it.
- The slowest plan that was found holds the page for about 6 seconds at a change:
  `?teams=64&courts=9&match=30&rest=80&limit=8&third=yes&format=5x2&fri=0900-2000&sat=1000-1530&sun=0830-2030&lunch=no`.
