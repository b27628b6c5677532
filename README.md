# Will the Tournament Fit

A calculator for the organizer of a sepak takraw tournament who has one hall for one weekend.

Enter the teams, the courts, the opening hours, the match length and the rest that a team needs.
The page builds a timetable for a straight knockout, a league, and group stages and brackets of
each size between them. It recommends the one that guarantees the most matches and ends on time.

- Pick any format to see it on the courts, as groups and a bracket, or as a list to print or download.
- Turn on "With a late entry" to see what one more team would do.
- Where a format runs late, the page offers single changes that make it fit, such as one more court.
- The plan is kept in the address, so bookmark it or use "Copy link". Nothing else is saved.

It's written in Stet, whose pages are experimental, and it has only been tried in Chromium.

    stet run --watch    # serves it at http://127.0.0.1:8080
    stet prove          # proves the claims
    stet test           # runs the tests, some of them in Chromium
    stet release        # writes the site to site/dist

site/src/rules has the rules, with no vars or views. site/src/views draws them, and
site/src/app.stet holds the state.

## The rules, and what's proved

**Match counts are exact, and a bye is never a match** (draw.stet). It's proved that each pair of
teams in a group meets exactly once, and that a knockout has one match fewer than it has entrants,
each between two real sides. The guarantee is proved to be the fewest matches that any team is
named in before play begins. That the groups are as even as they can be, and that every entrant
has a way to the final, are only tested.

**No team plays without its rest, or before its qualifying matches end** (timetable.stet). The
scheduler isn't proved, so this is checked on every timetable that it proposes. The check is proved
to accept just those in which every match has a court, no court has two at once, and every match
waits for the rests and the results that it needs. From that it's proved that each real team gets
its rest, whoever wins and however the groups end (any_result.stet).

**A format fits only when a complete timetable has been built for it** (comparison.stet). It's
proved that a format fits just when it has such a timetable with every match inside the opening
hours. What counts as inside the hours is one short function, which is only tested. A change that's
offered as a remedy is proved to come with a timetable that fits.

**The recommendation guarantees the most.** It's proved that it fits, that no format that fits
guarantees more, and that there is one whenever any format fits.

## What's only tested

- **How early the scheduler finishes.** It searches, and can miss the best timetable, so it may
  call a format late that could just be made to fit. Above such a timetable it says that none "was
  found", and gives a count where there are more matches than the hall holds. On the tests' draws of
  up to eight matches, it finishes as early as an exhaustive search does.
- Which formats are offered, how ties between them are broken, and the seeding.
- The hall's capacity, the time to spare, and the numbering of matches in the order of play.
- All that the page draws, words, downloads or puts in a link. Page tests read those back. The
  layout for paper has no test.

## What was decided where the brief is silent

- It takes 2 to 64 teams and up to 12 courts. Friday and a daily lunch break are optional.
- Every match is the same length, which includes the warm-up and the change of court.
- Groups have at least three teams. One or two go through from each, or four from one or two large
  groups. There's no match for third place.
- A qualifier waits for its whole group to end, and then for a full rest.
- Between equal guarantees, equal groups win, then more matches in all, then the earlier finish.
- A late entry is the bottom seed and joins a smallest group. The timetable is then built afresh.
- A timetable that runs late carries on past the last day's closing, for up to six hours. Beyond
  that the format gets exact counts but no timetable.

## Stet's parts

The page uses the look, data_table, tabs, tooltips, toasts and icons. It leaves range_slider, since
opening hours are exact times that are easier to pick from a list, and zoomable, since the chart
and the bracket are text that should keep its size and scroll.
