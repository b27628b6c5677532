# Will the Tournament Fit

This page is a calculator for the organizer of a sepak takraw tournament who has one hall for one
weekend. It builds a timetable for each way of running the tournament, and recommends the one that
guarantees every team the most matches and still ends on time.

To start it, run this in the project's folder, and open http://127.0.0.1:8080.

    stet run --watch

It's written in Stet, whose pages are experimental, and it has only been tried in Chromium.

## One plan, from the fields to the printed list

1. **Enter the weekend.** The page opens on this example, so there's nothing to type. It has 16
   teams, 2 courts, matches of 50 minutes and rests of 30. The hall is open on Saturday 09:00–18:00
   and on Sunday 09:00–16:00.
2. **Read the verdict.** It recommends "4 groups + quarter-finals". Every team plays at least 3
   matches, and the last of the 31 ends on Sunday at 15:00. The table further down shows that three
   groups would guarantee 4 matches, but end at least 1 h 30 min late. You can pick any format there.
3. **Try a late entry.** Turn on "With a late entry". Team 17 joins group A and adds 4 matches, so
   the timetable is "40 min late". The page offers four changes that would each make it fit.
4. **Make room for it.** Press "Close at 16:45 on Sunday", and the timetable says "Fits, 5 min to
   spare". Then press "Accept the entry", near the foot of the page, and the plan has 17 teams.
5. **Print the list.** Open "Order of play", and press "Print" or "Download CSV". It has 35 matches:

   | # | Day | Time | Court | Stage | Teams |
   |-|-|-|-|-|-|
   | 1 | Saturday | 09:00–09:50 | 1 | Group A | Team 8 v Team 17 |
   | … | | | | | |
   | 35 | Sunday | 15:50–16:40 | 1 | Final | Winner of #33 v Winner of #34 |

6. **Give a captain a sheet.** Choose Team 17 in "Follow a team", and print again. The list says
   "Team 17's matches: 4 are sure, and 5 depend on results."

The other two tabs draw the same timetable on the courts, and as groups and a bracket. At the foot
of the page, the chart of entries gives the best guarantee for each nearby number of teams.

## The search can miss a timetable

The page's search is quick, and there's no longer one to ask for. **It can call a format late that
could be made to fit, or find no timetable for it.**

So the page also counts courts, rests and rounds, to get the earliest that a format could finish.
That's called *the bound*. If no on-time timetable was found, but the bound leaves a chance, the
format is *not ruled out*. That doesn't mean that it can be played.

The verdict names such a format if it guarantees more than the recommended one, or if nothing is
recommended. Of several, it names the greatest guarantee, and between equals the first in the full
table. The advice on a late entry does the same, and the chart of entries shows a question mark.
The table and the badges go only by the timetables that were found.

What the search finds depends on the closing time, so before giving up it tries some earlier
closings on the last day. Even so, closing later on any day can, rarely, lose a format that fitted,
and it can make a late timetable end later. Setting a daily limit can find a format that "No limit"
misses.

## The rules

### The hall

- The page takes 2 to 64 teams and up to 12 courts. Friday and a daily lunch break are optional.
- Every match is the same length, which includes the warm-up and the change of court.
- A match has a court to itself, inside one day's hours and outside lunch. It may not run across
  midnight, even where one day closes at 24:00 and the next opens at 00:00.
- No team plays without its rest, or before its qualifying matches end. A qualifier waits for its
  whole group to end, and then for a full rest.

### The formats

- The formats are a straight knockout, and each number of groups that leaves at least three teams
  in a group. Two go through from each, or else the winners alone, which for one group is a plain
  league. Four can go through from one or two groups of at least six.
- Groups are seeded in a snake, from A to the last group, then back to A, and so on. They differ by
  one team at most, and the larger ones may be the last. Each pair in a group meets once.
- A bracket has one match fewer than it has entrants. A bye never counts as a match.
- A format's *guarantee* is the fewest matches that any team can end up playing.
- A format *fits* only when a complete timetable has been built for it inside the hours.
- Of the formats that fit, the greatest guarantee is recommended. Ties go to equal groups, then to
  more matches in all, and then to the earlier finish.
- A format that you pick stays on show as the fields change, for as long as it's on offer. Picking
  the recommended one goes back to following the recommendation.

### When a format doesn't fit

- A late timetable carries on for up to six hours past the last closing, even through midnight.
  "40 min late" describes the timetable that's drawn.
- Beyond that, a format has no timetable. It's "Over 6 h late" if the bound shows that, and
  otherwise "No timetable found".
- A format with no timetable still has exact counts in the full table, but is left off the short
  list unless it's on show.
- The page gives a count as its reason if the format is over the daily limit, or has more matches
  than the hall holds. Otherwise it says only that no timetable was found.
- A *remedy* is one change that makes the same draw fit, such as one more court, and pressing it
  keeps that format on show. No remedy cuts the rest, changes the daily limit or drops the match for
  third place. A change that would work isn't always offered.

### A late entry

- A late entry is the bottom seed. It takes the snake's next place, in a smallest group, and moves
  nobody else. The timetable is then built afresh.
- If the format on show still fits, accepting the entry keeps the previewed timetable on show and in
  the link, even if another format is now recommended. If it doesn't fit, your pick, or the lack of
  one, stays as it was. The page says beforehand which format accepting will show.

### The match for third place

- With its box ticked, the losers of the two semi-finals play each other. That takes a knockout of
  at least four, so a league, a lone final and a knockout of three have no such match.
- It never starts after the final, which has the last number. With two courts or more it's beside
  the final, and no match changes its time. On one court it comes first.
- It's in every count and finishing time, so a straight knockout of four guarantees two matches. A
  team plays it or the final, so the two are never added up in a team's day.

### The daily limit

- "Most matches a day" is from 1 to 10, or no limit, and is the same for every team and day.
- A team's day is its group matches that day, and that day's knockout matches on its way to the end.
  Of all the ways that its results could take it, the one with the most that day counts. A match
  counts for the day on which it starts, and overtime for the last open day.
- With or without a limit, the page gives the busiest day, and a followed team's matches on each
  day. The busiest day always says "up to", since other teams may play fewer. A team's day says it
  only where results decide.
- Every timetable keeps the limit, even a late one. If the timetable for no limit keeps it anyway,
  that one is used, unless it's late and one is found that's on time.
- Under a limit, each earlier day gets a remedy of closing later, if closing by midnight would do.

Each day allows a team the limit, or fewer if it's too short for that many with their rests. The
last day is taken to run as late as it needs to. A format is "Over the daily limit", is ruled out
and has no timetable if one of these counts fails, and the first to fail is given as the reason:

1. The most matches that a team could play in all have to fit in what the days allow it.
2. A group's matches have to fit in what the days can take. A day takes half of what the group's
   teams may play that day, rounded down, once they've kept enough for the knockout rounds that
   later days can't take.
3. Each day before the last, and both of them together, has to have time for the matches that the
   other days can't take.

The bound makes the third count for the last day too, alone and with each earlier day. So a format
that could keep the limit only by running late is ruled out, and is called late.

### The chart and the order of play

- Matches are numbered by time and then by court. One that ends after closing is marked late.
- Nine groups have a color each. After that the colors repeat, and only the letters differ.
- Following a team picks out every match that some results would give it, in the chart and the
  list. Those that don't name it are dashed, or marked "Depends on results". If the team leaves the
  plan and comes back, as a late entry can, it's followed again.
- A followed team's shortest rest is the shortest between the matches that it's sure of, even
  across days. Before another match it may get less, though never less than the required rest.
- The search box takes "Team 1", "Court 1", "Group A" and "#2" each as a whole, in capitals or not.
  They find the matches that name that team, those on that court, that group's own, and match 2 with
  any that names it. Any other word is looked for anywhere in a row, but not in its marks. A match
  has to answer every word and phrase.
- Following a team or searching narrows the printed list, which then says so. The download always
  has every match.
- A printed list has every row, and a printed bracket has its final. On A4 each match in the list
  has one line, and only its marks can go below it.

### Links

- The plan is kept in the address, so bookmark it or use "Copy link". Nothing else is saved, not
  even the followed team. A link that's damaged or cut short opens the example, with a warning.
- An old link still opens the same timetable. One from before the daily limit or the match for
  third place opens without them. But a link holds the plan and not its timetable, so there are two
  exceptions. One from before groups were seeded in a snake may have other groups and times. And
  the search has improved, so a format that didn't fit may fit now, and may then be recommended.

## Known blemishes

- A double click on a bar of the chart of entries picks another number, since the bars move after
  the first click.
- Printed on A4, the chart of the courts can lose the names of the rounds, such as "3rd place",
  though the printed draw has them.
- On A4 in landscape, a day of 12 courts spills a sliver of its last court onto a sheet of its own.
- The printed chart is tiny for short matches on a long day, where the list prints better.
- A few large plans in which a format nearly fits hold the page for several seconds at each change.

## What's proved, and what's only tested

These are proved for every plan, in the files of site/src/rules that are named:

- **The draw** deals its groups in a snake, and has exactly the matches that the rules above count.
  Any entrant that keeps winning reaches the final, and no team plays both that and the match for
  third place (draw, groups, bracket, any_result).
- **The guarantee, the busiest day and a team's most on each day** are exact. No results go beyond
  them, and some results give just that many (guarantee, busiest_day).
- **Every timetable** keeps the courts, the hours or the overtime, the rests and the daily limit,
  and never has third place after the final. The rests and the limit hold whoever wins (timetable,
  rests, busiest_day).
- **The verdict** compares every format, and one fits just when its timetable is inside the hours.
  It recommends the greatest guarantee that fits, if any does. It names the right format as not
  ruled out, so long as the bound is right (format, comparison).
- **A remedy** makes the draw fit, by the change that it names and no other (remedies).
- **A late entry** joins a smallest group and moves nobody, and accepting one that still fits gives
  the previewed timetable (late_entry).
- **The order of play** says just what the timetable does. A team's list has every match that it can
  play and no other, and its shortest rest is right (fixtures, route, team_list).

The search itself isn't proved. Each timetable that it proposes is checked on every call, and it's
the check that's proved. One that failed would cause a panic, and nothing proves that the page can't
panic.

Everything else is only tested:

- **The bound and the daily limit's counts,** on which "Not ruled out", "Over 6 h late" and "Over
  the daily limit" rest. They're tested against every order of small draws, and against random
  timetables of up to 70 matches.
- **How good the search is.** With no limit, it ends as early as an exhaustive search on up to eight
  matches, and a draw fits if there's time to play it one match after another. It's also tested
  against timetables written round by round, against a second search, and at every closing time in
  halls where luck matters. Checksums of two samples guard old links.
- **The smaller choices,** such as ties between formats, the short list, the seeding of brackets,
  which remedies are tried, and where third place goes before or beside the final.
- **All that the page reads, draws, words, prints or downloads,** including the form, the
  buttons, links, the search box, "Depends on results" and "up to". Where printed sheets break isn't
  tested.

## For the programmer

    stet prove      # proves the claims
    stet test       # runs the tests, some of them in Chromium
    stet release    # writes the site to site/dist

site/src/rules has the rules, with no vars or views, and site/src/views draws them. In site/src,
app.stet holds the state, and the other files turn answers into words, rows and links. To see which
searches run, start at `best_slots` in scheduler.stet. Spec functions and the tests' own models are
kept apart from the code that they check, so don't merge them with it.

Of Stet's parts, the page uses the look, data_table, tabs, tooltips, toasts and icons. It leaves
range_slider, since opening hours are exact times that are easier to pick from a list. It leaves
zoomable, since the chart and the bracket are text that should keep its size and scroll.
