# Will the Tournament Fit

A calculator for the organizer of a sepak takraw tournament who has one hall for one weekend.

Enter the teams, the courts, the opening hours, the match length and the rest that a team needs.
The page builds a timetable for a straight knockout, a league, and group stages and brackets of
each size between them. It recommends the one that guarantees the most matches and ends on time.

- The search is quick, and can miss a timetable. Where a better format might fit, the verdict names
  it as "Not ruled out". So does the advice on a late entry, and the chart of entries gives that
  number of teams a question mark.
- Pick any format to see it on the courts, as groups and a bracket, or as a list to print or download.
- "Follow a team" picks out its matches in the chart, and narrows the list to them, for its captain.
- "Most matches a day" limits what any team could play in one day. With or without it, the page
  gives the busiest day, and a followed team's matches on each day.
- "Match for third place" has the losers of the semi-finals play each other.
- Turn on "With a late entry" to see what one more team would do. If the format on show still fits,
  accepting the entry keeps it on show and in the link, even if another is now recommended. The
  panel says beforehand which format accepting will show.
- Where a format runs late, the page offers single changes that make it fit, such as one more court.
- The plan is kept in the address, so bookmark it or use "Copy link". Nothing else is saved.

It's written in Stet, whose pages are experimental, and it has only been tried in Chromium.

    stet run --watch    # serves it at http://127.0.0.1:8080
    stet prove          # proves the claims
    stet test           # runs the tests, some of them in Chromium
    stet release        # writes the site to site/dist

site/src/rules has the rules, with no vars or views. site/src/views draws them, and
site/src/app.stet holds the state.

## The match for third place

With the box ticked, the two teams that lose the semi-finals play each other. With it clear, every
answer and timetable is what it was before there was a box.

- It takes two semi-finals, so a knockout of at least four. A league has no such match, nor has a
  format that goes straight to a final, nor a knockout of three, where a bye leaves only one loser.
- It never starts after the final. With two courts or more it's beside the final, and no match
  changes its time. On one court it comes first. Either way the final has the last number.
- It's as long as any other match, and is in every count and finishing time. So a straight knockout
  of four guarantees two matches.
- A team plays it or the final, and never both, so the two are never added up in a team's day.
- No remedy clears the box. The link keeps it, and a link from before there was one opens with it
  clear.

## The daily limit

The limit is from 1 to 10, or none, and is the same for every team and day.

- It counts a team's group matches that day, and the knockout matches that day on its way to the
  final, or to the match for third place. Of the places in which it could qualify, and those two
  endings, the way with the most that day counts. A bye counts for nothing.
- A match counts for the day on which it starts, and overtime for the last open day.
- Every timetable keeps it, even a late one. A timetable that keeps it anyway is left as it is,
  unless that's late and one is found that's on time.
- A format that counting shows can't keep it is "Over the daily limit". It has no timetable, and is
  ruled out.
- No remedy changes it. With a limit, closing later on an earlier day is tried as a remedy too.
- The link keeps it, and a link from before there was a limit opens with none.

**What the counting counts** (allowance.stet, lower_bound.stet). Each day allows a team the limit,
or fewer if the day is too short for that many with their rests. The last day is taken to run as
late as it needs to. A format is over the limit if one of these fails, and its reason is the first
that does:

1. A team's longest way, through its group to the final, has to fit in what the days allow it.
2. A group's matches have to fit in what the days can take. A day takes half of what the group's
   teams may play that day, rounded down, once they've kept enough for the knockout rounds that
   later days can't take.
3. Each day before the last, and both of them together, has to have time for the matches that the
   other days can't take. That's counted by courts, rests and rounds.

The bound makes that third count for the last day too, alone and with each earlier day. So a format
that could keep the limit only by running late is ruled out as well, and is called late.

## The rules, and what's proved

Three limits apply to all of these rules:

- **The search for a timetable isn't proved, and can miss one.** Each timetable that it proposes is
  checked before it's shown, and it's that check that's proved. One that failed the check would
  cause a panic, and nothing proves that the page can't panic.
- **The bound is only tested.** It's the earliest that a format could finish, found by counting
  courts, rests and rounds. "Over 6 h late" and "Not ruled out" rest on it, and "Over the daily
  limit" on the same kind of counting.
- **The proofs are about the answers that the page works out.** Reading the form or a link, and
  turning an answer into words, a chart or a file, are only tested.

**Match counts are exact, and a bye is never a match** (draw.stet, groups.stet, late_entry.stet,
any_result.stet). It's proved that:

- The seeds are dealt in a snake, and the groups differ by one team at most. A late entry joins a
  smallest group, and moves nobody else.
- Each pair of teams in a group meets exactly once.
- A bracket has one match fewer than it has entrants, each between two real sides. Any entrant that
  keeps winning reaches the final.
- There's a match for third place just when it's asked for and the knockout has at least four
  entrants. It's between the losers of the semi-finals, and no team plays both it and the final.

**Accepting a late entry that still fits moves nobody** (late_entry.stet). It's proved that the draw
and the timetable that are then on show are those that were previewed, whichever format was picked.
An entry that doesn't fit leaves her pick, or the lack of one, as it was. The button that applies
this, and the link, are only tested.

**The guarantee is the fewest matches that a team can end up playing** (guarantee.stet). It's proved
that no team plays fewer, whatever the results, and that some team plays just that many if it loses
everything.

**Every timetable is checked against these rules** (timetable.stet, load.stet). The check is proved
to pass a timetable just when it keeps them all:

- Every match has a court to itself, while the hall is open or in overtime.
- No team plays without its rest, or before its qualifying matches end.
- No team goes over the daily limit.
- The match for third place never starts after the final.

The rests and the limit are proved to hold whoever wins and however the groups end (rests.stet,
busiest_day.stet).

**The busiest day is exact** (busiest_day.stet). It's proved that no team plays more in one day, and
that with the right results some team plays just that many. The same is proved of a followed team's
figure for each day. Whether that figure should say "up to" is only tested.

**The order of play says what the timetable does** (fixtures.stet). It's proved to list each match
once, with its time, court, stage and sides, numbered by time and then by court. "Winner of #12" or
"Loser of #12" names the right match, which ends a full rest before. A match is marked late just
when it's outside the hours.

**A format fits only when a complete timetable has been built for it** (comparison.stet,
weekend.stet). It's proved that a format fits just when the search found a timetable with every
minute of each match inside one day's hours and outside lunch.

**A remedy does what it says** (remedies.stet). It's proved that each one that's offered makes the
same draw fit, with the change that it names and no other. It never cuts the rest, changes the daily
limit or drops the match for third place. A change that would work isn't always offered.

**The recommendation guarantees the most of the formats that were found to fit** (comparison.stet,
format.stet). It's proved that all the formats listed below are compared, that the recommended one
fits, that none that fits guarantees more, and that there's one whenever any fits.

**The verdict says when it may have missed a greater guarantee** (comparison.stet). A format is *not
ruled out* if no on-time timetable was found for it, but the bound leaves it a chance. It's proved
that the verdict names one just when such a format guarantees more than the recommended one, or
nothing is recommended. Of several, it names the greatest guarantee, and between equals the first in
the full table. That the late entry's advice and the chart of entries say the same, for their own
numbers of teams, is only tested.

**A team's list has every match that it can play, and no other** (route.stet, team_list.stet). It's
proved to have just the matches that some results would give the team, with their usual numbers and
order. Which of them are marked "Depends on results" is only tested.

**A team's shortest rest is the shortest between the matches that it's sure of** (route.stet).
That's proved, even across days. Before a match that depends on results it may get less, though
never less than the required rest.

## What's only tested

- **That no timetable beats the bound.** No order of a draw of up to seven matches does, even with a
  lunch, a short day or a midnight. On larger draws, neither the scheduler's orders nor a Berger
  table's do.
- **The counting under a daily limit.** Random timetables of up to 70 matches are given the tightest
  limit and hours that they keep, and none is ruled out. In a hall with time to spare, each draw of
  eleven field sizes fits at each limit, unless counting puts it over.
- **That a limit leaves alone a timetable that keeps it,** and that those with no limit are what
  they were before there was one. The scheduler searches with no limit first. If its timetable
  breaks the limit, or is late, it searches again, and chooses each day's matches before it gives
  them courts. So a limit can find a format that "No limit" only says is not ruled out.
- **That closing later on the last day keeps a timetable.** What the search finds depends on the
  closing time. So before it gives up on a format that the bound leaves a chance, it looks back at
  what it would find for a closing 15 or 30 minutes earlier, and for the earliest that the bound
  allows. Under a limit it tries others too, in case the timetable with no limit keeps it there. In
  nineteen halls where luck matters, each format fits at every closing by which a timetable for an
  earlier one had ended.

  **A later closing can still, rarely, lose a format that fitted,** since not every earlier one is
  tried. In a one-off survey of 8,000 random plans, that happened to one format at one closing time.
  Nothing looks back at an earlier day's hours, and closing later on Saturday lost 9. A late
  timetable may also end later than the one that was drawn for an earlier closing.
- **That timetables with the box clear are what they were,** by a checksum of a sample. In a one-off
  run, 1,200 random setups gave the same verdicts, reasons and downloads as the code before it.
- **What the match for third place costs.** With two courts or more, the scheduler plans the draw
  without it and puts it beside the final. On one court it plans them all together, and in a sample
  the draw fits whenever there's time for one more match after the usual timetable.
- **How early the scheduler finishes.** It tries several orders, and stops if one reaches the bound.
  If they're all late and the bound isn't, it squeezes them by planning backward from closing time
  and forward again. Last, it tries playing the rounds strictly in turn. With no daily limit, the
  tests show that:
  - On draws of up to eight matches, it finishes as early as an exhaustive search.
  - A draw fits if there's time to play it one match after another, with a rest after each.
  - A draw fits if there's time to play it round by round from a Berger table, and is never said
    to run later than that would. This and the next are tested with no match for third place.
  - Of 620 cases with 20 to 90 matches that the bound leaves a chance, 599 fit, and 442 end on the
    bound. In three halls, a second search ends no such draw sooner. 25 cases that only just fit
    are found.

  **It can still call a format late that could be made to fit,** or find no timetable for it, and
  the page doesn't search for longer. Such a format isn't said to fit, and is never recommended. Nor
  does "Not ruled out" mean that it can be played, since the bound can't always be reached. In a
  one-off survey of 3,000 setups, 205 had that line, and a search fifty times as long bettered the
  recommendation in 8.

  The page gives its reason as no timetable "was found", unless there are more matches than the hall
  holds, or it's over the daily limit. "40 min late" is the timetable that's drawn, and only the
  bound can say "Over 6 h late". The table of formats and the late entry's badges go by the
  timetables that were found.
- How ties between formats are broken, which are on the short list, the seeding of brackets, the
  number of byes and the names of the rounds.
- Which remedies are tried, the hall's capacity and the time to spare.
- All that the page draws, words, downloads or puts in a link. Page tests read those back. A link
  gives back the whole plan, and one that's cut short is refused.
- The search of the order of play. In three plans, it's asked for each team, court, group and match
  number, and lists just the matches that the download has for it.
- Printing. With the print styles on, at the width of A4, a list of 193 matches has every row, and
  a bracket of up to 65 teams has its final. Each match in the list has one line, and only "Late"
  and "Depends on results" can go below it. No text in the chart is cut off, and a group match keeps
  its letter, though it's tiny for short matches on a long day, where the list prints better. A list
  that's scrolled has every row at the moment that printing starts, which is checked before the
  print styles go on. Where the sheets break isn't tested.

## What was decided where the brief is silent

- It takes 2 to 64 teams and up to 12 courts. Friday and a daily lunch break are optional.
- Every match is the same length, which includes the warm-up and the change of court.
- The formats are a straight knockout, and each number of groups that leaves at least three teams
  in a group. Two go through from each, or else the winners alone, which for one group is a plain
  league. Four can go through from one or two groups of at least six.
- Groups are seeded in a snake: from A to the last group, then from the last back to A, and so on.
  An unfinished row carries on the same way, so the larger groups may be the last ones.
- A match may not run across midnight, even where one day closes at 24:00 and the next opens at
  00:00. Only the overtime of a late timetable, which doesn't fit, is drawn straight through it.
- A qualifier waits for its whole group to end, and then for a full rest.
- Between equal guarantees, equal groups win, then more matches in all, then the earlier finish.
- A late entry is the bottom seed, and takes the snake's next place. The timetable is then built
  afresh.
- A timetable that runs late carries on past the last day's closing, for up to six hours. Beyond
  that the format gets exact counts but no timetable.
- A format that's over the daily limit has no timetable, so it's in the full table and not the short
  list. Under a limit, each earlier day gets its own remedy, if closing by midnight would do.
- The busiest day always says "up to", even in a league, since other teams may play fewer.
- Nine groups have a color each. After that the colors repeat, and only the letters differ.
- Following a team or searching narrows the printed order of play, which then says so. The download
  always has it all.
- The search takes "Team 1", "Court 1", "Group A" and "#2" each as a whole, in capitals or not. They
  find the matches that name that team, those on that court, that group's own, and match 2 with any
  that names it. Any other word is looked for anywhere in a row, but not in its marks. A match has
  to answer every word and phrase.
- The followed team isn't kept in the link. If it leaves the plan and comes back, as a late entry
  can, it's followed again.

## Stet's parts

The page uses the look, data_table, tabs, tooltips, toasts and icons. It leaves range_slider, since
opening hours are exact times that are easier to pick from a list, and zoomable, since the chart
and the bracket are text that should keep its size and scroll.
