import ./samples { UpTo20Teams, at, closed, open, pick_format, two_days }
import ./scheduler { schedule }

// What the organizer would count by hand: the team's group matches on `day`, and the longest chain
// of that day's knockout matches that leads back to the team or its group.
pub fn counted_by_hand(timetable: Timetable, team: Int, day: Day) -> Int {
  draw = timetable.draw
  var in_group = 0, group = -1, chains = List<Int?>()
  for number, game in draw.matches {
    calendar_day = timetable.slots[number].start / (24 * 60)
    today = Int(min(calendar_day, Int(timetable.weekend.last_day())) == Int(day))
    if game.stage is :group(its_group) {
      if game.has(:team(team)) { (in_group, group) = (in_group + today, its_group) }
      chains.push(none)
      continue
    }

    before = [game.home, game.away].filter_map(side => match side {
      :team(named) => if named == team { some(0) } else { none }
      :qualifier(from, _) => if from == group { some(0) } else { none }
      :winner(of) | :loser(of) => chains[of]
    })

    chains.push(before.max().map(chain => chain + today))
  }

  in_group + (chains.filter_map(chain => chain).max() else 0)
}

test "each team's days, and the busiest of them, are what a count by hand gives" (
  teams: UpTo20Teams,
  weekend: Weekend,
  pick: u8,
) {
  draw = Draw(teams, pick_format(teams, pick), wants_third_place: each(false, true))
  timetable = schedule(draw, weekend) else return
  var loads = List<Int>()
  for team in 0..teams {
    most = most_by_day(timetable.draw, weekend, timetable.slots, team)
    for day in Day.all {
      expect most[Int(day)] == counted_by_hand(timetable, team, day)
    }

    loads.extend(most)
  }

  expect loads.max() == timetable.busiest_day()
}

test "the ways from different places aren't added up, and each day takes its own worst" {
  // Group A's winner has a bye, and its runner-up hasn't. The nine group matches are on Friday.
  draw = Draw(9, :groups(3, 2))
  weekend = Weekend { ..two_days(1, 60, 0), days: [open(9, 18), open(9, 18), open(9, 18)] }
  starts = List.filled_by(9, number => at(:friday, 9 + number))
    + [at(:sunday, 9), at(:saturday, 9), at(:saturday, 10), at(:sunday, 10), at(:sunday, 11)]
  slots = starts.map(start => Slot { start, court: 0 })
  expect loads_from(draw, weekend, slots, 0, Way { place: 0, loses_semi: false }) == [2, 1, 1]
  expect loads_from(draw, weekend, slots, 0, Way { place: 1, loses_semi: false }) == [2, 0, 3]
  expect most_by_day(draw, weekend, slots, 0) == [2, 1, 3]
}

test "the final and the match for third place aren't added up, and each counts on its own day" {
  draw = Draw(4, :knockout, wants_third_place: true)
  (final, third, most, sure) = each(
    (at(:saturday, 12), at(:saturday, 11), [0, 2, 0], [0, 2, 0]),
    (at(:sunday, 9), at(:saturday, 11), [0, 2, 1], [0, 1, 0]),
    (at(:sunday, 10), at(:sunday, 9), [0, 1, 1], [0, 1, 1]),
  )
  slots = [at(:saturday, 9), at(:saturday, 10), final, third].map(start => Slot { start, court: 0 })
  timetable = Timetable.checked(draw, two_days(1, 60, 0), slots) else panic("refused")
  for team in 0..4 {
    expect most_by_day(draw, timetable.weekend, slots, team) == most
    expect Day.all.map(day => sure_on(timetable, team, day)) == sure
  }

  // A semi-final's loser has its limit too.
  one_a_day = Weekend { ..timetable.weekend, daily_limit: 1 }
  expect (Timetable.checked(draw, one_a_day, slots) is not none) == (third >= at(:sunday, 0))
}

test "overtime counts for the last open day, even past midnight" {
  weekend = Weekend { ..two_days(1, 60, 0), days: [closed, open(23, 24), closed] }
  timetable = schedule(Draw(4, :knockout), weekend) else panic("it's only two hours late")
  expect most_by_day(timetable.draw, weekend, timetable.slots, 0) == [0, 2, 0]
}
