// How many matches a team could play in one day.
import ./any_result { may_play }
import ./draw { Draw }
import ./groups { group_of }
import ./matches { Side }
import ./timetable { Slot, Timetable }
import ./weekend { Day, Weekend, is_on_day }

// The matches that a team plays on `day` if it takes `place` in its group, and keeps winning.
pub spec fn load_of(
  draw: Draw,
  weekend: Weekend,
  slots: [Slot],
  team: Int,
  place: Int,
  day: Day,
) -> Int {
  range_list(0, slots.size).count(
    number => may_play(draw, team, place, number) and is_on_day(weekend, slots[number].start, day)
  )
}

// The places that have a way of their own. In a league or a straight knockout, they're all alike.
pub fn qualifying_places(draw: Draw) -> Int { max(draw.format.advance(), 1) }

pub spec fn has_no_load_over(
  most: Int,
  draw: Draw,
  weekend: Weekend,
  slots: [Slot],
  team: Int,
) -> Bool {
  every place in 0..qualifying_places(draw) {
    every day: Day { load_of(draw, weekend, slots, team, place, day) <= most }
  }
}

pub spec fn has_load(
  load: Int,
  draw: Draw,
  weekend: Weekend,
  slots: [Slot],
  team: Int,
  day: Day,
) -> Bool {
  any place in 0..qualifying_places(draw) {
    load_of(draw, weekend, slots, team, place, day) == load
  }
}

pub spec fn keeps_the_limit(draw: Draw, weekend: Weekend, slots: [Slot]) -> Bool {
  limit = weekend.daily_limit else return true
  every team in 0..draw.teams { has_no_load_over(limit, draw, weekend, slots, team) }
}

fn loads_from(draw: Draw, weekend: Weekend, slots: [Slot], team: Size, place: Int) -> [Int; 3] {
  require slots.size == draw.matches.size
  claim every day: Day {
    result[Int(day)] == load_of(draw, weekend, slots, team, place, day)
  }

  named = Side.team(team)
  groups = draw.format.group_count()
  seed = if groups > 0 { Side.qualifier(group_of(team, groups), place) } else { named }
  var loads = [0; 3], is_on_way = List<Bool>()
  for number, game in draw.matches {
    invariant is_on_way.size == number
    invariant every at, plays in is_on_way { plays == may_play(draw, team, place, at) }
    invariant every day: Day {
      loads[Int(day)] == range_list(0, number)
        .count(at => may_play(draw, team, place, at) and is_on_day(weekend, slots[at].start, day))
    }

    has_won_through =
      (game.home is :winner(a) and is_on_way[a]) or (game.away is :winner(b) and is_on_way[b])
    is_on_way.push(game.has(named) or game.has(seed) or has_won_through)
    if not is_on_way[number] { continue }
    for day in Day.all {
      loads[Int(day)] += Int(weekend.counts_for(slots[number].start, day))
    }
  }

  loads
}

// The most that a team could play on each day. Two days may owe theirs to different places.
pub fn most_by_day(draw: Draw, weekend: Weekend, slots: [Slot], team: Size) -> [Int; 3] {
  require slots.size == draw.matches.size
  claim every day: Day { has_load(result[Int(day)], draw, weekend, slots, team, day) }
  claim every place in 0..qualifying_places(draw) {
    every day: Day {
      load_of(draw, weekend, slots, team, place, day) <= result[Int(day)]
    }
  }

  var most = loads_from(draw, weekend, slots, team, 0)
  for place in 1..qualifying_places(draw) {
    loads = loads_from(draw, weekend, slots, team, place)
    most = [max(most[0], loads[0]), max(most[1], loads[1]), max(most[2], loads[2])]
  }

  most
}

// The most that any team could play in one day.
pub fn heaviest_load(draw: Draw, weekend: Weekend, slots: [Slot]) -> Int {
  require slots.size == draw.matches.size
  claim every team in 0..draw.teams { has_no_load_over(result, draw, weekend, slots, team) }
  claim any team in 0..draw.teams {
    any day: Day { has_load(result, draw, weekend, slots, team, day) }
  }

  var heaviest = 0
  for team in 0..draw.teams {
    invariant (team == 0 and heaviest == 0)
      or (any seen in 0..team {
        any day: Day { has_load(heaviest, draw, weekend, slots, seen, day) }
      })

    [friday, saturday, sunday] = most_by_day(draw, weekend, slots, team)
    heaviest = max(max(heaviest, friday), max(saturday, sunday))
  }

  heaviest
}

pub fn is_within_limit(draw: Draw, weekend: Weekend, slots: [Slot]) -> Bool {
  require slots.size == draw.matches.size
  claim result == keeps_the_limit(draw, weekend, slots)

  limit = weekend.daily_limit else return true
  heaviest_load(draw, weekend, slots) <= limit
}

// The matches that a team plays on `day` even if it loses them all.
pub fn sure_on(timetable: Timetable, team: Int, day: Day) -> Int {
  var sure = 0
  for number, game in timetable.draw.matches {
    is_today = timetable.weekend.counts_for(timetable.slots[number].start, day)
    if is_today and game.has(:team(team)) { sure += 1 }
  }

  sure
}
