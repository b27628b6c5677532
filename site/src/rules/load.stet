// How many matches a team could play in one day.
import ./any_result { may_play }
import ./draw { Draw, plays_on_regardless }
import ./groups { group_of }
import ./matches { Side, Stage }
import ./timetable { Slot, Timetable }
import ./weekend { Day, Weekend, is_on_day }

// A team takes `place` in its group and keeps winning, except that it may lose its semi-final.
pub data Way { place: Int, loses_semi: Bool }

// The places that have a way of their own. In a league or a straight knockout, they're all alike.
pub fn qualifying_places(draw: Draw) -> Int { max(draw.format.advance(), 1) }

// Losing a semi-final is a way of its own only where it leads to another match.
pub spec fn is_way(draw: Draw, way: Way) -> Bool {
  0 <= way.place < qualifying_places(draw) and (if way.loses_semi { draw.has_third_place() })
}

fn ways_through(draw: Draw) -> List<Way> {
  claim every way: Way { result.has(way) == is_way(draw, way) }

  var ways = List<Way>()
  for place in 0..qualifying_places(draw) {
    invariant every way: Way { ways.has(way) == (is_way(draw, way) and way.place < place) }

    ways.push(Way { place, loses_semi: false })
    if draw.has_third_place() { ways.push(Way { place, loses_semi: true }) }
  }

  ways
}

// A team plays in the final or for third place, and never in both.
fn Way.misses(self) -> Stage {
  if @loses_semi { :knockout(2) } else { :third_place }
}

pub spec fn is_on_way(draw: Draw, team: Int, way: Way, number: Int) -> Bool {
  may_play(draw, team, way.place, number) and draw.matches[number].stage != way.misses()
}

// The matches that a team plays on `day` if it goes that way.
pub spec fn load_of(
  draw: Draw,
  weekend: Weekend,
  slots: [Slot],
  team: Int,
  way: Way,
  day: Day,
) -> Int {
  range_list(0, slots.size).count(
    number => is_on_way(draw, team, way, number) and is_on_day(weekend, slots[number].start, day)
  )
}

pub spec fn has_no_load_over(
  most: Int,
  draw: Draw,
  weekend: Weekend,
  slots: [Slot],
  team: Int,
) -> Bool {
  every way: Way {
    every day: Day {
      if is_way(draw, way) { load_of(draw, weekend, slots, team, way, day) <= most }
    }
  }
}

pub spec fn has_load(
  load: Int,
  draw: Draw,
  weekend: Weekend,
  slots: [Slot],
  team: Int,
  day: Day,
) -> Bool {
  any way: Way {
    is_way(draw, way) and load_of(draw, weekend, slots, team, way, day) == load
  }
}

pub spec fn keeps_the_limit(draw: Draw, weekend: Weekend, slots: [Slot]) -> Bool {
  limit = weekend.daily_limit else return true
  every team in 0..draw.teams { has_no_load_over(limit, draw, weekend, slots, team) }
}

fn loads_from(draw: Draw, weekend: Weekend, slots: [Slot], team: Size, way: Way) -> [Int; 3] {
  require slots.size == draw.matches.size
  claim every day: Day {
    result[Int(day)] == load_of(draw, weekend, slots, team, way, day)
  }

  named = Side.team(team)
  groups = draw.format.group_count()
  seed = if groups > 0 { Side.qualifier(group_of(team, groups), way.place) } else { named }
  var loads = [0; 3], is_reached = List<Bool>()
  for number, game in draw.matches {
    invariant is_reached.size == number
    invariant every at, plays in is_reached { plays == may_play(draw, team, way.place, at) }
    invariant every day: Day {
      loads[Int(day)] == range_list(0, number)
        .count(at => is_on_way(draw, team, way, at) and is_on_day(weekend, slots[at].start, day))
    }

    has_come_through = (game.home is :winner(a) | :loser(a) and is_reached[a])
      or (game.away is :winner(b) | :loser(b) and is_reached[b])
    is_reached.push(game.has(named) or game.has(seed) or has_come_through)
    if not is_reached[number] or game.stage == way.misses() { continue }
    for day in Day.all {
      loads[Int(day)] += Int(weekend.counts_for(slots[number].start, day))
    }
  }

  loads
}

// The most that a team could play on each day. Two days may owe theirs to different ways.
pub fn most_by_day(draw: Draw, weekend: Weekend, slots: [Slot], team: Size) -> [Int; 3] {
  require slots.size == draw.matches.size
  claim every day: Day { has_load(result[Int(day)], draw, weekend, slots, team, day) }
  claim every way: Way {
    every day: Day {
      if is_way(draw, way) {
        load_of(draw, weekend, slots, team, way, day) <= result[Int(day)]
      }
    }
  }

  ways = ways_through(draw)
  var most = loads_from(draw, weekend, slots, team, ways[0])
  for at in 1..ways.size {
    invariant every day: Day { has_load(most[Int(day)], draw, weekend, slots, team, day) }
    invariant every seen in 0..at {
      every day: Day {
        load_of(draw, weekend, slots, team, ways[seen], day) <= most[Int(day)]
      }
    }

    loads = loads_from(draw, weekend, slots, team, ways[at])
    most = [max(most[0], loads[0]), max(most[1], loads[1]), max(most[2], loads[2])]
  }

  most
}

// The most that any team could play in one day.
pub fn heaviest_load(draw: Draw, weekend: Weekend, slots: [Slot]) -> Int {
  require slots.size == draw.matches.size
  claim every team in 0..draw.teams { has_no_load_over(result, draw, weekend, slots, team) }
  claim any team in 0..draw.teams {
    any day: Day { has_load(result, draw, weekend, slots, team, day) }
  }

  var heaviest = 0
  for team in 0..draw.teams {
    invariant every seen in 0..team { has_no_load_over(heaviest, draw, weekend, slots, seen) }
    invariant (team == 0 and heaviest == 0)
      or (any seen in 0..team {
        any day: Day { has_load(heaviest, draw, weekend, slots, seen, day) }
      })

    [friday, saturday, sunday] = most_by_day(draw, weekend, slots, team)
    heaviest = max(max(heaviest, friday), max(saturday, sunday))
  }

  heaviest
}

pub fn is_within_limit(draw: Draw, weekend: Weekend, slots: [Slot]) -> Bool {
  require slots.size == draw.matches.size
  claim result == keeps_the_limit(draw, weekend, slots)

  limit = weekend.daily_limit else return true
  heaviest_load(draw, weekend, slots) <= limit
}

// The matches that a team plays on `day`, whatever the results.
pub fn sure_on(timetable: Timetable, team: Int, day: Day) -> Int {
  draw = timetable.draw
  is_today = timetable.slots.map(slot => timetable.weekend.counts_for(slot.start, day))
  var sure = 0
  for number, game in draw.matches {
    if is_today[number] and game.has(:team(team)) { sure += 1 }
  }

  // A semi-finalist is sure of one of the last two matches, but not of which.
  has_both_endings = plays_on_regardless(draw.matches, team)
    and is_today[draw.final()]
    and is_today[draw.third_place()]
  sure + Int(has_both_endings)
}
