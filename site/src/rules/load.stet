// How many matches a team could play in one day.
import ./any_result { may_play }
import ./draw { Draw }
import ./groups { group_of }
import ./matches { Side }
import ./timetable { Slot, Timetable }
import ./weekend { Day, Weekend }

// The numbers of the matches that a team plays if it takes `place` in its group, and keeps winning.
fn way_of(draw: Draw, team: Size, place: Int) -> List<Int> {
  named = Side.team(team)
  groups = draw.format.group_count()
  seed = if groups > 0 { Side.qualifier(group_of(team, groups), place) } else { named }
  var way = List<Int>()
  for number, game in draw.matches {
    has_won_through =
      (game.home is :winner(a) and way.has(a)) or (game.away is :winner(b) and way.has(b))
    if game.has(named) or game.has(seed) or has_won_through { way.push(number) }
  }

  way
}

// The most that a team could play on each day. Two days may owe theirs to different places.
pub fn most_by_day(draw: Draw, weekend: Weekend, slots: [Slot], team: Size) -> [Int; 3] {
  var most = [0; 3]
  for place in 0..max(draw.format.advance(), 1) {
    way = way_of(draw, team, place)
    for day in Day.all {
      load = way.count(number => weekend.counts_for(slots[number].start, day))
      most[Int(day)] = max(most[Int(day)], load)
    }
  }

  most
}

// The most that any team could play in one day.
pub fn heaviest_load(draw: Draw, weekend: Weekend, slots: [Slot]) -> Int {
  var heaviest = 0
  for team in 0..draw.teams {
    for load in most_by_day(draw, weekend, slots, team) { heaviest = max(heaviest, load) }
  }

  heaviest
}

pub fn is_within_limit(draw: Draw, weekend: Weekend, slots: [Slot]) -> Bool {
  limit = weekend.daily_limit else return true
  heaviest_load(draw, weekend, slots) <= limit
}

// The matches that a team plays on `day` even if it loses them all.
pub fn sure_on(timetable: Timetable, team: Int, day: Day) -> Int {
  var sure = 0
  for number, game in timetable.draw.matches {
    is_today = timetable.weekend.counts_for(timetable.slots[number].start, day)
    if is_today and game.has(:team(team)) { sure += 1 }
  }

  sure
}
