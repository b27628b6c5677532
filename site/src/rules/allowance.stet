// What a daily limit leaves room for on each day, found by counting.
import ./draw { Draw }
import ./matches { Match }
import ./rounds { knockout_rounds_after, rounds_after_match }
import ./weekend { Day, Weekend, next_start }

// The most that one team can play on each day. A short day may allow less than the limit, but the
// last day never does, since running late is another matter.
pub data Allowance { limit: Int, most: [Int; 3] }

// This is none if there's no limit.
pub fn allowance_of(weekend: Weekend) -> Allowance? {
  limit = try weekend.daily_limit
  var most = [0; 3]
  for day in weekend.open_days() {
    sessions = weekend.sessions_on(day)
    var rested = 0
    while most[Int(day)] < limit {
      start = next_start(sessions, rested, weekend.match_minutes) else break
      rested = start + weekend.turnaround()
      most[Int(day)] += 1
    }
  }

  most[Int(weekend.last_day())] = limit
  Allowance { limit, most }
}

pub fn Allowance.after(self, day: Day) -> Int { @most[Int(day) + 1..].sum() }

// The most that a team can play on `day`, and still be left enough for `rounds` more.
fn Allowance.leaving(self, rounds: Int, day: Day) -> Int {
  max(@most[Int(day)] - max(rounds - @after(day), 0), 0)
}

// How many of a group's matches `day` can take. Each needs two teams, so an odd one out is lost.
pub fn Allowance.room_for(self, draw: Draw, group: Int, day: Day) -> Int {
  draw.teams_in(group) * @leaving(knockout_rounds_after(draw, group), day) / 2
}

// For each knockout match, the most that a team can have played once it's over.
fn most_played_after_each(draw: Draw) -> List<Int> {
  var played = List<Int>()
  for game in draw.matches[draw.first_knockout..] {
    before = [game.home, game.away].map(side => match side {
      :team(_) => 0
      :qualifier(group, _) => draw.teams_in(group) - 1
      :winner(of) | :loser(of) => played[of - draw.first_knockout]
    })

    played.push(max(before[0], before[1]) + 1)
  }

  played
}

// The most matches that a team could play in all. Only a league has no final.
pub fn most_for_a_team(draw: Draw) -> Int {
  most_played_after_each(draw).last() else (draw.teams - 1)
}

// The matches that have to be played on `days`, since the other days can't take them. Of a group's
// matches it's only the number that's forced, so any of them stand in.
pub fn Allowance.confined_to(self, days: [Day], draw: Draw) -> List<Match> {
  others = Day.all.filter(day => not days.has(day))
  most_played = most_played_after_each(draw)
  var room = List.filled_by(
    draw.format.group_count(),
    group => others.sum(day => @room_for(draw, group, day)),
  )
  var confined = List<Match>()
  for number, game in draw.matches {
    match game.stage {
      :group(group) => if room[group] > 0 { room[group] -= 1 } else { confined.push(game) }
      :knockout(_) | :third_place => {
        (played, rounds) = (most_played[number - draw.first_knockout], rounds_after_match(game))
        has_another_day =
          others.any(day => played <= @most[..Int(day) + 1].sum() and @leaving(rounds, day) > 0)
        if not has_another_day { confined.push(game) }
      }
    }
  }

  confined
}

// Each choice of some of the open days, but not all of them.
pub fn parts_of(weekend: Weekend) -> List<List<Day>> {
  var parts: List<List<Day>> = [[]]
  for day in weekend.open_days() { parts.append(parts.map(days => days + [day])) }
  parts[1..parts.size - 1]
}
