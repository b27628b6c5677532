// A finish that no timetable can beat, found by counting. It tells the scheduler when to stop.
import ./draw { Draw }
import ./groups { members }
import ./priority { knockout_rounds_after, rounds_from }
import ./timetable { max_overtime }
import ./weekend { Weekend, next_start }

// This is none if even the overtime is too short. There may be no timetable that ends this early.
pub fn earliest_finish(draw: Draw, weekend: Weekend) -> Int? {
  groups = draw.format.group_count()
  after_group = List.filled_by(groups, group => knockout_rounds_after(draw, group))
  var finish = 0

  // A group takes this long even with the hall to itself.
  for group, rounds in after_group {
    size = members(group, draw.teams, groups).size
    finish = max(finish, try finish_of(size * (size - 1) / 2, size, rounds, weekend))
  }

  // All the matches that have some number of rounds after them have to share the courts.
  after_match = draw.matches.map(game => match game.stage {
    :group(group) => after_group[group]
    :knockout(places) => rounds_from(places) - 1
  })

  for rounds in 0..=(after_match.max() else 0) {
    matches = after_match.count(it => it >= rounds)
    finish = max(finish, try finish_of(matches, draw.teams, rounds, weekend))
  }

  finish
}

// The soonest that `teams` can play `matches` between them, and then `rounds` more in a row.
fn finish_of(matches: Int, teams: Int, rounds: Int, weekend: Weekend) -> Int? {
  if matches == 0 { return 0 }
  sessions = weekend.sessions(overtime: max_overtime)
  var starts = List<Int>()
  for at in 0..matches + rounds {
    // Of any more matches than this, two have a team in common.
    without_rest = if at < matches { teams / 2 } else { 1 }
    rested = if at >= without_rest { starts[at - without_rest] + weekend.turnaround() } else { 0 }
    free = if at >= weekend.courts {
      starts[at - weekend.courts] + weekend.match_minutes
    } else {
      0
    }

    starts.push(try next_start(sessions, max(rested, free), weekend.match_minutes))
  }

  starts[starts.size - 1] + weekend.match_minutes
}
