// The group stage, in which each team plays every other team of its group.
import ./matches { Match, are_distinct }

// Teams are dealt in a snake: one row from the first group to the last, the next row back again,
// and so on. The number of teams plays no part, so a late entry moves nobody else.
pub fn group_of(team: Int, groups: Int) -> Int {
  require team >= 0 and groups > 0
  claim 0 <= result < groups

  along_row(team % groups, team / groups, groups)
}

// The first row is in order, and each later one is the mirror image of the row before.
pub proof fn deals_in_a_snake(row_start: Size, at: Size, groups: Size) {
  require at < groups and row_start % groups == 0
  claim group_of(at, groups) == at
  claim row_start == 0 or group_of(row_start + at, groups) == group_of(row_start - 1 - at, groups)
}

// Every other row runs backward, so this turns a position in a row into a group, and back again.
fn along_row(at: Int, row: Int, groups: Int) -> Int {
  if row % 2 == 0 { at } else { groups - 1 - at }
}

// Each group gets an equal share, and the teams that are left over make an unfinished row.
pub fn group_size(group: Int, teams: Int, groups: Int) -> Int {
  require groups > 0

  rows = teams / groups
  rows + (if along_row(group, rows, groups) < teams % groups { 1 } else { 0 })
}

pub fn members(group: Int, teams: Int, groups: Int) -> List<Int> {
  require 0 <= group < groups and teams >= 0
  claim every team: Int {
    result.has(team) == (0 <= team < teams and group_of(team, groups) == group)
  }

  claim are_distinct(result)

  // The groups are as even as they can be.
  claim result.size == group_size(group, teams, groups)
  claim teams / groups <= result.size <= teams / groups + 1

  var found = List<Int>()
  for team in 0..teams {
    if group_of(team, groups) == group { found.push(team) }
  }

  found
}

pub fn pairing(home: Int, away: Int, groups: Int) -> Match {
  Match { stage: :group(group_of(home, groups)), home: :team(home), away: :team(away) }
}

// Whether this is a match between two different teams of one group.
pub fn is_pairing(game: Match, teams: Int, groups: Int) -> Bool {
  (:team(home), :team(away)) = (game.home, game.away) else return false
  0 <= home < away < teams
    and group_of(home, groups) == group_of(away, groups)
    and game == pairing(home, away, groups)
}

// Every pair of teams in a group meets exactly once, and there are no other matches.
pub spec fn is_group_stage(games: [Match], teams: Int, groups: Int) -> Bool {
  (every game in games { is_pairing(game, teams, groups) })
    and are_distinct(games)
    and (every away in 0..teams { has_met(games, away, away, groups) })
}

// Whether `away` has met each team of its group whose number is below `below`.
spec fn has_met(games: [Match], away: Int, below: Int, groups: Int) -> Bool {
  every home in 0..below {
    if group_of(home, groups) == group_of(away, groups) { games.has(pairing(home, away, groups)) }
  }
}

pub fn group_stage(teams: Size, groups: Int) -> List<Match> {
  require groups > 0
  claim is_group_stage(result, teams, groups)

  var games = List<Match>()
  for away in 0..teams {
    for home in 0..away {
      invariant every game in games { is_pairing(game, away + 1, groups) }
      invariant every later in home..away { not games.has(pairing(later, away, groups)) }
      invariant are_distinct(games) and has_met(games, away, home, groups)
      invariant every earlier in 0..away { has_met(games, earlier, earlier, groups) }

      if group_of(home, groups) == group_of(away, groups) {
        games.push(pairing(home, away, groups))
      }
    }
  }

  games
}
