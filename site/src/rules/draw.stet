// Every match that a format needs, before any of them has a time or a court.
import ./bracket { bracket, is_bracket, is_qualifier, leads_to_final, seed_qualifiers, seed_teams }
import ./format { Format }
import ./groups { group_stage, is_group_stage }
import ./matches { Match, Side, appearances }

// The group matches come first, and the knockout begins at `first_knockout`.
pub type Draw {
  pub readonly teams: Size,
  pub readonly format: Format,
  pub readonly matches: List<Match>,
  pub readonly first_knockout: Size,
  // Who enters the knockout, with the top seed first.
  pub readonly seeds: List<Side>,
  // The matches that every team is sure to play, however badly it does.
  pub readonly guarantee: Int,
}
  // The count is exact. It's one match for each pair in a group, and one for each team that the
  // knockout puts out.
  claim @matches.size == @first_knockout + max(@format.entrants(@teams) - 1, 0)
  claim match @format {
    :knockout => @first_knockout == 0
    :groups(count, _) => count > 0 and is_group_stage(@matches[..@first_knockout], @teams, count)
  }
  claim is_bracket(@matches[@first_knockout..], @seeds, @first_knockout)
  claim every seed in @seeds { is_seed(seed, @teams, @format) }
  claim every side: Side {
    if is_seed(side, @teams, @format) { @seeds.has(side) }
  }
  claim leads_to_final(@matches[@first_knockout..], @seeds, @first_knockout)
  // Every team is named in that many real matches, and some team in no more.
  claim every team in 0..@teams { appearances(@matches, :team(team)) >= @guarantee }
  claim any team in 0..@teams { appearances(@matches, :team(team)) == @guarantee }

pub spec fn is_seed(seed: Side, teams: Int, format: Format) -> Bool {
  match format {
    :knockout => seed is :team(team) and 0 <= team < teams
    :groups(count, advance) => is_qualifier(seed, count, advance)
  }
}

pub fn Draw.new(teams: Size, format: Format) -> Draw {
  require teams > 0 and (format is :knockout or format.group_count() > 0)
  claim result.teams == teams and result.format == format

  (group_games, seeds) = match format {
    :knockout => (List<Match>(), seed_teams(teams))
    :groups(count, advance) => (group_stage(teams, count), seed_qualifiers(count, advance))
  }

  first_knockout = group_games.size
  matches = group_games + bracket(seeds, first_knockout)
  Draw { teams, format, first_knockout, seeds, guarantee: fewest_matches(matches, teams), matches }
}

fn fewest_matches(games: [Match], teams: Size) -> Int {
  require teams > 0
  claim every team in 0..teams { appearances(games, :team(team)) >= result }
  claim any team in 0..teams { appearances(games, :team(team)) == result }

  var fewest = appearances(games, :team(0))
  for team in 1..teams { fewest = min(fewest, appearances(games, :team(team))) }
  fewest
}

// The knockout rounds in the order of play, each as its number of places.
pub fn Draw.rounds(self) -> List<Int> {
  var rounds = List<Int>()
  for game in @matches {
    if game.stage is :knockout(places) and not rounds.has(places) { rounds.push(places) }
  }

  rounds
}
