// Every match that a format needs, before any of them has a time or a court.
import ./bracket {
  bracket, ends_with_semis, is_bracket, is_qualifier, leads_to_final, seed_qualifiers, seed_teams,
}
import ./format { Format }
import ./groups { group_size, group_stage, is_group_stage }
import ./matches { Match, Side, appearances }

// The group matches come first, and the bracket runs from `first_knockout` to `after_final`. Any
// match for third place is listed last, though it's never played after the final.
pub type Draw {
  pub readonly teams: Size,
  pub readonly format: Format,
  // Whether the organizer asked for a match for third place, which not every draw can have.
  pub readonly wants_third_place: Bool,
  pub readonly matches: List<Match>,
  pub readonly first_knockout: Size,
  pub readonly after_final: Size,
  // Who enters the knockout, with the top seed first.
  pub readonly seeds: List<Side>,
  // The matches that every team is sure to play, however badly it does.
  pub readonly guarantee: Int,
}
  // The count is exact. It's one match for each pair in a group, one for each team that the bracket
  // puts out, and one for third place if that's wanted and two teams lose a semi-final.
  claim @after_final == @first_knockout + max(@format.entrants(@teams) - 1, 0)
  claim @matches.size == @after_final + Int(@wants_third_place and @format.entrants(@teams) >= 4)
  claim match @format {
    :knockout => @first_knockout == 0
    :groups(count, _) => count > 0 and is_group_stage(@matches[..@first_knockout], @teams, count)
  }
  claim is_bracket(@matches[@first_knockout..@after_final], @seeds, @first_knockout)
  claim every seed in @seeds { is_seed(seed, @teams, @format) }
  claim every side: Side {
    if is_seed(side, @teams, @format) { @seeds.has(side) }
  }
  claim leads_to_final(@matches[@first_knockout..@after_final], @seeds, @first_knockout)
  // The match for third place is between the losers of the two semi-finals.
  claim if @matches.size > @after_final {
    ends_with_semis(@matches[@first_knockout..@after_final], @first_knockout)
      and @matches[@after_final] == Match {
        stage: :third_place,
        home: :loser(@after_final - 3),
        away: :loser(@after_final - 2),
      }
  }
  // Every team is sure of that many real matches, and some team of no more.
  claim every team in 0..@teams { sure_matches(@matches, team) >= @guarantee }
  claim any team in 0..@teams { sure_matches(@matches, team) == @guarantee }

pub spec fn is_seed(seed: Side, teams: Int, format: Format) -> Bool {
  match format {
    :knockout => seed is :team(team) and 0 <= team < teams
    :groups(count, advance) => is_qualifier(seed, count, advance)
  }
}

pub fn Draw.new(teams: Size, format: Format, wants_third_place: Bool = false) -> Draw {
  require teams > 0 and (format is :knockout or format.group_count() > 0)
  claim result.teams == teams and result.format == format
  claim result.wants_third_place == wants_third_place

  (group_games, seeds) = match format {
    :knockout => (List<Match>(), seed_teams(teams))
    :groups(count, advance) => (group_stage(teams, count), seed_qualifiers(count, advance))
  }

  prove seeds.size == format.entrants(teams)

  first_knockout = group_games.size
  knockout = bracket(seeds, first_knockout)
  after_final = first_knockout + knockout.size
  third_place: List<Match> = if wants_third_place and seeds.size >= 4 {
    [Match { stage: :third_place, home: :loser(after_final - 3), away: :loser(after_final - 2) }]
  } else {
    []
  }

  matches = group_games + knockout + third_place
  guarantee = fewest_matches(matches, teams)
  Draw { teams, format, wants_third_place, matches, first_knockout, after_final, seeds, guarantee }
}

pub fn Draw.teams_in(self, group: Int) -> Int { group_size(group, @teams, @format.group_count()) }

// Each pair of a group's teams meets once.
pub fn Draw.matches_in(self, group: Int) -> Int {
  size = @teams_in(group)
  size * (size - 1) / 2
}

pub fn Draw.has_third_place(self) -> Bool { @matches.size > @after_final }

// These four give the numbers of a draw's last matches. A number means nothing in a draw that lacks
// that match, as a league lacks them all.
pub fn Draw.first_semi(self) -> Int {
  claim if @has_third_place() { @matches[result].stage == :knockout(4) }

  @after_final - 3
}

pub fn Draw.second_semi(self) -> Int {
  claim if @has_third_place() {
    @matches[result].stage == :knockout(4) and result != @first_semi()
  }

  @after_final - 2
}

pub fn Draw.final(self) -> Int {
  claim if @after_final > @first_knockout { @matches[result].stage == :knockout(2) }

  @after_final - 1
}

pub fn Draw.third_place(self) -> Int {
  claim if @has_third_place() { @matches[result].stage == :third_place }

  @after_final
}

// Whether the team is named in a semi-final whose loser plays for third place, so that it has one
// more match whether it wins or not.
pub fn plays_on_regardless(games: [Match], team: Int) -> Bool {
  games.last()?.stage == :third_place
    and games.any(game => game.stage == :knockout(4) and game.has(:team(team)))
}

// How many matches the team plays, however badly it does.
pub fn sure_matches(games: [Match], team: Int) -> Int {
  appearances(games, :team(team)) + Int(plays_on_regardless(games, team))
}

fn fewest_matches(games: [Match], teams: Size) -> Int {
  require teams > 0
  claim every team in 0..teams { sure_matches(games, team) >= result }
  claim any team in 0..teams { sure_matches(games, team) == result }

  var fewest = sure_matches(games, 0)
  for team in 1..teams { fewest = min(fewest, sure_matches(games, team)) }
  fewest
}

// The knockout rounds in the order of play, each as its number of places.
pub fn Draw.rounds(self) -> List<Int> {
  var rounds = List<Int>()
  for game in @matches {
    if game.stage is :knockout(places) and not rounds.has(places) { rounds.push(places) }
  }

  rounds
}
