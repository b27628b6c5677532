import ./matches { Stage }

fn game(places: Int, home: Side, away: Side) -> Match {
  Match { stage: Stage.knockout(places), home, away }
}

// The seeds that can reach `side`.
fn seeds_under(games: [Match], side: Side) -> List<Side> {
  :winner(of) = side else return [side]
  seeds_under(games, games[of].home) + seeds_under(games, games[of].away)
}

test "six teams play five matches, and the top two start in the semi-finals" {
  expect bracket(seed_teams(6), 0) == [
    game(8, :team(2), :team(5)),
    game(8, :team(3), :team(4)),
    game(4, :team(0), :winner(1)),
    game(4, :team(1), :winner(0)),
    game(2, :winner(2), :winner(3)),
  ]
}

test "every team has one way to the final" {
  teams = each(2..=70)
  games = bracket(seed_teams(teams), 0)
  seeds = seeds_under(games, :winner(games.size - 1))
  expect seeds.size == teams and seed_teams(teams).all(seed => seeds.has(seed))
}

test "a group's top two can meet again only in the final" {
  groups = each(1..=24)
  games = bracket(seed_qualifiers(groups, 2), 0)
  top_half = seeds_under(games, games[games.size - 1].home)
  for group in 0..groups {
    expect top_half.has(:qualifier(group, 0)) != top_half.has(:qualifier(group, 1))
  }
}

test "when four go through from each of two groups, each starts against the other group" {
  games = bracket(seed_qualifiers(2, 4), 0)
  for place in 0..4 {
    expect games.any(it => it.has(:qualifier(0, place)) and it.has(:qualifier(1, 3 - place)))
  }
}
