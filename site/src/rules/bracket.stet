// The knockout stage, for any number of entrants.
import ./matches { Match, Side, are_distinct }

// The places in a bracket for this many entrants. Each place that's left over is a bye.
pub fn places_for(entrants: Int) -> Int {
  require entrants >= 1
  claim entrants <= result < 2 * entrants
  claim if entrants == 2 { result == 2 }
  claim (result == 4) == (3 <= entrants <= 4)

  var places = 1
  while places < entrants { places *= 2 }
  places
}

// Whether `side` is one of the seeds, or the winner of a match in `from..to`.
pub spec fn is_entrant(side: Side, seeds: [Side], from: Int, to: Int) -> Bool {
  if side is :winner(of) { from <= of < to } else { seeds.has(side) }
}

// Each match has two real sides, which are known by the time that it's played, and no side is used
// twice. `first` is the number of the first match.
pub spec fn is_bracket(games: [Match], seeds: [Side], first: Int) -> Bool {
  every at, game in games {
    game.stage is :knockout(_)
      and game.home != game.away
      and is_entrant(game.home, seeds, first, first + at)
      and is_entrant(game.away, seeds, first, first + at)
      and (every earlier in 0..at {
        not games[earlier].has(game.home) and not games[earlier].has(game.away)
      })
  }
}

// Every seed has a match, and every match's winner has another, up to the one final.
pub spec fn leads_to_final(games: [Match], seeds: [Side], first: Int) -> Bool {
  (games.is_empty() or (every seed in seeds { has_match(games, seed) }))
    and (every number in first..first + games.size - 1 {
      any game in games { feeds(number, game) }
    })
    and (every at, game in games { (game.stage == :knockout(2)) == (at == games.size - 1) })
}

// The last three matches are the only two semi-finals, and the final between their winners.
pub spec fn ends_with_semis(games: [Match], first: Int) -> Bool {
  final = games.size - 1
  final >= 2
    and (every at, game in games { (game.stage == :knockout(4)) == (final - 2 <= at < final) })
    and games[final].home is :winner(home)
    and home == first + final - 2
    and games[final].away is :winner(away)
    and away == first + final - 1
}

pub spec fn has_match(games: [Match], side: Side) -> Bool {
  any game in games { game.has(side) }
}

// Whether the winner of match `number` plays in `game`.
pub spec fn feeds(number: Int, game: Match) -> Bool {
  (game.home is :winner(home) and home == number) or (game.away is :winner(away) and away == number)
}

// The matches that take `seeds`, of which the best is first, down to one champion.
//
// The lowest seed that's left always plays next, against its mirror image in the bracket. A top
// seed whose mirror image is missing waits for the next round, which is all that a bye is.
pub fn bracket(seeds: [Side], first: Size) -> List<Match> {
  proved require are_distinct(seeds) and (every seed in seeds { seed is not :winner(_) })
  claim is_bracket(result, seeds, first)
  claim leads_to_final(result, seeds, first)
  claim if seeds.size >= 4 { ends_with_semis(result, first) }

  // Each match puts out one entrant, however many byes there are.
  claim result.size == max(seeds.size - 1, 0)

  var games = List<Match>()
  var left: List<Side> = copy seeds
  while left.size > 1 {
    // A match takes two sides off the list and puts one back, which is why the count is exact.
    invariant games.size + left.size == seeds.size and (seeds.is_empty() or not left.is_empty())
    invariant is_bracket(games, seeds, first) and are_distinct(left)
    invariant every side in left { is_entrant(side, seeds, first, first + games.size) }
    invariant every side in left {
      every game in games { not game.has(side) }
    }

    // Nobody is dropped: each seed and each winner is still waiting, or has been given a match.
    invariant every seed in seeds { left.has(seed) or has_match(games, seed) }
    invariant every number in first..first + games.size {
      left.has(:winner(number)) or has_match(games, :winner(number))
    }

    invariant every at, game in games { (game.stage == :knockout(2)) == (at == seeds.size - 2) }

    // The semi-finals leave their winners at the top of the list, in order, for the final.
    invariant every at, game in games {
      (game.stage == :knockout(4)) == (seeds.size - 4 <= at < seeds.size - 2)
    }

    invariant if seeds.size >= 4 and 2 <= left.size <= 3 {
      left[0] == :winner(first + seeds.size - 4)
    }

    invariant if seeds.size >= 4 and left.size == 2 { left[1] == :winner(first + seeds.size - 3) }

    places = places_for(left.size)
    (high, low) = (places - left.size, left.size - 1)
    games.push(Match { stage: :knockout(places), home: left[high], away: left[low] })
    left[high] = :winner(first + games.size - 1)
    left.truncate(low)

    prove left[high] == :winner(first + games.size - 1)
  }

  games
}

pub fn seed_teams(teams: Size) -> List<Side> {
  claim result.size == teams and are_distinct(result)
  claim every at, seed in result { seed == :team(at) }

  List.filled_by(teams, team => :team(team))
}

// Seeds the qualifiers place by place, with the group winners on top.
pub fn seed_qualifiers(groups: Size, advance: Size) -> List<Side> {
  claim result.size == groups * advance and are_distinct(result)
  claim every seed in result { is_qualifier(seed, groups, advance) }
  claim every side: Side {
    if is_qualifier(side, groups, advance) { result.has(side) }
  }

  var seeds = List<Side>()
  for place in 0..advance {
    invariant every seed in seeds { is_qualifier(seed, groups, place) }

    spec higher = seeds.size
    for at in 0..groups { seeds.push(qualifier_at(at, place, groups)) }

    // The seeding only swaps groups in pairs, so it leaves none out.
    prove every group in 0..groups { seeds.has(:qualifier(group, place)) } by {
      prove seeds[higher + group_at(group, place, groups)] == :qualifier(group, place)
    }
  }

  seeds
}

pub spec fn is_qualifier(side: Side, groups: Int, advance: Int) -> Bool {
  side is :qualifier(group, place) and 0 <= group < groups and 0 <= place < advance
}

// Who is seeded `at` among those who took `place`. Seeds fall into the halves of a bracket in the
// pattern top, bottom, bottom, top, and this puts each runner-up in the other half from the winner
// of its group.
fn qualifier_at(at: Int, place: Int, groups: Int) -> Side {
  :qualifier(group_at(at, place, groups), place)
}

fn group_at(at: Int, place: Int, groups: Int) -> Int {
  if place % 2 == 0 or groups % 4 == 2 { return at }
  if groups % 2 == 1 { return groups - 1 - at }
  if at % 2 == 0 { at + 1 } else { at - 1 }
}
