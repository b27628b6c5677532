// The knockout stage, for any number of entrants.
import ./matches { Match, Side, are_distinct }

// The places in a bracket for this many entrants. Each place that's left over is a bye.
pub fn places_for(entrants: Int) -> Int {
  require entrants >= 1
  claim entrants <= result < 2 * entrants

  var places = 1
  while places < entrants { places *= 2 }
  places
}

// Whether `side` is one of the seeds, or the winner of a match in `from..to`.
pub spec fn is_entrant(side: Side, seeds: [Side], from: Int, to: Int) -> Bool {
  if side is :winner(of) { from <= of < to } else { seeds.has(side) }
}

// Each match has two real sides, which are known by the time that it's played, and no side is used
// twice. `first` is the number of the first match.
pub spec fn is_bracket(games: [Match], seeds: [Side], first: Int) -> Bool {
  every at, game in games {
    game.stage is :knockout(_)
      and game.home != game.away
      and is_entrant(game.home, seeds, first, first + at)
      and is_entrant(game.away, seeds, first, first + at)
      and (every earlier in 0..at {
        not games[earlier].has(game.home) and not games[earlier].has(game.away)
      })
  }
}

// The matches that take `seeds`, of which the best is first, down to one champion.
//
// The lowest seed that's left always plays next, against its mirror image in the bracket. A top
// seed whose mirror image is missing waits for the next round, which is all that a bye is.
pub fn bracket(seeds: [Side], first: Size) -> List<Match> {
  proved require are_distinct(seeds) and (every seed in seeds { seed is not :winner(_) })
  claim is_bracket(result, seeds, first)

  // Each match puts out one entrant, however many byes there are.
  claim result.size == max(seeds.size - 1, 0)

  var games = List<Match>()
  var left: List<Side> = copy seeds
  while left.size > 1 {
    // A match takes two sides off the list and puts one back, which is why the count is exact.
    invariant games.size + left.size == seeds.size and (seeds.is_empty() or not left.is_empty())
    invariant is_bracket(games, seeds, first) and are_distinct(left)
    invariant every side in left { is_entrant(side, seeds, first, first + games.size) }
    invariant every side in left {
      every game in games { not game.has(side) }
    }

    places = places_for(left.size)
    (high, low) = (places - left.size, left.size - 1)
    games.push(Match { stage: :knockout(places), home: left[high], away: left[low] })
    left[high] = :winner(first + games.size - 1)
    left.truncate(low)
  }

  games
}

pub fn seed_teams(teams: Size) -> List<Side> {
  claim result.size == teams and are_distinct(result)
  claim every at, seed in result { seed == :team(at) }

  List.filled_by(teams, team => :team(team))
}

// Seeds the qualifiers place by place, with the group winners on top.
pub fn seed_qualifiers(groups: Size, advance: Size) -> List<Side> {
  claim result.size == groups * advance and are_distinct(result)
  claim every seed in result { is_qualifier(seed, groups, advance) }

  var seeds = List<Side>()
  for place in 0..advance {
    invariant every seed in seeds { is_qualifier(seed, groups, place) }

    for at in 0..groups {
      invariant every later in at..groups { not seeds.has(qualifier_at(later, place, groups)) }

      seeds.push(qualifier_at(at, place, groups))
    }
  }

  seeds
}

pub spec fn is_qualifier(side: Side, groups: Int, advance: Int) -> Bool {
  side is :qualifier(group, place) and 0 <= group < groups and 0 <= place < advance
}

// Who is seeded `at` among those who took `place`. Seeds fall into the halves of a bracket in the
// pattern top, bottom, bottom, top, and this puts each runner-up in the other half from the winner
// of its group.
fn qualifier_at(at: Int, place: Int, groups: Int) -> Side {
  if place % 2 == 0 or groups % 4 == 2 { return :qualifier(at, place) }
  if groups % 2 == 1 { return :qualifier(groups - 1 - at, place) }
  :qualifier(if at % 2 == 0 { at + 1 } else { at - 1 }, place)
}
