// Which matches of the order of play one team is sure of, and which it may reach.
import ./fixtures { Fixture }
import ./format { Format }
import ./groups { group_of }
import ./matches { Side }

pub type Chance = sure | possible | impossible

// Whether some results lead the team to fixture `number`, going by the order of play alone.
pub spec fn can_reach(team: Int, format: Format, fixtures: [Fixture], number: Int) -> Bool {
  decreases number

  if not (0 <= number < fixtures.size) { return false }
  game = fixtures[number].game
  starts_as(team, format, game.home)
    or starts_as(team, format, game.away)
    or (game.home is :winner(a) | :loser(a)
      and 0 <= a < number
      and can_reach(team, format, fixtures, a))
    or (game.away is :winner(b) | :loser(b)
      and 0 <= b < number
      and can_reach(team, format, fixtures, b))
}

spec fn starts_as(team: Int, format: Format, side: Side) -> Bool {
  side == :team(team)
    or (side is :qualifier(group, _)
      and format is :groups(count, _)
      and count > 0
      and team >= 0
      and group == group_of(team, count))
}

// The team's chance of playing in each of `fixtures`, which are in the order of play.
pub fn chances(team: Int, format: Format, fixtures: [Fixture]) -> List<Chance> {
  claim result.size == fixtures.size
  claim every number, chance in result {
    (chance != :impossible) == can_reach(team, format, fixtures, number)
  }

  var found = List<Chance>()
  for fixture in fixtures {
    game = fixture.game
    is_possible = [game.home, game.away].any(side => could_be(side, team, format, found))
    found.push(
      if game.has(:team(team)) { :sure } else if is_possible { :possible } else { :impossible }
    )
  }

  found
}

// The fixtures that the team is sure of or may reach, with their usual numbers and order.
pub fn matches_of(team: Int, format: Format, fixtures: [Fixture]) -> List<Fixture> {
  claim result == fixtures.filter(fixture => can_reach(team, format, fixtures, fixture.number))

  route = chances(team, format, fixtures)
  fixtures.filter(fixture => route[fixture.number] != :impossible)
}

fn could_be(side: Side, team: Int, format: Format, earlier: [Chance]) -> Bool {
  match side {
    :team(named) => named == team
    :qualifier(group, _) => group == group_of(team, format.group_count())
    :winner(of) | :loser(of) => earlier[of] != :impossible
  }
}

// Whether the team is sure of both matches, and `rest` is the time from the first to the second.
spec fn is_rest(rest: Int, team: Int, first: Fixture, second: Fixture) -> Bool {
  first.number < second.number
    and first.game.has(:team(team))
    and second.game.has(:team(team))
    and first.day.midnight + first.end + rest == second.day.midnight + second.start
}

spec fn has_none_shorter(shortest: Int?, team: Int, first: Fixture, others: [Fixture]) -> Bool {
  every second in others {
    every rest: Int {
      if is_rest(rest, team, first, second) { shortest is some(least) and least <= rest }
    }
  }
}

// The shortest gap between two of the team's sure matches, if it has two.
pub fn shortest_rest(team: Int, fixtures: [Fixture]) -> Int? {
  // The team really has that rest, and has none that's shorter.
  claim if result is some(least) {
    any first in fixtures {
      any second in fixtures { is_rest(least, team, first, second) }
    }
  }

  claim every first in fixtures { has_none_shorter(result, team, first, fixtures) }

  var shortest: Int? = none
  for first in fixtures {
    if not first.game.has(:team(team)) { continue }
    for second in fixtures {
      if first.number >= second.number or not second.game.has(:team(team)) { continue }
      rest = second.day.midnight + second.start - (first.day.midnight + first.end)
      shortest = min(rest, shortest else rest)
    }
  }

  shortest
}
