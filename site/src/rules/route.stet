// One team's way through a timetable.
import ./fixtures { Fixture }
import ./format { Format }
import ./groups { group_of }
import ./matches { Side }

pub type Chance = sure | possible | impossible

// The team's chance of playing in each of `fixtures`, which are in the order of play.
pub fn chances(team: Int, format: Format, fixtures: [Fixture]) -> List<Chance> {
  var found = List<Chance>()
  for fixture in fixtures {
    game = fixture.game
    is_possible = [game.home, game.away].any(side => could_be(side, team, format, found))
    found.push(
      if game.has(:team(team)) { :sure } else if is_possible { :possible } else { :impossible }
    )
  }

  found
}

fn could_be(side: Side, team: Int, format: Format, earlier: [Chance]) -> Bool {
  match side {
    :team(named) => named == team
    :qualifier(group, _) => group == group_of(team, format.group_count())
    :winner(of) => earlier[of] != :impossible
  }
}

// Whether the team is sure of both matches, and `rest` is the time from the first to the second.
spec fn is_rest(rest: Int, team: Int, first: Fixture, second: Fixture) -> Bool {
  first.number < second.number
    and first.game.has(:team(team))
    and second.game.has(:team(team))
    and first.day.midnight + first.end + rest == second.day.midnight + second.start
}

// The shortest gap between two of the team's sure matches on one day, if it has two on any day.
pub fn shortest_rest(team: Int, fixtures: [Fixture]) -> Int? {
  // The team really has that rest, and has none that's shorter.
  claim if result is some(shortest) {
    any first in fixtures {
      any second in fixtures { is_rest(shortest, team, first, second) }
    }
  }

  claim every first in fixtures {
    every second in fixtures {
      every rest: Int {
        if is_rest(rest, team, first, second) { result is some(shortest) and shortest <= rest }
      }
    }
  }

  own = fixtures.filter(fixture => fixture.game.has(:team(team)))
  var gaps = List<Int>()
  for next in 1..own.size {
    if own[next].day == own[next - 1].day { gaps.push(own[next].start - own[next - 1].end) }
  }

  gaps.min()
}
