// One team's way through a timetable.
import ./fixtures { Fixture }
import ./format { Format }
import ./groups { group_of }
import ./matches { Side }

pub type Chance = sure | possible | impossible

// The team's chance of playing in each of `fixtures`, which are in the order of play.
pub fn chances(team: Int, format: Format, fixtures: [Fixture]) -> List<Chance> {
  var found = List<Chance>()
  for fixture in fixtures {
    game = fixture.game
    is_possible = [game.home, game.away].any(side => could_be(side, team, format, found))
    found.push(
      if game.has(:team(team)) { :sure } else if is_possible { :possible } else { :impossible }
    )
  }

  found
}

fn could_be(side: Side, team: Int, format: Format, earlier: [Chance]) -> Bool {
  match side {
    :team(named) => named == team
    :qualifier(group, _) => group == group_of(team, format.group_count())
    :winner(of) => earlier[of] != :impossible
  }
}

// The shortest gap between two of the team's sure matches on one day, if it has two on any day.
pub fn shortest_rest(team: Int, fixtures: [Fixture]) -> Int? {
  own = fixtures.filter(fixture => fixture.game.has(:team(team)))
  var gaps = List<Int>()
  for next in 1..own.size {
    if own[next].day == own[next - 1].day { gaps.push(own[next].start - own[next - 1].end) }
  }

  gaps.min()
}
