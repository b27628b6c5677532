import ./draw { Draw }
import ./fixtures { order_of_play }
import ./samples { two_days }
import ./scheduler { schedule }

fn fixtures_for(teams: Size, format: Format) -> List<Fixture> {
  order_of_play(schedule(Draw(teams, format), two_days(1, 60, 30)) else panic("this fits"))
}

test "a team with a bye is sure only of its second-round match" {
  // The order of play is 4 v 5, 2 v 3, 1 against the first winner, and the final.
  fixtures = fixtures_for(5, :knockout)
  expect chances(0, :knockout, fixtures) == [:impossible, :impossible, :sure, :possible]
  expect chances(4, :knockout, fixtures) == [:sure, :impossible, :possible, :possible]
  expect shortest_rest(0, fixtures) is none
}

test "a team can reach only the knockout matches that its group feeds" {
  found = chances(0, :groups(4, 1), fixtures_for(12, :groups(4, 1)))
  expect (found.count(it => it == :sure), found.count(it => it == :possible)) == (2, 2)
}

test "any team may reach the match for third place, and none is sure of it" {
  (teams, format) = each((4, Format.knockout), (5, :knockout), (12, :groups(4, 1)))
  draw = Draw(teams, format, wants_third_place: true)
  fixtures = order_of_play(schedule(draw, two_days(2, 60, 30)) else panic("this fits"))
  third = fixtures.find_where(it => it.game.stage == :third_place) else panic("it's missing")
  for team in 0..teams { expect chances(team, format, fixtures)[third] == :possible }
}

test "the shortest rest is the shortest" {
  // Three teams play at 09:00, 10:30 and 12:00, so one of them waits through a whole match.
  fixtures = fixtures_for(3, :groups(1, 0))
  expect [0, 1, 2].filter_map(team => shortest_rest(team, fixtures)).sorted() == [30, 30, 120]
}
