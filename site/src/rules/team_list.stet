// A team's list has the rows that it can reach in the order of play. This proves that those are all
// the matches that it can really play, whatever the results, and no others.
import ./any_result { Fortune, may_play, plays }
import ./draw { Draw }
import ./fixtures { Fixture, lists, order_of_play }
import ./route { can_reach }
import ./timetable { Timetable }

// Whether the team plays in match `at` if it takes the right place in its group, and has the right
// results.
spec fn has_a_way_to(draw: Draw, team: Int, at: Int) -> Bool {
  any place in 0..max(draw.format.advance(), 1) { may_play(draw, team, place, at) }
}

// Row `number` of the order of play is match `at` of the draw.
pub proof fn lists_just_what_it_can_play(
  timetable: Timetable,
  fixtures: [Fixture],
  team: Size,
  number: Size,
  at: Size,
) {
  spec draw = timetable.draw
  spec is_listed = can_reach(team, draw.format, fixtures, number)

  require fixtures == order_of_play(timetable)
  require number < fixtures.size and at < draw.matches.size
  require lists(fixtures, fixtures[number], timetable, at)

  claim every fortune: Fortune {
    if plays(draw, team, fortune, at) { is_listed }
  }

  claim if is_listed { has_a_way_to(draw, team, at) }

  decreases at

  (game, row) = (draw.matches[at], fixtures[number].game)
  if (game.home, row.home) is (:winner(of) | :loser(of), :winner(earlier) | :loser(earlier)) {
    lists_just_what_it_can_play(timetable, fixtures, team, earlier, of)
    prove if has_a_way_to(draw, team, of) { has_a_way_to(draw, team, at) }
  }

  if (game.away, row.away) is (:winner(of) | :loser(of), :winner(earlier) | :loser(earlier)) {
    lists_just_what_it_can_play(timetable, fixtures, team, earlier, of)
    prove if has_a_way_to(draw, team, of) { has_a_way_to(draw, team, at) }
  }

  prove if may_play(draw, team, 0, at) { has_a_way_to(draw, team, at) }
  prove if game.home is :qualifier(_, place) and may_play(draw, team, place, at) {
    has_a_way_to(draw, team, at)
  }

  prove if game.away is :qualifier(_, place) and may_play(draw, team, place, at) {
    has_a_way_to(draw, team, at)
  }
}
