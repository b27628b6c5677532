test "a bye takes a round off a group's road, and a league has no road" {
  // Of five group winners, only those of D and E play in the first of three rounds.
  draw = Draw(15, :groups(5, 1))
  expect List.filled_by(5, group => knockout_rounds_after(draw, group)) == [2, 2, 2, 3, 3]
  expect knockout_rounds_after(Draw(6, :groups(1, 0)), 0) == 0
}

test "a group's road is that of the qualifier with the furthest to go" {
  // Group A's winner has a bye, and its runner-up hasn't.
  expect knockout_rounds_after(Draw(9, :groups(3, 2)), 0) == 3
}

test "no round follows the final or the match for third place" {
  draw = Draw(6, :knockout, wants_third_place: true)
  expect draw.matches.map(rounds_after_match) == [2, 2, 1, 1, 0, 0]
}
