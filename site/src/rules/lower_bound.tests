import ./samples { at, two_days }

test "a group of five needs five rounds however many courts there are, since one team sits out" {
  expect earliest_finish(Draw(5, :groups(1, 0)), two_days(12, 60, 30)) == at(:saturday, 16)
  expect earliest_finish(Draw(10, :groups(2, 1)), two_days(12, 60, 30)) == at(:sunday, 10)
}

test "the knockout's rounds come after all the group matches have had a court" {
  // Twelve matches take six turns, and then there's a rest before the semi-finals and the final.
  expect earliest_finish(Draw(8, :groups(2, 2)), two_days(2, 30, 15))
    == at(:saturday, 13, minute: 30)
}

test "there's no bound for a draw that the overtime can't hold" {
  expect earliest_finish(Draw(23, :knockout), two_days(1, 60, 0)) == at(:sunday, 23)
  expect earliest_finish(Draw(24, :knockout), two_days(1, 60, 0)) is none
}
