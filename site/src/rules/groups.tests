test "ten teams are dealt into groups of four, three and three" {
  expect members(0, 10, 3) == [0, 3, 6, 9]
  expect members(1, 10, 3) == [1, 4, 7]
  expect members(2, 10, 3) == [2, 5, 8]
  expect group_stage(10, 3).size == 6 + 3 + 3
}

test "a group of n teams has n(n - 1)/2 matches" {
  teams = each(0..=40)
  groups = each(1..=8)
  games = group_stage(teams, groups)
  for group in 0..groups {
    size = members(group, teams, groups).size
    expect games.count(game => game.stage == :group(group)) == size * (size - 1) / 2
  }
}
