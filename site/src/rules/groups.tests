// The groups as the page shows them, with seeds that count from 1.
fn seeds(teams: Int, groups: Int) -> List<List<Int>> {
  List.filled_by(groups, group => members(group, teams, groups).map(team => team + 1))
}

test "ten teams are dealt into groups of three, three and four" {
  expect seeds(10, 3) == [[1, 6, 7], [2, 5, 8], [3, 4, 9, 10]]
  expect group_stage(10, 3).size == 3 + 3 + 6
}

test seeds {
  16, 4 => [[1, 8, 9, 16], [2, 7, 10, 15], [3, 6, 11, 14], [4, 5, 12, 13]]
  14, 4 => [[1, 8, 9], [2, 7, 10], [3, 6, 11, 14], [4, 5, 12, 13]]
}

test "a group of n teams has n(n - 1)/2 matches" {
  teams = each(0..=40)
  groups = each(1..=8)
  games = group_stage(teams, groups)
  for group in 0..groups {
    size = members(group, teams, groups).size
    expect games.count(game => game.stage == :group(group)) == size * (size - 1) / 2
  }
}
