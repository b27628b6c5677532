test "in a level order, no team of a group is ever two matches ahead of another" {
  teams = each(3..=33)
  draw = Draw(teams, :groups(1, 0))
  var played = List.filled(teams, 0)
  for number in order_of_urgency(draw, 0, is_level: true) {
    for side in [draw.matches[number].home, draw.matches[number].away] {
      if side is :team(team) { played[team] += 1 }
    }

    expect played.max() is some(most) and played.all(count => count >= most - 1)
  }
}
