import ./format { formats_for }

test "sixteen teams in four groups play 24 + 7 matches" {
  draw = Draw(16, :groups(4, 2))
  expect (draw.first_knockout, draw.matches.size, draw.guarantee) == (24, 31, 3)
  expect draw.rounds() == [8, 4, 2]
}

test "the smallest group sets the guarantee" {
  expect Draw(15, :groups(4, 2)).guarantee == 2
  expect Draw(17, :groups(4, 2)).guarantee == 3
}

test "a knockout of seventeen has fifteen byes, which add nothing to its counts" {
  draw = Draw(17, :knockout)
  expect (draw.format.byes(17), draw.matches.size, draw.guarantee) == (15, 16, 1)
}

test "a league has no knockout" {
  draw = Draw(6, :groups(1, 0))
  expect (draw.matches.size, draw.guarantee, draw.format.byes(6)) == (15, 5, 0)
  expect draw.rounds().is_empty()
}

test "the formats on offer" {
  expect formats_for(2) == [:knockout]
  expect formats_for(7) == [
    :knockout,
    :groups(2, 1),
    :groups(2, 2),
    :groups(1, 0),
    :groups(1, 2),
    :groups(1, 4),
  ]
}

test "every format's counts agree with the textbook's" {
  teams = each(2..=65)
  for format in formats_for(teams) {
    draw = Draw(teams, format)
    :groups(count, advance) = format else {
      expect (draw.matches.size, draw.guarantee) == (teams - 1, 1)
      continue
    }

    (size, larger) = (teams / count, teams % count)
    in_groups = larger * (size + 1) * size / 2 + (count - larger) * size * (size - 1) / 2
    expect draw.matches.size == in_groups + max(count * advance - 1, 0)
    expect draw.guarantee == size - 1

    // A group puts somebody out, so no knockout match can be added to the guarantee.
    expect advance < size
  }
}

test "a group's size and its number of matches are what the draw holds" {
  teams = each(3..=33)
  for format in formats_for(teams) {
    draw = Draw(teams, format)
    for group in 0..format.group_count() {
      games = draw.matches.filter(game => game.stage == :group(group))
      expect draw.matches_in(group) == games.size
      expect draw.teams_in(group) == Set.of(games.flat_map(game => [game.home, game.away])).size
    }
  }
}

test "the losers of the two semi-finals play for third place, and no other match changes" {
  teams = each(2..=65)
  for format in formats_for(teams) {
    (plain, draw) = (Draw(teams, format), Draw(teams, format, wants_third_place: true))
    var losers = List<Side>(), expected = copy plain.matches
    for number, game in plain.matches {
      if game.stage == :knockout(4) { losers.push(:loser(number)) }
    }

    if losers is [home, away] { expected.push(Match { stage: :third_place, home, away }) }
    expect draw.matches == expected and draw.rounds() == plain.rounds()

    // Only in a knockout of four does every team start in a semi-final.
    expect draw.guarantee == (if teams == 4 and format is :knockout { 2 } else { plain.guarantee })
  }
}

test "a league, a lone final and a knockout of three have no match for third place" {
  (teams, format) = each(
    (6, Format.groups(1, 0)),
    (6, :groups(1, 2)),
    (6, :groups(2, 1)),
    (9, :groups(3, 1)),
    (2, :knockout),
    (3, :knockout),
  )
  expect not Draw(teams, format, wants_third_place: true).has_third_place()
}
