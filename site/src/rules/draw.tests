import ./format { formats_for }

test "sixteen teams in four groups play 24 + 7 matches" {
  draw = Draw(16, :groups(4, 2))
  expect (draw.first_knockout, draw.matches.size, draw.guarantee) == (24, 31, 3)
  expect draw.rounds() == [8, 4, 2]
}

test "the smallest group sets the guarantee" {
  expect Draw(15, :groups(4, 2)).guarantee == 2
  expect Draw(17, :groups(4, 2)).guarantee == 3
}

test "a knockout of seventeen has fifteen byes, which add nothing to its counts" {
  draw = Draw(17, :knockout)
  expect (draw.format.byes(17), draw.matches.size, draw.guarantee) == (15, 16, 1)
}

test "a league has no knockout" {
  draw = Draw(6, :groups(1, 0))
  expect (draw.matches.size, draw.guarantee, draw.format.byes(6)) == (15, 5, 0)
  expect draw.rounds().is_empty()
}

test "the formats on offer" {
  expect formats_for(2) == [:knockout]
  expect formats_for(7) == [
    :knockout,
    :groups(2, 1),
    :groups(2, 2),
    :groups(1, 0),
    :groups(1, 2),
    :groups(1, 4),
  ]
}

test "every format's counts agree with the textbook's" {
  teams = each(2..=65)
  for format in formats_for(teams) {
    draw = Draw(teams, format)
    :groups(count, advance) = format else {
      expect (draw.matches.size, draw.guarantee) == (teams - 1, 1)
      continue
    }

    (size, larger) = (teams / count, teams % count)
    in_groups = larger * (size + 1) * size / 2 + (count - larger) * size * (size - 1) / 2
    expect draw.matches.size == in_groups + max(count * advance - 1, 0)
    expect draw.guarantee == size - 1

    // A group puts somebody out, so no knockout match can be added to the guarantee.
    expect advance < size
  }
}
