import ./samples { at, closed, open, two_days }

test "a match has to start and end within one day's hours" {
  weekend = two_days(2, 45, 30)
  expect weekend.is_open_for(at(:saturday, 9))
  expect weekend.is_open_for(at(:saturday, 16, minute: 15))
  expect not weekend.is_open_for(at(:saturday, 8, minute: 59))
  expect not weekend.is_open_for(at(:saturday, 16, minute: 16))
  expect not weekend.is_open_for(at(:friday, 12))
}

test "a match can't run across midnight, even in a hall that stays open" {
  weekend = Weekend { ..two_days(1, 50, 0), days: [closed, open(22, 24), open(0, 2)] }
  expect weekend.is_open_for(at(:saturday, 23, minute: 10)) and weekend.is_open_for(at(:sunday, 0))
  expect not weekend.is_open_for(at(:saturday, 23, minute: each(11..60)))
}

test "only the last day has overtime" {
  weekend = two_days(2, 45, 30)
  expect weekend.closing() == at(:sunday, 17)
  expect weekend.is_open_for(at(:sunday, 17), overtime: 45)
  expect not weekend.is_open_for(at(:sunday, 17), overtime: 44)
  expect not weekend.is_open_for(at(:saturday, 17), overtime: 45)
}

test "the hall holds only whole matches, on each side of lunch" {
  weekend = two_days(2, 50, 30)
  expect weekend.capacity() == 2 * (9 + 9)
  expect Weekend { ..weekend, lunch: open(12, 13) }.capacity() == 2 * (3 + 4 + 3 + 4)
  expect Weekend { ..weekend, lunch: open(8, 18) }.capacity() == 0
}

test "a hall that's open only on Friday closes on Friday" {
  weekend = Weekend { ..two_days(1, 60, 0), days: [open(18, 24), closed, closed] }
  expect weekend.closing() == at(:saturday, 0)
  expect weekend.capacity() == 6
}

test "the sessions hold just the matches that the hours allow" (weekend: Weekend) {
  for overtime in [0, 100] {
    sessions = weekend.sessions(overtime: overtime)
    for start in 0..4 * minutes_per_day by 5 {
      is_held = sessions.any(it => it.from <= start and start + weekend.match_minutes <= it.to)
      expect is_held == weekend.is_open_for(start, overtime: overtime)
    }
  }
}
