import ./samples { at, two_days }
import ./weekend { minutes_per_day }

// Three teams play each other in matches 0 to 2, and the top two meet in match 3.
const league_and_final = Draw(3, :groups(1, 2))

// Two semi-finals and a final.
const four_teams = Draw(4, :knockout)

// Matches take an hour and rests half an hour. Each slot is minutes after 09:00 on Saturday, and a
// court.
fn checked(draw: Draw, slots: [(Int, Int)]) -> Timetable? {
  on_saturday = slots.map(((minutes, court)) => Slot { start: at(:saturday, 9) + minutes, court })
  Timetable.checked(draw, two_days(2, 60, 30), on_saturday)
}

test "a timetable with no minute wasted is accepted" {
  timetable = checked(league_and_final, [(0, 0), (90, 0), (180, 0), (270, 0)]) else panic("refused")
  expect timetable.finish() == at(:saturday, 14, minute: 30)
  expect timetable.is_on_time()
  expect checked(four_teams, [(0, 0), (60, 0), (150, 1)]) is not none
}

test "a timetable that leaves out a match is refused" {
  expect checked(league_and_final, [(0, 0), (90, 0), (180, 0)]) is none
}

test "a rest that's a minute short is refused, even on another court" {
  expect checked(league_and_final, [(0, 0), (89, 1), (180, 0), (270, 0)]) is none
  expect checked(league_and_final, [(89, 1), (0, 0), (180, 0), (270, 0)]) is none
  expect checked(league_and_final, [(0, 0), (90, 0), (180, 0), (269, 1)]) is none
  expect checked(four_teams, [(0, 0), (0, 1), (89, 0)]) is none
}

test "a final can't come before the matches that decide it" {
  expect checked(league_and_final, [(0, 0), (90, 0), (360, 0), (180, 0)]) is none
  expect checked(four_teams, [(200, 0), (200, 1), (0, 0)]) is none
}

test "a court that's busy, missing or closed is refused" {
  expect checked(four_teams, [(0, 0), (59, 0), (200, 0)]) is none
  expect checked(four_teams, [(0, 0), (0, 2), (200, 0)]) is none
  expect checked(four_teams, [(-1, 0), (0, 1), (200, 0)]) is none
  expect checked(four_teams, [(0, 0), (0, 1), (421, 0)]) is none
}

test "ending at closing time is on time, and a minute later isn't" {
  last_hour = minutes_per_day + 7 * 60
  on_the_dot = checked(four_teams, [(0, 0), (0, 1), (last_hour, 0)]) else panic("refused")
  expect on_the_dot.is_on_time() and on_the_dot.spare() == 0
  late = checked(four_teams, [(0, 0), (0, 1), (last_hour + 1, 0)]) else panic("refused")
  expect not late.is_on_time() and late.spare() == -1
}

test "a timetable in which a finalist would go over the daily limit is refused" {
  weekend = Weekend { ..two_days(2, 60, 30), daily_limit: 2 }
  league = [9, 11, 13].map(hour => Slot { start: at(:saturday, hour), court: 0 })
  (final, is_accepted) = each((at(:saturday, 15), false), (at(:sunday, 9), true))
  slots = league + [Slot { start: final, court: 0 }]
  expect (Timetable.checked(league_and_final, weekend, slots) is not none) == is_accepted
}

test "the match for third place may start before the final or beside it, but not a minute after" {
  draw = Draw(4, :knockout, wants_third_place: true)
  (third, is_accepted) = each((90, true), (150, true), (151, false), (210, false))
  expect (checked(draw, [(0, 0), (0, 1), (150, 0), (third, 1)]) is not none) == is_accepted
}

test "the match for third place waits for both semi-finals, and for their losers' rest" {
  draw = Draw(4, :knockout, wants_third_place: true)
  (first, second) = each((0, 10), (10, 0))
  expect checked(draw, [(first, 0), (second, 1), (150, 0), (99, 1)]) is none
  expect checked(draw, [(first, 0), (second, 1), (150, 0), (100, 1)]) is not none
}
