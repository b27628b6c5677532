import ./fit_words { why_not }
import ./rules/comparison { Outlook }
import ./rules/format { Format }
import ./rules/samples { closed, open, two_days }
import ./rules/weekend { Courts, DailyLimit, Hours }

// Matches take 50 minutes, and rests 30.
fn reason(
  teams: Size,
  format: Format,
  limit: DailyLimit,
  courts: Courts,
  days: [Hours; 3],
) -> Text {
  weekend = Weekend { ..two_days(courts, 50, 30), days, daily_limit: limit }
  why_not(Outlook(Draw(teams, format), weekend))
}

const usual = [closed, open(9, 18), open(9, 16)]

test "a team's matches are set against what the days allow" {
  expect reason(16, :groups(1, 0), 3, 2, [closed, open(9, each(10, 18)), open(9, 16)])
    == "A team could play 15 matches, and 3 a day for 2 days allows 6."
  expect reason(5, :knockout, 2, 2, [closed, open(9, 18), closed])
    == "A team could play 3 matches, and 2 a day for 1 day allows 2."
  expect reason(10, :groups(1, 0), 3, 5, [open(18, 21), open(9, 18), open(9, 16)])
    == "A team could play 9 matches, and 3 a day allows 8 in these hours: 2 on Friday, 3 on Saturday and 3 on Sunday."
}

test "a group's matches are set against what each day can take" {
  expect reason(7, :groups(1, 0), 3, 2, usual)
    == "A league of 7 has 21 matches, and 3 a day allows only 10 on Saturday and 10 on Sunday."
  expect reason(17, :groups(2, 2), 5, 6, usual)
    == "A group of 9 has 36 matches, and 5 a day with the knockout to follow allows only 22 on Saturday and 13 on Sunday."
}

test "a match for third place is in a format's count, but adds nothing to the most that a team could play" {
  draw = Draw(32, :knockout, wants_third_place: true)
  weekend = Weekend { ..two_days(1, 50, 30), days: usual, daily_limit: 2 }
  expect why_not(Outlook(draw, weekend))
    == "A team could play 5 matches, and 2 a day for 2 days allows 4."
  expect why_not(Outlook(draw, Weekend { ..weekend, daily_limit: 3 }))
    == "At 3 a day, Sunday can take 8 of its 32 matches, so 24 would have to be on Saturday, which holds 10."
}

test "the matches that can't wait are set against the days before the last" {
  expect reason(16, :groups(4, 2), 3, 2, usual)
    == "At 3 a day, all 24 group matches would have to be on Saturday, which holds 20."
  expect reason(16, :groups(4, 1), 3, 2, [closed, open(9, 14), open(9, 21)])
    == "At 3 a day, Sunday can take 8 of its 24 group matches, so 16 would have to be on Saturday, which holds 12."
  expect reason(32, :knockout, 2, 1, [open(17, 21), open(9, 18), open(9, 16)])
    == "At 2 a day, Saturday and Sunday can take 15 of its 31 matches, so 16 would have to be on Friday, which holds 4."
  expect reason(32, :knockout, 3, 1, [open(17, 21), open(9, 18), open(9, 16)])
    == "At 3 a day, Sunday can take 7 of its 31 matches, so 24 would have to be on Friday and Saturday, which hold 14."
  expect reason(16, :knockout, 2, 4, [
    closed,
    Hours { ..open(9, 12), to: 11 * 60 + 30 },
    open(9, 16),
  ])
    == "At 2 a day, Sunday can take 3 of its 15 matches, so 12 would have to be on Saturday, which is too short for them and their rests."
}
