import ./rules/format { formats_for }
import ./rules/samples { two_days }

test "a format is only called over six hours late if six more hours wouldn't do" {
  set_time_limit(120s)
  weekend = each(two_days(2, 50, 60), two_days(3, 45, 90), two_days(4, 65, 60))
  var longer = copy weekend
  longer.days[2].to += 6 * 60
  var refused = 0
  for teams in 8..=24 {
    for format in formats_for(teams) {
      draw = Draw(teams, format)
      if lateness(Outlook(draw, weekend)) != "Over 6 h late" { continue }
      expect not Outlook(draw, longer).fits()
      refused += 1
    }
  }

  expect refused >= 40
}

test "any time is written as a clock would show it, with 24:00 for the end of a day" {
  for minutes in 0..4 * minutes_per_day {
    (hour, minute) = (minutes / 60 % 24, minutes % 60)
    is_end_of_day = minutes > 0 and (hour, minute) == (0, 0)
    expect clock(minutes)
      == (if is_end_of_day { "24:00" } else { "{hour.zero_pad(2)}:{minute.zero_pad(2)}" })
  }
}
