import ./rules/draw { Draw }
import ./rules/format { formats_for }
import ./rules/samples { two_days }

test "a format is only called over six hours late if six more hours wouldn't do" {
  set_time_limit(120s)
  weekend = each(two_days(2, 50, 60), two_days(3, 45, 90), two_days(4, 65, 60))
  var longer = copy weekend
  longer.days[2].to += 6 * 60
  var refused = 0
  for teams in 8..=24 {
    for format in formats_for(teams) {
      draw = Draw(teams, format)
      if lateness(Outlook(draw, weekend)) != "Over 6 h late" { continue }
      expect not Outlook(draw, longer).fits()
      refused += 1
    }
  }

  expect refused >= 40
}
