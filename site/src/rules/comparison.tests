import ./samples { UpTo12Teams, closed, open, two_days }

fn recommended(teams: Size, weekend: Weekend) -> Format? {
  Comparison(teams, weekend).recommended()?.draw.format
}

test "the most play that fits is recommended" {
  // One court holds 16 matches. Two groups of four need 12, and 3 more for a knockout of four.
  expect recommended(8, two_days(1, 60, 0)) == :groups(2, 2)

  // Two courts hold 32, which is enough for the league's 28, and for semi-finals and a final.
  expect recommended(8, two_days(2, 60, 0)) == :groups(1, 4)
}

test "a format that the hall holds doesn't fit if the rests make it late" {
  // Each of eight teams can play three times a day, so the league's seven rounds are too many.
  comparison = Comparison(8, two_days(4, 60, 120))
  league = comparison.find(:groups(1, 0)) else panic("a league is always on offer")
  expect not league.is_overfull() and not league.fits()
  expect comparison.recommended()?.draw.guarantee == 3
}

test "equal groups win a tie, even over more play" {
  outlooks = [7, 8].map(count => Outlook(Draw(24, :groups(count, 2)), two_days(12, 60, 0)))
  expect outlooks.all(it => it.fits()) and outlooks.map(it => it.draw.matches.size) == [43, 39]
  expect pick_best(outlooks) == 1 and pick_best(outlooks.reversed()) == 0
}

test "nothing is recommended when even a knockout runs late" {
  comparison = Comparison(18, two_days(1, 60, 0))
  expect comparison.recommended() is none
  expect comparison.quickest().draw.format == :knockout
}

test "nothing fits a hall whose hours are shorter than a match" {
  weekend = Weekend { ..two_days(12, 90, 0), days: [closed, open(9, 10), open(9, 10)] }
  expect recommended(2, weekend) is none
}

fn standing(teams: Size, weekend: Weekend) -> Standing {
  Outlook(Draw(teams, :knockout), weekend).standing()
}

// One court holds 16 matches, and 6 more in overtime. The last of these is over the limit and
// beyond the overtime too.
test standing {
  16, two_days(1, 60, 0)                               => :fits(60)
  18, two_days(1, 60, 0)                               => :late(60)
  24, two_days(1, 60, 0)                               => :beyond_overtime
  24, Weekend { ..two_days(1, 60, 0), daily_limit: 2 } => :over_the_limit(:team(5))
}

// The formats that don't fit on a Saturday, though counting leaves them a chance, and the one
// named.
fn doubts(teams: Size, weekend: Weekend, until: Int) -> (List<Format>, Format?) {
  comparison = Comparison(teams, Weekend { ..weekend, days: [closed, open(9, until), closed] })
  unsettled = comparison.outlooks.filter(it => not it.fits() and not it.is_ruled_out())
  (unsettled.map(it => it.draw.format), comparison.not_ruled_out()?.draw.format)
}

test "of several formats that aren't ruled out, the first with the greatest guarantee is named" {
  expect doubts(12, two_days(3, 60, 60), 18) == ([:groups(4, 1), :groups(3, 1)], :groups(3, 1))
  expect doubts(6, two_days(1, 30, 60), 18) == ([:groups(1, 0), :groups(1, 2)], :groups(1, 0))
}

test "a format that isn't ruled out goes unnamed if it guarantees no more" {
  // The same groups fit if only their winners go through.
  expect doubts(12, two_days(3, 60, 30), 18) == ([:groups(4, 2)], none)
}

test "a format with more matches than the hall holds never fits" (
  teams: UpTo12Teams,
  weekend: Weekend,
) {
  for outlook in Comparison(teams, weekend).outlooks {
    expect not (outlook.is_overfull() and outlook.fits())
  }
}

test "the short list keeps the better of two formats that are alike" {
  comparison = Comparison(24, two_days(4, 60, 0))
  notable = comparison.outlooks.filter(it => comparison.is_notable(it)).map(it => it.draw.format)
  expect notable.has(:groups(8, 2)) and not notable.has(:groups(7, 2))
  expect notable.has(:knockout) and not notable.has(:groups(1, 0))
}

test "the short list has the recommended format" (teams: UpTo12Teams, weekend: Weekend) {
  comparison = Comparison(teams, weekend)
  expect comparison.is_notable(comparison.recommended() else return)
}
