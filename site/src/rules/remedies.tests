import ./format { formats_for }
import ./samples { UpTo14Teams, closed, open, two_days }

fn changes_for(teams: Size, weekend: Weekend) -> List<Change> {
  remedies(Outlook(Draw(teams, :knockout), weekend)).map(remedy => remedy.change)
}

test "seventeen matches of an hour, on a court that holds sixteen" {
  // Friday is closed, but its hours would hold the one match that's left over.
  expect changes_for(18, two_days(1, 60, 0))
    == [:close_at(:sunday, 18 * 60), :shorten_to(50), :use_courts(2), :open_on(:friday)]
}

test "a format that fits needs no remedy" { expect changes_for(17, two_days(1, 60, 0)).is_empty() }

test "more courts aren't offered when it's the rests that take the time" {
  weekend = Weekend { ..two_days(4, 60, 180), days: [closed, open(9, 17), open(9, 10)] }
  expect not changes_for(16, weekend).any(change => change is :use_courts(_))
  expect changes_for(18, two_days(1, 60, 0)).any(change => change is :use_courts(_))
}

test "playing through lunch is offered, and closing after midnight isn't" {
  weekend = Weekend {
    ..two_days(1, 60, 0),
    days: [closed, open(20, 24), closed],
    lunch: open(21, 22),
  }

  // The two hours after the break have to hold three of the four matches.
  expect changes_for(5, weekend)
    == [:shorten_to(40), :use_courts(2), :open_on(:sunday), :skip_lunch]
}

test "closing later on an earlier day is offered only under a daily limit" {
  // Friday and Saturday hold four of the seven matches, and Sunday holds two.
  weekend = Weekend { ..two_days(1, 60, 0), days: [open(19, 21), open(9, 11), open(9, 11)] }
  sunday = Change.close_at(:sunday, 12 * 60)
  expect changes_for(8, weekend).filter(it => it is :close_at(_, _)) == [sunday]
  expect changes_for(8, Weekend { ..weekend, daily_limit: 2 }).filter(it => it is :close_at(_, _))
    == [:close_at(:friday, 22 * 60), :close_at(:saturday, 12 * 60), sunday]
}

test "a change puts off the last closing just when the weekend then ends later" {
  weekend = Weekend {
    ..two_days(1, 60, 0),
    days: each([open(9, 17), closed, closed], [closed, open(9, 17), closed], [open(9, 17); 3]),
  }

  closings = weekend.open_days().map(day => Change.close_at(day, 18 * 60))
  for change in closings + more_days(weekend) + [:shorten_to(50), :use_courts(2), :skip_lunch] {
    expect change.puts_off_last_closing(weekend)
      == (apply(change, weekend).closing() > weekend.closing())
  }
}

test "closing later is offered for every late timetable that ends by midnight" (
  teams: UpTo14Teams,
  weekend: Weekend,
) {
  for format in formats_for(teams) {
    outlook = Outlook(Draw(teams, format), weekend)
    finish = outlook.timetable?.finish() else continue
    if outlook.fits() or finish > weekend.last_day().midnight + 24 * 60 { continue }
    expect first_that_fits(outlook.draw, weekend, later_closings(outlook)) is not none
  }
}
