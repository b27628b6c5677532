// Single changes to the weekend that would make a format fit. The rest and the daily limit are
// requirements, so they're never offered as something to give up.
import ./comparison { Outlook }
import ./draw { Draw }
import ./lower_bound { earliest_finish }
import ./scheduler { fits_at_once }
import ./weekend {
  ClockTime, Courts, Day, Hours, MatchMinutes, Weekend, clock_step, minutes_per_day,
}

pub type Change =
  | close_at(Day, ClockTime)
  | shorten_to(MatchMinutes)
  | use_courts(Courts)
  | open_on(Day)
  | skip_lunch

// `outlook` is the same draw, in the weekend that `change` gives.
pub type Remedy { pub readonly change: Change, pub readonly outlook: Outlook }
  claim @outlook.fits()

// Whether `after` has what `change` names, and is otherwise `before`.
spec fn differs_by(before: Weekend, change: Change, after: Weekend) -> Bool {
  match change {
    :close_at(day, time) => after.hours(day).to == time
      and after.hours(day).from == before.hours(day).from
      and after.hours(day).is_on == before.hours(day).is_on
      and differs_only_on(before, day, after)
    :shorten_to(minutes) => after == Weekend { ..before, match_minutes: minutes }
    :use_courts(courts) => after == Weekend { ..before, courts }
    :open_on(day) => after.hours(day) == Hours { ..before.hours(day), is_on: true }
      and differs_only_on(before, day, after)
    :skip_lunch => after == Weekend { ..before, lunch: Hours { ..before.lunch, is_on: false } }
  }
}

spec fn differs_only_on(before: Weekend, day: Day, after: Weekend) -> Bool {
  after == Weekend { ..before, days: after.days }
    and (every other: Day { other == day or after.hours(other) == before.hours(other) })
}

// For each kind of change, the mildest that was found to work.
pub fn remedies(outlook: Outlook) -> List<Remedy> {
  claim every remedy in result { remedy.outlook.draw == outlook.draw }
  claim every remedy in result {
    differs_by(outlook.weekend, remedy.change, remedy.outlook.weekend)
  }

  // No remedy buys its time with the teams' rest, or with a longer day for them.
  claim every remedy in result {
    remedy.outlook.weekend.rest_minutes == outlook.weekend.rest_minutes
      and remedy.outlook.weekend.daily_limit == outlook.weekend.daily_limit
  }

  var found = List<Remedy>()
  if outlook.fits() { return found }
  weekend = outlook.weekend
  for changes in [
    longer_day(outlook, :friday),
    longer_day(outlook, :saturday),
    later_closings(outlook),
    shorter_matches(weekend),
    more_courts(weekend),
    more_days(weekend),
    no_lunch(weekend),
  ] {
    found.push(first_that_fits(outlook.draw, weekend, changes) else continue)
  }

  found
}

fn first_that_fits(draw: Draw, weekend: Weekend, changes: [Change]) -> Remedy? {
  claim if result is some(remedy) { remedy.outlook.draw == draw }
  claim if result is some(remedy) { differs_by(weekend, remedy.change, remedy.outlook.weekend) }

  for change in changes {
    changed = apply(change, weekend)
    if draw.matches.size > changed.capacity() { continue }
    bound = earliest_finish(draw, changed) else continue
    if bound > changed.closing() { continue }

    // Dozens of changes may miss, so they get the quick search. But a later last closing gets the
    // whole one, since she may already see a timetable that would fit it.
    if not change.puts_off_last_closing(weekend) and not fits_at_once(draw, changed) { continue }
    outlook = Outlook(draw, changed)
    if outlook.fits() { return Remedy { change, outlook } }
  }

  none
}

// The weekend ends later if its last day stays open longer, or a day is added after it.
fn Change.puts_off_last_closing(self, weekend: Weekend) -> Bool {
  match self {
    :close_at(day, _) => day == weekend.last_day()
    :open_on(day) => Int(day) > Int(weekend.last_day())
    :shorten_to(_) | :use_courts(_) | :skip_lunch => false
  }
}

fn apply(change: Change, take weekend: Weekend) -> Weekend {
  claim differs_by(weekend, change, result)

  var changed = weekend
  match change {
    :close_at(day, time) => changed.days[Int(day)].to = time
    :shorten_to(minutes) => changed.match_minutes = minutes
    :use_courts(courts) => changed.courts = courts
    :open_on(day) => changed.days[Int(day)].is_on = true
    :skip_lunch => changed.lunch.is_on = false
  }

  changed
}

// The timetable that ran late says how long the hall would have to stay open.
fn later_closings(outlook: Outlook) -> List<Change> {
  timetable = outlook.timetable else return []
  day = outlook.weekend.last_day()
  time = ClockTime.of((timetable.finish() - day.midnight).ceil_div(clock_step) * clock_step)
    else return []
  [:close_at(day, time)]
}

// Under a daily limit the last day can take only so much, so an earlier one may need more time.
fn longer_day(outlook: Outlook, day: Day) -> List<Change> {
  weekend = outlook.weekend
  if weekend.daily_limit is none or not weekend.hours(day).is_on or day == weekend.last_day() {
    return []
  }

  // If even midnight doesn't help, it would be slow to search at every quarter of an hour before
  // it.
  if first_that_fits(outlook.draw, weekend, [:close_at(day, minutes_per_day)]) is none { return [] }
  var changes = List<Change>()
  for time in weekend.hours(day).to + clock_step..=minutes_per_day by clock_step {
    changes.push(:close_at(day, time))
  }

  changes
}

// A match that lost more than a third of its length would be another kind of match.
fn shorter_matches(weekend: Weekend) -> List<Change> {
  var changes = List<Change>()
  for minutes in reverse 0..weekend.match_minutes {
    if minutes % 5 == 0 and 3 * minutes >= 2 * weekend.match_minutes {
      changes.push(:shorten_to(MatchMinutes.of(minutes) else break))
    }
  }

  changes
}

fn more_courts(weekend: Weekend) -> List<Change> {
  var changes = List<Change>()
  while Courts.of(weekend.courts + changes.size + 1) is some(courts) {
    changes.push(:use_courts(courts))
  }

  changes
}

// Friday is the last resort, since it's a working day.
fn more_days(weekend: Weekend) -> List<Change> {
  Day.all.reversed().filter(day => not weekend.hours(day).is_on).map(day => Change.open_on(day))
}

fn no_lunch(weekend: Weekend) -> List<Change> {
  if weekend.lunch.is_on { [:skip_lunch] } else { [] }
}
