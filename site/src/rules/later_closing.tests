// A timetable that the page has drawn is still good when the hall closes later. No claim covers
// this, since a search that misses it breaks no rule.
import ../link_helpers { plan_of }
import ./comparison { Outlook }
import ./draw { Draw }
import ./format { formats_for }
import ./remedies { remedies }
import ./samples { add_to_checksum }
import ./scheduler { schedule }
import ./weekend { clock_step, minutes_per_day }

// About one random plan in three hundred has a draw that's found only at some closing times. These
// are of each kind, with a limit that bites, one that doesn't, and none.
const touchy_plans: List<Text> = [
  "teams=12&courts=4&match=25&rest=50&limit=6&format=1x0&fri=no&sat=0830-1430&sun=1000-2400&lunch=no",
  "teams=22&courts=4&match=35&rest=75&limit=6&third=yes&format=2x1&fri=no&sat=0830-1930&sun=0830-2400&lunch=no",
  "teams=10&courts=3&match=65&rest=65&limit=4&format=1x0&fri=1600-2030&sat=0800-1500&sun=0930-2400&lunch=no",
  "teams=13&courts=3&match=65&rest=50&limit=3&third=yes&format=3x2&fri=1700-2000&sat=0830-1500&sun=1000-2400&lunch=no",
  "teams=15&courts=3&match=35&rest=70&limit=5&format=2x1&fri=no&sat=0930-1430&sun=1000-2400&lunch=no",
  "teams=15&courts=3&match=20&rest=75&limit=6&third=yes&format=2x1&fri=no&sat=0800-1330&sun=0800-2400&lunch=1200-1300",
  "teams=16&courts=2&match=20&rest=85&limit=4&format=2x2&fri=1630-2100&sat=0900-1400&sun=0800-2400&lunch=1200-1300",
  "teams=17&courts=2&match=25&rest=75&limit=7&format=2x2&fri=no&sat=0930-1630&sun=1000-2400&lunch=1200-1300",
  "teams=19&courts=3&match=30&rest=70&limit=6&format=2x1&fri=no&sat=0830-1630&sun=0900-2400&lunch=1200-1300",
  "teams=21&courts=3&match=45&rest=55&limit=4&format=5x2&fri=no&sat=0900-1730&sun=0930-2400&lunch=no",
  "teams=23&courts=4&match=20&rest=65&limit=7&format=2x1&fri=no&sat=0900-1700&sun=0900-2400&lunch=1200-1300",
  "teams=23&courts=8&match=45&rest=25&limit=7&format=2x1&fri=1600-2100&sat=0930-1900&sun=0900-2400&lunch=no",
  "teams=23&courts=7&match=40&rest=15&limit=6&format=3x1&fri=1630-2000&sat=no&sun=1000-2400&lunch=no",
  "teams=12&courts=2&match=30&rest=55&limit=8&format=1x4&fri=1630-2030&sat=0800-1500&sun=0830-2400&lunch=no",
  "teams=15&courts=4&match=45&rest=60&limit=8&format=1x0&fri=no&sat=0800-2030&sun=1000-2400&lunch=no",
  "teams=8&courts=2&match=40&rest=90&third=yes&format=1x0&fri=no&sat=0900-1830&sun=1000-2400&lunch=1200-1300",
  "teams=10&courts=2&match=30&rest=65&third=yes&format=1x4&fri=no&sat=0800-1400&sun=0800-2400&lunch=no",
  "teams=15&courts=6&match=45&rest=20&format=1x0&fri=1630-2130&sat=1000-1930&sun=0830-2400&lunch=1200-1300",
  "teams=18&courts=4&match=45&rest=85&format=3x1&fri=no&sat=0830-1630&sun=1000-2400&lunch=1200-1300",
]

test "a draw fits at each closing by which a timetable for an earlier one had ended" {
  set_time_limit(120s)
  setup = plan_of(each(touchy_plans)).setup
  for format in formats_for(setup.teams) {
    draw = Draw(setup.teams, format, setup.wants_third_place)
    var weekend = copy setup.weekend, soonest = Int.max_value()
    for closes in weekend.days[2].from + clock_step..=minutes_per_day by clock_step {
      weekend.days[2].to = closes
      found = schedule(draw, weekend)
      if soonest <= weekend.closing() { expect found?.is_on_time() == true }
      soonest = min(soonest, found?.finish() else soonest)
    }
  }
}

test "staying open until a late timetable ends is among its remedies" {
  set_time_limit(120s)
  plan = plan_of(each(touchy_plans))
  format = plan.chosen else panic("each link names a format")
  draw = Draw(plan.setup.teams, format, plan.setup.wants_third_place)
  var weekend = copy plan.setup.weekend
  for closes in weekend.days[2].from + 60..minutes_per_day by 60 {
    weekend.days[2].to = closes
    outlook = Outlook(draw, weekend)
    finish = outlook.timetable?.finish() else continue
    if outlook.fits() or finish > 3 * minutes_per_day { continue }
    expect remedies(outlook).any(it => it.change is :close_at(:sunday, _))
  }
}

// Looking harder for one format mustn't lose another, or move matches that have been sent out.
test "the timetables of the other formats in those halls stay as they are" {
  set_time_limit(240s)
  var checksum = 0
  for query in touchy_plans {
    plan = plan_of(query)
    var weekend = copy plan.setup.weekend
    weekend.days[2].to = 17 * 60
    for format in formats_for(plan.setup.teams).filter(it => it != plan.chosen) {
      draw = Draw(plan.setup.teams, format, plan.setup.wants_third_place)
      timetable = schedule(draw, weekend) else continue
      add_to_checksum(edit checksum, timetable.slots)
    }
  }

  expect checksum == 736_775_748
}
