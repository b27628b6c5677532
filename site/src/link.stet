// Keeps a plan in the page's address, so that it survives a reload and can be sent to someone.
import ./rules/format { Format }
import ./rules/setup { Setup, Teams, example }
import ./rules/weekend { ClockTime, Courts, DailyLimit, Hours, MatchMinutes, RestMinutes, Weekend }

// `chosen` is the format that the organizer has picked. With none, the page follows its
// recommendation.
pub data Plan { setup: Setup, chosen: Format? = none, draws_late_entry: Bool = false }

// The parameters of the query string.
pub const names = [
  "teams", "courts", "match", "rest", "fri", "sat", "sun", "lunch", "format", "late", "limit",
  "third",
]

// A link can leave out the daily limit, the match for third place, the format and the late entry,
// so they don't come last. That way, one that's cut short always loses something that's missed.
pub fn address(plan: Plan) -> Href {
  (teams, weekend) = (plan.setup.teams, plan.setup.weekend)
  (courts, length, rest) = (weekend.courts, weekend.match_minutes, weekend.rest_minutes)
  usual = example.weekend
  fri = write_hours(weekend.days[0], usual.days[0])
  sat = write_hours(weekend.days[1], usual.days[1])
  sun = write_hours(weekend.days[2], usual.days[2])
  (lunch, format) = (write_hours(weekend.lunch, usual.lunch), write_format(plan.chosen))
  late = if plan.draws_late_entry { "yes" } else { "no" }
  third = if plan.setup.wants_third_place { "yes" } else { "no" }
  limit = if weekend.daily_limit is some(most) { "{most}" } else { "no" }
  "?teams={teams}&courts={courts}&match={length}&rest={rest}&limit={limit}&third={third}&format={format}&late={late}&fri={fri}&sat={sat}&sun={sun}&lunch={lunch}"
}

// This is none unless the whole plan can be read, since half of one would give a wrong answer.
pub fn read_plan(query: Map<Text, Text>) -> Plan? {
  usual = example.weekend
  days = [
    try read_hours(try query.get("fri"), usual.days[0]),
    try read_hours(try query.get("sat"), usual.days[1]),
    try read_hours(try query.get("sun"), usual.days[2]),
  ]
  if not days.any(day => day.is_on) { return none }
  weekend = Weekend {
    courts: try Courts.of(try query.get("courts")?.to_int()),
    match_minutes: try MatchMinutes.of(try query.get("match")?.to_int()),
    rest_minutes: try RestMinutes.of(try query.get("rest")?.to_int()),
    days,
    lunch: try read_hours(try query.get("lunch"), usual.lunch),
  }

  teams = try Teams.of(try query.get("teams")?.to_int())
  var plan = Plan { setup: Setup { teams, weekend } }
  if query.get("format") is some(text) and text != "best" { plan.chosen = try read_format(text) }
  if query.get("limit") is some(text) and text != "no" {
    plan.setup.weekend.daily_limit = try DailyLimit.of(try text.to_int())
  }

  if query.get("third") is some(text) { plan.setup.wants_third_place = try read_yes_or_no(text) }
  if query.get("late") is some(text) { plan.draws_late_entry = try read_yes_or_no(text) }
  plan
}

table read_yes_or_no(text: Str) -> Bool? {
  "yes" => true
  "no"  => false
  else  => none
}

// As in "0900-1800". Hours that are switched off are "off0900-1800", or "no" if they're the usual.
fn write_hours(hours: Hours, usual: Hours) -> Text {
  times = "{write_time(hours.from)}-{write_time(hours.to)}"
  if hours.is_on { return times }
  if hours == Hours { ..usual, is_on: false } { "no" } else { "off{times}" }
}

fn write_time(time: ClockTime) -> Text { (time / 60 * 100 + time % 60).zero_pad(4) }

fn read_hours(text: Str, usual: Hours) -> Hours? {
  if text == "no" { return Hours { ..usual, is_on: false } }
  (first, second) = (text.strip_prefix("off") else text).cut('-')
  (from, to) = (try read_time(first), try read_time(try second))
  if from < to { Hours { is_on: not text.starts_with("off"), from, to } } else { none }
}

fn read_time(text: Str) -> ClockTime? {
  digits = try text.to_int()
  if text.size != 4 or digits % 100 >= 60 { return none }
  ClockTime.of(digits / 100 * 60 + digits % 100)
}

fn write_format(chosen: Format?) -> Text {
  format = chosen else return "best"
  match format {
    :knockout => "knockout"
    :groups(count, advance) => "{count}x{advance}"
  }
}

fn read_format(text: Str) -> Format? {
  if text == "knockout" { return :knockout }
  (count, advance) = text.cut('x')
  :groups(try Size.of(try count.to_int()), try Size.of(try advance?.to_int()))
}
