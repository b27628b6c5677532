// How the page words times and formats.
import ./rules/draw { Draw }
import ./rules/format { Format }
import ./rules/load { most_by_day, sure_on }
import ./rules/timetable { Timetable }
import ./rules/weekend { Day, minutes_per_day }

// Minutes since midnight, as in "09:30". The midnight that ends a day is "24:00".
pub fn clock(minutes: Int) -> Text {
  in_day = if minutes == 0 { 0 } else { (minutes - 1) % minutes_per_day + 1 }
  "{(in_day / 60).zero_pad(2)}:{(in_day % 60).zero_pad(2)}"
}

// The calendar's name for the day of `moment`. Overtime can reach into Monday.
pub fn day_of(moment: Int) -> Str { Day.all.get(moment / minutes_per_day)?.title else "Monday" }

// The moment at which something starts, as in "Sun 00:00".
pub fn starting(moment: Int) -> Text {
  "{day_of(moment).first_bytes(3)} {clock(moment % minutes_per_day)}"
}

// The moment at which something ends, as in "Sat 24:00".
pub fn ending(moment: Int) -> Text { "{day_of(moment - 1).first_bytes(3)} {clock(moment)}" }

pub fn duration(minutes: Int) -> Text {
  match (minutes / 60, minutes % 60) {
    (0, rest) => "{rest} min"
    (hours, 0) => "{hours} h"
    (hours, rest) => "{hours} h {rest} min"
  }
}

// A duration in a sentence, which spells out a few whole hours.
pub fn duration_in_words(minutes: Int) -> Text {
  numbers = ["two", "three", "four", "five", "six", "seven", "eight", "nine"]
  if minutes % 60 == 0 and numbers.get(minutes / 60 - 2) is some(number) {
    "{number} hours"
  } else {
    duration(minutes)
  }
}

// How a finish compares with closing time.
pub fn margin(spare: Int) -> Text {
  if spare == 0 { return "no time to spare" }
  if spare > 0 { "{duration(spare)} to spare" } else { "{duration(-spare)} late" }
}

pub fn matches(count: Int) -> Text { count.with_noun("match", "matches") }

// As in "Saturday: 2 matches. Sunday: up to 4 matches."
pub fn team_days(timetable: Timetable, team: Size) -> Text {
  loads = most_by_day(timetable.draw, timetable.weekend, timetable.slots, team)
  var days = List<Text>()
  for day in Day.all {
    most = loads[Int(day)]
    if most == 0 { continue }
    up_to = if most > sure_on(timetable, team, day) { "up to " } else { "" }
    days.push("{day.title}: {up_to}{matches(most)}.")
  }

  days.join(" ")
}

pub fn format_name(format: Format) -> Text {
  :groups(count, advance) = format else return "Straight knockout"
  groups = if count == 1 { "League" } else { "{count} groups" }
  match count * advance {
    0 => groups
    2 => "{groups} + final"
    4 => "{groups} + semi-finals"
    8 => "{groups} + quarter-finals"
    else => "{groups} + knockout of {count * advance}"
  }
}

// As in "Groups of 4 and 5, top 2 go through, 6 byes".
pub fn format_detail(draw: Draw) -> Text {
  byes = draw.format.byes(draw.teams)
  with_byes = if byes == 0 { "" } else { ", {byes.with_noun("bye", "byes")}" }
  exception = if draw.has_third_place() { ", except in a semi-final" } else { "" }
  :groups(count, advance) = draw.format else return "Lose once and go home{exception}{with_byes}"
  size = draw.teams / count
  sizes = if draw.format.is_even(draw.teams) { "{size}" } else { "{size} and {size + 1}" }
  groups = if count == 1 { "Everyone plays everyone" } else { "Groups of {sizes}" }
  match advance {
    0 => groups
    1 => "{groups}, winners go through{with_byes}"
    else => "{groups}, top {advance} go through{with_byes}"
  }
}

expect ending(2 * minutes_per_day + 15 * 60 + 20) == "Sun 15:20"
expect ending(2 * minutes_per_day) == "Sat 24:00"
expect starting(2 * minutes_per_day) == "Sun 00:00"
expect ending(3 * minutes_per_day + 5) == "Mon 00:05"
expect [45, 60, 135].map(duration) == ["45 min", "1 h", "2 h 15 min"]
expect [60, 120, 360, 390].map(duration_in_words) == ["1 h", "two hours", "six hours", "6 h 30 min"]
expect [10, 0, -70].map(margin) == ["10 min to spare", "no time to spare", "1 h 10 min late"]
expect format_name(:groups(1, 0)) == "League"
expect format_name(:groups(5, 2)) == "5 groups + knockout of 10"
expect format_detail(Draw(22, :groups(5, 2))) == "Groups of 4 and 5, top 2 go through, 6 byes"
expect format_detail(Draw(7, :knockout)) == "Lose once and go home, 1 bye"

expect format_detail(Draw(7, :knockout, wants_third_place: true))
  == "Lose once and go home, except in a semi-final, 1 bye"
