// How the page gives the count that puts a format over the daily limit.
import ./rules/allowance { Allowance, allowance_of }
import ./rules/draw { Draw }
import ./rules/lower_bound { Excess }
import ./rules/weekend { Day, Weekend }
import ./words

pub fn why_over(excess: Excess, draw: Draw, weekend: Weekend) -> Text {
  allowance = allowance_of(weekend) else panic("only a limit can be exceeded")
  match excess {
    :team(matches) => too_many_for_a_team(matches, weekend, allowance)
    :group(group) => too_many_for_a_group(group, draw, weekend, allowance)
    :days(days) => too_many_for_days(days, draw, weekend, allowance)
  }
}

fn too_many_for_a_team(matches: Int, weekend: Weekend, allowance: Allowance) -> Text {
  (days, allowed) = (weekend.open_days(), allowance.most.sum())
  start = "A team could play {words.matches(matches)}, and {allowance.limit} a day"
  if matches > allowance.limit * days.size {
    return "{start} for {days.size.with_noun("day", "days")} allows {allowance.limit * days.size}."
  }

  shares = days.map(day => "{allowance.most[Int(day)]} on {day.title}")
  "{start} allows {allowed} in these hours: {in_a_row(shares)}."
}

fn too_many_for_a_group(group: Int, draw: Draw, weekend: Weekend, allowance: Allowance) -> Text {
  size = draw.teams_in(group)
  kind = if draw.format.group_count() == 1 { "league" } else { "group" }
  knockout = if draw.format.advance() > 0 { " with the knockout to follow" } else { "" }
  shares = weekend.open_days().map(day => "{allowance.room_for(draw, group, day)} on {day.title}")
  "A {kind} of {size} has {words.matches(draw.matches_in(group))}, and {allowance.limit} a day{knockout} allows only {in_a_row(shares)}."
}

fn too_many_for_days(days: [Day], draw: Draw, weekend: Weekend, allowance: Allowance) -> Text {
  due = allowance.confined_to(days, draw)
  is_groups_only = due.all(game => game.stage is :group(_))
  total = if is_groups_only { draw.first_knockout } else { draw.matches.size }
  matches = "{total.with_commas()} {if is_groups_only { "group matches" } else { "matches" }}"
  others = weekend.open_days().filter(day => not days.has(day))
  forced = if due.size == total {
    "all {matches}"
  } else {
    "{names(others)} can take {total - due.size} of its {matches}, so {due.size}"
  }

  room = weekend.capacity_of(days.flat_map(day => weekend.sessions_on(day)))
  (hold, are) = if days.size == 1 { ("holds", "is") } else { ("hold", "are") }
  shortage = if due.size > room {
    "{hold} {room}"
  } else {
    "{are} too short for them and their rests"
  }

  "At {allowance.limit} a day, {forced} would have to be on {names(days)}, which {shortage}."
}

fn names(days: [Day]) -> Text { in_a_row(days.map(day => Text(day.title))) }

// As in "a, b and c".
fn in_a_row(items: [Text]) -> Text {
  last = items.size - 1
  if last == 0 { items[0] } else { "{items[..last].join(", ")} and {items[last]}" }
}
