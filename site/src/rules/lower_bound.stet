// What counting shows that no timetable can do: end before the bound, or keep the daily limit.
//
// The page believes both, and they're only tested. They decide "Not ruled out", "Over 6 h late" and
// "Over the daily limit", which remedies are tried, and when the scheduler stops. So a count that's
// too strict writes off a format that can be played.
import ./allowance { Allowance, allowance_of, most_for_a_team, parts_of }
import ./draw { Draw }
import ./matches { Match }
import ./rounds { knockout_rounds_after, rounds_after_match }
import ./timetable { max_overtime }
import ./weekend { Day, Session, Weekend, next_start }

// This is none if even the overtime is too short, or the draw is over the daily limit. There may be
// no timetable that ends this early.
pub fn earliest_finish(draw: Draw, weekend: Weekend) -> Int? {
  sessions = weekend.sessions(overtime: max_overtime)
  whole = Window { for_matches: sessions, for_rounds: sessions, rounds_put_off: 0 }
  var finish = try finish_of_all(draw.matches, draw, weekend, whole)
  allowance = allowance_of(weekend) else return finish
  if excess_of(draw, weekend) is not none { return none }
  for days in parts_of(weekend).filter(it => it.has(weekend.last_day())) {
    finish = max(finish, try finish_on(days, draw, weekend, allowance))
  }

  finish
}

// The count which shows that a draw can't keep the daily limit, however late the last day runs.
pub type Excess =
  // A team could play more than all the days allow it.
  | team(matches: Int)
  // A group has more matches than all the days can take.
  | group(Int)
  // These days are too short for the matches that the others can't take.
  | days(List<Day>)

pub fn excess_of(draw: Draw, weekend: Weekend) -> Excess? {
  allowance = try allowance_of(weekend)
  if most_for_a_team(draw) > allowance.most.sum() { return :team(most_for_a_team(draw)) }
  for group in 0..draw.format.group_count() {
    room = Day.all.sum(day => allowance.room_for(draw, group, day))
    if draw.matches_in(group) > room { return :group(group) }
  }

  for days in parts_of(weekend).filter(it => not it.has(weekend.last_day())) {
    if finish_on(days, draw, weekend, allowance) is none { return :days(days) }
  }

  none
}

// When some matches can be played, and when the rounds that follow them can. The last
// `rounds_put_off` of those rounds can be left for after the window.
data Window { for_matches: List<Session>, for_rounds: List<Session>, rounds_put_off: Int }

// The soonest that `days` can get through what the limit leaves for them alone.
fn finish_on(days: [Day], draw: Draw, weekend: Weekend, allowance: Allowance) -> Int? {
  last = days[days.size - 1]
  window = Window {
    for_matches: days.flat_map(day => weekend.sessions_on(day, max_overtime)),
    for_rounds: Day.all[..Int(last) + 1].flat_map(day => weekend.sessions_on(day, max_overtime)),
    rounds_put_off: allowance.after(last),
  }

  finish_of_all(allowance.confined_to(days, draw), draw, weekend, window)
}

// The soonest that `games`, which are some of the draw's, and the rounds after them can be played.
fn finish_of_all(games: [Match], draw: Draw, weekend: Weekend, window: Window) -> Int? {
  groups = draw.format.group_count()
  after_group = List.filled_by(groups, group => knockout_rounds_after(draw, group))
  var finish = 0

  // A group takes this long even with the hall to itself.
  for group, rounds in after_group {
    matches = games.count(game => game.stage is :group(its_group) and its_group == group)
    size = draw.teams_in(group)
    finish = max(finish, try finish_of(matches, size, rounds, draw, weekend, window))
  }

  // All the matches that have some number of rounds after them have to share the courts.
  after_match = games.map(game => match game.stage {
    :group(group) => after_group[group]
    :knockout(_) | :third_place => rounds_after_match(game)
  })

  for rounds in 0..=(after_match.max() else 0) {
    matches = after_match.count(it => it >= rounds)
    finish = max(finish, try finish_of(matches, draw.teams, rounds, draw, weekend, window))
  }

  finish
}

// The soonest that `teams` can play `matches` between them, and then `rounds` more in a row.
fn finish_of(
  matches: Int,
  teams: Int,
  rounds: Int,
  draw: Draw,
  weekend: Weekend,
  window: Window,
) -> Int? {
  if matches == 0 { return 0 }
  var starts = List<Int>()
  for at in 0..matches + max(rounds - window.rounds_put_off, 0) {
    // Of any more matches than this, two have a team in common.
    without_rest = if at < matches { teams / 2 } else { 1 }
    rested = if at >= without_rest { starts[at - without_rest] + weekend.turnaround() } else { 0 }
    free = if at >= weekend.courts {
      starts[at - weekend.courts] + weekend.match_minutes
    } else {
      0
    }

    sessions = if at < matches { window.for_matches } else { window.for_rounds }
    starts.push(try next_start(sessions, max(rested, free), weekend.match_minutes))
  }

  finish = starts[starts.size - 1] + weekend.match_minutes

  // With a match for third place the last round has two, which can't share a single court.
  ends_with_last_round = rounds > 0 and window.rounds_put_off == 0
  if not (ends_with_last_round and draw.has_third_place() and weekend.courts == 1) { return finish }
  (try next_start(window.for_rounds, finish, weekend.match_minutes)) + weekend.match_minutes
}
