// Builds timetables. Nothing here is trusted, since `Timetable.checked` judges what it proposes.
import ./draw { Draw }
import ./lower_bound { earliest_finish }
import ./matches { Match, Side }
import ./priority { order_of_urgency }
import ./timetable { Slot, Timetable, max_overtime }
import ./weekend { Weekend, next_start }

// The search tries fewer orders for a large draw, so that the page keeps up with the typing.
const matches_to_place = 1500
const max_attempts = 24

// It tries this many times as hard when a little luck would change the verdict.
const near_miss_effort = 12

// The earliest-finishing timetable that the search finds, or none if they all run out of overtime.
pub fn schedule(draw: Draw, weekend: Weekend) -> Timetable? {
  claim if result is some(made) { made.draw == draw and made.weekend == weekend }

  slots = try search(draw, weekend)
  Timetable.checked(draw, weekend, slots) else panic("the scheduler broke a rule")
}

fn search(draw: Draw, weekend: Weekend) -> List<Slot>? {
  if draw.matches.size > weekend.capacity(overtime: max_overtime) { return none }
  unbeatable = try earliest_finish(draw, weekend)
  attempts = (matches_to_place / max(draw.matches.size, 1)).clamp(2, max_attempts)
  var best: List<Slot>? = none
  for attempt in 0..attempts * near_miss_effort {
    if attempt >= attempts and not is_near_miss(try best, weekend) { break }
    slots = fill_courts(draw, weekend, order_of_urgency(draw, attempt)) else continue
    if best is some(kept) and last_start(kept) <= last_start(slots) { continue }
    best = slots
    if last_start(slots) + weekend.match_minutes == unbeatable { break }
  }

  best
}

fn last_start(slots: [Slot]) -> Int { slots.map(slot => slot.start).max() else 0 }

fn is_near_miss(slots: [Slot], weekend: Weekend) -> Bool {
  late_by = last_start(slots) + weekend.match_minutes - weekend.closing()
  0 < late_by <= weekend.turnaround() and slots.size <= weekend.capacity()
}

// Runs through the weekend, and gives each court that comes free the first match in `waiting` whose
// sides are both known and rested.
fn fill_courts(draw: Draw, weekend: Weekend, take waiting: List<Int>) -> List<Slot>? {
  sessions = weekend.sessions(overtime: max_overtime)
  var slots = List.filled(draw.matches.size, Slot { start: 0, court: 0 })
  var court_free_at = List.filled(weekend.courts, 0)
  var rests = Rests(draw)
  var now = 0
  while not waiting.is_empty() {
    now = try next_start(sessions, max(now, court_free_at.min() else now), weekend.match_minutes)
    position = waiting.find_where(number => rests.ready_at(draw.matches[number]) <= now) else {
      now = waiting.map(number => rests.ready_at(draw.matches[number])).min() else now
      continue
    }

    number = waiting.remove(position)
    court = court_free_at.find_where(free_at => free_at <= now) else panic("a court is free by now")
    slots[number] = Slot { start: now, court }
    court_free_at[court] = now + weekend.match_minutes
    rests.record(number, draw.matches[number], now + weekend.turnaround())
  }

  slots
}

// A moment that's later than any weekend, for a side that isn't known yet.
const not_yet = 1_000_000

// When each side will have had its rest, given the matches that have been placed so far.
type Rests { teams: List<Int>, groups: List<Int>, winners: List<Int>, left_in_group: List<Int> }

fn Rests.new(draw: Draw) -> Rests {
  var left_in_group = List.filled(draw.format.group_count(), 0)
  for game in draw.matches {
    if game.stage is :group(group) { left_in_group[group] += 1 }
  }

  Rests {
    teams: List.filled(draw.teams, 0),
    groups: left_in_group.map(left => if left == 0 { 0 } else { not_yet }),
    winners: List.filled(draw.matches.size, not_yet),
    left_in_group,
  }
}

fn Rests.ready_at(self, game: Match) -> Int { max(@rested_at(game.home), @rested_at(game.away)) }

fn Rests.rested_at(self, side: Side) -> Int {
  match side {
    :team(team) => @teams[team]
    :qualifier(group, _) => @groups[group]
    :winner(of) => @winners[of]
  }
}

// Matches have to be recorded in order of time, so that a group's last is also its latest.
fn Rests.record(edit self, number: Int, game: Match, rested_at: Int) {
  @winners[number] = rested_at
  if game.home is :team(team) { @teams[team] = rested_at }
  if game.away is :team(team) { @teams[team] = rested_at }
  if game.stage is :group(group) {
    @left_in_group[group] -= 1
    if @left_in_group[group] == 0 { @groups[group] = rested_at }
  }
}
