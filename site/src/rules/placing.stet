// Puts matches on the courts in a given order of priority, forward from the opening or backward
// from the closing.
import ./draw { Draw }
import ./matches { Side }
import ./timetable { Slot, max_overtime }
import ./weekend { Session, Weekend, next_start }

// A match waits for its sides, and holds up its teams and whoever waits for its result. Each of
// those is a link, and they're numbered with the teams first, then the groups, then the results.
data Job { waits_for: List<Int>, holds_up: List<Int> }

// `stretches` has the sessions, which a daily limit splits into days. `unsettled` has the number of
// matches that each link depends on before it's known.
pub type Placer {
  weekend: Weekend,
  stretches: List<List<Session>>,
  jobs: List<Job>,
  unsettled: List<Int>,
}

// A moment that's later than any weekend, for a side or a start that isn't known yet.
const not_yet = 1_000_000

pub fn Placer.forward(draw: Draw, weekend: Weekend) -> Placer {
  placer(draw, weekend, stretches_of(weekend, max_overtime), jobs_of(draw))
}

// This one plays the weekend in a mirror, where the final comes first and each moment is negated.
// Whatever doesn't fit spills out before the opening.
pub fn Placer.backward(draw: Draw, weekend: Weekend) -> Placer {
  var stretches = stretches_of(weekend, 0).reversed().map(sessions => {
    sessions.reversed().map(it => Session { from: -it.to, to: -it.from })
  })

  if edit stretches.last() is some(sessions) and edit sessions.last() is some(opening) {
    opening.to = not_yet
  }

  jobs = jobs_of(draw).map(job => Job { waits_for: job.holds_up, holds_up: job.waits_for })
  placer(draw, weekend, stretches, jobs)
}

fn stretches_of(weekend: Weekend, overtime: Int) -> List<List<Session>> {
  if weekend.daily_limit is none { return [weekend.sessions(overtime)] }
  weekend.open_days().map(day => weekend.sessions_on(day, overtime)).filter(it => not it.is_empty())
}

fn placer(
  draw: Draw,
  weekend: Weekend,
  take stretches: List<List<Session>>,
  take jobs: List<Job>,
) -> Placer {
  var unsettled = List.filled(draw.teams + draw.format.group_count() + jobs.size, 0)
  for job in jobs {
    for link in job.holds_up {
      if not job.waits_for.has(link) { unsettled[link] += 1 }
    }
  }

  Placer { weekend, stretches, jobs, unsettled }
}

fn jobs_of(draw: Draw) -> List<Job> {
  List.filled_by(draw.matches.size, number => {
    game = draw.matches[number]
    (home, away) = (link_of(game.home, draw), link_of(game.away, draw))
    holds_up: List<Int> = match game.stage {
      :group(group) => [home, away, link_of(:qualifier(group, 0), draw)]
      :knockout(_) | :third_place => [link_of(:winner(number), draw)]
    }

    Job { waits_for: [home, away], holds_up }
  })
}

fn link_of(side: Side, draw: Draw) -> Int {
  match side {
    :team(team) => team
    :qualifier(group, _) => draw.teams + group
    :winner(of) | :loser(of) => draw.teams + draw.format.group_count() + of
  }
}

// Runs through the weekend, and gives each court that comes free the first match in `order` whose
// sides are both known and rested, or will be within `patience` minutes.
pub fn Placer.fill_courts(self, take order: List<Int>, patience: Int = 0) -> List<Slot>? {
  var slots = List.filled(@jobs.size, Slot { start: not_yet, court: 0 })
  var court_free_at = List.filled(@weekend.courts, -not_yet)
  var unsettled = copy @unsettled
  var rested_at = unsettled.map(left => if left == 0 { -not_yet } else { not_yet })
  for sessions in @stretches {
    var now = -not_yet, waiting = @within_limit(order, unsettled)
    while not waiting.is_empty() {
      now = @next_start(sessions, max(now, court_free_at.min() else now)) else break
      (found, ready_at) = @first_ready(waiting, rested_at, now + patience)
      position = found else {
        now = ready_at
        continue
      }

      number = waiting.remove(position)
      now = @next_start(sessions, max(now, ready_at)) else break
      court =
        court_free_at.find_where(free_at => free_at <= now) else panic("a court is free by now")
      slots[number] = Slot { start: now, court }
      court_free_at[court] = now + @weekend.match_minutes

      // Matches are placed in order of time, so a group's last is also its latest.
      for link in @jobs[number].holds_up {
        unsettled[link] -= 1
        if unsettled[link] <= 0 { rested_at[link] = now + @weekend.turnaround() }
      }
    }

    order.retain(number => slots[number].start == not_yet)
  }

  if order.is_empty() { slots } else { none }
}

// The position of the first of `waiting` that's ready by `deadline`, and when it's ready. If
// there's none, the moment is the soonest that any is.
fn Placer.first_ready(self, waiting: [Int], rested_at: [Int], deadline: Int) -> (Int?, Int) {
  var soonest = not_yet
  for position, number in waiting {
    ready_at = @jobs[number].ready_at(rested_at)
    if ready_at <= deadline { return (position, ready_at) }
    soonest = min(soonest, ready_at)
  }

  (none, soonest)
}

// The matches of `order` that one day may have. They're chosen before any is given a court, so a
// match that jumps the queue can't use up the limit of a more urgent one.
fn Placer.within_limit(self, order: [Int], unsettled_at_dawn: [Int]) -> List<Int> {
  limit = @weekend.daily_limit else return order
  var unsettled: List<Int> = copy unsettled_at_dawn

  // For each link, the most that any team which it stands for could have played today.
  var loads = List.filled(unsettled.size, 0)
  var is_chosen = List.filled(@jobs.size, false), has_grown = true
  while has_grown {
    has_grown = false
    for number in order {
      job = @jobs[number]
      if is_chosen[number] { continue }
      if job.waits_for.any(link => unsettled[link] > 0 or loads[link] >= limit) { continue }
      (is_chosen[number], has_grown) = (true, true)
      job.add_to(edit loads)
      for link in job.holds_up { unsettled[link] -= 1 }
    }
  }

  order.filter(number => is_chosen[number])
}

// A named team carries on its own count, and not its opponent's. A result could be either side's.
fn Job.add_to(self, edit loads: List<Int>) {
  var either = 0, shared = 0
  for link in @waits_for {
    either = max(either, loads[link])
    if not @holds_up.has(link) { shared = max(shared, loads[link]) }
  }

  for link in @holds_up {
    loads[link] = if @waits_for.has(link) {
      max(loads[link], shared) + 1
    } else {
      max(loads[link], either + 1)
    }
  }
}

// Starts the matches in just this order, however long a court has to wait for the next one's rest.
pub fn Placer.fill_in_turn(self, take order: List<Int>) -> List<Slot>? {
  @fill_courts(order, patience: @weekend.turnaround())
}

fn Placer.next_start(self, sessions: [Session], earliest: Int) -> Int? {
  next_start(sessions, earliest, @weekend.match_minutes)
}

fn Job.ready_at(self, rested_at: [Int]) -> Int {
  var ready_at = -not_yet
  for link in @waits_for { ready_at = max(ready_at, rested_at[link]) }
  ready_at
}
