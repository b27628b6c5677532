// Puts matches on the courts in a given order of priority, forward from the opening or backward
// from the closing.
import ./draw { Draw }
import ./matches { Side }
import ./timetable { Slot, max_overtime }
import ./weekend { Session, Weekend, next_start }

// A match waits for its sides, and holds up its teams and whoever waits for its result. Each of
// those is a link, and they're numbered with the teams first, then the groups, then the winners.
data Job { waits_for: List<Int>, holds_up: List<Int> }

// `unsettled` has the number of matches that each link depends on before it's known.
pub type Placer { weekend: Weekend, sessions: List<Session>, jobs: List<Job>, unsettled: List<Int> }

// A moment that's later than any weekend, for a side that isn't known yet.
const not_yet = 1_000_000

pub fn Placer.forward(draw: Draw, weekend: Weekend) -> Placer {
  placer(draw, weekend, weekend.sessions(overtime: max_overtime), jobs_of(draw))
}

// This one plays the weekend in a mirror, where the final comes first and each moment is negated.
// Whatever doesn't fit spills out before the opening.
pub fn Placer.backward(draw: Draw, weekend: Weekend) -> Placer {
  var sessions = weekend.sessions().reversed().map(it => Session { from: -it.to, to: -it.from })
  if edit sessions.last() is some(opening) { opening.to = not_yet }
  jobs = jobs_of(draw).map(job => Job { waits_for: job.holds_up, holds_up: job.waits_for })
  placer(draw, weekend, sessions, jobs)
}

fn placer(
  draw: Draw,
  weekend: Weekend,
  take sessions: List<Session>,
  take jobs: List<Job>,
) -> Placer {
  var unsettled = List.filled(draw.teams + draw.format.group_count() + jobs.size, 0)
  for job in jobs {
    for link in job.holds_up {
      if not job.waits_for.has(link) { unsettled[link] += 1 }
    }
  }

  Placer { weekend, sessions, jobs, unsettled }
}

fn jobs_of(draw: Draw) -> List<Job> {
  List.filled_by(draw.matches.size, number => {
    game = draw.matches[number]
    (home, away) = (link_of(game.home, draw), link_of(game.away, draw))
    holds_up: List<Int> = match game.stage {
      :group(group) => [home, away, link_of(:qualifier(group, 0), draw)]
      :knockout(_) => [link_of(:winner(number), draw)]
    }

    Job { waits_for: [home, away], holds_up }
  })
}

fn link_of(side: Side, draw: Draw) -> Int {
  match side {
    :team(team) => team
    :qualifier(group, _) => draw.teams + group
    :winner(of) => draw.teams + draw.format.group_count() + of
  }
}

// Runs through the weekend, and gives each court that comes free the first match in `waiting` whose
// sides are both known and rested, or will be within `patience` minutes.
pub fn Placer.fill_courts(self, take waiting: List<Int>, patience: Int = 0) -> List<Slot>? {
  var now = (try @sessions.first()).from
  var slots = List.filled(@jobs.size, Slot { start: 0, court: 0 })
  var court_free_at = List.filled(@weekend.courts, now)
  var unsettled = copy @unsettled
  var rested_at = unsettled.map(left => if left == 0 { now } else { not_yet })
  while not waiting.is_empty() {
    now = try @next_start(max(now, court_free_at.min() else now))
    position = waiting.find_where(
      number => @jobs[number].ready_at(rested_at) <= now + patience
    ) else {
      now = waiting.map(number => @jobs[number].ready_at(rested_at)).min() else now
      continue
    }

    number = waiting.remove(position)
    now = try @next_start(max(now, @jobs[number].ready_at(rested_at)))
    court = court_free_at.find_where(free_at => free_at <= now) else panic("a court is free by now")
    slots[number] = Slot { start: now, court }
    court_free_at[court] = now + @weekend.match_minutes

    // Matches are placed in order of time, so a group's last is also its latest.
    for link in @jobs[number].holds_up {
      unsettled[link] -= 1
      if unsettled[link] <= 0 { rested_at[link] = now + @weekend.turnaround() }
    }
  }

  slots
}

// Starts the matches in just this order, however long a court has to wait for the next one's rest.
pub fn Placer.fill_in_turn(self, take order: List<Int>) -> List<Slot>? {
  @fill_courts(order, patience: @weekend.turnaround())
}

fn Placer.next_start(self, earliest: Int) -> Int? {
  next_start(@sessions, earliest, @weekend.match_minutes)
}

fn Job.ready_at(self, rested_at: [Int]) -> Int {
  var ready_at = -not_yet
  for link in @waits_for { ready_at = max(ready_at, rested_at[link]) }
  ready_at
}
