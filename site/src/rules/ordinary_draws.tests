// How good the scheduler is on draws of 20 to 90 matches, which are too large to search in full.
// No claim covers this, since a scheduler that found nothing would break no rule.
import random
import ./comparison { Comparison, Outlook }
import ./draw { Draw }
import ./format { Format, formats_for }
import ./groups { members }
import ./lower_bound { earliest_finish }
import ./matches { Match }
import ./samples { UpTo24Teams, at, closed, closing_for, open, pick_format, two_days }
import ./scheduler { schedule }
import ./timetable { Slot, Timetable }
import ./weekend { Weekend }

fn ordinary_draws(teams: Size) -> List<Draw> {
  formats_for(teams).map(format => Draw(teams, format)).filter(it => 20 <= it.matches.size <= 90)
}

test "of the ordinary draws that the lower bound leaves a chance, nearly all fit" {
  set_time_limit(120s)
  var minutes_behind = List<Int>(), late = 0
  for teams in 8..=32 {
    for draw in ordinary_draws(teams) {
      for (courts, minutes, rest) in [(2, 50, 30), (3, 40, 20), (4, 45, 60), (6, 60, 45)] {
        weekend = two_days(courts, minutes, rest)
        bound = earliest_finish(draw, weekend) else continue
        if bound > weekend.closing() { continue }
        finish = schedule(draw, weekend)?.finish() else panic("no timetable was found")
        expect finish >= bound
        minutes_behind.push(weekend.minutes_open_until(finish) - weekend.minutes_open_until(bound))
        late += Int(finish > weekend.closing())
      }
    }
  }

  expect minutes_behind.size == 620

  // The bound can't always be reached, so these limits are just what the scheduler achieves.
  expect late <= 21 and minutes_behind.count(it => it > 0) <= 178
  expect minutes_behind.sum() <= 12870 and minutes_behind.all(it => it <= 135)
}

fn is_known(game: Match, group_left: [Int], slots: [Slot]) -> Bool {
  [game.home, game.away].all(side => match side {
    :team(_) => true
    :qualifier(group, _) => group_left[group] == 0
    :winner(of) | :loser(of) => slots[of].start >= 0
  })
}

// Gives each match in turn the first start that it can have, and skips those whose sides aren't
// known yet. Unlike the scheduler, it never lets a rested match jump the queue.
fn play_in_order(draw: Draw, weekend: Weekend, take order: List<Int>) -> List<Slot> {
  var slots = List.filled(order.size, Slot { start: -1, court: 0 }), starts = List<Int>()
  var team_start = List.filled(draw.teams, -1000)
  var group_start = List.filled(draw.format.group_count(), 0)
  var group_left = List.filled(group_start.size, 0)
  for game in draw.matches {
    if game.stage is :group(group) { group_left[group] += 1 }
  }

  while not order.is_empty() {
    position = order.find_where(number => is_known(draw.matches[number], group_left, slots))
      else panic("some match can always be played")
    number = order.remove(position)
    game = draw.matches[number]
    var start = starts.last() else weekend.sessions(overtime: 100_000)[0].from
    if starts.size >= weekend.courts {
      start = max(start, starts[starts.size - weekend.courts] + weekend.match_minutes)
    }

    for side in [game.home, game.away] {
      previous = match side {
        :team(team) => team_start[team]
        :qualifier(group, _) => group_start[group]
        :winner(of) | :loser(of) => slots[of].start
      }

      start = max(start, previous + weekend.match_minutes + weekend.rest_minutes)
    }

    while not weekend.is_open_for(start, overtime: 100_000) { start += 5 }
    slots[number] = Slot { start, court: starts.size % weekend.courts }
    starts.push(start)
    (:group(group), :team(home), :team(away)) = (game.stage, game.home, game.away) else continue
    (team_start[home], team_start[away], group_start[group]) = (start, start, start)
    group_left[group] -= 1
  }

  slots
}

// Another search, which starts from a random order and keeps each move that makes it no worse.
fn climb(draw: Draw, weekend: Weekend) -> Timetable? {
  var rng = random.new(1), order = List.filled_by(draw.matches.size, number => Int(number))
  rng.shuffle(edit order)
  var best = play_in_order(draw, weekend, order)
  for _ in 0..1500 {
    var moved = copy order
    number = moved.remove(rng.below(order.size))
    moved.insert(rng.below(order.size), number)
    slots = play_in_order(draw, weekend, moved)
    if slots.sum(it => it.start) <= best.sum(it => it.start) { (order, best) = (moved, slots) }
  }

  Timetable.checked(draw, weekend, best)
}

test "another search finishes no ordinary draw sooner" {
  set_time_limit(240s)
  (teams, weekend) =
    each((12, two_days(3, 45, 60)), (16, two_days(3, 40, 30)), (24, two_days(5, 40, 20)))
  for draw in ordinary_draws(teams).filter(it => it.matches.size <= weekend.capacity()) {
    other = climb(draw, weekend) else panic("the other search found no timetable")
    expect schedule(draw, weekend) is some(found) and found.finish() <= other.finish()
  }
}

// The timetable that an organizer would write by hand. Each group plays its first round in turn,
// then each plays its second, and so on, and then comes the knockout.
fn by_hand(draw: Draw, weekend: Weekend) -> Timetable? {
  groups = draw.format.group_count()
  var order = List<Int>()
  for round in 0..draw.teams {
    for group in 0..groups {
      pairs = round_of(members(group, draw.teams, groups), round)
      for number, game in draw.matches {
        if pairs.any(((a, b)) => game.has(:team(a)) and game.has(:team(b))) { order.push(number) }
      }
    }
  }

  for number in draw.first_knockout..draw.matches.size { order.push(number) }
  Timetable.checked(draw, weekend, play_in_order(draw, weekend, order))
}

// The pairs that a Berger table gives. An even group's last team stays put while the others turn.
fn round_of(teams: [Int], round: Int) -> List<(Int, Int)> {
  turning = teams.size - 1 + teams.size % 2
  var pairs = List<(Int, Int)>()
  if round >= turning { return pairs }
  if teams.get(turning) is some(fixed) { pairs.push((teams[round], fixed)) }
  for step in 1..=turning / 2 {
    pairs.push((teams[(round + step) % turning], teams[(round - step).floor_mod(turning)]))
  }

  pairs
}

test "a draw fits if the hall stays open just long enough to play it round by round" {
  set_time_limit(120s)
  roomy = Weekend {
    ..each(two_days(8, 25, 60), two_days(7, 30, 45), two_days(6, 40, 90), two_days(4, 50, 30)),
    days: [closed, open(9, 18), open(9, 24)],
  }

  var tried = 0
  for teams in 8..=44 by 2 {
    for format in formats_for(teams) {
      draw = Draw(teams, format)
      if draw.matches.size > roomy.capacity() { continue }
      finish = by_hand(draw, roomy)?.finish() else continue
      if not (at(:sunday, 9) < finish <= roomy.closing()) { continue }
      var tight = copy roomy
      tight.days[2].to = closing_for(:sunday, finish)
      expect Outlook(draw, tight).fits()
      tried += 1
    }
  }

  expect tried >= 40
}

test "no draw is said to run later than it would if it were played round by round" (
  teams: UpTo24Teams,
  weekend: Weekend,
) {
  for format in formats_for(teams) {
    draw = Draw(teams, format)
    finish = by_hand(draw, weekend)?.finish() else continue
    expect schedule(draw, weekend) is some(found)
      and found.finish() <= max(finish, weekend.closing())
  }
}

test "no timetable that's on time guarantees more than the formats that the verdict names" (
  teams: UpTo24Teams,
  weekend: Weekend,
  seed: u8,
) {
  draw = Draw(teams, pick_format(teams, seed))
  timetable = by_hand(draw, weekend) else return

  // The hall closes as soon as it can after the last match.
  var tight = copy weekend
  day = weekend.last_day()
  closes = closing_for(day, timetable.finish())
  if weekend.hours(day).from < closes <= 24 * 60 { tight.days[Int(day)].to = closes }
  if timetable.finish() > tight.closing() { return }

  comparison = Comparison(teams, tight)
  named = comparison.not_ruled_out() else comparison.recommended() else panic("nothing is named")
  expect named.draw.guarantee >= draw.guarantee
}

fn fits(teams: Size, format: Format, weekend: Weekend, hours: [Int; 4], has_lunch: Bool) -> Bool {
  days = [closed, open(hours[0], hours[1]), open(hours[2], hours[3])]
  lunch = if has_lunch { open(12, 13) } else { closed }
  Outlook(Draw(teams, format), Weekend { ..weekend, days, lunch }).fits()
}

// A far longer search showed that each of these fits, when the scheduler still called it late.
test fits {
  8, :groups(1, 0), two_days(3, 30, 120), [10, 17, 8, 17], false  => true
  8, :groups(1, 2), two_days(3, 40, 90), [9, 20, 10, 16], false   => true
  8, :groups(1, 2), two_days(3, 45, 60), [9, 19, 9, 14], true     => true
  10, :groups(1, 0), two_days(4, 30, 30), [10, 16, 10, 15], true  => true
  11, :groups(1, 4), two_days(4, 45, 30), [10, 18, 9, 18], false  => true
  12, :groups(2, 1), two_days(5, 65, 45), [8, 19, 10, 13], true   => true
  12, :groups(2, 4), two_days(5, 45, 45), [9, 19, 10, 14], true   => true
  16, :groups(2, 1), two_days(7, 35, 60), [10, 16, 9, 15], false  => true
  16, :groups(2, 1), two_days(7, 40, 90), [10, 20, 10, 16], false => true
  17, :groups(2, 4), two_days(6, 60, 15), [10, 16, 8, 18], false  => true
  17, :groups(3, 2), two_days(4, 50, 60), [9, 16, 8, 18], true    => true
  20, :groups(3, 1), two_days(7, 55, 30), [9, 17, 9, 16], true    => true
  24, :groups(4, 1), two_days(5, 40, 120), [10, 20, 8, 17], true  => true
  25, :groups(8, 2), two_days(3, 35, 120), [9, 20, 8, 16], true   => true
  27, :groups(4, 2), two_days(6, 55, 30), [10, 20, 10, 17], false => true
  38, :groups(9, 1), two_days(5, 35, 120), [8, 19, 10, 17], true  => true
  38, :groups(9, 2), two_days(6, 40, 45), [8, 19, 9, 14], true    => true
  38, :groups(9, 2), two_days(7, 40, 45), [8, 16, 8, 14], false   => true
  40, :groups(9, 1), two_days(7, 40, 60), [8, 17, 10, 16], true   => true
  40, :groups(9, 2), two_days(8, 40, 45), [8, 16, 10, 15], false  => true
  40, :groups(9, 2), two_days(8, 50, 30), [8, 17, 8, 16], true    => true
}

// Here the larger groups are the last ones, which get fewer byes. The first two fit only once
// they're squeezed, and the others can't be played on time, though the bound doesn't show it.
test fits {
  32, :groups(6, 1), two_days(6, 50, 90), [8, 19, 10, 17], false   => true
  35, :groups(10, 2), two_days(7, 30, 45), [10, 16, 10, 14], false => true
  27, :groups(5, 1), two_days(8, 55, 45), [8, 19, 10, 14], true    => false
  36, :groups(10, 2), two_days(5, 45, 60), [9, 18, 9, 15], false   => false
}
