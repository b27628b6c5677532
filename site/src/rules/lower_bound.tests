import random
import ./every_order { can_start_before }
import ./format { Format, formats_for }
import ./placing { Placer }
import ./priority { order_of_urgency }
import ./samples { UpTo24Teams, at, closed, closing_for, open, two_days }
import ./timetable { Slot, Timetable, decides }
import ./weekend { DailyLimit, Hours }

test "a group of five needs five rounds however many courts there are, since one team sits out" {
  expect earliest_finish(Draw(5, :groups(1, 0)), two_days(12, 60, 30)) == at(:saturday, 16)
  expect earliest_finish(Draw(10, :groups(2, 1)), two_days(12, 60, 30)) == at(:sunday, 10)
}

test "the knockout's rounds come after all the group matches have had a court" {
  // Twelve matches take six turns, and then there's a rest before the semi-finals and the final.
  expect earliest_finish(Draw(8, :groups(2, 2)), two_days(2, 30, 15))
    == at(:saturday, 13, minute: 30)
}

test "a match for third place adds a turn on one court, and nothing on two" {
  draw = Draw(8, :knockout, wants_third_place: true)
  expect earliest_finish(draw, two_days(1, 45, 30)) == at(:saturday, 15, minute: 30)
  expect earliest_finish(draw, two_days(2, 45, 30)) == at(:saturday, 13)
}

test "there's no bound for a draw that the overtime can't hold" {
  expect earliest_finish(Draw(23, :knockout), two_days(1, 60, 0)) == at(:sunday, 23)
  expect earliest_finish(Draw(24, :knockout), two_days(1, 60, 0)) is none
}

// Two courts, with matches of 50 and rests of 30, and a Saturday from 09:00.
fn excess(teams: Size, format: Format, limit: DailyLimit, saturday_until: Int) -> Excess? {
  days = [closed, open(9, saturday_until), open(9, 16)]
  excess_of(Draw(teams, format), Weekend { ..two_days(2, 50, 30), days, daily_limit: limit })
}

test excess {
  16, :groups(1, 0), 3, 18 => some(:team(15))
  16, :knockout, 2, 18     => none
  17, :knockout, 2, 18     => some(:team(5))
  5, :groups(1, 0), 2, 18  => none
  5, :groups(1, 0), 2, 11  => some(:team(4))
  7, :groups(1, 0), 3, 18  => some(:group(0))
  16, :groups(4, 2), 3, 18 => some(:days([:saturday]))
  16, :groups(4, 2), 3, 19 => none
  16, :groups(4, 1), 3, 15 => some(:days([:saturday]))
  16, :groups(4, 1), 3, 16 => none
}

test "the bound counts the matches that the limit holds over" {
  // Saturday can take 16 of the 28 matches, and the other 12 need three turns on Sunday.
  weekend = Weekend { ..two_days(4, 30, 0), daily_limit: 4 }
  expect earliest_finish(Draw(8, :groups(1, 0)), weekend) == at(:sunday, 10, minute: 30)
  expect earliest_finish(Draw(32, :knockout), weekend) == at(:sunday, 9, minute: 30)
}

test "no order of a small tournament's matches beats the lower bound, however the day is broken up" {
  set_time_limit(120s)
  (days, lunch) = each(
    ([closed, open(9, 11), open(9, 17)], closed),
    ([closed, open(9, 14), open(10, 17)], open(11, 12)),
    ([closed, open(22, 24), open(0, 9)], open(2, 3)),
    ([closed, open(9, 12), closed], open(13, 14)),
  )
  weekend = Weekend { ..two_days(each(1..=3), each(35, 60), each(0, 25, 90)), days, lunch }
  (teams, wants_third_place) = (each(2..=8), each(false, true))
  for format in formats_for(teams) {
    draw = Draw(teams, format, wants_third_place)
    if draw.matches.size > 7 { continue }
    bound = earliest_finish(draw, weekend) else weekend.closing() + max_overtime + 1
    var placed = List<(Int, Int)>()
    expect not can_start_before(draw, weekend, bound - weekend.match_minutes, edit placed)
  }
}

test "no order of the matches beats the lower bound" (
  teams: UpTo24Teams,
  weekend: Weekend,
  seed: u8,
) {
  wants_third_place = each(false, true)
  for format in formats_for(teams) {
    draw = Draw(teams, format, wants_third_place)
    slots = Placer.forward(draw, weekend).fill_courts(order_of_urgency(draw, seed)) else continue
    expect earliest_finish(draw, weekend) is some(bound)
      and slots.any(slot => bound <= slot.start + weekend.match_minutes)
  }
}

// Plays the matches in a random order, soonest first, and moves on to the next day at random.
fn play_at_random(draw: Draw, weekend: Weekend, edit rng: random.Rng) -> List<Slot> {
  var slots = List.filled(draw.matches.size, Slot { start: 0, court: 0 }), starts = List<Int>()
  var ready = List.filled(slots.size, 0), left = List.filled_by(slots.size, number => Int(number))
  var now = 0
  rng.shuffle(edit left)
  nights = [rng.below(slots.size), rng.below(slots.size)]
  while not left.is_empty() {
    known = left.filter(
      number => number < draw.first_knockout or not left.any(other => {
        game = draw.matches[number]
        [game.home, game.away].any(side => decides(draw.matches[other], other, side))
      })
    )

    next = known.min_by(number => ready[number]) else panic("some match can always be played")
    left.retain(number => number != next)
    now = max(now, ready[next])
    if starts.size >= weekend.courts {
      now = max(now, starts[starts.size - weekend.courts] + weekend.match_minutes)
    }

    if nights.has(left.size) and now < at(:sunday, 0) { now = (now / 1440 + 1) * 1440 }
    while not weekend.is_open_for(now, overtime: 100_000) { now += 5 }
    slots[next] = Slot { start: now, court: starts.size % weekend.courts }
    starts.push(now)
    played = draw.matches[next]
    for number, game in draw.matches {
      if [game.home, game.away].any(side => played.has(side) or decides(played, next, side)) {
        ready[number] = now + weekend.turnaround()
      }
    }
  }

  // The last two matches wait for the same ones, and the final has to be the later.
  (final, third) = (draw.final(), draw.third_place())
  if draw.has_third_place() and slots[third].start > slots[final].start { slots.swap(third, final) }
  slots
}

// The same hall, which closes each day as soon as it can after that day's last match.
fn shrunk_to(slots: [Slot], weekend: Weekend) -> Weekend {
  var tight = copy weekend
  for day in Day.all {
    starts = slots.map(slot => slot.start).filter(start => 0 <= start - day.midnight < 1440)
    if starts.max() is some(last) {
      tight.days[Int(day)].to = closing_for(day, last + weekend.match_minutes)
    } else {
      tight.days[Int(day)].is_on = false
    }
  }

  tight
}

test "counting never rules out a timetable that exists, under the tightest limit and hours" (
  seed: u16,
) {
  set_time_limit(120s)
  var rng = random.new(seed)
  teams = 2 + rng.below(18)
  roomy = Weekend {
    ..two_days(1 + rng.below(6), 15 + 15 * rng.below(4), 15 * rng.below(5)),
    days: [open(9, 24), open(9 * rng.below(2), 24), open(9 * rng.below(2), 24)],
    lunch: Hours { ..open(12, 13), is_on: rng.below(2) == 0 },
  }

  wants_third_place = each(false, true)
  for format in formats_for(teams) {
    draw = Draw(teams, format, wants_third_place)
    if draw.matches.size > 70 { continue }
    slots = play_at_random(draw, roomy, edit rng)
    timetable = Timetable.checked(draw, roomy, slots) else continue
    if not timetable.is_on_time() { continue }
    limit = DailyLimit.of(timetable.busiest_day()) else continue
    tight = Weekend { ..shrunk_to(slots, roomy), daily_limit: limit }
    expect Timetable.checked(draw, tight, slots) is not none
    expect excess_of(draw, tight) is none
    expect earliest_finish(draw, tight) is some(bound) and bound <= timetable.finish()
  }
}
