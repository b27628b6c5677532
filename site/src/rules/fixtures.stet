// A timetable as people read it, with the matches numbered in the order of play.
import ./matches { Match, Side }
import ./timetable { Slot, Timetable, decides, max_overtime }
import ./weekend { Day, Weekend, is_inside_hours, minutes_per_day }

// Numbers count from 0, and a `:winner` or a `:loser` in `game` refers to them. Times are minutes
// since the midnight that began `day`, and a match that's in overtime belongs to the last day.
pub data Fixture {
  key number: Int,
  game: Match,
  day: Day,
  start: Int,
  end: Int,
  court: Int,
  is_late: Bool,
}

// Whether `fixture` is at the time and on the court of `slot`. No two matches share those.
spec fn is_at(fixture: Fixture, slot: Slot) -> Bool {
  fixture.day.midnight + fixture.start == slot.start and fixture.court == slot.court
}

// Whether `fixture`, which is one of `fixtures`, says all that the timetable does of match `at`.
pub spec fn lists(fixtures: [Fixture], fixture: Fixture, timetable: Timetable, at: Int) -> Bool {
  require 0 <= at < timetable.slots.size

  (game, slot, weekend) = (timetable.draw.matches[at], timetable.slots[at], timetable.weekend)
  is_at(fixture, slot)
    and fixture.end == fixture.start + weekend.match_minutes
    and fixture.is_late == not is_inside_hours(weekend, slot.start, 0)
    and fixture.game.stage == game.stage
    and is_same_side(fixtures, fixture.game.home, timetable.slots, game.home)
    and is_same_side(fixtures, fixture.game.away, timetable.slots, game.away)
}

// A winner or a loser has a new number, which has to be that of the same match.
spec fn is_same_side(fixtures: [Fixture], listed: Side, slots: [Slot], side: Side) -> Bool {
  (:winner(of) | :loser(of)) = side else return listed == side
  listed is :winner(number) | :loser(number)
    and (listed is :winner(_)) == (side is :winner(_))
    and 0 <= number < fixtures.size
    and 0 <= of < slots.size
    and is_at(fixtures[number], slots[of])
}

spec fn starts_at(fixture: Fixture) -> Int { fixture.day.midnight + fixture.start }

// Whether someone who has only the list can play `b` as it says, given what it says of `a`.
spec fn can_follow(a: Fixture, b: Fixture, rest_minutes: Int) -> Bool {
  gap = starts_at(b) - (a.day.midnight + a.end)
  shares_team = (b.game.home is :team(_) and a.game.has(b.game.home))
    or (b.game.away is :team(_) and a.game.has(b.game.away))
  waits = decides(a.game, a.number, b.game.home) or decides(a.game, a.number, b.game.away)
  if a.number >= b.number { return not waits }
  (if a.court == b.court { gap >= 0 }) and (if shares_team or waits { gap >= rest_minutes })
}

pub fn order_of_play(timetable: Timetable) -> List<Fixture> {
  // Each match is listed once, and nothing else is.
  claim result.size == timetable.draw.matches.size
  claim every at in 0..result.size {
    any fixture in result { lists(result, fixture, timetable, at) }
  }

  claim every fixture in result {
    any at in 0..result.size { lists(result, fixture, timetable, at) }
  }

  // They're numbered by their starts, and then by their courts.
  claim every number, fixture in result { fixture.number == number }
  claim every later in 0..result.size {
    every earlier in 0..later {
      (starts_at(result[earlier]), result[earlier].court)
        < (starts_at(result[later]), result[later].court)
    }
  }

  // Read by itself, the list never double-books a court, cuts a rest or needs a result too soon.
  claim every a in result {
    every b in result { can_follow(a, b, timetable.weekend.rest_minutes) }
  }

  // The match for third place is never listed with a later start than the final.
  claim every third in result {
    every final in result {
      if third.game.stage == :third_place and final.game.stage == :knockout(2) {
        starts_at(third) <= starts_at(final)
      }
    }
  }

  // The chart draws only the days that are open, so a match on any other would be lost.
  claim every fixture in result { timetable.weekend.hours(fixture.day).is_on }

  (order, numbers) = number_by_time(timetable.slots)
  fixtures = List.filled_by(order.size, number => fixture_for(timetable, order[number], numbers))
  prove every at in 0..order.size { lists(fixtures, fixtures[numbers[at]], timetable, at) }

  prove every number, a in fixtures {
    every other, b in fixtures { can_follow(a, b, timetable.weekend.rest_minutes) }
  } by {
    keeps_clear(timetable, fixtures, a, order[number], b, order[other])
  }

  fixtures
}

// The positions of the slots in the order of play, and the number that each slot has in that order.
fn number_by_time(slots: [Slot]) -> (List<Int>, List<Int>) {
  claim result.0.size == slots.size and result.1.size == slots.size
  claim every number, at in result.0 { 0 <= at < slots.size and result.1[at] == number }
  claim every at, number in result.1 { 0 <= number < slots.size and result.0[number] == at }
  claim every later in 0..slots.size {
    every earlier in 0..later {
      (slots[result.0[earlier]].start, slots[result.0[earlier]].court)
        <= (slots[result.0[later]].start, slots[result.0[later]].court)
    }
  }

  positions = List.filled_by(slots.size, at => Int(at))
  order = positions.sorted_by(at => (slots[at].start, slots[at].court))
  var numbers = List.filled(slots.size, 0)
  for number, at in order { numbers[at] = number }

  (order, numbers)
}

fn fixture_for(timetable: Timetable, at: Int, numbers: [Int]) -> Fixture {
  (game, slot, weekend) = (timetable.draw.matches[at], timetable.slots[at], timetable.weekend)
  day = day_of(slot.start, weekend)
  Fixture {
    number: numbers[at],
    game: Match { ..game, home: renumber(game.home, numbers), away: renumber(game.away, numbers) },
    day,
    start: slot.start - day.midnight,
    end: slot.start + weekend.match_minutes - day.midnight,
    court: slot.court,
    is_late: not weekend.is_open_for(slot.start),
  }
}

fn day_of(start: Int, weekend: Weekend) -> Day {
  claim if is_inside_hours(weekend, start, max_overtime) { weekend.hours(result).is_on }

  Day.all[min(start / minutes_per_day, Int(weekend.last_day()))]
}

fn renumber(side: Side, numbers: [Int]) -> Side {
  match side {
    :winner(of) => :winner(numbers[of])
    :loser(of) => :loser(numbers[of])
    else => side
  }
}

proof fn keeps_clear(
  timetable: Timetable,
  fixtures: [Fixture],
  a: Fixture,
  at_a: Int,
  b: Fixture,
  at_b: Int,
) {
  require 0 <= at_a < timetable.slots.size and lists(fixtures, a, timetable, at_a)
  require 0 <= at_b < timetable.slots.size and lists(fixtures, b, timetable, at_b)
  require 0 <= a.number < fixtures.size and fixtures[a.number] == a
  require if a.number < b.number { at_a != at_b and starts_at(a) <= starts_at(b) }
  require if a.number >= b.number { starts_at(a) >= starts_at(b) }
  claim can_follow(a, b, timetable.weekend.rest_minutes)

  // Whatever a match waits for in the list, it waits for in the timetable.
  (first, second) = (timetable.draw.matches[at_a], timetable.draw.matches[at_b])
  prove if decides(a.game, a.number, b.game.home) { decides(first, at_a, second.home) }
  prove if decides(a.game, a.number, b.game.away) { decides(first, at_a, second.away) }
}
