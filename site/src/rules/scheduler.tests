import random
import ./every_order { can_start_before }
import ./format { Format, formats_for }
import ./groups { members }
import ./lower_bound { excess_of }
import ./samples { UpTo24Teams, add_to_checksum, at, closed, open, pick_format, two_days }

fn finish(teams: Size, format: Format, weekend: Weekend) -> Int? {
  schedule(Draw(teams, format), weekend)?.finish()
}

test "eight teams on four courts play three rounds, with a rest between each" {
  expect finish(8, :knockout, two_days(4, 45, 30)) == at(:saturday, 12, minute: 15)
}

test "one court is kept busy until only the final is left" {
  expect finish(8, :knockout, two_days(1, 60, 30)) == at(:saturday, 16, minute: 30)
}

test "a league of six on three courts takes five full rounds" {
  expect finish(6, :groups(1, 0), two_days(3, 60, 30)) == at(:saturday, 16)
}

test "a match that can't end before closing waits for the morning" {
  expect finish(10, :knockout, two_days(1, 60, 0)) == at(:sunday, 10)
  expect finish(10, :knockout, two_days(1, 70, 0)) == at(:sunday, 12, minute: 30)
}

test "a match that can't end before lunch waits until after it" {
  weekend = Weekend { ..two_days(1, 50, 0), lunch: open(12, 13) }
  expect finish(5, :knockout, weekend) == at(:saturday, 13, minute: 50)
}

test "a timetable may run six hours late, and no more" {
  weekend = Weekend { ..two_days(1, 60, 0), days: [closed, closed, open(9, 10)] }
  expect finish(8, :knockout, weekend) == at(:sunday, 16)
  expect finish(9, :knockout, weekend) is none
}

test "a near miss is searched harder" {
  // The first few orders finish this league at 18:30.
  weekend = Weekend { ..two_days(3, 30, 30), days: [closed, open(8, 18), closed] }
  expect finish(10, :groups(1, 0), weekend) == at(:saturday, 18)
}

test "twenty teams in three groups are squeezed in, though the first orders are half an hour late" {
  weekend = Weekend { ..two_days(4, 45, 60), days: [closed, open(8, 16), open(9, 16)] }
  expect finish(20, :groups(3, 1), weekend) is some(end) and end <= at(:sunday, 16)
}

test "a match is held over to keep the limit, though the courts stand empty" {
  weekend = Weekend { ..two_days(4, 45, 30), daily_limit: 2 }
  expect finish(8, :knockout, weekend) == at(:sunday, 9, minute: 45)
  expect finish(16, :knockout, weekend) == at(:sunday, 11)
  expect finish(17, :knockout, weekend) is none
}

test "on one court the match for third place comes first, and the final may have to wait a night" {
  draw = Draw(8, :knockout, wants_third_place: true)
  timetable = schedule(draw, two_days(1, 60, 30)) else panic("this fits")
  expect timetable.slots[6..].map(slot => slot.start)
    == [at(:sunday, 9), at(:saturday, 15, minute: 30)]
}

test "with a second court, the match for third place is beside the final and moves nothing" (
  teams: UpTo24Teams,
  weekend: Weekend,
  pick: u8,
) {
  format = pick_format(teams, pick)
  draw = Draw(teams, format, wants_third_place: true)
  if weekend.courts == 1 or not draw.has_third_place() { return }
  (plain, found) = (schedule(Draw(teams, format), weekend), schedule(draw, weekend))
  expect (plain is none) == (found is none)
  (before, after) = (plain?.slots else return, found?.slots else return)
  final = before.size - 1
  expect after[..final] == before[..final]
  expect after[final..] == [1, 0].map(court => Slot { start: before[final].start, court })
}

test "on one court, the match for third place costs no more than its own turn" {
  set_time_limit(120s)
  weekend = Weekend {
    ..each(two_days(1, 20, 45), two_days(1, 30, 60), two_days(1, 50, 30)),
    lunch: each(closed, open(12, 13)),
    daily_limit: each(none, some(3)),
  }

  for teams in 4..=14 {
    for format in formats_for(teams) {
      draw = Draw(teams, format, wants_third_place: true)
      if not draw.has_third_place() { continue }
      var start = finish(teams, format, weekend) else continue
      while not weekend.is_open_for(start, overtime: 10_000) { start += 5 }
      if not weekend.is_open_for(start) { continue }
      expect schedule(draw, weekend)?.is_on_time() == true
    }
  }
}

test "a limit that a timetable already keeps leaves it as it is, unless that makes a late one fit" (
  teams: UpTo24Teams,
  weekend: Weekend,
  pick: u8,
) {
  draw = Draw(teams, pick_format(teams, pick), wants_third_place: each(false, true))
  usual = schedule(draw, Weekend { ..weekend, daily_limit: none }) else return
  for limit in usual.busiest_day()..=min(usual.busiest_day() + 1, 10) {
    limited = schedule(draw, Weekend { ..weekend, daily_limit: limit })
    if limited?.is_on_time() == true and not usual.is_on_time() { continue }
    expect limited?.slots == usual.slots
  }
}

test "in a hall with time to spare, a draw fits unless counting puts it over the daily limit" {
  set_time_limit(120s)
  weekend = Weekend {
    ..two_days(12, 20, 10),
    days: [each(closed, open(8, 22)), open(8, 22), open(8, 22)],
    daily_limit: each(1..=10),
  }

  wants_third_place = each(false, true)
  for teams in [4, 5, 6, 7, 9, 13, 17, 22, 25, 31, 43] {
    for format in formats_for(teams) {
      draw = Draw(teams, format, wants_third_place)
      fits = schedule(draw, weekend)?.is_on_time() == true
      expect fits == (excess_of(draw, weekend) is none)
    }
  }
}

// Plays the tournament with random results, and gives the two real teams of each match.
fn play_out(draw: Draw, seed: Int) -> List<(Int, Int)> {
  var rng = random.new(seed)
  groups = draw.format.group_count()
  var standings = List.filled_by(groups, group => members(group, draw.teams, groups))
  for edit standing in standings { rng.shuffle(edit standing) }
  var played = List<(Int, Int)>(), winners = List<Int>()
  for game in draw.matches {
    teams = [game.home, game.away].map(side => match side {
      :team(team) => team
      :qualifier(group, place) => standings[group][place]
      :winner(of) => winners[of]
      :loser(of) => if winners[of] == played[of].0 { played[of].1 } else { played[of].0 }
    })

    played.push((teams[0], teams[1]))
    winners.push(teams[rng.below(2)])
  }

  played
}

test "played out, every team gets its matches and its rest, and keeps the daily limit" (
  teams: UpTo24Teams,
  weekend: Weekend,
  seed: u8,
) {
  draw = Draw(teams, pick_format(teams, seed), wants_third_place: each(false, true))
  timetable = schedule(draw, weekend) else return
  played = play_out(timetable.draw, seed)
  for team in 0..teams {
    var starts = List<Int>()
    for number, (home, away) in played {
      expect home != away
      if home == team or away == team { starts.push(timetable.slots[number].start) }
    }

    starts.sort()
    expect starts.size >= timetable.draw.guarantee
    for next in 1..starts.size {
      expect starts[next] - (starts[next - 1] + weekend.match_minutes) >= weekend.rest_minutes
    }

    limit = weekend.daily_limit else continue
    days = starts.map(start => min(start / (24 * 60), Int(weekend.last_day())))
    for day in 0..3 { expect days.count(it => it == day) <= limit }
  }
}

test "no order of a small tournament's matches finishes sooner than the scheduler's" {
  set_time_limit(120s)
  weekend = two_days(each(1..=3), 45, each(0, 30, 60))
  (teams, wants_third_place) = (each(2..=9), each(false, true))
  for format in formats_for(teams) {
    draw = Draw(teams, format, wants_third_place)
    if draw.matches.size > 8 { continue }
    timetable = schedule(draw, weekend) else panic("eight matches fit in a weekend")
    var placed = List<(Int, Int)>()
    expect not can_start_before(draw, weekend, last_start(timetable.slots), edit placed)
    expect can_start_before(draw, weekend, last_start(timetable.slots) + 1, edit placed)
  }
}

test "a draw fits if the hall has time to play it one match at a time, with a rest after each" (
  teams: UpTo24Teams,
  hall: Weekend,
) {
  weekend = Weekend { ..hall, daily_limit: none }
  var room = 0, start = 0
  while start < weekend.closing() {
    is_open = weekend.is_open_for(start)
    room += Int(is_open)
    start += if is_open { weekend.match_minutes + weekend.rest_minutes } else { 1 }
  }

  wants_third_place = each(false, true)
  for format in formats_for(teams) {
    draw = Draw(teams, format, wants_third_place)
    if draw.matches.size <= room { expect schedule(draw, weekend)?.is_on_time() == true }
  }
}

// A link holds a plan and not its timetable, so a change to the search would move the matches that
// an organizer has already sent out.
test "the timetables of links that have been sent stay as they are" {
  set_time_limit(120s)
  var checksum = 0
  for teams in 2..=26 by 3 {
    for weekend in [two_days(2, 50, 30), Weekend { ..two_days(5, 35, 60), lunch: open(12, 13) }] {
      for format in formats_for(teams) {
        timetable = schedule(Draw(teams, format), weekend) else continue
        add_to_checksum(edit checksum, timetable.slots)
      }
    }
  }

  expect checksum == 931_191_967
}
