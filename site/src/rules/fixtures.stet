// A timetable as people read it, with the matches numbered in the order of play.
import ./matches { Match, Side }
import ./timetable { Timetable }
import ./weekend { Day, minutes_per_day }

// Numbers count from 0, and a `:winner` in `game` refers to them. Times are minutes since the
// midnight that began `day`, and a match that's in overtime belongs to the last day.
pub data Fixture {
  key number: Int,
  game: Match,
  day: Day,
  start: Int,
  end: Int,
  court: Int,
  is_late: Bool,
}

pub fn order_of_play(timetable: Timetable) -> List<Fixture> {
  (slots, weekend) = (timetable.slots, timetable.weekend)
  order = List.filled_by(slots.size, at => at).sorted_by(at => (slots[at].start, slots[at].court))
  var numbers = List.filled(slots.size, 0)
  for number, at in order { numbers[at] = number }

  var fixtures = List<Fixture>()
  for number, at in order {
    (game, slot) = (timetable.draw.matches[at], slots[at])
    day = Day.all[min(slot.start / minutes_per_day, Int(weekend.last_day()))]
    fixtures.push(Fixture {
      number,
      game: Match {
        ..game,
        home: renumber(game.home, numbers),
        away: renumber(game.away, numbers),
      },
      day,
      start: slot.start - day.midnight,
      end: slot.start + weekend.match_minutes - day.midnight,
      court: slot.court,
      is_late: not weekend.is_open_for(slot.start),
    })
  }

  fixtures
}

fn renumber(side: Side, numbers: [Int]) -> Side {
  if side is :winner(of) { :winner(numbers[of]) } else { side }
}
