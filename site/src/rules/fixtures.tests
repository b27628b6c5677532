import ./draw { Draw }
import ./samples { UpTo20Teams, closed, open, pick_format, two_days }
import ./scheduler { schedule }
import ./weekend { Weekend }

fn fixtures_for(draw: Draw, weekend: Weekend) -> List<Fixture> {
  order_of_play(schedule(draw, weekend) else panic("this fits"))
}

test "a winner is known by the number that its match has in the order of play" {
  fixtures = fixtures_for(Draw(12, :groups(4, 2)), two_days(3, 45, 30))
  expect fixtures.size == 19
  for fixture in fixtures {
    for side in [fixture.game.home, fixture.game.away] {
      :winner(of) = side else continue
      :knockout(places) = fixture.game.stage else panic("only a knockout has winners")
      expect fixtures[of].game.stage == :knockout(places * 2)
      expect fixtures[of].end + 30 <= fixture.start
    }
  }
}

test "overtime that passes midnight stays on the last day" {
  weekend = Weekend { ..two_days(1, 60, 0), days: [closed, open(22, 23), closed] }
  expect fixtures_for(Draw(4, :knockout), weekend).map(it => (it.day, it.start / 60, it.is_late))
    == [(:saturday, 22, false), (:saturday, 23, true), (:saturday, 24, true)]
}

test "the order of play has each match once, at the timetable's time and court" (
  teams: UpTo20Teams,
  weekend: Weekend,
  pick: u8,
) {
  draw = Draw(teams, pick_format(teams, pick), wants_third_place: each(false, true))
  timetable = schedule(draw, weekend) else return
  fixtures = order_of_play(timetable)
  at_slot = timetable.slots.map(slot => {
    fixtures.find_where(it => (it.day.midnight + it.start, it.court) == (slot.start, slot.court))
      else panic("a match is missing")
  })

  expect fixtures.size == timetable.slots.size
  for at, game in timetable.draw.matches {
    fixture = fixtures[at_slot[at]]
    expect fixture.game.stage == game.stage and fixture.end == fixture.start + weekend.match_minutes
    for (side, listed) in [(game.home, fixture.game.home), (game.away, fixture.game.away)] {
      expect listed == match side {
        :winner(of) => Side.winner(at_slot[of])
        :loser(of) => Side.loser(at_slot[of])
        else => side
      }
    }
  }

  // The final closes the tournament, and has the last number.
  if draw.format.entrants(teams) > 0 { expect fixtures.last()?.game.stage == :knockout(2) }
}
