import ./draw { Draw }
import ./samples { closed, open, two_days }
import ./scheduler { schedule }
import ./weekend { Weekend }

fn fixtures_for(draw: Draw, weekend: Weekend) -> List<Fixture> {
  order_of_play(schedule(draw, weekend) else panic("this fits"))
}

test "a winner is known by the number that its match has in the order of play" {
  fixtures = fixtures_for(Draw(12, :groups(4, 2)), two_days(3, 45, 30))
  expect fixtures.size == 19
  for fixture in fixtures {
    for side in [fixture.game.home, fixture.game.away] {
      :winner(of) = side else continue
      :knockout(places) = fixture.game.stage else panic("only a knockout has winners")
      expect fixtures[of].game.stage == :knockout(places * 2)
      expect fixtures[of].end + 30 <= fixture.start
    }
  }
}

test "overtime that passes midnight stays on the last day" {
  weekend = Weekend { ..two_days(1, 60, 0), days: [closed, open(22, 23), closed] }
  expect fixtures_for(Draw(4, :knockout), weekend).map(it => (it.day, it.start / 60, it.is_late))
    == [(:saturday, 22, false), (:saturday, 23, true), (:saturday, 24, true)]
}
