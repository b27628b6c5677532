// load.stet counts the matches on each way through the draw. This proves that those counts are what
// real teams can end up playing: none plays more in a day, and with the right results one plays
// just that many.
import ./any_result { Fortune, may_play, never_plays_both_endings, plays }
import ./draw { Draw }
import ./load { Way, is_on_way, is_way, load_of, most_by_day, qualifying_places }
import ./timetable { Timetable }
import ./weekend { Day, is_on_day }

spec fn played_on(timetable: Timetable, team: Int, fortune: Fortune, day: Day) -> Int {
  range_list(0, timetable.slots.size).count(
    number => plays(timetable.draw, team, fortune, number)
      and is_on_day(timetable.weekend, timetable.slots[number].start, day)
  )
}

// Whether the team takes the way's place, and wins every match but a semi-final that the way loses.
spec fn follows(draw: Draw, fortune: Fortune, way: Way) -> Bool {
  fortune.place == way.place
    and (every number, game in draw.matches {
      fortune.wins.has(number) == not (way.loses_semi and game.stage == :knockout(4))
    })
}

// Whether the team has just `matches` on `day` if its results take it along the right way.
spec fn could_play(matches: Int, timetable: Timetable, team: Int, day: Day) -> Bool {
  any way: Way {
    is_way(timetable.draw, way)
      and (every fortune: Fortune {
        if follows(timetable.draw, fortune, way) {
          played_on(timetable, team, fortune, day) == matches
        }
      })
  }
}

pub proof fn nobody_plays_more(timetable: Timetable, team: Size, fortune: Fortune, day: Day) {
  spec played = played_on(timetable, team, fortune, day)

  require team < timetable.draw.teams

  claim if timetable.weekend.daily_limit is some(limit) { played <= limit }
  claim played <= timetable.busiest_day()
  claim played <= most_by_day(timetable.draw, timetable.weekend, timetable.slots, team)[Int(day)]

  draw = timetable.draw
  place = if 0 <= fortune.place < qualifying_places(draw) { fortune.place } else { 0 }
  way = Way { place, loses_semi: plays(draw, team, fortune, draw.third_place()) }
  never_plays_both_endings(draw, team, fortune)
  prove every number in 0..timetable.slots.size {
    if plays(draw, team, fortune, number) { is_on_way(draw, team, way, number) }
  } by {
    stays_on_way(draw, team, fortune, place, number)
  }

  prove played <= load_of(draw, timetable.weekend, timetable.slots, team, way, day)
}

pub proof fn a_team_could_play_its_most(timetable: Timetable, team: Size, day: Day) {
  claim could_play(
    most_by_day(timetable.draw, timetable.weekend, timetable.slots, team)[Int(day)],
    timetable,
    team,
    day,
  )

  winners_play_their_load(timetable, team, day)
}

pub proof fn somebody_could_play_the_busiest_day(timetable: Timetable) {
  claim if timetable.busiest_day() returns most {
    any team in 0..timetable.draw.teams {
      any day: Day { could_play(most, timetable, team, day) }
    }
  }

  prove every team in 0..timetable.draw.teams {
    every day: Day { is_load_played(timetable, team, day) }
  } by {
    winners_play_their_load(timetable, team, day)
  }
}

// A team that doesn't qualify plays only its group's matches, which are on every way.
proof fn stays_on_way(draw: Draw, team: Size, fortune: Fortune, place: Int, number: Size) {
  require number < draw.matches.size
  require place == fortune.place or not (0 <= fortune.place < qualifying_places(draw))
  claim if plays(draw, team, fortune, number) { may_play(draw, team, place, number) }
  decreases number

  if draw.matches[number].home is :winner(of) | :loser(of) {
    stays_on_way(draw, team, fortune, place, of)
  }

  if draw.matches[number].away is :winner(of) | :loser(of) {
    stays_on_way(draw, team, fortune, place, of)
  }
}

spec fn is_load_played(timetable: Timetable, team: Int, day: Day) -> Bool {
  every way: Way {
    every fortune: Fortune {
      if is_way(timetable.draw, way) and follows(timetable.draw, fortune, way) {
        played_on(timetable, team, fortune, day)
          == load_of(timetable.draw, timetable.weekend, timetable.slots, team, way, day)
      }
    }
  }
}

proof fn winners_play_their_load(timetable: Timetable, team: Size, day: Day) {
  claim is_load_played(timetable, team, day)

  prove every way: Way {
    every fortune: Fortune {
      every number in 0..timetable.slots.size {
        if is_way(timetable.draw, way) and follows(timetable.draw, fortune, way) {
          plays(timetable.draw, team, fortune, number)
            == is_on_way(timetable.draw, team, way, number)
        }
      }
    }
  } by {
    plays_all_of_way(timetable.draw, team, fortune, way, number)
  }
}

proof fn plays_all_of_way(draw: Draw, team: Size, fortune: Fortune, way: Way, number: Size) {
  require number < draw.matches.size and is_way(draw, way) and follows(draw, fortune, way)
  claim plays(draw, team, fortune, number) == is_on_way(draw, team, way, number)
  decreases number

  game = draw.matches[number]
  if game.home is :winner(of) | :loser(of) {
    plays_all_of_way(draw, team, fortune, way, of)
    prove if draw.has_third_place() {
      (draw.matches[of].stage == :knockout(4)) == (number >= draw.final())
    }
  }

  if game.away is :winner(of) | :loser(of) {
    plays_all_of_way(draw, team, fortune, way, of)
    prove if draw.has_third_place() {
      (draw.matches[of].stage == :knockout(4)) == (number >= draw.final())
    }
  }
}
