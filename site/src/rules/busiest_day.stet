// load.stet counts the matches on each way to the final. This proves that those counts are what
// real teams can end up playing: none plays more in a day, and with the right results one plays
// just that many.
import ./any_result { may_play }
import ./draw { Draw }
import ./guarantee { Fortune, plays }
import ./load { load_of, most_by_day, qualifying_places }
import ./timetable { Timetable }
import ./weekend { Day, is_on_day }

spec fn played_on(timetable: Timetable, team: Int, fortune: Fortune, day: Day) -> Int {
  range_list(0, timetable.slots.size).count(
    number => plays(timetable.draw, team, fortune, number)
      and is_on_day(timetable.weekend, timetable.slots[number].start, day)
  )
}

spec fn wins_everything(draw: Draw, fortune: Fortune) -> Bool {
  every number in 0..draw.matches.size { fortune.wins.has(number) }
}

// Whether the team has just `matches` on `day` if it takes the right place, and wins from there on.
spec fn could_play(matches: Int, timetable: Timetable, team: Int, day: Day) -> Bool {
  any place in 0..qualifying_places(timetable.draw) {
    every fortune: Fortune {
      if fortune.place == place and wins_everything(timetable.draw, fortune) {
        played_on(timetable, team, fortune, day) == matches
      }
    }
  }
}

pub proof fn nobody_plays_more(timetable: Timetable, team: Size, fortune: Fortune, day: Day) {
  spec played = played_on(timetable, team, fortune, day)

  require team < timetable.draw.teams

  claim if timetable.weekend.daily_limit is some(limit) { played <= limit }
  claim played <= timetable.busiest_day()
  claim played <= most_by_day(timetable.draw, timetable.weekend, timetable.slots, team)[Int(day)]

  draw = timetable.draw
  place = if 0 <= fortune.place < qualifying_places(draw) { fortune.place } else { 0 }
  prove every number in 0..timetable.slots.size {
    if plays(draw, team, fortune, number) { may_play(draw, team, place, number) }
  } by {
    stays_on_way(draw, team, fortune, place, number)
  }

  prove played <= load_of(draw, timetable.weekend, timetable.slots, team, place, day)
}

pub proof fn a_team_could_play_its_most(timetable: Timetable, team: Size, day: Day) {
  claim could_play(
    most_by_day(timetable.draw, timetable.weekend, timetable.slots, team)[Int(day)],
    timetable,
    team,
    day,
  )

  winners_play_their_load(timetable, team, day)
}

pub proof fn somebody_could_play_the_busiest_day(timetable: Timetable) {
  claim any team in 0..timetable.draw.teams {
    any day: Day { could_play(timetable.busiest_day(), timetable, team, day) }
  }

  prove every team in 0..timetable.draw.teams {
    every day: Day { is_load_played(timetable, team, day) }
  } by {
    winners_play_their_load(timetable, team, day)
  }
}

// A team that doesn't qualify plays only its group's matches, which are on every way.
proof fn stays_on_way(draw: Draw, team: Size, fortune: Fortune, place: Int, number: Size) {
  require number < draw.matches.size
  require place == fortune.place or not (0 <= fortune.place < qualifying_places(draw))
  claim if plays(draw, team, fortune, number) { may_play(draw, team, place, number) }
  decreases number

  if draw.matches[number].home is :winner(of) { stays_on_way(draw, team, fortune, place, of) }
  if draw.matches[number].away is :winner(of) { stays_on_way(draw, team, fortune, place, of) }
}

spec fn is_load_played(timetable: Timetable, team: Int, day: Day) -> Bool {
  every fortune: Fortune {
    if wins_everything(timetable.draw, fortune) {
      played_on(timetable, team, fortune, day)
        == load_of(timetable.draw, timetable.weekend, timetable.slots, team, fortune.place, day)
    }
  }
}

proof fn winners_play_their_load(timetable: Timetable, team: Size, day: Day) {
  claim is_load_played(timetable, team, day)

  prove every fortune: Fortune {
    every number in 0..timetable.slots.size {
      if wins_everything(timetable.draw, fortune) {
        plays(timetable.draw, team, fortune, number)
          == may_play(timetable.draw, team, fortune.place, number)
      }
    }
  }
}
