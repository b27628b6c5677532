// A timetable's rules speak of "the winner of match 12", but it's real teams that need their rest.
// This proves that they get it whoever wins, and that none of them is due on two courts at once.
import ./any_result {
  Fortune, may_play, never_plays_both_endings, plays, plays_only_what_it_may, previous_match,
  takes_one_path,
}
import ./draw { Draw }
import ./timetable { Timetable }

// Any two matches that a team really plays are a full rest apart, with no exception.
pub proof fn rests_whatever_happens(
  timetable: Timetable,
  team: Size,
  fortune: Fortune,
  earlier: Int,
  later: Int,
) {
  require earlier < later
  require plays(timetable.draw, team, fortune, earlier)
    and plays(timetable.draw, team, fortune, later)
  claim (timetable.slots[later].start - timetable.slots[earlier].start).abs()
    >= timetable.weekend.match_minutes + timetable.weekend.rest_minutes

  never_plays_both_endings(timetable.draw, team, fortune)

  // Both matches are among those that the team may play.
  plays_only_what_it_may(timetable.draw, team, fortune, earlier)
  plays_only_what_it_may(timetable.draw, team, fortune, later)
  every_team_rests(timetable, team, fortune.place, earlier, later)
}

// The final and the match for third place need no rest between them, since no team plays in both.
pub spec fn are_the_two_endings(draw: Draw, earlier: Int, later: Int) -> Bool {
  earlier == draw.final() and later == draw.third_place()
}

pub proof fn every_team_rests(
  timetable: Timetable,
  team: Size,
  place: Int,
  earlier: Int,
  later: Int,
) {
  require earlier < later and not are_the_two_endings(timetable.draw, earlier, later)
  require may_play(timetable.draw, team, place, earlier)
    and may_play(timetable.draw, team, place, later)
  claim (timetable.slots[later].start - timetable.slots[earlier].start).abs()
    >= timetable.weekend.match_minutes + timetable.weekend.rest_minutes

  if later >= timetable.draw.first_knockout {
    rests_before_knockout(timetable, team, place, earlier, later)
  }
}

// A team's knockout match starts a full rest after every match that it has played before.
pub proof fn rests_before_knockout(
  timetable: Timetable,
  team: Size,
  place: Int,
  earlier: Int,
  later: Int,
) {
  require earlier < later and later >= timetable.draw.first_knockout
  require not are_the_two_endings(timetable.draw, earlier, later)
  require may_play(timetable.draw, team, place, earlier)
    and may_play(timetable.draw, team, place, later)
  claim timetable.slots[later].start - timetable.slots[earlier].start
    >= timetable.weekend.turnaround()
  decreases later

  draw = timetable.draw

  // The match for third place is reached from the same semi-finals as the final is.
  in_bracket = min(later, draw.final())
  if earlier >= draw.first_knockout { takes_one_path(draw, team, place, earlier, in_bracket) }
  previous = previous_match(draw, team, place, later)
  if previous > earlier {
    rests_before_knockout(timetable, team, place, earlier, previous)
  }
}
