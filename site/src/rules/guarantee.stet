// A draw's guarantee counts the matches that name a team, and the one that follows a semi-final
// whether it's won or lost. This proves that it's also the fewest that a team can really end up
// playing, once the groups are over and the knockout is played.
import ./any_result { Fortune, plays }
import ./draw { Draw, plays_on_regardless, sure_matches }
import ./format { is_on_offer }
import ./groups { group_of, group_size }
import ./matches { appearances }

// How many of the first `matches` the team plays in.
pub spec fn played(draw: Draw, team: Int, fortune: Fortune, matches: Int) -> Int {
  if matches <= 0 { return 0 }
  played(draw, team, fortune, matches - 1) + Int(plays(draw, team, fortune, matches - 1))
}

// Whether the team wins nothing, and comes last if it has a group.
pub spec fn loses_everything(draw: Draw, team: Int, fortune: Fortune) -> Bool {
  fortune.wins.is_empty()
    and (if draw.format is :groups(count, _) and team >= 0 {
      fortune.place == group_size(group_of(team, count), draw.teams, count) - 1
    })
}

pub proof fn nobody_plays_fewer(draw: Draw, team: Size, fortune: Fortune) {
  require team < draw.teams
  claim played(draw, team, fortune, draw.matches.size) >= draw.guarantee

  if plays_on_regardless(draw.matches, team) {
    plays_where_named(draw, team, fortune, draw.final())
    prove plays(draw, team, fortune, draw.final()) or plays(draw, team, fortune, draw.third_place())
  } else {
    plays_where_named(draw, team, fortune, draw.matches.size)
  }
}

// No larger guarantee would be true, since there's a team that plays no more if it loses
// everything.
pub proof fn somebody_may_play_no_more(draw: Draw) {
  require is_on_offer(draw.format, draw.teams)
  claim any team in 0..draw.teams { is_held_to_guarantee(draw, team) }

  prove every team in 0..draw.teams {
    if sure_matches(draw.matches, team) == draw.guarantee { is_held_to_guarantee(draw, team) }
  } by {
    prove every fortune: Fortune {
      if loses_everything(draw, team, fortune) {
        played(draw, team, fortune, draw.matches.size) == draw.guarantee
      }
    } by {
      plays_only_what_is_sure(draw, team, fortune)
    }
  }
}

pub spec fn is_held_to_guarantee(draw: Draw, team: Int) -> Bool {
  every fortune: Fortune {
    if loses_everything(draw, team, fortune) {
      played(draw, team, fortune, draw.matches.size) == draw.guarantee
    }
  }
}

proof fn plays_where_named(draw: Draw, team: Size, fortune: Fortune, matches: Size) {
  require matches <= draw.matches.size
  claim played(draw, team, fortune, matches) >= appearances(draw.matches[..matches], :team(team))

  if matches > 0 { plays_where_named(draw, team, fortune, matches - 1) }
}

proof fn plays_only_what_is_sure(draw: Draw, team: Size, fortune: Fortune) {
  require is_on_offer(draw.format, draw.teams) and loses_everything(draw, team, fortune)
  claim played(draw, team, fortune, draw.matches.size) == sure_matches(draw.matches, team)

  plays_only_where_named(draw, team, fortune, draw.after_final)
  if draw.has_third_place() {
    plays_only_where_named(draw, team, fortune, draw.second_semi())
    plays_only_where_named(draw, team, fortune, draw.first_semi())
    prove plays(draw, team, fortune, draw.third_place()) == plays_on_regardless(draw.matches, team)
  }
}

proof fn plays_only_where_named(draw: Draw, team: Size, fortune: Fortune, matches: Size) {
  require matches <= draw.after_final
  require is_on_offer(draw.format, draw.teams) and loses_everything(draw, team, fortune)
  claim played(draw, team, fortune, matches) == appearances(draw.matches[..matches], :team(team))

  // In each format that's on offer, the last in a group goes out.
  prove if draw.format is :groups(count, advance) {
    draw.teams / count > advance and fortune.place >= advance
  }

  if matches > 0 {
    prove plays(draw, team, fortune, matches - 1) == draw.matches[matches - 1].has(:team(team))
    plays_only_where_named(draw, team, fortune, matches - 1)
  }
}
