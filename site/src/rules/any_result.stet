// A draw speaks of "the winner of match 12", but it's real teams that play. This says which matches
// a team's results take it to, and proves that it takes one path through the bracket, to the final
// or the match for third place but never both. The proofs about real teams all start from here.
import ./bracket { feeds }
import ./draw { Draw }
import ./groups { group_of }
import ./matches { Side }

// How a team's tournament goes: its place in its group, and the numbers of the matches that it
// wins.
pub data Fortune { place: Int, wins: List<Int> }

pub spec fn plays(draw: Draw, team: Int, fortune: Fortune, number: Int) -> Bool {
  decreases number

  0 <= number < draw.matches.size
    and (enters_as(draw, team, fortune.place, draw.matches[number].home)
      or enters_as(draw, team, fortune.place, draw.matches[number].away)
      or (draw.matches[number].home is :winner(a) | :loser(a)
        and 0 <= a < number
        and fortune.wins.has(a) == (draw.matches[number].home is :winner(_))
        and plays(draw, team, fortune, a))
      or (draw.matches[number].away is :winner(b) | :loser(b)
        and 0 <= b < number
        and fortune.wins.has(b) == (draw.matches[number].away is :winner(_))
        and plays(draw, team, fortune, b)))
}

// Whether some results lead a team that took `place` in its group to match `number`. One that keeps
// winning plays in all of these but the match for third place.
pub spec fn may_play(draw: Draw, team: Int, place: Int, number: Int) -> Bool {
  decreases number

  0 <= number < draw.matches.size
    and (enters_as(draw, team, place, draw.matches[number].home)
      or enters_as(draw, team, place, draw.matches[number].away)
      or (draw.matches[number].home is :winner(a) | :loser(a)
        and 0 <= a < number
        and may_play(draw, team, place, a))
      or (draw.matches[number].away is :winner(b) | :loser(b)
        and 0 <= b < number
        and may_play(draw, team, place, b)))
}

pub spec fn enters_as(draw: Draw, team: Int, place: Int, side: Side) -> Bool {
  side == :team(team) or side == seed_of(draw, team, place)
}

// What the bracket calls the team.
spec fn seed_of(draw: Draw, team: Int, place: Int) -> Side {
  if draw.format is :groups(count, _) and count > 0 and team >= 0 {
    :qualifier(group_of(team, count), place)
  } else {
    :team(team)
  }
}

// So whatever is proved of `may_play` covers every match that a team really plays.
pub proof fn plays_only_what_it_may(draw: Draw, team: Size, fortune: Fortune, number: Int) {
  require plays(draw, team, fortune, number)
  claim may_play(draw, team, fortune.place, number)
}

// The match whose result took the team to match `number`, or -1 if no one result did.
pub spec fn previous_match(draw: Draw, team: Int, place: Int, number: Int) -> Int {
  require 0 <= number < draw.matches.size

  game = draw.matches[number]
  home = if game.home is :winner(of) | :loser(of) and may_play(draw, team, place, of) {
    of
  } else {
    -1
  }

  away = if game.away is :winner(of) | :loser(of) and may_play(draw, team, place, of) {
    of
  } else {
    -1
  }

  max(home, away)
}

// A team has no knockout match between one that it wins and the one which that leads to, since a
// bracket uses no side twice.
pub proof fn takes_one_path(draw: Draw, team: Size, place: Int, earlier: Int, later: Int) {
  require draw.first_knockout <= earlier < later < draw.after_final
  require may_play(draw, team, place, earlier) and may_play(draw, team, place, later)
  claim previous_match(draw, team, place, later) >= earlier
  decreases earlier + later

  before_earlier = previous_match(draw, team, place, earlier)
  before_later = previous_match(draw, team, place, later)
  if before_earlier > before_later { takes_one_path(draw, team, place, before_earlier, later) }
  if before_earlier < before_later < earlier {
    takes_one_path(draw, team, place, before_later, earlier)
  }
}

pub proof fn plays_one_semi_final(draw: Draw, team: Size, place: Int) {
  require draw.has_third_place()
  claim not (may_play(draw, team, place, draw.first_semi())
    and may_play(draw, team, place, draw.second_semi()))

  (first, second) = (draw.first_semi(), draw.second_semi())
  if may_play(draw, team, place, first) and may_play(draw, team, place, second) {
    takes_one_path(draw, team, place, first, second)
  }
}

pub proof fn never_plays_both_endings(draw: Draw, team: Size, fortune: Fortune) {
  claim not (plays(draw, team, fortune, draw.final())
    and plays(draw, team, fortune, draw.third_place()))

  // It would have to win one semi-final and lose the other.
  if draw.has_third_place() {
    plays_one_semi_final(draw, team, fortune.place)
    prove every number in 0..draw.after_final {
      if plays(draw, team, fortune, number) { may_play(draw, team, fortune.place, number) }
    } by {
      plays_only_what_it_may(draw, team, fortune, number)
    }
  }
}

// A team that reaches the knockout and keeps winning plays in the bracket's last match, the final.
pub proof fn every_entrant_can_reach_the_final(draw: Draw, team: Size, place: Size) {
  require team < draw.teams and draw.format.entrants(draw.teams) >= 2
  require draw.format is :knockout or place < draw.format.advance()
  claim may_play(draw, team, place, draw.final())
  claim draw.matches[draw.final()].stage == :knockout(2)

  seed = seed_of(draw, team, place)
  if draw.matches[draw.first_knockout..draw.after_final].find_where(game => game.has(seed))
      is some(at) {
    wins_through(draw, team, place, draw.first_knockout + at)
  }
}

proof fn wins_through(draw: Draw, team: Size, place: Size, number: Int) {
  require draw.first_knockout <= number < draw.after_final and may_play(draw, team, place, number)
  claim may_play(draw, team, place, draw.final())
  decreases draw.matches.size - number

  if draw.matches[draw.first_knockout..draw.after_final].find_where(game => feeds(number, game))
      is some(at) {
    wins_through(draw, team, place, draw.first_knockout + at)
  }
}
