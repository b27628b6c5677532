// Which matches should get a court first. This only steers the search, so a slip here can lose a
// timetable, but can't break a rule or rule a format out.
import random
import ./draw { Draw }
import ./matches { Match }
import ./rounds { knockout_rounds_after, rounds_after_match }

// Urgency is counted in hundredths of a round.
const one_round = 100

// This many attempts come before any that's shuffled.
pub const plain_attempts = 4

// The draw's matches by number, with the most urgent first. Each `attempt` gives another order, and
// always the same one, so the page's answers don't change between visits. An order that
// `is_level` takes each group's teams along together, so that a day can be filled up to a limit.
pub fn order_of_urgency(draw: Draw, attempt: Int, is_level: Bool = false) -> List<Int> {
  var rng = random.new(attempt)

  // Letting some groups get ahead lets their qualifiers play on while the others are finishing.
  head_start = [0, 100, 200, 50][attempt % 4]
  jitter = if attempt < plain_attempts { 1 } else { one_round * (1 + attempt % 3) }
  groups = draw.format.group_count()
  rounds_after = List.filled_by(groups, group => knockout_rounds_after(draw, group))

  // The groups that have the furthest to go get the most head start. They may be the last ones.
  queue = List
    .filled_by(groups, group => Int(group))
    .sorted_by(group => -(rounds_in(draw, group) + rounds_after[group]))
  var head_starts = List.filled(groups, 0)
  for at, group in queue { head_starts[group] = head_start * (groups - at) / groups }

  var urgencies = List<Int>()
  for game in draw.matches {
    urgency = match game.stage {
      :knockout(_) | :third_place => (rounds_after_match(game) + 1) * one_round
      :group(group) => {
        in_group = if is_level {
          level_urgency(draw, game, group)
        } else {
          urgency_in_group(draw, game, group)
        }

        rounds_after[group] * one_round + in_group + head_starts[group]
      }
    }

    urgencies.push(urgency + rng.below(jitter))
  }

  List.filled_by(urgencies.size, number => Int(number)).sorted_by(number => -urgencies[number])
}

// The order that an organizer would write by hand: each group's first round in turn, then each
// one's second, and so on, and then the knockout.
pub fn round_by_round(draw: Draw) -> List<Int> {
  List.filled_by(draw.matches.size, number => Int(number)).sorted_by(number => {
    game = draw.matches[number]
    if game.stage is :group(group) {
      (false, turn_of(draw, game, group).round, group)
    } else {
      (true, 0, 0)
    }
  })
}

// In a group of an odd size, one team sits out each round.
fn rounds_in(draw: Draw, group: Int) -> Int {
  size = draw.teams_in(group)
  if size % 2 == 1 { size } else { size - 1 }
}

// Playing outward from the pivot keeps each team's matches about a round apart.
fn urgency_in_group(draw: Draw, game: Match, group: Int) -> Int {
  turn = turn_of(draw, game, group)
  (turn.rounds - turn.round) * one_round - turn.distance * one_round / turn.rounds
}

// The matches that the group's average team has left, counting this one.
fn level_urgency(draw: Draw, game: Match, group: Int) -> Int {
  size = draw.teams_in(group)
  left = draw.matches_in(group) - level_position(draw, game, group, size)
  (2 * left * one_round).ceil_div(size)
}

// A match's position in an order of its group in which no team is ever two matches ahead of
// another.
fn level_position(draw: Draw, game: Match, group: Int, size: Int) -> Int {
  half = size / 2
  if size % 2 == 0 {
    turn = turn_of(draw, game, group)
    return turn.round * half + turn.distance
  }

  // Sitting out a round would leave a team behind, so an odd group plays Walecki's laps. Each goes
  // from the last team, in a zigzag across a circle of the others, and back. Every other step of a
  // lap is played first, and then the steps between them.
  (:team(home), :team(away)) = (game.home, game.away) else panic("a group match names its teams")
  (groups, circle) = (draw.format.group_count(), size - 1)
  (a, b) = (home / groups, away / groups)
  lap = if b == circle { a % half } else { (a + b) % circle / 2 }
  step = if b < circle {
    min(zigzag(a - lap, circle), zigzag(b - lap, circle)) + 1
  } else if a == lap {
    0
  } else {
    circle
  }

  lap * size + step % 2 * (half + 1) + step / 2
}

// How many steps of 0, 1, -1, 2, -2 and so on it takes to get `offset` places round a circle.
fn zigzag(offset: Int, circle: Int) -> Int {
  ahead = offset.floor_mod(circle)
  if 0 < ahead <= circle / 2 { 2 * ahead - 1 } else { 2 * (-offset).floor_mod(circle) }
}

// Which of its group's `rounds` a match is in, and how far its teams are from that round's pivot.
data Turn { round: Int, rounds: Int, distance: Int }

// The circle method puts an odd number of a group's teams round a circle. In each round one of them
// is the pivot, and the teams at equal distances on either side of it meet. The pivot sits out, or
// plays the team that's left over from an even group.
fn turn_of(draw: Draw, game: Match, group: Int) -> Turn {
  (:team(home), :team(away)) = (game.home, game.away) else panic("a group match names its teams")
  groups = draw.format.group_count()
  circle = rounds_in(draw, group)
  (a, b) = (home / groups, away / groups)
  pivot = if b == circle { a } else { (a + b) * (circle + 1) / 2 % circle }
  distance = min((a - pivot).floor_mod(circle), (pivot - a).floor_mod(circle))
  Turn { round: pivot, rounds: circle, distance }
}
