// A search of every order of a small draw's matches, which the scheduler and the bound are tested
// against. It shares no code with either.
import ./draw { Draw }
import ./samples { at }
import ./weekend { Weekend }

// Whether the matches that aren't `placed` yet can all start before `limit`.
pub fn can_start_before(
  draw: Draw,
  weekend: Weekend,
  limit: Int,
  edit placed: List<(Int, Int)>,
) -> Bool {
  if placed.size == draw.matches.size { return true }
  for number in 0..draw.matches.size {
    if placed.any(it => it.0 == number) { continue }
    start = earliest_start(draw, weekend, placed, number) else continue
    if start >= limit { return false }
    placed.push((number, start))
    is_found = can_start_before(draw, weekend, limit, edit placed)
    _ = placed.pop()
    if is_found { return true }
  }

  false
}

fn earliest_start(draw: Draw, weekend: Weekend, placed: [(Int, Int)], number: Int) -> Int? {
  game = draw.matches[number]
  var start = placed.last()?.1 else at(:saturday, 9)
  if placed.size >= weekend.courts {
    start = max(start, placed[placed.size - weekend.courts].1 + weekend.match_minutes)
  }

  for other_number, other in draw.matches {
    is_needed = [game.home, game.away].any(side => {
      side == :winner(other_number)
        or side == :loser(other_number)
        or (side is :qualifier(group, _) and other.stage == :group(group))
    })

    (_, other_start) = placed.first_where(it => it.0 == other_number) else {
      if is_needed { return none }
      continue
    }

    if is_needed or other.has(game.home) or other.has(game.away) {
      start = max(start, other_start + weekend.turnaround())
    }
  }

  while not weekend.is_open_for(start, overtime: 10_000) { start += 5 }
  start
}
