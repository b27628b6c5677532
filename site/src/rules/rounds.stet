// How many knockout rounds are still to come after a match or a group. The bound and the daily
// limit's counting rest on these, so a round too many could rule out a format that can be played.
import ./draw { Draw }
import ./matches { Match }

// The rounds that are left, counting the one that has this many places.
fn rounds_from(places: Int) -> Int {
  if places <= 1 { 0 } else { 1 + rounds_from(places / 2) }
}

// The rounds that follow a knockout match. None follows the one for third place.
pub fn rounds_after_match(game: Match) -> Int {
  if game.stage is :knockout(places) { rounds_from(places) - 1 } else { 0 }
}

// The longest road from a group to the title, which a bye shortens.
pub fn knockout_rounds_after(draw: Draw, group: Int) -> Int {
  for game in draw.matches[draw.first_knockout..] {
    :knockout(places) = game.stage else continue
    if [game.home, game.away].any(side => side is :qualifier(from, _) and from == group) {
      return rounds_from(places)
    }
  }

  0
}
