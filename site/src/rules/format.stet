// The ways to run a tournament.
import ./bracket { places_for }
import ./matches { are_distinct }

// With `groups`, the top `advance` of each group go on to a knockout. One group from which nobody
// advances is a league.
pub type Format = knockout | groups(count: Size, advance: Size)

// A group of two would guarantee no more play than a knockout does.
const smallest_group = 3

// Which formats the page compares, as README.md puts it.
pub spec fn is_on_offer(format: Format, teams: Int) -> Bool {
  :groups(count, advance) = format else return true
  count >= 1 and teams >= 3 * count and match advance {
    0 => count == 1
    1 => count >= 2
    2 => true
    4 => count <= 2 and teams >= 6 * count
    else => false
  }
}

// The formats that are worth comparing for this many teams, from the least play to the most.
pub fn formats_for(teams: Size) -> List<Format> {
  claim every format: Format { result.has(format) == is_on_offer(format, teams) }
  claim are_distinct(result)

  var formats: List<Format> = [:knockout]
  for count in reverse 1..teams / smallest_group + 1 {
    invariant every format: Format {
      formats.has(format)
        == (is_on_offer(format, teams) and (format is :knockout or format.group_count() >= count))
    }

    formats.push(:groups(count, if count == 1 { 0 } else { 1 }))
    formats.push(:groups(count, 2))

    // Four go through only from one or two big groups, where that still leaves a third behind.
    if count <= 2 and teams / count >= 6 { formats.push(:groups(count, 4)) }
  }

  formats
}

pub fn Format.group_count(self) -> Size {
  if self is :groups(count, _) { count } else { 0 }
}

pub fn Format.advance(self) -> Size {
  if self is :groups(_, advance) { advance } else { 0 }
}

// How many teams reach the knockout stage.
pub fn Format.entrants(self, teams: Size) -> Int {
  match self {
    :knockout => teams
    :groups(count, advance) => count * advance
  }
}

pub fn Format.byes(self, teams: Size) -> Int {
  entrants = @entrants(teams)
  if entrants == 0 { 0 } else { places_for(entrants) - entrants }
}

// Whether every team is given the same number of group matches.
pub fn Format.is_even(self, teams: Size) -> Bool { teams % max(@group_count(), 1) == 0 }
