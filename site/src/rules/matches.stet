// A match, as it's known before any ball is kicked. Teams, groups and places count from 0.

// Who plays on one side of the net. There's no case for a bye, so a bye can never be a match.
pub type Side = team(Int) | qualifier(group: Int, place: Int) | winner(of: Int) | loser(of: Int)

// A knockout round is known by the places in it, which are 2 for the final and 4 for the semis.
pub type Stage = group(Int) | knockout(places: Int) | third_place

pub data Match { stage: Stage, home: Side, away: Side }

pub fn Match.has(self, side: Side) -> Bool { @home == side or @away == side }

// The number of matches that `side` plays in.
pub fn appearances(matches: [Match], side: Side) -> Int { matches.count(it => it.has(side)) }

pub spec fn are_distinct<T: Equal>(items: [T]) -> Bool {
  every later in 0..items.size {
    every earlier in 0..later { items[earlier] != items[later] }
  }
}
