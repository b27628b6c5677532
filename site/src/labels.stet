// What the page calls teams, groups and rounds. People count from 1, and the rules from 0.
import ./rules/fixtures { Fixture }
import ./rules/matches { Match, Side, Stage }
import ./words

// There are at most 21 groups, so one letter is enough.
pub fn group_letter(group: Int) -> Text { "{Char(u8('A' + group))}" }

pub fn side(who: Side) -> Text {
  match who {
    :team(team) => "Team {team + 1}"
    :qualifier(group, place) => "{["1st", "2nd", "3rd", "4th"][place]} in {group_letter(group)}"
    :winner(of) => "Winner of #{of + 1}"
    :loser(of) => "Loser of #{of + 1}"
  }
}

pub fn sides(game: Match) -> Text { "{side(game.home)} v {side(game.away)}" }

pub fn short_side(who: Side) -> Text {
  match who {
    :team(team) => "{team + 1}"
    :qualifier(group, place) => "{group_letter(group)}{place + 1}"
    :winner(of) => "W{of + 1}"
    :loser(of) => "L{of + 1}"
  }
}

pub fn stage(which: Stage) -> Text {
  match which {
    :group(group) => "Group {group_letter(group)}"
    :knockout(2) => "Final"
    :knockout(4) => "Semi-final"
    :knockout(8) => "Quarter-final"
    :knockout(places) => "Round of {places}"
    :third_place => "Third place"
  }
}

pub fn short_stage(which: Stage) -> Text {
  match which {
    :knockout(4) => "Semi"
    :knockout(8) => "Quarter"
    :knockout(places) if places > 8 => "Last {places}"
    :third_place => "3rd place"
    else => stage(which)
  }
}

pub fn start(fixture: Fixture) -> Text { words.starting(fixture.day.midnight + fixture.start) }

pub fn summary(fixture: Fixture) -> Text {
  when = "{start(fixture)}–{words.clock(fixture.end)}"
  "#{fixture.number + 1}, {stage(fixture.game.stage)}: {sides(fixture.game)}. {when}, court {fixture.court + 1}"
}

// Groups keep clear of the knockout's gold and of overtime's red. That leaves room for just three
// hues that are easy to tell apart, so each three groups have a deeper shade than the last.
const group_hues = [150, 245, 340, 195, 295, 135, 255, 345, 170]

// The hue that a stage is drawn in.
pub fn hue(which: Stage) -> Int {
  if which is :group(group) { group_hues[group % group_hues.size] } else { 85 }
}

// How deep its color is, from 0 to 2.
pub fn shade(which: Stage) -> Int {
  if which is :group(group) { group % group_hues.size / 3 } else { 0 }
}

expect side(:qualifier(2, 1)) == "2nd in C" and short_side(:qualifier(2, 1)) == "C2"
expect side(:winner(11)) == "Winner of #12" and short_side(:winner(11)) == "W12"
expect side(:loser(28)) == "Loser of #29" and short_side(:loser(28)) == "L29"
expect stage(:third_place) == "Third place" and short_stage(:third_place) == "3rd place"
expect stage(:knockout(32)) == "Round of 32"

test "any two of nine groups differ in shade, or are far apart in hue" {
  for later in 0..9 {
    for earlier in 0..later {
      (a, b) = (Stage.group(earlier), Stage.group(later))
      expect shade(a) != shade(b) or (hue(a) - hue(b)).abs() >= 60
    }
  }
}
