// Everything that the organizer enters.
import ./weekend { Hours, Weekend }

pub const min_teams = 2
pub const max_teams = 64

pub type Teams = Int where min_teams <= it <= max_teams, "Enter from 2 to 64 teams."

pub data Setup { teams: Teams, weekend: Weekend, wants_third_place: Bool = false }

// What the page shows first.
pub const example = Setup {
  teams: 16,
  weekend: Weekend {
    courts: 2,
    match_minutes: 50,
    rest_minutes: 30,
    days: [
      Hours { is_on: false, from: 17 * 60, to: 21 * 60 },
      Hours { is_on: true, from: 9 * 60, to: 18 * 60 },
      Hours { is_on: true, from: 9 * 60, to: 16 * 60 },
    ],
    lunch: Hours { is_on: false, from: 12 * 60, to: 13 * 60 },
  },
}
