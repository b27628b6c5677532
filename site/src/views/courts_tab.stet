// The chart of the courts, with a way to follow one team through it.
import ../rules/comparison { Outlook }
import ../rules/draw { Draw, plays_on_regardless }
import ../rules/fixtures { Fixture }
import ../rules/route { Chance, shortest_rest }
import ../words
import ./court_chart { CourtChart, Marks }

// `route` has the `followed` team's chance of each match, and `children` is the control that
// chooses the team.
pub view CourtsTab(
  outlook: Outlook,
  fixtures: [Fixture],
  newcomer: Int?,
  followed: Int?,
  route: [Chance],
  children: view(),
) {
  <CourtChart weekend={outlook.weekend} fixtures={fixtures} marks={Marks { newcomer, route }}/>
  <div class="follow">
    children()
    <p>
      if followed is some(team) {
        {describe_route(team, outlook.draw, fixtures, route)}
      } else {
        "Teams are numbered by seed. A1 is the winner of group A, and W12 is the winner of match #12."
        if outlook.draw.has_third_place() { " L12 is its loser." }
        if newcomer is not none { " The late entry's matches are outlined." }
      }
    </p>
  </div>
  if followed is some(team) and outlook.timetable is some(timetable) {
    <p class="load">{words.team_days(timetable, team)}</p>
  }
}

fn describe_route(team: Int, draw: Draw, fixtures: [Fixture], route: [Chance]) -> Text {
  var text = "Team {team + 1} is sure of {words.matches(route.count(chance => chance == :sure))}."
  if shortest_rest(team, fixtures) is some(minutes) {
    text.add(" Its shortest rest between them is {words.duration(minutes)}.")
  }

  if route.has(:possible) { text.add(" The dashed matches depend on its results.") }
  if plays_on_regardless(draw.matches, team) { text.add(" Win or lose, it plays one of them.") }
  text
}
