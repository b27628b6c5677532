// The order of play, to read, print or take to a spreadsheet.
import browser
import icons { Icon }
import extra/data_table { Query, column }
import ../listing { Line }
import ../rules/comparison { Outlook }
import ../rules/fixtures { Fixture }
import ../rules/route { Chance, matches_of }
import ../search { Search }
import ../words
import ./download_button { DownloadButton }

const columns = [
  column("number", "#", sortable: false, width: 56),
  column("day", "Day", sortable: false, width: 140),
  column("time", "Time", sortable: false, width: 170),
  column("court", "Court", sortable: false, width: 80),
  column("stage", "Stage", sortable: false, width: 170),
  column("teams", "Teams", sortable: false, width: 280),
]

// With a `followed` team, the list has just its matches, and `route` says which it's sure of.
// `children` is the control that chooses the team.
pub view ListTab(
  outlook: Outlook,
  fixtures: [Fixture],
  followed: Int?,
  route: [Chance],
  children: view(),
) {
  var query = Query {}
  live listed = if followed is some(team) {
    matches_of(team, outlook.draw.format, fixtures)
  } else {
    fixtures
  }

  // A table's own search knows no phrases, so it's given the rows that were found, as by a server.
  live found = Search(@query.search).find_in(@listed)
  live table = data_table.table(
    @found,
    id_of,
    columns,
    @query,
    is_paged: false,
    server_total: @found.size,
    on.query: @query = value,
  )

  <div class="row tools">
    children()
    <data_table.Search table={@table} label="Search the matches"/>
    <DownloadButton fixtures={fixtures}/>
    <button on.click={Window.print()}><Icon name={icons.printer}/>"Print"</button>
  </div>

  // The tools aren't printed, so without these a part of the list would pass for all of it.
  if followed is some(team) and outlook.timetable is some(timetable) {
    <p class="whose">{describe_list(team, route)}</p>
    <p class="load">{words.team_days(timetable, team)}</p>
  }
  if @found.size < @listed.size {
    <p class="partial muted">
      "The search for “{@table.shown_query.search}” leaves {@found.size} of {words.matches(@listed.size)}."
    </p>
  }
  <data_table.Table table={@table} label="Order of play" class="order" cards={false}>
    view cell(line, field) {
      // The look would pull a badge over this text if the badge were the cell's first element.
      <span>"{@table.cell_text(line, field)}"</span>
      if field == "time" and line.is_late { " " <span class="badge danger">"Late"</span> }
      if field == "teams" and route.get(line.number - 1) == :possible {
        " " <small class="unsure">"Depends on results"</small>
      }
    }
  </data_table.Table>
}

fn id_of(line: Line) -> Text { "{line.number}" }

fn describe_list(team: Int, route: [Chance]) -> Text {
  (sure, unsure) = (route.count(it => it == :sure), route.count(it => it == :possible))
  rest = if unsure == 0 { "" } else { ", and {unsure.with_noun("depends", "depend")} on results" }
  "Team {team + 1}'s matches: {sure.with_noun("is", "are")} sure{rest}."
}
