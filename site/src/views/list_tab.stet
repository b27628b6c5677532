// The order of play, to read, print or take to a spreadsheet.
import browser
import icons { Icon }
import extra/data_table { column }
import ../listing { Line, to_csv }
import ../rules/fixtures { Fixture }
import ../words

const columns = [
  column("number", "#", sortable: false, width: 56),
  column("day", "Day", sortable: false, width: 140),
  column("time", "Time", sortable: false, width: 170),
  column("court", "Court", sortable: false, width: 80),
  column("stage", "Stage", sortable: false, width: 170),
  column("teams", "Teams", sortable: false, width: 280),
]

pub view ListTab(fixtures: [Fixture]) {
  live lines = fixtures.map(fixture => Line(fixture))
  live table = data_table.table(@lines, line => "{line.number}", columns, is_paged: false)

  <div class="row tools">
    <data_table.Search table={@table} label="Search the matches"/>
    <button class="end" on.click={Files.download(File([to_csv(@lines)], "timetable.csv"))}>
      <Icon name={icons.download}/>"Download CSV"
    </button>
    <button on.click={Window.print()}><Icon name={icons.printer}/>"Print"</button>
  </div>

  // The search box isn't printed, so without this a part of the list would pass for all of it.
  if @table.total is some(found) and found < @lines.size {
    <p class="partial muted">
      "The search for “{@table.shown_query.search}” leaves {found} of {words.matches(@lines.size)}."
    </p>
  }
  <data_table.Table table={@table} label="Order of play" class="order" cards={false}>
    view cell(line, field) {
      "{@table.cell_text(line, field)}"
      if field == "time" and line.is_late { " " <span class="badge danger">"Late"</span> }
    }
  </data_table.Table>
}
