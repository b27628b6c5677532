// Compares the formats, a row for each.
import fields
import extra/data_table { Query, column }
import ../rules/comparison { Comparison, Outlook }
import ../rules/format { Format }
import ../rules/timetable { max_overtime }
import ../words
import ./fit_badge { FitBadge }

// What the table sorts by. `at` is the format's position in the comparison.
data Row { at: Int, name: Text, guarantee: Int, matches: Int, finish: Int? }
Row is fields.Fields

fn Row.new(at: Int, outlook: Outlook) -> Row {
  draw = outlook.draw
  Row {
    at,
    name: words.format_name(draw.format),
    guarantee: draw.guarantee,
    matches: draw.matches.size,
    finish: outlook.timetable?.finish(),
  }
}

const columns = [
  column("name", "Format", sortable: false),
  column("guarantee", "Guaranteed"),
  column("matches", "Matches", numeric: true),
  column("finish", "Finish"),
  column("fit", "On time?", sortable: false, has_data: false),
  column("late_entry", "One more team", sortable: false, has_data: false),
]

// `larger` compares the formats with one more team.
pub view FormatTable(comparison: Comparison, larger: Comparison, shown: Format, on.choose: Format) {
  var shows_all = false

  // No number of teams has enough formats for a second page.
  var query = Query { page_size: 100 }
  live every_row = List.filled_by(comparison.outlooks.size, at => Row(at, comparison.outlooks[at]))
  live short_list = @every_row.filter(row => {
    outlook = comparison.outlooks[row.at]
    outlook.draw.format == shown or comparison.is_notable(outlook)
  })

  live table = data_table.table(
    if @shows_all { @every_row } else { @short_list },
    row => row.name,
    columns,
    @query,
    on.query: @query = value,
  )

  <section
    id="formats"
    class="panel"
    class.limited={comparison.outlooks[0].weekend.daily_limit is not none}
    aria-label="Formats"
  >
    <header>
      <hgroup>
        <h2>"The formats, side by side"</h2>
        <p>
          "The hall has room for {words.matches(comparison.outlooks[0].weekend.capacity())}. Pick a format to see its timetable."
        </p>
      </hgroup>
      if @short_list.size < @every_row.size {
        <button class="small" on.click={@shows_all = not @shows_all}>
          if @shows_all { "Show the short list" } else { "Show all {@every_row.size} formats" }
        </button>
      }
    </header>
    <data_table.Table table={@table} label="Formats" class="formats">
      view cell(row, field) {
        outlook = comparison.outlooks.get(row.at) else return
        format = outlook.draw.format
        match field {
          "name" => <FormatName
            outlook={outlook}
            is_shown={format == shown}
            is_best={comparison.best == row.at}
            on.choose={on.choose(format)}
          />
          "guarantee" => <Guarantee matches={row.guarantee}/>
          "matches" => "{row.matches}"
          "finish" => <Finish outlook={outlook}/>
          "fit" => <FitBadge outlook={outlook} is_brief={true}/>
          else => if larger.find(format) is some(after) {
            <FitBadge outlook={after} is_brief={true}/>
          }
        }
      }
    </data_table.Table>
    <p class="muted">
      <small>
        "The guarantee is the fewest matches that any team can end up playing. A bye is not a match, and counts for nothing. Between equal guarantees, the recommendation goes to equal groups, then to more matches, then to the earlier finish."
      </small>
    </p>
  </section>
}

view FormatName(outlook: Outlook, is_shown: Bool, is_best: Bool, on.choose) {
  <div class="name">
    <button class="plain row-link" aria-current={if is_shown { "true" }} on.click={on.choose()}>
      {words.format_name(outlook.draw.format)}
    </button>
    if is_best { <span class="badge best">"Recommended"</span> }
    <small>{words.format_detail(outlook.draw)}</small>
  </div>
}

// More balls than this wouldn't be counted at a glance.
const max_balls = 5

view Guarantee(matches: Int) {
  <span class="guarantee">
    <b>"{matches}"</b>
    for _ball in 0..min(matches, max_balls) { <img src="/ball.svg" alt=""/> }
    if matches > max_balls { <span aria-hidden="true">"…"</span> }
  </span>
}

// A bar for the hall's hours that the format uses, with a mark at closing time.
view Finish(outlook: Outlook) {
  if outlook.timetable is some(timetable) {
    weekend = outlook.weekend
    whole = F64(weekend.minutes_open_until(weekend.closing() + max_overtime)) / 100.0
    <span class="finish">
      {words.ending(timetable.finish())}
      <span class="track" class.late={not outlook.fits()}>
        <span
          class="used"
          style.width="{F64(weekend.minutes_open_until(timetable.finish())) / whole}%"
        ></span>
        <span
          class="closing"
          style.left="{F64(weekend.minutes_open_until(weekend.closing())) / whole}%"
        ></span>
      </span>
    </span>
  } else {
    <span class="muted">"No timetable"</span>
  }
}
