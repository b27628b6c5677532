import router
import widgets/toasts
import widgets/tooltips
import ./link { Plan }
import ./rules/comparison { Comparison }
import ./rules/format { Format }
import ./rules/late_entry { LateEntry }
import ./rules/setup { Teams, example }
import ./rules/weekend { Weekend }
import ./views/entries_chart { EntriesChart }
import ./views/format_table { FormatTable }
import ./views/late_entry_panel { LateEntryPanel }
import ./views/setup_form { SetupForm }
import ./views/share_button { ShareButton }
import ./views/timetable_panel { TimetablePanel }
import ./views/verdict { Verdict }

var query_at_start = read_query()
var plan = link.read_plan(@query_at_start) else Plan { setup: example }

live setup = @plan.setup
live comparison = Comparison(@setup.teams, @setup.weekend, @setup.wants_third_place)
live larger = Comparison(@setup.teams + 1, @setup.weekend, @setup.wants_third_place)

// The chosen format stays while the fields change, so that she can see what makes it fit.
live shown = @comparison.find_or_suggest(@plan.chosen)
live late_entry = LateEntry(@shown)
live choice_on_accepting = @late_entry.choice_on_accepting(@plan.chosen, @larger)

fn read_query() -> Map<Text, Text> {
  var query = Map<Text, Text>()
  for name in link.names { query[name] = router.query(name) else continue }
  query
}

task warn_of_damaged_link {
  if not @query_at_start.is_empty() and link.read_plan(@query_at_start) is none {
    toasts.show(
      "That link couldn't be read, so this is the example instead.",
      kind: :warning,
      duration: 0s,
    )
  }
}

task keep_plan_in_address {
  restart on @plan

  router.replace(link.address(@plan))
}

fn choose(format: Format?) {
  @plan.chosen = if format == @comparison.recommended()?.draw.format { none } else { format }
  Window.scroll_to("timetable")
}

// A roomier weekend may change the recommendation, but she asked about the format that's on show.
fn apply_remedy(weekend: Weekend) {
  @plan.chosen = @shown.draw.format
  @plan.setup.weekend = weekend
}

fn draw_late_entry() {
  @plan.draws_late_entry = true
  Window.scroll_to("timetable")
}

fn accept_late_entry() {
  teams = Teams.of(@plan.setup.teams + 1) else return
  @plan.chosen = @choice_on_accepting
  @plan.setup.teams = teams
  @plan.draws_late_entry = false
}

view Page() {
  <div class="page">
    <header>
      <img src="/ball.svg" alt="" width="44" height="44"/>
      <hgroup>
        <h1>"Will the tournament fit?"</h1>
        <p>"One hall, one weekend, and as much sepak takraw as it will hold."</p>
      </hgroup>
      <ShareButton/>
    </header>
    <div class="setup"><SetupForm setup={edit @plan.setup}/></div>
    <main>
      <Verdict comparison={@comparison} larger={@larger} on.choose={choose(value)}/>
      <TimetablePanel
        outlook={if @plan.draws_late_entry { @late_entry.after } else { @shown }}
        newcomer={if @plan.draws_late_entry { @late_entry.team() } else { none }}
        on.apply={apply_remedy(value)}
      >
        if @comparison.recommended() is some(best) and best.draw.format != @shown.draw.format {
          <button class="small" on.click={choose(none)}>"Back to the recommended format"</button>
        }
        <label>
          <input type="checkbox" role="switch" checked={edit @plan.draws_late_entry}/>
          "With a late entry"
        </label>
      </TimetablePanel>
      <FormatTable
        comparison={@comparison}
        larger={@larger}
        shown={@shown.draw.format}
        on.choose={choose(value)}
      />
      <div class="pair">
        <LateEntryPanel
          entry={@late_entry}
          larger={@larger}
          choice_on_accepting={@choice_on_accepting}
        >
          <button on.click={draw_late_entry()}>"Show it in the timetable"</button>
          <button disabled={Teams.of(@plan.setup.teams + 1) is none} on.click={accept_late_entry()}>
            "Accept the entry"
          </button>
        </LateEntryPanel>
        <EntriesChart setup={@plan.setup} on.pick={@plan.setup.teams = value}/>
      </div>
    </main>
    <tooltips.Tooltips/>
    <toasts.ToastList/>
  </div>
}
