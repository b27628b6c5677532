import widgets/tooltips
import ./rules/comparison { Comparison }
import ./rules/format { Format }
import ./rules/setup { example }
import ./views/format_table { FormatTable }
import ./views/setup_form { SetupForm }
import ./views/timetable_panel { TimetablePanel }
import ./views/verdict { Verdict }

var setup = example

// The format that the organizer has picked. With none, the page follows its recommendation.
var chosen: Format? = none

live comparison = Comparison(@setup.teams, @setup.weekend)

// The chosen format stays while the fields change, so that she can see what makes it fit.
live shown = @comparison.find_or_suggest(@chosen)

fn choose(format: Format?) {
  @chosen = if format == @comparison.recommended()?.draw.format { none } else { format }
  Window.scroll_to("timetable")
}

view Page() {
  <div class="page">
    <header>
      <img src="/ball.svg" alt="" width="44" height="44"/>
      <hgroup>
        <h1>"Will the tournament fit?"</h1>
        <p>"One hall, one weekend, and as much sepak takraw as it will hold."</p>
      </hgroup>
    </header>
    <div class="setup"><SetupForm setup={edit @setup}/></div>
    <main>
      <Verdict comparison={@comparison}/>
      <TimetablePanel outlook={@shown}>
        if @comparison.recommended() is some(best) and best.draw.format != @shown.draw.format {
          <button class="small" on.click={choose(none)}>"Back to the recommended format"</button>
        }
      </TimetablePanel>
      <FormatTable comparison={@comparison} shown={@shown.draw.format} on.choose={choose(value)}/>
    </main>
    <tooltips.Tooltips/>
  </div>
}
