import widgets/tooltips
import ./rules/comparison { Comparison }
import ./rules/setup { example }
import ./views/setup_form { SetupForm }
import ./views/timetable_panel { TimetablePanel }
import ./views/verdict { Verdict }

var setup = example

live comparison = Comparison(@setup.teams, @setup.weekend)

live shown =
  @comparison.recommended() else @comparison.next_step() else panic("a knockout is always on offer")

view Page() {
  <div class="page">
    <header>
      <img src="/ball.svg" alt="" width="44" height="44"/>
      <hgroup>
        <h1>"Will the tournament fit?"</h1>
        <p>"One hall, one weekend, and as much sepak takraw as it will hold."</p>
      </hgroup>
    </header>
    <div class="setup"><SetupForm setup={edit @setup}/></div>
    <main>
      <Verdict comparison={@comparison}/>
      <TimetablePanel outlook={@shown}/>
    </main>
    <tooltips.Tooltips/>
  </div>
}
