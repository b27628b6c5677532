// How the best guarantee changes with the number of teams, which shows where to close the entries.
import ../rules/comparison { Comparison }
import ../rules/setup { Setup, Teams, max_teams, min_teams }
import ../words

const bars = 12
const bars_before = 3

pub view EntriesChart(setup: Setup, on.pick: Teams) {
  // The guarantee of the recommended format for each number of teams, or 0 where nothing fits.
  var guarantees = Map<Int, Int>()
  var worked_out_for = (setup.weekend, setup.wants_third_place)
  live first = (setup.teams - bars_before).clamp(min_teams, max_teams + 1 - bars)
  live weekend = setup.weekend
  live wants_third_place = setup.wants_third_place
  live highest =
    max(List.filled_by(bars, at => @guarantees.get(@first + at) else 0).max() else 0, 1)

  // Each bar is a whole comparison, so they're worked out one at a time, between key presses.
  task work_out_bars {
    restart on @first, @weekend, @wants_third_place

    if (@weekend, @wants_third_place) != @worked_out_for { @guarantees = Map() }
    @worked_out_for = (@weekend, @wants_third_place)
    await sleep(150ms)
    for teams in @first..@first + bars {
      if @guarantees.has(teams) { continue }
      comparison = Comparison(teams, @weekend, @wants_third_place)
      @guarantees[teams] = comparison.recommended()?.draw.guarantee else 0
      await sleep(10ms)
    }
  }

  <section id="entries" class="panel" aria-label="Where to close the entries">
    <header>
      <hgroup>
        <h2>"Where to close the entries"</h2>
        <p>
          "The matches that you could guarantee, for each number of teams. A cross means that nothing fits. Pick a bar to try it."
        </p>
      </hgroup>
    </header>
    <div class="bars">
      for teams in @first..@first + bars {
        guarantee = @guarantees.get(teams)
        <button
          class="plain"
          aria-label={describe(teams, guarantee)}
          aria-pressed={teams == setup.teams}
          on.click={on.pick(teams)}
        >
          <b>
            match guarantee {
              none => ""
              some(0) => "✕"
              some(matches) => "{matches}"
            }
          </b>
          <span class="bar" style.height="{(guarantee else 0) * 130 / @highest}px"></span>
          <small>"{teams}"</small>
        </button>
      }
    </div>
  </section>
}

fn describe(teams: Int, guarantee: Int?) -> Text {
  match guarantee {
    none => "{teams} teams"
    some(0) => "{teams} teams: nothing fits"
    some(matches) => "{teams} teams: {words.matches(matches)} each"
  }
}
