// How the best guarantee changes with the number of teams, which shows where to close the entries.
import ../rules/comparison { Comparison }
import ../rules/setup { Setup, Teams, max_teams, min_teams }
import ../words

const bars = 12
const bars_before = 3

// The guarantee of the recommended format, or 0 if nothing fits, and any greater one that isn't
// ruled out.
data Bar { guarantee: Int, not_ruled_out: Int? }

fn Bar.new(comparison: Comparison) -> Bar {
  Bar {
    guarantee: comparison.recommended()?.draw.guarantee else 0,
    not_ruled_out: comparison.not_ruled_out()?.draw.guarantee,
  }
}

pub view EntriesChart(setup: Setup, on.pick: Teams) {
  // The bar for each number of teams that has been worked out.
  var known = Map<Int, Bar>()
  var worked_out_for = (setup.weekend, setup.wants_third_place)
  live first = (setup.teams - bars_before).clamp(min_teams, max_teams + 1 - bars)
  live weekend = setup.weekend
  live wants_third_place = setup.wants_third_place
  live on_show = @known.filter((teams, _) => @first <= teams < @first + bars).values()
  live highest = max(@on_show.map(bar => bar.guarantee).max() else 0, 1)

  // Each bar is a whole comparison, so they're worked out one at a time, between key presses.
  task work_out_bars {
    restart on @first, @weekend, @wants_third_place

    if (@weekend, @wants_third_place) != @worked_out_for { @known = Map() }
    @worked_out_for = (@weekend, @wants_third_place)
    await sleep(150ms)
    for teams in @first..@first + bars {
      if @known.has(teams) { continue }
      @known[teams] = Bar(Comparison(teams, @weekend, @wants_third_place))
      await sleep(10ms)
    }
  }

  <section id="entries" class="panel" aria-label="Where to close the entries">
    <header>
      <hgroup>
        <h2>"Where to close the entries"</h2>
        <p>
          "The matches that you could guarantee, for each number of teams. A cross means that nothing fits. Pick a bar to try it."
        </p>
      </hgroup>
    </header>
    <div class="bars">
      for teams in @first..@first + bars {
        bar = @known.get(teams)
        <button
          class="plain"
          aria-label={describe(teams, bar)}
          aria-pressed={teams == setup.teams}
          on.click={on.pick(teams)}
        >
          if bar?.not_ruled_out is not none { <span class="mark">"?"</span> }
          <b>
            match bar?.guarantee {
              none => ""
              some(0) => "✕"
              some(matches) => "{matches}"
            }
          </b>
          <span class="bar" style.height="{(bar?.guarantee else 0) * 130 / @highest}px"></span>
          <small>"{teams}"</small>
        </button>
      }
    </div>
    if @on_show.any(bar => bar.not_ruled_out is not none) {
      <p class="muted">
        "A question mark means that a greater guarantee isn't ruled out, though no timetable was found for it that ends on time. Pick the bar to see which."
      </p>
    }
  </section>
}

fn describe(teams: Int, known: Bar?) -> Text {
  bar = known else return "{teams} teams"
  found = if bar.guarantee == 0 { "nothing fits" } else { "{words.matches(bar.guarantee)} each" }
  greater = bar.not_ruled_out else return "{teams} teams: {found}"
  "{teams} teams: {found}. Not ruled out: {words.matches(greater)} each"
}
