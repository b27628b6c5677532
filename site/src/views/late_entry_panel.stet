// What one late entry would do to the format that's on show.
import icons { Icon }
import ../labels
import ../rules/comparison { Comparison, Outlook }
import ../rules/format { Format }
import ../rules/late_entry { LateEntry }
import ../rules/setup { max_teams }
import ../words
import ./fit_badge { FitBadge }

// `larger` compares the formats with the newcomer included. `children` are the buttons.
pub view LateEntryPanel(
  entry: LateEntry,
  larger: Comparison,
  choice_on_accepting: Format?,
  children: view(),
) {
  <section id="late-entry" class="panel" aria-label="A late entry">
    <header>
      <hgroup>
        <h2>"If one more team turns up"</h2>
        <p>"{words.format_name(entry.before.draw.format)}: {where_it_goes(entry)}"</p>
      </hgroup>
    </header>
    <div class="change">
      <Summary outlook={entry.before}/>
      <Icon name={icons.arrow_down}/>
      <Summary outlook={entry.after}/>
    </div>
    <p class="advice">"{advice(entry, larger)}{doubt(larger)}"</p>
    if entry.after.draw.teams <= max_teams {
      <p class="accepting">
        {what_accepting_shows(entry, larger.find_or_suggest(choice_on_accepting))}
      </p>
    }
    <div class="row">children()</div>
  </section>
}

view Summary(outlook: Outlook) {
  <div class="summary">
    <div>
      <p class="eyebrow">"{outlook.draw.teams} teams"</p>
      <b>
        if outlook.timetable is some(timetable) {
          {words.ending(timetable.finish())}
        } else {
          "No timetable"
        }
      </b>
    </div>
    <div>
      <p>{words.matches(outlook.draw.matches.size)}</p>
      <p>"At least {outlook.draw.guarantee} each"</p>
      <FitBadge outlook={outlook}/>
    </div>
  </div>
}

fn where_it_goes(entry: LateEntry) -> Text {
  team = "team {entry.team() + 1}"
  extra = words.matches(entry.extra_matches())
  if entry.group() is some((group, size)) {
    return "{team} would bring group {labels.group_letter(group)} up to {size}, which adds {extra}."
  }

  round = if entry.adds_a_round() { " and a new first round" } else { "" }
  "{team} would be the bottom seed, which adds {extra}{round}."
}

fn advice(entry: LateEntry, larger: Comparison) -> Text {
  teams = entry.after.draw.teams
  best = larger.recommended() else return "No format fits {teams} teams."
  if best.draw.format == entry.after.draw.format {
    return "With {teams} teams, this is the format to play."
  }

  guarantee = words.matches(best.draw.guarantee)
  "With {teams} teams, the format to play is {words.format_name(best.draw.format)}, which fits and guarantees {guarantee}."
}

fn doubt(larger: Comparison) -> Text {
  draw = larger.not_ruled_out()?.draw else return ""
  " Not ruled out: {words.format_name(draw.format)}, with {words.matches(draw.guarantee)} each."
}

fn what_accepting_shows(entry: LateEntry, next: Outlook) -> Text {
  name = words.format_name(next.draw.format)
  if next.draw.format == entry.after.draw.format {
    "Accepting the entry keeps {name} on show."
  } else {
    "Accepting the entry will show {name} instead."
  }
}
