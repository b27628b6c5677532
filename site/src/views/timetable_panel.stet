import widgets/tabs
import ../fit_words { why_no_timetable }
import ../rules/comparison { Outlook }
import ../rules/fixtures { order_of_play }
import ../rules/route { Chance, chances }
import ../rules/weekend { Weekend }
import ../words
import ./courts_tab { CourtsTab }
import ./draw_tab { DrawTab }
import ./fit_badge { FitBadge }
import ./list_tab { ListTab }
import ./remedy_list { RemedyList }
import ./team_picker { TeamPicker }

table Tab | title: Str {
  courts  | "On court"
  draw    | "The draw"
  list    | "Order of play"
}

// The timetable of one format. `newcomer` is the late entry, if it has one, and `children` are the
// buttons for its header.
pub view TimetablePanel(outlook: Outlook, newcomer: Int?, on.apply: Weekend, children: view()) {
  var tab = Tab.courts
  var picked: Int? = none
  live fixtures = outlook.timetable.map(order_of_play) else []

  // The team that was picked may since have been taken off the list.
  live followed = if @picked is some(team) and team < outlook.draw.teams { @picked } else { none }
  live route = if @followed is some(team) {
    chances(team, outlook.draw.format, @fixtures)
  } else {
    List<Chance>()
  }

  <section id="timetable" class="panel" aria-label="Timetable" tabindex="-1">
    <header>
      <hgroup>
        <h2>"Timetable: {words.format_name(outlook.draw.format)}"</h2>
        <p>
          "{outlook.draw.teams} teams, {words.matches(outlook.draw.matches.size)}, at least {outlook.draw.guarantee} each"
        </p>
        if outlook.timetable is some(timetable) {
          <p class="busiest">"Busiest day: up to {words.matches(timetable.busiest_day())}"</p>
        }
      </hgroup>
      children()
      <FitBadge outlook={outlook}/>
    </header>
    <RemedyList outlook={outlook} on.apply={on.apply(value)}/>
    if why_no_timetable(outlook) is some(reason) {
      <p class="empty">{reason}</p>
    } else {
      <tabs.Tabs
        id="views"
        aria-label="Views of the timetable"
        items={Tab.all}
        selected={@tab}
        on.select={@tab = value}
      >
        view label(item) { {item.title} }
      </tabs.Tabs>
      <tabs.Panel id="views">
        match @tab {
          :courts => <CourtsTab
            outlook={outlook}
            fixtures={@fixtures}
            newcomer={newcomer}
            followed={@followed}
            route={@route}
          >
            <TeamPicker teams={outlook.draw.teams} followed={@followed} on.pick={@picked = value}/>
          </CourtsTab>
          :draw => <DrawTab draw={outlook.draw} fixtures={@fixtures}/>
          :list => <ListTab
            outlook={outlook}
            fixtures={@fixtures}
            followed={@followed}
            route={@route}
          >
            <TeamPicker teams={outlook.draw.teams} followed={@followed} on.pick={@picked = value}/>
          </ListTab>
        }
      </tabs.Panel>
    }
  </section>
}
