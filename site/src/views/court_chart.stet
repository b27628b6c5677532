// Draws how a timetable fills the courts, with a lane for each court on each day.
import ../labels
import ../rules/fixtures { Fixture }
import ../rules/route { Chance }
import ../rules/weekend { Day, Weekend }
import ../words

// The chart scrolls sideways sooner than draw a match or an hour narrower than this.
const match_pixels = 42
const names_pixels = 100

// The whole hours that a day's lanes span, in minutes since midnight.
data Axis { from: Int, to: Int }

fn Axis.new(day: Day, weekend: Weekend, fixtures: [Fixture]) -> Axis {
  hours = weekend.hours(day)
  last_end = fixtures.filter(it => it.day == day).map(it => it.end).max() else 0
  Axis { from: hours.from / 60 * 60, to: max(Int(hours.to), last_end).ceil_div(60) * 60 }
}

fn Axis.minutes(self) -> Int { @to - @from }

fn Axis.stretched_to(self, minutes: Int) -> Axis { Axis { from: @from, to: @from + minutes } }

fn Axis.percent(self, minutes: Int) -> F64 { F64(minutes) * 100.0 / F64(@minutes()) }

// Which matches stand out. `route` has a followed team's chance of playing each, or else is empty.
pub data Marks { newcomer: Int?, route: List<Chance> }

pub view CourtChart(weekend: Weekend, fixtures: [Fixture], marks: Marks) {
  // Each day starts at its own opening, and all are drawn to the scale of the longest.
  longest = weekend.open_days().map(day => Axis(day, weekend, fixtures).minutes()).max() else return

  <div class="chart" tabindex="0" role="group" aria-label="Matches on each court">
    <div
      class="days"
      style.min-width="{longest * match_pixels / min(weekend.match_minutes, 60) + names_pixels}px"
    >
      for day in weekend.open_days() {
        <DayLanes
          day={day}
          weekend={weekend}
          axis={Axis(day, weekend, fixtures).stretched_to(longest)}
          fixtures={fixtures.filter(it => it.day == day)}
          marks={marks}
        />
      }
    </div>
  </div>
}

view DayLanes(day: Day, weekend: Weekend, axis: Axis, fixtures: [Fixture], marks: Marks) {
  <div class="day">
    <h3>{day.title}</h3>
    <div class="hours" aria-hidden="true" style.--hours="{axis.minutes() / 60}">
      for hour in axis.from..=axis.to by 60 {
        <span style.left="{axis.percent(hour - axis.from)}%">{words.clock(hour)}</span>
      }
    </div>
    if fixtures.is_empty() {
      <p class="unused">"No matches on {day.title}."</p>
      return
    }
    for court in 0..weekend.courts {
      <span class="court">"Court {court + 1}"</span>
      <div class="lane" style.background-size="{axis.percent(60)}% 100%">
        <ClosedHours day={day} weekend={weekend} axis={axis}/>
        for fixture in fixtures if fixture.court == court {
          <Block fixture={fixture} axis={axis} marks={marks}/>
        }
      </div>
    }
  </div>
}

view ClosedHours(day: Day, weekend: Weekend, axis: Axis) {
  (hours, lunch) = (weekend.hours(day), weekend.lunch)

  <Shade axis={axis} from={axis.from} to={hours.from}/>
  if lunch.is_on {
    <Shade axis={axis} from={max(lunch.from, hours.from)} to={min(lunch.to, hours.to)}/>
  }
  <Shade axis={axis} from={hours.to} to={axis.to} is_deadline={day == weekend.last_day()}/>
}

view Shade(axis: Axis, from: Int, to: Int, is_deadline: Bool = false) {
  if from < to {
    <div
      class="closed"
      class.deadline={is_deadline}
      style.left="{axis.percent(from - axis.from)}%"
      style.width="{axis.percent(to - from)}%"
    ></div>
  }
}

view Block(fixture: Fixture, axis: Axis, marks: Marks) {
  game = fixture.game
  number = "#{fixture.number + 1}"
  (home, away) = (labels.short_side(game.home), "v\u{a0}{labels.short_side(game.away)}")

  <div
    class="match tinted"
    class.final={game.stage == :knockout(2)}
    class.added={marks.newcomer is some(team) and game.has(:team(team))}
    class.possible={marks.route.get(fixture.number) == :possible}
    class.faded={marks.route.get(fixture.number) == :impossible}
    class.late={fixture.is_late}
    role="img"
    aria-label={labels.summary(fixture)}
    data-tip={labels.summary(fixture)}
    style.--hue="{labels.hue(game.stage)}"
    style.--shade="{labels.shade(game.stage)}"
    style.left="{axis.percent(fixture.start - axis.from)}%"
    style.width="{axis.percent(fixture.end - fixture.start)}%"
  >
    <small style.--letters="{number.size}">
      <span class="roomy">{words.clock(fixture.start)}</span><span>{number}</span>
    </small>
    <b style.--home="{home.char_count()}" style.--away="{away.char_count()}">"{home} {away}"</b>
    <small class="roomy">{labels.short_stage(game.stage)}</small>
    if game.stage is :group(group) { <small class="letter">{labels.group_letter(group)}</small> }
  </div>
}
