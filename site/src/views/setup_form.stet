// The fields. Each holds only values that make sense, so there's always an answer to show.
import icons { Icon }
import ../rules/setup { Setup, Teams }
import ../rules/weekend {
  Courts, DailyLimit, Day, Hours, MatchMinutes, RestMinutes, clock_step, max_daily_limit,
  minutes_per_day,
}
import ../words

pub view SetupForm(edit setup: Setup) {
  <aside class="panel" aria-label="Your tournament">
    <div class="numbers">
      <Stepper
        id="teams"
        label="Teams"
        range="2 to 64"
        less="One team fewer"
        more="One team more"
        down={Teams.of(@setup.teams - 1)}
        up={Teams.of(@setup.teams + 1)}
        on.step={@setup.teams = value}
      >
        <input
          id="teams"
          aria-labelledby="teams-label"
          inputmode="numeric"
          value={edit @setup.teams}
        />
      </Stepper>
      <Stepper
        id="courts"
        label="Courts"
        range="1 to 12"
        less="One court fewer"
        more="One court more"
        down={Courts.of(@setup.weekend.courts - 1)}
        up={Courts.of(@setup.weekend.courts + 1)}
        on.step={@setup.weekend.courts = value}
      >
        <input
          id="courts"
          aria-labelledby="courts-label"
          inputmode="numeric"
          value={edit @setup.weekend.courts}
        />
      </Stepper>
      <Stepper
        id="match"
        label="Match (min)"
        range="15 to 180"
        less="Shorter matches"
        more="Longer matches"
        down={MatchMinutes.of(five_below(@setup.weekend.match_minutes))}
        up={MatchMinutes.of(five_above(@setup.weekend.match_minutes))}
        on.step={@setup.weekend.match_minutes = value}
      >
        <input
          id="match"
          aria-labelledby="match-label"
          inputmode="numeric"
          value={edit @setup.weekend.match_minutes}
        />
      </Stepper>
      <Stepper
        id="rest"
        label="Rest (min)"
        range="0 to 240"
        less="Less rest"
        more="More rest"
        down={RestMinutes.of(five_below(@setup.weekend.rest_minutes))}
        up={RestMinutes.of(five_above(@setup.weekend.rest_minutes))}
        on.step={@setup.weekend.rest_minutes = value}
      >
        <input
          id="rest"
          aria-labelledby="rest-label"
          inputmode="numeric"
          value={edit @setup.weekend.rest_minutes}
        />
      </Stepper>
      <LimitSelect
        limit={@setup.weekend.daily_limit}
        on.change={@setup.weekend.daily_limit = value}
      />
      <label class="third">
        <input type="checkbox" checked={edit @setup.wants_third_place}/>
        "Match for third place"
      </label>
    </div>
    <p class="hint">
      "Count the warm-up and the change of court in a match's length. Rest is the least time that a team gets between two matches."
    </p>
    <p class="eyebrow">"Opening hours"</p>
    <div class="week">
      for day in Day.all {
        <HoursRow
          name={day.title}
          hours={@setup.weekend.hours(day)}
          is_needed={@setup.weekend.open_days() == [day]}
          on.change={@setup.weekend.days[Int(day)] = value}
        />
      }
      <HoursRow name="Lunch" hours={@setup.weekend.lunch} on.change={@setup.weekend.lunch = value}/>
    </div>
  </aside>
}

fn five_below(minutes: Int) -> Int { (minutes - 1).floor_div(5) * 5 }
fn five_above(minutes: Int) -> Int { (minutes / 5 + 1) * 5 }

// A number field between two buttons. `down` and `up` are none at the ends of its range.
view Stepper(
  id: HtmlName,
  label: Str,
  range: Str,
  less: Str,
  more: Str,
  down: Int?,
  up: Int?,
  on.step: Int,
  children: view(),
) {
  <div class="stepper">
    <label id="{id}-label" for={id}>{label}</label>
    <button
      class="icon ghost"
      aria-label={less}
      disabled={down is none}
      on.click={on.step(down else return)}
    >
      <Icon name={icons.minus}/>
    </button>
    children()
    <button
      class="icon ghost"
      aria-label={more}
      disabled={up is none}
      on.click={on.step(up else return)}
    >
      <Icon name={icons.plus}/>
    </button>
    <small class="range">"Enter {range}."</small>
  </div>
}

view LimitSelect(limit: DailyLimit?, on.change: DailyLimit?) {
  <div class="limit">
    <label for="limit">"Most matches a day"</label>
    <select id="limit" value={limit} on.change={on.change(value)}>
      <option value="">"No limit"</option>
      for most in 1..=max_daily_limit { <option value={most}>"{most}"</option> }
    </select>
  </div>
}

// `is_needed` keeps the only open day from being closed.
view HoursRow(name: Str, hours: Hours, is_needed: Bool = false, on.change: Hours) {
  <div class="hours">
    <label>
      <input
        type="checkbox"
        checked={hours.is_on}
        disabled={is_needed}
        on.change={on.change(Hours { ..hours, is_on: checked })}
      />
      {name}
    </label>
    <TimeSelect
      label="{name} from"
      time={hours.from}
      first={0}
      last={hours.to - clock_step}
      is_on={hours.is_on}
      on.change={on.change(Hours { ..hours, from: value })}
    />
    <span aria-hidden="true">"–"</span>
    <TimeSelect
      label="{name} until"
      time={hours.to}
      first={hours.from + clock_step}
      last={minutes_per_day}
      is_on={hours.is_on}
      on.change={on.change(Hours { ..hours, to: value })}
    />
  </div>
}

view TimeSelect(label: Str, time: Int, first: Int, last: Int, is_on: Bool, on.change: Int) {
  <select aria-label={label} disabled={not is_on} value={time} on.change={on.change(value)}>
    for option in first..=last by clock_step {
      <option value={option}>{words.clock(option)}</option>
    }
  </select>
}
