// What the organizer has to work with: the courts, the opening hours and the pace of play.
//
// A moment of the weekend is an Int, which counts the minutes since Friday began.

pub const minutes_per_day = 1440

// Opening hours are set by the quarter of an hour.
pub const clock_step = 15

pub const max_daily_limit = 10

pub type Courts = Int where 1 <= it <= 12, "Enter from 1 to 12 courts."
pub type MatchMinutes = Int where 15 <= it <= 180, "Enter a match length from 15 to 180 minutes."
pub type RestMinutes = Int where 0 <= it <= 240, "Enter a rest from 0 to 240 minutes."
pub type DailyLimit = Int where 1 <= it <= max_daily_limit

// Minutes since midnight.
pub type ClockTime = Int where 0 <= it <= minutes_per_day and it % clock_step == 0

pub table Day | title: Str | midnight: Int {
  friday      | "Friday"   | 0
  saturday    | "Saturday" | 1440
  sunday      | "Sunday"   | 2880
}

// A part of a day. One that's switched off keeps its times, for when it's switched on again.
pub data Hours { is_on: Bool, from: ClockTime, to: ClockTime } where from < to

// An unbroken stretch of the weekend in which the courts can be used.
pub data Session { from: Int, to: Int }

pub data Weekend {
  courts: Courts,
  match_minutes: MatchMinutes,
  rest_minutes: RestMinutes,
  days: [Hours; 3],
  lunch: Hours,
  // The most matches that a team may have in one day, whatever the results.
  daily_limit: DailyLimit? = none,
} where days[0].is_on or days[1].is_on or days[2].is_on

pub fn Weekend.hours(self, day: Day) -> Hours { @days[Int(day)] }

pub fn Weekend.open_days(self) -> List<Day> { Day.all.filter(day => @hours(day).is_on) }

pub fn Weekend.last_day(self) -> Day {
  claim @hours(result).is_on
  claim every day: Day {
    if @hours(day).is_on { day.midnight <= result.midnight }
  }

  if @hours(:sunday).is_on { return :sunday }
  if @hours(:saturday).is_on { :saturday } else { :friday }
}

// The moment at which the hall closes for the last time.
pub fn Weekend.closing(self) -> Int { @last_day().midnight + @hours(@last_day()).to }

// The least time from the start of a team's match to the start of its next.
pub fn Weekend.turnaround(self) -> Int { @match_minutes + @rest_minutes }

// What the claims mean by a match on `day`: it starts on that day, or else after it in the overtime
// of the last open day. Like the opening hours below, it shares nothing with the code.
pub spec fn is_on_day(weekend: Weekend, start: Int, day: Day) -> Bool {
  midnight = Int(day) * 24 * 60
  if any later in Int(day) + 1..3 { weekend.days[later].is_on } {
    midnight <= start < midnight + 24 * 60
  } else {
    midnight <= start and weekend.days[Int(day)].is_on
  }
}

pub fn Weekend.counts_for(self, start: Int, day: Day) -> Bool {
  claim result == is_on_day(self, start, day)

  min(start.floor_div(minutes_per_day), Int(@last_day())) == Int(day)
}

// What the claims mean by "inside the opening hours": every minute of the match is in the playing
// time of one day. It's written from the organizer's fields alone, and shares nothing with the
// code.
pub spec fn is_inside_hours(weekend: Weekend, start: Int, overtime: Int) -> Bool {
  any day in 0..3 {
    every minute in start..start + weekend.match_minutes {
      is_playing_time(weekend, day, minute, overtime)
    }
  }
}

spec fn is_playing_time(weekend: Weekend, day: Int, minute: Int, overtime: Int) -> Bool {
  require 0 <= day < 3

  (hours, lunch, clock) = (weekend.days[day], weekend.lunch, minute - day * 24 * 60)
  is_last_day = every later in day + 1..3 { not weekend.days[later].is_on }
  hours.is_on
    and hours.from <= clock < hours.to + (if is_last_day { overtime } else { 0 })
    and not (lunch.is_on and lunch.from <= clock < lunch.to)
}

// Whether a whole match can be played from `start`, if the hall stays open for `overtime` more
// minutes on its last day.
pub fn Weekend.is_open_for(self, start: Int, overtime: Int = 0) -> Bool {
  claim result == is_inside_hours(self, start, overtime)

  @is_open_on(:friday, start, overtime)
    or @is_open_on(:saturday, start, overtime)
    or @is_open_on(:sunday, start, overtime)
}

fn Weekend.is_open_on(self, day: Day, start: Int, overtime: Int) -> Bool {
  claim result == (every minute in start..start + @match_minutes {
    is_playing_time(self, Int(day), minute, overtime)
  })

  hours = @hours(day)
  from = start - day.midnight
  to = from + @match_minutes
  closes = hours.to + (if day == @last_day() { overtime } else { 0 })
  misses_lunch = not @lunch.is_on or to <= @lunch.from or from >= @lunch.to
  is_open = hours.is_on and hours.from <= from and to <= closes and misses_lunch

  // If any minute is closed, then so is the match's first, its last or the first of lunch.
  prove is_open
    == (is_playing_time(self, Int(day), start, overtime)
      and is_playing_time(self, Int(day), start + @match_minutes - 1, overtime)
      and (if from <= @lunch.from < to {
        is_playing_time(self, Int(day), day.midnight + @lunch.from, overtime)
      }))

  is_open
}

// The stretches in which matches can be played, in order.
pub fn Weekend.sessions(self, overtime: Int = 0) -> List<Session> {
  var sessions = List<Session>()
  for day in @open_days() {
    from = day.midnight + @hours(day).from
    to = day.midnight + @hours(day).to + (if day == @last_day() { overtime } else { 0 })
    if @lunch.is_on {
      sessions.push(Session { from, to: min(to, day.midnight + @lunch.from) })
      sessions.push(Session { from: max(from, day.midnight + @lunch.to), to })
    } else {
      sessions.push(Session { from, to })
    }
  }

  sessions.filter(session => session.from < session.to)
}

pub fn Weekend.sessions_on(self, day: Day, overtime: Int = 0) -> List<Session> {
  @sessions(overtime).filter(session => @counts_for(session.from, day))
}

// The first moment, from `earliest` on, at which the hall has time for a whole match.
pub fn next_start(sessions: [Session], earliest: Int, minutes: Int) -> Int? {
  for session in sessions {
    start = max(earliest, session.from)
    if start + minutes <= session.to { return start }
  }

  none
}

// How many matches the hall holds if no court ever waits.
pub fn Weekend.capacity(self, overtime: Int = 0) -> Int { @capacity_of(@sessions(overtime)) }

pub fn Weekend.capacity_of(self, sessions: [Session]) -> Int {
  @courts * sessions.sum(session => (session.to - session.from) / @match_minutes)
}

// The minutes of playing time that have gone by at `moment`, counting any past the last closing.
pub fn Weekend.minutes_open_until(self, moment: Int) -> Int {
  in_hours = @sessions().sum(session => max(min(session.to, moment) - session.from, 0))
  in_hours + max(moment - @closing(), 0)
}
