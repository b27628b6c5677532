// Weekends for the other tests to use.
import ./weekend { Courts, Day, Hours, MatchMinutes, RestMinutes, Weekend }

pub const closed = Hours { is_on: false, from: 720, to: 780 }

pub fn open(from_hour: Int, to_hour: Int) -> Hours {
  Hours { is_on: true, from: from_hour * 60, to: to_hour * 60 }
}

pub fn at(day: Day, hour: Int, minute: Int = 0) -> Int { day.midnight + hour * 60 + minute }

// Saturday and Sunday, from 09:00 to 17:00.
pub fn two_days(courts: Courts, match_minutes: MatchMinutes, rest_minutes: RestMinutes) -> Weekend {
  Weekend {
    courts,
    match_minutes,
    rest_minutes,
    days: [closed, open(9, 17), open(9, 17)],
    lunch: closed,
  }
}
