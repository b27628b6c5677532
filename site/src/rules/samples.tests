// Weekends, fields and small helpers for the other tests to use.
import ./format { Format, formats_for }
import ./timetable { Slot }
import ./weekend { Courts, Day, Hours, MatchMinutes, RestMinutes, Weekend }

pub const closed = Hours { is_on: false, from: 720, to: 780 }

pub fn open(from_hour: Int, to_hour: Int) -> Hours {
  Hours { is_on: true, from: from_hour * 60, to: to_hour * 60 }
}

pub fn at(day: Day, hour: Int, minute: Int = 0) -> Int { day.midnight + hour * 60 + minute }

// Saturday and Sunday, from 09:00 to 17:00.
pub fn two_days(courts: Courts, match_minutes: MatchMinutes, rest_minutes: RestMinutes) -> Weekend {
  Weekend {
    courts,
    match_minutes,
    rest_minutes,
    days: [closed, open(9, 17), open(9, 17)],
    lunch: closed,
  }
}

// Numbers of teams to generate. A test that does more with each takes a smaller range.
pub type UpTo12Teams = Int where 2 <= it <= 12
pub type UpTo14Teams = Int where 2 <= it <= 14
pub type UpTo20Teams = Int where 2 <= it <= 20
pub type UpTo24Teams = Int where 2 <= it <= 24

// The format that a generated number stands for.
pub fn pick_format(teams: Size, pick: u8) -> Format {
  formats = formats_for(teams)
  formats[pick % formats.size]
}

// The earliest that the hall can close on `day`, if it has to be open until the moment `finish`.
pub fn closing_for(day: Day, finish: Int) -> Int { (finish - day.midnight).ceil_div(15) * 15 }

pub fn add_to_checksum(edit checksum: Int, slots: [Slot]) {
  for slot in slots {
    checksum = (checksum * 31 + slot.start * 12 + slot.court) % 1_000_000_007
  }
}
