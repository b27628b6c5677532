test "any time is written as a clock would show it, with 24:00 for the end of a day" {
  for minutes in 0..4 * minutes_per_day {
    (hour, minute) = (minutes / 60 % 24, minutes % 60)
    is_end_of_day = minutes > 0 and (hour, minute) == (0, 0)
    expect clock(minutes)
      == (if is_end_of_day { "24:00" } else { "{hour.zero_pad(2)}:{minute.zero_pad(2)}" })
  }
}
