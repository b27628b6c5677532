import ./format { Format, formats_for }
import ./samples { two_days }

fn late_entry(teams: Size, format: Format) -> LateEntry {
  LateEntry(Outlook(Draw(teams, format), two_days(2, 60, 30)))
}

test "a newcomer joins a smallest group, and plays everyone in it" {
  expect late_entry(16, :groups(4, 2)).group() == (0, 5)
  expect late_entry(16, :groups(4, 2)).extra_matches() == 4
  expect late_entry(14, :groups(4, 2)).group() == (1, 4)
  expect late_entry(14, :groups(4, 2)).extra_matches() == 3
}

test "a knockout needs one more match, and a new round only if it was full" {
  expect late_entry(16, :knockout).extra_matches() == 1
  expect late_entry(16, :knockout).adds_a_round()
  expect not late_entry(15, :knockout).adds_a_round()
}

test "a fourth team brings a second semi-final, and with it the match for third place" {
  three = Outlook(Draw(3, :knockout, wants_third_place: true), two_days(2, 60, 30))
  expect LateEntry(three).extra_matches() == 2
}

test "a late entry takes no format off the list" {
  teams = each(2..=64)
  expect formats_for(teams).all(format => formats_for(teams + 1).has(format))
}
