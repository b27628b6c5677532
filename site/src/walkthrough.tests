// The example in README.md, step by step.
import test_tabs { css, open_tab }
import ./views/helpers { print_on_a4 }

with test_tabs

test "the example in README.md runs as it's shown" {
  tab = open_tab("/")
  expect ["Teams", "Courts", "Match (min)", "Rest (min)"].map(field => tab.value(field))
    == ["16", "2", "50", "30"]
  expect tab.address().ends_with("&fri=no&sat=0900-1800&sun=0900-1600&lunch=no")

  expect tab.texts(css(".verdict h2")) == ["4 groups + quarter-finals"]
  expect tab.texts(css(".verdict dd"))[..3] == ["3 matches", "31 matches", "Sun 15:00"]
  expect tab.texts(css("#formats tbody tr"))[5].contains("4 37 Sun 17:30 1 h 30 min late")

  tab.click("With a late entry")
  expect tab.has_text(css("#late-entry"), "group A up to 5, which adds 4 matches.")
  expect tab.texts(css("#timetable header .badge")) == ["40 min late"]
  expect tab.count(css(".remedies button")) == 4

  tab.click("Close at 16:45 on Sunday")
  expect tab.texts(css("#timetable header .badge")) == ["Fits, 5 min to spare"]
  tab.click("Accept the entry")
  expect tab.value("Teams") == "17" and tab.is_visible("Timetable: 4 groups + quarter-finals")

  tab.click("Order of play")
  print_on_a4(tab)
  rows = tab.texts(css(".order tbody tr"))
  expect rows.size == 35
  expect rows[0] == "1 Saturday 09:00–09:50 1 Group A Team 8 v Team 17"
  expect rows[34] == "35 Sunday 15:50–16:40 1 Final Winner of #33 v Winner of #34"

  tab.set_printing(false)
  tab.type("Follow a team", "Team 17")
  print_on_a4(tab)
  expect tab.is_visible("Team 17's matches: 4 are sure, and 5 depend on results.")
  expect tab.count(css(".order tbody tr")) == 9
}
