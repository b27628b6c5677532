import test_tabs { css, open_tab }
import ./helpers { open_with_limit }

with test_tabs

const remedies_for_17: List<Text> = [
  "Close at 16:45 on Sunday",
  "Cut matches to 45 min",
  "Use 3 courts",
  "Add Friday, 17:00–21:00",
]

test "each remedy makes the format on show fit" {
  tab = open_tab("/")
  expect tab.count(css(".remedies")) == 0
  tab.click("With a late entry")
  expect tab.texts(css(".remedies button")) == remedies_for_17
  tab.click(remedies_for_17[each(0..4)])
  expect tab.is_visible("Timetable: 4 groups + quarter-finals") and tab.count(css(".match")) == 35
  expect tab.texts(css("#timetable header .badge"))[0].starts_with("Fits")
  expect tab.count(css(".remedies")) == 0 and tab.count(css(".match.late")) == 0
}

test "a hopeless format gets a reason and no remedy" {
  tab = open_tab("/")
  tab.type("Teams", "40")
  tab.click("Show all 29 formats")
  tab.click("League")
  expect tab.texts(css(".remedies")) == [
    "It needs 780 matches, and the hall has room for 36. No single small change was found that makes it fit.",
  ]
}

test "a remedy changes the field that its button names, and no other" {
  tab = open_tab(
    "/?teams=9&courts=1&match=60&rest=0&fri=no&sat=0900-1700&sun=no&lunch=1200-1300&format=knockout"
  )
  before = tab.address()
  (button, from, to) = each(
    ("Close at 18:00 on Saturday", "sat=0900-1700", "sat=0900-1800"),
    ("Cut matches to 45 min", "match=60", "match=45"),
    ("Use 2 courts", "courts=1", "courts=2"),
    ("Add Sunday, 09:00–16:00", "sun=no", "sun=0900-1600"),
    ("Play through lunch", "lunch=1200-1300", "lunch=no"),
  )
  tab.click(button)
  expect before.contains(from) and tab.address() == before.replace(from, to)
  expect tab.texts(css("#timetable header .badge"))[0].starts_with("Fits")
}

const remedies_within_3: List<Text> = [
  "Close at 19:00 on Saturday",
  "Cut matches to 45 min",
  "Use 3 courts",
  "Add Friday, 17:00–21:00",
]

test "each remedy for a format that's over the daily limit makes it fit, and keeps the limit" {
  tab = open_with_limit(3)
  tab.click("Show all 13 formats")
  tab.click("4 groups + quarter-finals")
  expect tab.texts(css(".remedies button")) == remedies_within_3
  tab.click(remedies_within_3[each(0..4)])
  expect tab.is_visible("Timetable: 4 groups + quarter-finals") and tab.count(css(".doubt")) == 0
  expect tab.texts(css("#timetable header .badge"))[0].starts_with("Fits")
  expect tab.value("Most matches a day") == "3" and tab.is_visible("Busiest day: up to 3 matches")
}

test "a match for third place that makes the final late is mended without clearing the box" {
  tab = open_tab("/?teams=8&courts=1&match=60&rest=30&fri=no&sat=0900-1700&sun=no&lunch=no")
  expect tab.texts(css(".verdict h2")) == ["Straight knockout"]
  expect tab.texts(css(".verdict dd"))[2] == "Sat 16:30"
  tab.click("Match for third place")
  expect tab.texts(css(".verdict h2")) == ["No format fits 8 teams"]
  expect tab.count(css(".doubt")) == 0
  expect tab.attribute(css(".match[aria-label^='#7,']"), "aria-label")
    == "#7, Third place: Loser of #6 v Loser of #5. Sat 15:30–16:30, court 1"
  expect tab.attribute(css(".match.late"), "aria-label")
    == "#8, Final: Winner of #6 v Winner of #5. Sat 16:30–17:30, court 1"
  expect tab.texts(css("#timetable header .badge")) == ["30 min late"]

  tab.click(
    each(
      "Close at 17:30 on Saturday",
      "Cut matches to 55 min",
      "Use 2 courts",
      "Add Sunday, 09:00–16:00",
    )
  )
  expect tab.is_visible("Timetable: Straight knockout") and tab.count(css(".match")) == 8
  expect tab.texts(css("#timetable header .badge"))[0].starts_with("Fits")
  expect tab.is_checked("Match for third place")
}

test "a late timetable under a daily limit fits once the hall stays open until it ends" {
  tab = open_tab(
    "/?teams=22&courts=4&match=35&rest=75&limit=6&third=yes&format=2x1&fri=no&sat=0830-1930&sun=0830-1530&lunch=no"
  )
  expect tab.texts(css("#timetable header .badge")) == ["3 h 55 min late"]
  tab.click("Close at 19:30 on Sunday")
  expect tab.texts(css("#timetable header .badge")) == ["Fits, 5 min to spare"]
  expect tab.texts(css(".verdict h2")) == ["2 groups + final"]
  expect tab.texts(css(".verdict dd"))[0] == "10 matches"
}

test "a remedy keeps the format on show, even if another is then recommended" {
  tab = open_tab("/")
  tab.click("With a late entry")
  tab.click("Use 3 courts")
  expect tab.address().contains("&format=4x2&")
  expect tab.is_visible("Timetable: 4 groups + quarter-finals")
  expect tab.texts(css(".verdict h2")) == ["3 groups + knockout of 6"]
  expect tab.is_visible("Back to the recommended format")
}
