// The whole order of play and its download. Searching it, printing it and following a team each
// have a file of their own.
import test_tabs { css, open_tab }
import ./helpers { open_small_hall, open_with_third_place }

with test_tabs

test "the order of play lists every match, and downloads as it's listed" {
  tab = open_small_hall()
  tab.click("Order of play")
  expect tab.texts(css(".order tbody tr > :nth-child(3)"))
    == ["09:00–10:00", "10:00–11:00", "11:00–12:00", "12:30–13:30 Late"]
  tab.click("Download CSV")
  [file] = tab.downloads() else panic("one click is one file")
  expect file.name == "timetable.csv"
  expect file.body.utf8_lossy().lines()[1..] == [
    "1,Saturday,09:00–10:00,1,Quarter-final,Team 4 v Team 5,",
    "2,Saturday,10:00–11:00,1,Semi-final,Team 2 v Team 3,",
    "3,Saturday,11:00–12:00,1,Semi-final,Team 1 v Winner of #1,",
    "4,Saturday,12:30–13:30,1,Final,Winner of #3 v Winner of #2,Ends after closing",
  ]
}

test "a match that starts after midnight is given the next day" {
  tab = open_tab("/?teams=4&courts=1&match=60&rest=0&fri=no&sat=2300-2400&sun=no&lunch=no")
  expect tab.attribute(css(".match.final"), "aria-label")
    == "#3, Final: Winner of #1 v Winner of #2. Sun 01:00–02:00, court 1"
  tab.click("Order of play")
  expect tab.texts(css(".order tbody tr > :nth-child(2)")) == ["Saturday", "Sunday", "Sunday"]
  expect tab.texts(css(".order tbody tr > :nth-child(3)"))[..2]
    == ["23:00–24:00", "00:00–01:00 Late"]
}

test "a limit that the timetable already keeps leaves the download as it is" {
  tab = open_tab("/")
  tab.click("Order of play")
  tab.click("Download CSV")
  tab.type("Most matches a day", "4")
  tab.click("Download CSV")
  [before, after] = tab.downloads() else panic("two clicks are two files")
  expect after.body == before.body
}

test "the match for third place is in the download, and in a team's list as depending on results" {
  tab = open_with_third_place()
  tab.click("Order of play")
  tab.click("Download CSV")
  lines = tab.downloads()[0].body.utf8_lossy().lines()[1..].map(line => Text(line))
  expect lines.size == 32 and lines.count(line => line.contains("Third place")) == 1
  expect lines[30..] == [
    "31,Sunday,14:10–15:00,1,Third place,Loser of #29 v Loser of #30,",
    "32,Sunday,14:10–15:00,2,Final,Winner of #29 v Winner of #30,",
  ]

  tab.type("Follow a team", "Team 5")
  expect tab.texts(css(".whose")) == ["Team 5's matches: 3 are sure, and 6 depend on results."]
  expect tab.texts(css(".order tbody tr > :nth-child(1)"))
    == ["12", "17", "24", "27", "28", "29", "30", "31", "32"]
  expect tab.texts(css(".order tbody tr > :nth-child(5)"))[7] == "Third place"
  expect tab.texts(css(".order tbody tr > :nth-child(6)"))[7]
    == "Loser of #29 v Loser of #30 Depends on results"
}

test "overtime after Sunday is downloaded as Monday, and counts in a team's Sunday" {
  tab = open_tab("/?teams=4&courts=1&match=60&rest=0&fri=no&sat=no&sun=2300-2400&lunch=no")
  expect tab.is_visible("Timetable: Straight knockout")
  expect tab.texts(css("#timetable header .badge")) == ["2 h late"]
  tab.click("Order of play")
  tab.click("Download CSV")
  file = tab.downloads()[0]
  lines = file.text().lines().map(line => Text(line))
  expect file.body.starts_with("\u{feff}Match,")
  expect lines.first() == "Match,Day,Time,Court,Stage,Teams,Note"
  expect lines.last()
    == "3,Monday,01:00–02:00,1,Final,Winner of #1 v Winner of #2,Ends after closing"
  tab.type("Follow a team", "Team 1")
  expect tab.texts(css(".load")) == ["Sunday: up to 2 matches."]
}
