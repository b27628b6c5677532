import test_tabs { css, open_tab, wait }
import ./helpers { open_small_hall }

with test_tabs

test "the order of play lists every match, and downloads as it's listed" {
  tab = open_small_hall()
  tab.click("Order of play")
  expect tab.texts(css(".order tbody tr > :nth-child(3)"))
    == ["09:00–10:00", "10:00–11:00", "11:00–12:00", "12:30–13:30 Late"]
  tab.click("Download CSV")
  [file] = tab.downloads() else panic("one click is one file")
  expect file.name == "timetable.csv"
  expect file.body.utf8_lossy().lines()[1..] == [
    "1,Saturday,09:00–10:00,1,Quarter-final,Team 4 v Team 5,",
    "2,Saturday,10:00–11:00,1,Semi-final,Team 2 v Team 3,",
    "3,Saturday,11:00–12:00,1,Semi-final,Team 1 v Winner of #1,",
    "4,Saturday,12:30–13:30,1,Final,Winner of #3 v Winner of #2,Ends after closing",
  ]
}

test "the order of play gives each match its day and court, and can be searched" {
  tab = open_tab("/")
  tab.click("Order of play")
  tab.type("Search the matches", "semi")
  wait(1s)
  expect tab.texts(css(".order tbody tr > :nth-child(2)")) == ["Sunday", "Sunday"]
  expect tab.texts(css(".order tbody tr > :nth-child(4)")) == ["1", "2"]
}

test "a match that starts after midnight is given the next day" {
  tab = open_tab("/?teams=4&courts=1&match=60&rest=0&fri=no&sat=2300-2400&sun=no&lunch=no")
  expect tab.attribute(css(".match.final"), "aria-label")
    == "#3, Final: Winner of #1 v Winner of #2. Sun 01:00–02:00, court 1"
  tab.click("Order of play")
  expect tab.texts(css(".order tbody tr > :nth-child(2)")) == ["Saturday", "Sunday", "Sunday"]
  expect tab.texts(css(".order tbody tr > :nth-child(3)"))[..2]
    == ["23:00–24:00", "00:00–01:00 Late"]
}
