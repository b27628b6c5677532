import test_tabs { css, open_tab }
import ./helpers { open_small_hall, print_on_a4 }

with test_tabs

test "the groups list their teams and their matches" {
  tab = open_tab("/")
  tab.click("With a late entry")
  tab.click("The draw")
  expect tab.texts(css(".group:first-child li")) == ["1", "8", "9", "16", "17"]
  expect tab.texts(css(".group small")) == ["10 matches", "6 matches", "6 matches", "6 matches"]
  expect tab.count(css(".tie")) == 7 and tab.count(css(".bye")) == 0
}

test "a link opens with its groups in a snake, where the last ones may be the larger" {
  tab = open_tab(
    "/?teams=14&courts=2&match=50&rest=30&fri=no&sat=0900-1800&sun=0900-1600&lunch=no&format=4x2"
  )
  tab.click("The draw")
  expect [1, 2, 3, 4].map(group => tab.texts(css(".group:nth-child({group}) li")).join(" "))
    == ["1 8 9", "2 7 10", "3 6 11 14", "4 5 12 13"]
}

test "the bracket has no box for a bye, and says who had one" {
  tab = open_small_hall()
  tab.click("The draw")
  expect tab.texts(css(".tie > small")) == [
    "#1 · Sat 09:00 · Court 1",
    "#3 · Sat 11:00 · Court 1",
    "#2 · Sat 10:00 · Court 1",
    "#4 · Sat 12:30 · Court 1",
  ]
  expect tab.texts(css(".tie p:has(.bye) span")) == ["Team 1", "Team 2", "Team 3"]
}

test "a league has no bracket" {
  tab = open_tab("/")
  tab.type("Teams", "5")
  tab.click("League")
  tab.click("The draw")
  expect tab.texts(css(".group small")) == ["10 matches"] and tab.count(css(".tie")) == 0
}

test "a printed bracket has its final on the paper" {
  tab = open_tab(
    "/?teams={each(8, 16, 64)}&courts=8&match=30&rest=0&fri=no&sat=0800-2000&sun=no&lunch=no&format=knockout&late=yes"
  )
  tab.click("The draw")
  print_on_a4(tab)
  final = tab.bounding_box(css(".tie.final"))
  expect final.width > 0.0 and final.x + final.width <= 718.0
  expect not tab.overflows_horizontally(css(".bracket"))
}
