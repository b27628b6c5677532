import test_tabs { css, open_tab }
import ./helpers { open_small_hall, open_with_third_place, print_on_a4 }

with test_tabs

test "the groups list their teams and their matches" {
  tab = open_tab("/")
  tab.click("With a late entry")
  tab.click("The draw")
  expect tab.texts(css(".group:first-child li")) == ["1", "8", "9", "16", "17"]
  expect tab.texts(css(".group small")) == ["10 matches", "6 matches", "6 matches", "6 matches"]
  expect tab.count(css(".tie")) == 7 and tab.count(css(".bye")) == 0
}

test "a link opens with its groups in a snake, where the last ones may be the larger" {
  tab = open_tab(
    "/?teams=14&courts=2&match=50&rest=30&fri=no&sat=0900-1800&sun=0900-1600&lunch=no&format=4x2"
  )
  tab.click("The draw")
  expect [1, 2, 3, 4].map(group => tab.texts(css(".group:nth-child({group}) li")).join(" "))
    == ["1 8 9", "2 7 10", "3 6 11 14", "4 5 12 13"]
}

test "the bracket has no box for a bye, and says who had one" {
  tab = open_small_hall()
  tab.click("The draw")
  expect tab.texts(css(".tie > small")) == [
    "#1 · Sat 09:00 · Court 1",
    "#3 · Sat 11:00 · Court 1",
    "#2 · Sat 10:00 · Court 1",
    "#4 · Sat 12:30 · Court 1",
  ]
  expect tab.texts(css(".tie p:has(.bye) span")) == ["Team 1", "Team 2", "Team 3"]
}

test "a league has no bracket" {
  tab = open_tab("/")
  tab.type("Teams", "5")
  tab.click("League")
  tab.click("The draw")
  expect tab.texts(css(".group small")) == ["10 matches"] and tab.count(css(".tie")) == 0
}

test "a printed bracket has its final on the paper" {
  tab = open_tab(
    "/?teams={each(8, 16, 64)}&courts=8&match=30&rest=0&fri=no&sat=0800-2000&sun=no&lunch=no&format=knockout&late=yes"
  )
  tab.click("The draw")
  print_on_a4(tab)
  final = tab.bounding_box(css(".tie.final"))
  expect final.width > 0.0 and final.x + final.width <= 718.0
  expect not tab.overflows_horizontally(css(".bracket"))
}

test "the match for third place is shown apart from the bracket, on screen and on paper" {
  tab = open_with_third_place()
  tab.click("The draw")
  for is_on_paper in [false, true] {
    if is_on_paper { print_on_a4(tab) }
    expect tab.is_visible("Third place") and tab.count(css(".bracket .tie")) == 7
    expect tab.texts(css(".bronze .tie > *"))
      == ["#31 · Sun 14:10 · Court 1", "Loser of #29", "Loser of #30"]
    (bracket, third) = (tab.bounding_box(css(".bracket")), tab.bounding_box(css(".bronze")))
    expect bracket.y + bracket.height <= third.y and not tab.overflows_horizontally(css(".bronze"))
  }
}

test "a draw without two semi-finals shows no match for third place" {
  tab = open_with_third_place()
  tab.type("Teams", "3")
  tab.click(each("Straight knockout", "League", "League + final"))
  tab.click("The draw")
  expect tab.count(css(".bronze .tie")) == 0 and tab.is_checked("Match for third place")
}
