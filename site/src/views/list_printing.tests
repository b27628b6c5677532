// Printing the order of play.
import test_tabs { BrowserTab, css, open_tab, wait }
import ./helpers { SheetRow, download_rows, open_small_hall, print_on_a4 }

with test_tabs

fn expect_every_row(tab: BrowserTab, downloaded: [SheetRow]) {
  cells = downloaded.map(row => [row.number, row.day, row.time, row.court, row.stage, row.teams])
  for column in 0..6 {
    expect tab.texts(css(".order tbody tr > :nth-child({column + 1})"))
      == cells.map(row => row[column])
  }
}

test "a long order of play is printed whole, wherever the screen is scrolled to" {
  set_time_limit(120s)

  // A league of twenty has 190 matches, and then there are semi-finals and a final.
  tab = open_tab("/?teams=20&courts=8&match=45&rest=0&fri=no&sat=0800-2000&sun=0800-2000&lunch=no")
  tab.click("Order of play")
  rows = download_rows(tab)
  expect rows.size == 193
  tab.scroll_by(css(".order"), 0.0, each(0.0, 3000.0))
  expect 0 < tab.count(css(".order tbody tr")) < 50

  // A printer takes the rows as they are once the page has heard that printing starts.
  tab.fire_event(css("body"), "beforeprint")
  expect_every_row(tab, rows)

  // Unlike a printer, a test leaves the page running under its print styles. On a busy machine the
  // list then reacts to its new height by dropping rows, so the print starts again after that.
  print_on_a4(tab)
  tab.fire_event(css("body"), "afterprint")
  tab.fire_event(css("body"), "beforeprint")
  expect_every_row(tab, rows)

  // Paper doesn't scroll, so the last row has to lie inside the list's box.
  (list, final) = (tab.bounding_box(css(".order")), tab.bounding_boxes(css(".order tbody tr"))[192])
  expect final.height > 0.0 and final.y + final.height <= list.y + list.height + 1.0
  expect not tab.overflows_horizontally(css(".order"))
}

// Expects each match's six parts to be whole, on one line and inside the margins of A4.
fn expect_one_line_each(tab: BrowserTab, matches: Int) {
  parts = tab.bounding_boxes(css(".order td > :first-child"))
  expect parts.size == 6 * matches
  for row in parts.chunks(6) {
    expect row.all(part => part.height == row[0].height and part.y == row[0].y)
    expect row[0].x >= 0.0 and row[5].x + row[5].width <= 718.0
  }

  expect not tab.overflows_horizontally(css("html, .order, .order td"))
}

test "on A4, each of the example's matches has one line" {
  tab = open_tab("/")
  tab.click("Order of play")
  print_on_a4(tab)
  expect tab.is_visible("Winner of #29 v Winner of #30")
  expect_one_line_each(tab, 31)
}

test "on A4, a match has one line even with the longest names, and beside any mark" {
  set_time_limit(120s)
  late = "teams=40&courts=1&match=30&rest=0&format=knockout&fri=no&sat=0800-2400&sun=no"
  largest = "teams=64&courts=12&match=15&rest=0&fri=0000-2400&sat=0000-2400&sun=0000-2400"
  (query, followed, matches, marks) =
    each((late, "Follow a team…", 40, 8), (late, "Team 40", 7, 6 + 4), (largest, "Team 64", 67, 4))
  tab = open_tab("/?{query}&third=yes&lunch=no")
  tab.click("Order of play")
  tab.type("Follow a team", followed)
  print_on_a4(tab)
  expect tab.count(css(".order .badge, .order .unsure")) == marks
  expect_one_line_each(tab, matches)
}

test "a printout of a search says that it isn't the whole order of play" {
  tab = open_tab("/")
  tab.click("Order of play")
  expect tab.count(css(".partial")) == 0
  tab.type("Search the matches", "semi")
  wait(1s)
  print_on_a4(tab)
  expect tab.count(css(".order tbody tr")) == 2
  expect tab.is_visible(css(".partial", text: "The search for “semi” leaves 2 of 31 matches."))
}

test "no mark in the list covers any text, on screen or on paper" {
  tab = open_small_hall()
  tab.click("Order of play")
  tab.type("Follow a team", "Team 5")
  for is_on_paper in [false, true] {
    if is_on_paper { print_on_a4(tab) }
    expect tab.count(css(".order .badge")) == 1 and tab.count(css(".unsure")) == 2
    parts = tab.bounding_boxes(css(".order td > *"))
    for next in 1..parts.size { expect not parts[next].overlaps(parts[next - 1]) }
  }
}
