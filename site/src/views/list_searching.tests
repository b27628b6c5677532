// Searching the order of play.
import test_tabs { BrowserTab, css, open_tab, wait }
import ./helpers { SheetRow, download_rows, open_small_hall }

with test_tabs

test "the order of play gives each match its day and court, and can be searched" {
  tab = open_tab("/")
  tab.click("Order of play")
  tab.type("Search the matches", "semi")
  wait(1s)
  expect tab.texts(css(".order tbody tr > :nth-child(2)")) == ["Sunday", "Sunday"]
  expect tab.texts(css(".order tbody tr > :nth-child(4)")) == ["1", "2"]
}

// The numbers of the matches that a search leaves.
fn found_by(tab: BrowserTab, search: Str) -> List<Int> {
  tab.type("Search the matches", search)
  wait(1s)
  tab.texts(css(".order tbody tr > :first-child"))
    .map(it => it.replace(",", "").to_int() else panic("a number"))
}

test "a search takes a group, a team, a court or a match number as a whole" {
  tab = open_tab("/")
  tab.click("Order of play")
  expect found_by(tab, "Group A") == [1, 2, 6, 7, 14, 15]
  expect found_by(tab, "team 5") == [12, 17, 24] and found_by(tab, "Team 1") == [1, 7, 15]
  expect found_by(tab, "#29") == [29, 31] and found_by(tab, "#2") == [2]
  expect found_by(tab, "Court 1") == List.filled_by(16, at => 2 * at + 1)
  expect found_by(tab, "sunday court 1") == [21, 23, 25, 27, 29, 31]
  expect tab.texts(css(".partial")) == ["The search for “sunday court 1” leaves 6 of 31 matches."]
  expect found_by(tab, "Court 3").is_empty() and found_by(tab, "semi") == [29, 30]
  tab.type("Follow a team", "Team 5")
  expect found_by(tab, "Group D") == [12, 17, 24]
  tab.click("Download CSV")
  expect tab.downloads()[0].text().lines().size == 1 + 31
}

test "other words are still looked for anywhere in a row" {
  tab = open_tab("/")
  tab.click("Order of play")
  expect found_by(tab, "winner") == [29, 30, 31] and found_by(tab, "14:10 sun") == [31]
  expect found_by(tab, "gro sunday") == [21, 22, 23, 24]
  expect found_by(tab, "court 2 quarter") == [26, 28]
  expect found_by(tab, "FÍNAL 14:10-15:00") == [31] and found_by(tab, "31sunday").is_empty()
}

test "a search reaches the end of the longest list" {
  set_time_limit(120s)
  tab = open_tab(
    "/?teams=64&courts=12&match=15&rest=0&fri=0000-2400&sat=0000-2400&sun=0000-2400&lunch=no"
  )
  tab.click("Order of play")
  expect tab.attribute(css(".order table"), "aria-rowcount") == "2020"
  expect found_by(tab, "#2017") == [2017, 2019] and found_by(tab, "final") == [2017, 2018, 2019]
  for typed in ["1234", "1,234", "1.234", "๑๒๓๔"] { expect found_by(tab, typed) == [1234] }
  expect found_by(tab, "12,34").is_empty()
}

test "a search that finds nothing says so, and can be cleared" {
  tab = open_tab("/")
  tab.click("Order of play")
  expect found_by(tab, each("Court 3", "Court 1 monday", "monday")).is_empty()
  expect tab.is_visible("No results")
  tab.click("Clear filters")
  expect tab.is_focused("Search the matches")
  expect tab.value("Search the matches") == "" and tab.count(css(".partial")) == 0
  expect tab.texts(css(".order tbody tr > :first-child"))[..3] == ["1", "2", "3"]
}

// The day and the phrases that a row of the download answers, as someone would read them off it.
fn phrases_of(row: SheetRow) -> List<Text> {
  var phrases: List<Text> = ["#{row.number}", "Court {row.court}", row.day]
  if row.stage.starts_with("Group ") { phrases.push(row.stage) }
  for side in row.sides() {
    if side.starts_with("Team ") { phrases.push(side) }
    if side.cut('#').1 is some(number) { phrases.push("#{number}") }
  }

  phrases
}

test "a search for any team, court, group or match number lists just those matches" {
  set_time_limit(240s)

  // Each has teams, courts and matches whose numbers begin alike, as 1, 10 and 11 do.
  (teams, format) = each((12, "2x2"), (21, "7x1"), (22, "knockout"))
  tab = open_tab(
    "/?teams={teams}&courts=11&match=40&rest=0&third=yes&format={format}&fri=no&sat=0900-1100&sun=0900-1600&lunch=no"
  )
  tab.set_frame_rate(2)
  tab.click("Order of play")
  rows = download_rows(tab)
  var searches = List<List<Text>>()
  for number in 0..=rows.size + 1 { searches.push(["#{number}"]) }
  for team in 0..=teams + 1 { searches.push(["Team {team}"]) }
  for court in 0..=12 { searches.push(["Court {court}"]) }
  for letter in "ABCDEFGH".chars { searches.push(["Group {letter}"]) }

  // They narrow each other, whether they're from one match or from two.
  for at in 1..rows.size by 4 {
    searches.push(phrases_of(rows[at]))
    searches.push([phrases_of(rows[at])[1], phrases_of(rows[at - 1])[3]])
  }

  numbers = List.filled_by(rows.size, row => row + 1)
  for at, phrases in searches {
    typed = phrases.join(" ")
    expect found_by(tab, [typed, typed.lower_ascii(), typed.upper_ascii()][at % 3])
      == numbers.filter(number => phrases.all(it => phrases_of(rows[number - 1]).has(it)))
  }
}

test "a search doesn't look in a row's marks" {
  tab = open_small_hall()
  tab.click("Order of play")
  tab.type("Follow a team", "Team 5")
  expect tab.texts(css(".order tbody tr > :first-child")) == ["1", "3", "4"]
  expect tab.texts(css(".order tbody tr:has(.badge) > :first-child")) == ["4"]
  expect tab.texts(css(".order tbody tr:has(.unsure) > :first-child")) == ["3", "4"]
  expect tab.texts(css(".order .badge, .order .unsure"))
    == ["Depends on results", "Late", "Depends on results"]
  for mark in ["late", "depends"] {
    expect found_by(tab, mark).is_empty()
    expect tab.texts(css(".partial")) == ["The search for “{mark}” leaves 0 of 3 matches."]
  }

  expect found_by(tab, "final") == [1, 3, 4]
}
