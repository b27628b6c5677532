import test_tabs { BrowserTab, css, open_tab, wait }
import ./helpers { SheetRow, download_rows, open_small_hall, open_with_third_place, print_on_a4 }

with test_tabs

test "the order of play lists every match, and downloads as it's listed" {
  tab = open_small_hall()
  tab.click("Order of play")
  expect tab.texts(css(".order tbody tr > :nth-child(3)"))
    == ["09:00–10:00", "10:00–11:00", "11:00–12:00", "12:30–13:30 Late"]
  tab.click("Download CSV")
  [file] = tab.downloads() else panic("one click is one file")
  expect file.name == "timetable.csv"
  expect file.body.utf8_lossy().lines()[1..] == [
    "1,Saturday,09:00–10:00,1,Quarter-final,Team 4 v Team 5,",
    "2,Saturday,10:00–11:00,1,Semi-final,Team 2 v Team 3,",
    "3,Saturday,11:00–12:00,1,Semi-final,Team 1 v Winner of #1,",
    "4,Saturday,12:30–13:30,1,Final,Winner of #3 v Winner of #2,Ends after closing",
  ]
}

test "the order of play gives each match its day and court, and can be searched" {
  tab = open_tab("/")
  tab.click("Order of play")
  tab.type("Search the matches", "semi")
  wait(1s)
  expect tab.texts(css(".order tbody tr > :nth-child(2)")) == ["Sunday", "Sunday"]
  expect tab.texts(css(".order tbody tr > :nth-child(4)")) == ["1", "2"]
}

// The numbers of the matches that a search leaves.
fn found_by(tab: BrowserTab, search: Str) -> List<Int> {
  tab.type("Search the matches", search)
  wait(1s)
  tab.texts(css(".order tbody tr > :first-child"))
    .map(it => it.replace(",", "").to_int() else panic("a number"))
}

test "a search takes a group, a team, a court or a match number as a whole" {
  tab = open_tab("/")
  tab.click("Order of play")
  expect found_by(tab, "Group A") == [1, 2, 6, 7, 14, 15]
  expect found_by(tab, "team 5") == [12, 17, 24] and found_by(tab, "Team 1") == [1, 7, 15]
  expect found_by(tab, "#29") == [29, 31] and found_by(tab, "#2") == [2]
  expect found_by(tab, "Court 1") == List.filled_by(16, at => 2 * at + 1)
  expect found_by(tab, "sunday court 1") == [21, 23, 25, 27, 29, 31]
  expect tab.texts(css(".partial")) == ["The search for “sunday court 1” leaves 6 of 31 matches."]
  expect found_by(tab, "Court 3").is_empty() and found_by(tab, "semi") == [29, 30]
  tab.type("Follow a team", "Team 5")
  expect found_by(tab, "Group D") == [12, 17, 24]
  tab.click("Download CSV")
  expect tab.downloads()[0].text().lines().size == 1 + 31
}

test "other words are still looked for anywhere in a row" {
  tab = open_tab("/")
  tab.click("Order of play")
  expect found_by(tab, "winner") == [29, 30, 31] and found_by(tab, "14:10 sun") == [31]
  expect found_by(tab, "gro sunday") == [21, 22, 23, 24]
  expect found_by(tab, "court 2 quarter") == [26, 28]
  expect found_by(tab, "FÍNAL 14:10-15:00") == [31] and found_by(tab, "31sunday").is_empty()
}

test "a search reaches the end of the longest list" {
  set_time_limit(120s)
  tab = open_tab(
    "/?teams=64&courts=12&match=15&rest=0&fri=0000-2400&sat=0000-2400&sun=0000-2400&lunch=no"
  )
  tab.click("Order of play")
  expect tab.attribute(css(".order table"), "aria-rowcount") == "2020"
  expect found_by(tab, "#2017") == [2017, 2019] and found_by(tab, "final") == [2017, 2018, 2019]
  for typed in ["1234", "1,234", "1.234", "๑๒๓๔"] { expect found_by(tab, typed) == [1234] }
  expect found_by(tab, "12,34").is_empty()
}

test "a search that finds nothing says so, and can be cleared" {
  tab = open_tab("/")
  tab.click("Order of play")
  expect found_by(tab, each("Court 3", "Court 1 monday", "monday")).is_empty()
  expect tab.is_visible("No results")
  tab.click("Clear filters")
  expect tab.is_focused("Search the matches")
  expect tab.value("Search the matches") == "" and tab.count(css(".partial")) == 0
  expect tab.texts(css(".order tbody tr > :first-child"))[..3] == ["1", "2", "3"]
}

// The day and the phrases that a row of the download answers, as someone would read them off it.
fn phrases_of(row: SheetRow) -> List<Text> {
  var phrases: List<Text> = ["#{row.number}", "Court {row.court}", row.day]
  if row.stage.starts_with("Group ") { phrases.push(row.stage) }
  for side in row.sides() {
    if side.starts_with("Team ") { phrases.push(side) }
    if side.cut('#').1 is some(number) { phrases.push("#{number}") }
  }

  phrases
}

test "a search for any team, court, group or match number lists just those matches" {
  set_time_limit(240s)

  // Each has teams, courts and matches whose numbers begin alike, as 1, 10 and 11 do.
  (teams, format) = each((12, "2x2"), (21, "7x1"), (22, "knockout"))
  tab = open_tab(
    "/?teams={teams}&courts=11&match=40&rest=0&third=yes&format={format}&fri=no&sat=0900-1100&sun=0900-1600&lunch=no"
  )
  tab.set_frame_rate(2)
  tab.click("Order of play")
  rows = download_rows(tab)
  var searches = List<List<Text>>()
  for number in 0..=rows.size + 1 { searches.push(["#{number}"]) }
  for team in 0..=teams + 1 { searches.push(["Team {team}"]) }
  for court in 0..=12 { searches.push(["Court {court}"]) }
  for letter in "ABCDEFGH".chars { searches.push(["Group {letter}"]) }

  // They narrow each other, whether they're from one match or from two.
  for at in 1..rows.size by 4 {
    searches.push(phrases_of(rows[at]))
    searches.push([phrases_of(rows[at])[1], phrases_of(rows[at - 1])[3]])
  }

  numbers = List.filled_by(rows.size, row => row + 1)
  for at, phrases in searches {
    typed = phrases.join(" ")
    expect found_by(tab, [typed, typed.lower_ascii(), typed.upper_ascii()][at % 3])
      == numbers.filter(number => phrases.all(it => phrases_of(rows[number - 1]).has(it)))
  }
}

test "a match that starts after midnight is given the next day" {
  tab = open_tab("/?teams=4&courts=1&match=60&rest=0&fri=no&sat=2300-2400&sun=no&lunch=no")
  expect tab.attribute(css(".match.final"), "aria-label")
    == "#3, Final: Winner of #1 v Winner of #2. Sun 01:00–02:00, court 1"
  tab.click("Order of play")
  expect tab.texts(css(".order tbody tr > :nth-child(2)")) == ["Saturday", "Sunday", "Sunday"]
  expect tab.texts(css(".order tbody tr > :nth-child(3)"))[..2]
    == ["23:00–24:00", "00:00–01:00 Late"]
}

fn expect_every_row(tab: BrowserTab, downloaded: [SheetRow]) {
  cells = downloaded.map(row => [row.number, row.day, row.time, row.court, row.stage, row.teams])
  for column in 0..6 {
    expect tab.texts(css(".order tbody tr > :nth-child({column + 1})"))
      == cells.map(row => row[column])
  }
}

test "a long order of play is printed whole, wherever the screen is scrolled to" {
  set_time_limit(120s)

  // A league of twenty has 190 matches, and then there are semi-finals and a final.
  tab = open_tab("/?teams=20&courts=8&match=45&rest=0&fri=no&sat=0800-2000&sun=0800-2000&lunch=no")
  tab.click("Order of play")
  rows = download_rows(tab)
  expect rows.size == 193
  tab.scroll_by(css(".order"), 0.0, each(0.0, 3000.0))
  expect 0 < tab.count(css(".order tbody tr")) < 50

  // A printer takes the rows as they are once the page has heard that printing starts.
  tab.fire_event(css("body"), "beforeprint")
  expect_every_row(tab, rows)

  // Unlike a printer, a test leaves the page running under its print styles. On a busy machine the
  // list then reacts to its new height by dropping rows, so the print starts again after that.
  print_on_a4(tab)
  tab.fire_event(css("body"), "afterprint")
  tab.fire_event(css("body"), "beforeprint")
  expect_every_row(tab, rows)

  // Paper doesn't scroll, so the last row has to lie inside the list's box.
  (list, final) = (tab.bounding_box(css(".order")), tab.bounding_boxes(css(".order tbody tr"))[192])
  expect final.height > 0.0 and final.y + final.height <= list.y + list.height + 1.0
  expect not tab.overflows_horizontally(css(".order"))
}

// Expects each match's six parts to be whole, on one line and inside the margins of A4.
fn expect_one_line_each(tab: BrowserTab, matches: Int) {
  parts = tab.bounding_boxes(css(".order td > :first-child"))
  expect parts.size == 6 * matches
  for row in parts.chunks(6) {
    expect row.all(part => part.height == row[0].height and part.y == row[0].y)
    expect row[0].x >= 0.0 and row[5].x + row[5].width <= 718.0
  }

  expect not tab.overflows_horizontally(css("html, .order, .order td"))
}

test "on A4, each of the example's matches has one line" {
  tab = open_tab("/")
  tab.click("Order of play")
  print_on_a4(tab)
  expect tab.is_visible("Winner of #29 v Winner of #30")
  expect_one_line_each(tab, 31)
}

test "on A4, a match has one line even with the longest names, and beside any mark" {
  set_time_limit(120s)
  late = "teams=40&courts=1&match=30&rest=0&format=knockout&fri=no&sat=0800-2400&sun=no"
  largest = "teams=64&courts=12&match=15&rest=0&fri=0000-2400&sat=0000-2400&sun=0000-2400"
  (query, followed, matches, marks) =
    each((late, "Follow a team…", 40, 8), (late, "Team 40", 7, 6 + 4), (largest, "Team 64", 67, 4))
  tab = open_tab("/?{query}&third=yes&lunch=no")
  tab.click("Order of play")
  tab.type("Follow a team", followed)
  print_on_a4(tab)
  expect tab.count(css(".order .badge, .order .unsure")) == marks
  expect_one_line_each(tab, matches)
}

test "a printout of a search says that it isn't the whole order of play" {
  tab = open_tab("/")
  tab.click("Order of play")
  expect tab.count(css(".partial")) == 0
  tab.type("Search the matches", "semi")
  wait(1s)
  print_on_a4(tab)
  expect tab.count(css(".order tbody tr")) == 2
  expect tab.is_visible(css(".partial", text: "The search for “semi” leaves 2 of 31 matches."))
}

test "following a team lists its matches, and nobody else's" {
  tab = open_tab("/")
  tab.type("Follow a team", "Team 5")
  tab.click("Order of play")
  expect tab.texts(css(".order tbody tr > :nth-child(1)"))
    == ["12", "17", "24", "27", "28", "29", "30", "31"]
}

// What a captain would pick out of the download: each match's number, and whether it names the
// team.
fn picked_by_hand(downloaded: [SheetRow], team: Int) -> List<(Text, Bool)> {
  var names: List<Text> = ["Team {team}"], found = List<(Text, Bool)>()
  for row in downloaded {
    sides = row.sides()
    if not sides.any(side => names.has(side)) { continue }
    found.push((row.number, sides.has("Team {team}")))
    if row.stage.strip_prefix("Group ") is some(letter) {
      for place in ["1st", "2nd", "3rd", "4th"] { names.push("{place} in {letter}") }
    } else {
      names.push("Winner of #{row.number}")
      names.push("Loser of #{row.number}")
    }
  }

  found
}

test "each team's list has the matches that it can play, and marks those that it isn't sure of" {
  set_time_limit(120s)
  (teams, format) = each((6, "knockout"), (4, "1x0"), (6, "1x4"), (10, "3x1"), (11, "3x2"))
  third = each("no", "yes")
  tab = open_tab(
    "/?teams={teams}&courts=3&match=40&rest=20&fri=no&sat=0900-1800&sun=0900-1600&lunch=no&format={format}&third={third}"
  )
  tab.click("Order of play")
  downloaded = download_rows(tab)
  for team in 1..=teams {
    tab.type("Follow a team", "Team {team}")
    (numbers, rows) =
      (tab.texts(css(".order tbody tr > :first-child")), tab.texts(css(".order tbody tr")))
    expect List.filled_by(
      rows.size,
      at => (numbers[at], not rows[at].contains("Depends on results")),
    ) == picked_by_hand(downloaded, team)
  }
}

test "a team's list says whose it is, and can be searched, while the download keeps every match" {
  tab = open_tab("/")
  tab.click("Order of play")
  expect tab.count(css(".whose")) == 0 and tab.count(css(".unsure")) == 0
  tab.click("Download CSV")
  tab.type("Follow a team", "Team 5")
  expect tab.texts(css(".whose")) == ["Team 5's matches: 3 are sure, and 5 depend on results."]
  expect tab.texts(css(".order tbody tr > :nth-child(6)")) == [
    "Team 5 v Team 12",
    "Team 5 v Team 13",
    "Team 4 v Team 5",
    "1st in B v 2nd in D Depends on results",
    "1st in D v 2nd in B Depends on results",
    "Winner of #25 v Winner of #28 Depends on results",
    "Winner of #27 v Winner of #26 Depends on results",
    "Winner of #29 v Winner of #30 Depends on results",
  ]

  tab.type("Search the matches", "semi")
  wait(1s)
  expect tab.texts(css(".order tbody tr > :first-child")) == ["29", "30"]
  expect tab.texts(css(".partial")) == ["The search for “semi” leaves 2 of 8 matches."]
  expect tab.texts(css(".whose")) == ["Team 5's matches: 3 are sure, and 5 depend on results."]
  tab.click("Download CSV")
  [before, after] = tab.downloads() else panic("two clicks are two files")
  expect after.body == before.body and after.text().lines().size == 1 + 31

  tab.click("On court")
  expect tab.value("Follow a team") == "4" and tab.count(css(".match:not(.faded)")) == 8
}

test "a bye has no row in a team's list" {
  tab = open_small_hall()
  tab.click("Order of play")
  tab.type("Follow a team", "Team 1")
  expect tab.texts(css(".whose")) == ["Team 1's matches: 1 is sure, and 1 depends on results."]
  expect tab.texts(css(".order tbody tr > :nth-child(6)"))
    == ["Team 1 v Winner of #1", "Winner of #3 v Winner of #2 Depends on results"]
  tab.type("Follow a team", "Team 5")
  expect tab.texts(css(".order tbody tr > :nth-child(6)")) == [
    "Team 4 v Team 5",
    "Team 1 v Winner of #1 Depends on results",
    "Winner of #3 v Winner of #2 Depends on results",
  ]
}

test "the list has every match again once the team leaves the plan, or is no longer followed" {
  tab = open_tab("/")
  tab.click("With a late entry")
  tab.click("Order of play")
  tab.type("Follow a team", "Team 17")
  expect tab.texts(css(".order tbody tr:not(:has(.unsure)) > :nth-child(6)")).sorted()
    == ["Team 1 v Team 17", "Team 16 v Team 17", "Team 8 v Team 17", "Team 9 v Team 17"]
  tab.click("With a late entry")
  expect tab.count(css(".order tbody tr")) == 31 and tab.count(css(".whose")) == 0
  expect tab.value("Follow a team") == ""

  tab.type("Follow a team", "Team 1")
  expect tab.count(css(".order tbody tr")) == 8
  tab.type("Follow a team", "Follow a team…")
  expect tab.count(css(".order tbody tr")) == 31 and tab.count(css(".unsure")) == 0
}

test "a team's list is whole on screen and on paper, wherever the long one was scrolled to" {
  set_time_limit(120s)
  tab = open_tab("/?teams=20&courts=8&match=45&rest=0&fri=no&sat=0800-2000&sun=0800-2000&lunch=no")
  tab.resize(1280, 900)
  tab.click("Order of play")
  tab.scroll_by(css(".order"), 0.0, 6000.0)
  tab.type("Follow a team", "Team 20")
  for is_on_paper in [false, true] {
    if is_on_paper { print_on_a4(tab) }
    expect tab.is_visible("Team 20's matches: 19 are sure, and 3 depend on results.")
    expect tab.is_visible("Follow a team") == not is_on_paper
    expect tab.count(css(".order tbody tr")) == 22
    expect tab.texts(css(".unsure")) == List.filled(3, Text("Depends on results"))
    expect not tab.overflows_horizontally(css(".order td"))
  }
}

test "no mark in the list covers any text, on screen or on paper" {
  tab = open_small_hall()
  tab.click("Order of play")
  tab.type("Follow a team", "Team 5")
  for is_on_paper in [false, true] {
    if is_on_paper { print_on_a4(tab) }
    expect tab.count(css(".order .badge")) == 1 and tab.count(css(".unsure")) == 2
    parts = tab.bounding_boxes(css(".order td > *"))
    for next in 1..parts.size { expect not parts[next].overlaps(parts[next - 1]) }
  }
}

test "a team's list follows the format that's on show, through one that has no timetable" {
  tab = open_tab("/")
  tab.click("Order of play")
  tab.type("Follow a team", "Team 5")
  tab.click("Show all 13 formats")
  tab.click("Straight knockout")
  expect tab.texts(css(".whose")) == ["Team 5's matches: 1 is sure, and 3 depend on results."]
  tab.click("League")
  expect tab.count(css(".whose")) == 0
  tab.type("Teams", "5")
  expect tab.texts(css(".whose")) == ["Team 5's matches: 4 are sure."]
}

test "a team's days are given above its list, on screen and on paper" {
  tab = open_tab("/")
  tab.click("Order of play")
  expect tab.count(css(".load")) == 0
  tab.type("Follow a team", "Team 5")
  for is_on_paper in [false, true] {
    if is_on_paper { print_on_a4(tab) }
    expect tab.is_visible("Saturday: 2 matches. Sunday: up to 4 matches.")
    line = tab.bounding_box(css(".load"))
    expect line.y + line.height <= tab.bounding_box(css(".order")).y
  }
}

test "a limit that the timetable already keeps leaves the download as it is" {
  tab = open_tab("/")
  tab.click("Order of play")
  tab.click("Download CSV")
  tab.type("Most matches a day", "4")
  tab.click("Download CSV")
  [before, after] = tab.downloads() else panic("two clicks are two files")
  expect after.body == before.body
}

test "the match for third place is in the download, and in a team's list as depending on results" {
  tab = open_with_third_place()
  tab.click("Order of play")
  tab.click("Download CSV")
  lines = tab.downloads()[0].body.utf8_lossy().lines()[1..].map(line => Text(line))
  expect lines.size == 32 and lines.count(line => line.contains("Third place")) == 1
  expect lines[30..] == [
    "31,Sunday,14:10–15:00,1,Third place,Loser of #29 v Loser of #30,",
    "32,Sunday,14:10–15:00,2,Final,Winner of #29 v Winner of #30,",
  ]

  tab.type("Follow a team", "Team 5")
  expect tab.texts(css(".whose")) == ["Team 5's matches: 3 are sure, and 6 depend on results."]
  expect tab.texts(css(".order tbody tr > :nth-child(1)"))
    == ["12", "17", "24", "27", "28", "29", "30", "31", "32"]
  expect tab.texts(css(".order tbody tr > :nth-child(5)"))[7] == "Third place"
  expect tab.texts(css(".order tbody tr > :nth-child(6)"))[7]
    == "Loser of #29 v Loser of #30 Depends on results"
}

test "overtime after Sunday is downloaded as Monday, and counts in a team's Sunday" {
  tab = open_tab("/?teams=4&courts=1&match=60&rest=0&fri=no&sat=no&sun=2300-2400&lunch=no")
  expect tab.is_visible("Timetable: Straight knockout")
  expect tab.texts(css("#timetable header .badge")) == ["2 h late"]
  tab.click("Order of play")
  tab.click("Download CSV")
  file = tab.downloads()[0]
  lines = file.text().lines().map(line => Text(line))
  expect file.body.starts_with("\u{feff}Match,")
  expect lines.first() == "Match,Day,Time,Court,Stage,Teams,Note"
  expect lines.last()
    == "3,Monday,01:00–02:00,1,Final,Winner of #1 v Winner of #2,Ends after closing"
  tab.type("Follow a team", "Team 1")
  expect tab.texts(css(".load")) == ["Sunday: up to 2 matches."]
}

test "a search doesn't look in a row's marks" {
  tab = open_small_hall()
  tab.click("Order of play")
  tab.type("Follow a team", "Team 5")
  expect tab.texts(css(".order tbody tr > :first-child")) == ["1", "3", "4"]
  expect tab.texts(css(".order tbody tr:has(.badge) > :first-child")) == ["4"]
  expect tab.texts(css(".order tbody tr:has(.unsure) > :first-child")) == ["3", "4"]
  expect tab.texts(css(".order .badge, .order .unsure"))
    == ["Depends on results", "Late", "Depends on results"]
  for mark in ["late", "depends"] {
    expect found_by(tab, mark).is_empty()
    expect tab.texts(css(".partial")) == ["The search for “{mark}” leaves 0 of 3 matches."]
  }

  expect found_by(tab, "final") == [1, 3, 4]
}

test "a late entry that leaves the plan and comes back is followed again, but not after a reload" {
  whose = "Team 17's matches: 4 are sure, and 5 depend on results."
  tab = open_tab("/")
  tab.click("With a late entry")
  tab.type("Follow a team", "Team 17")
  tab.click("Order of play")
  expect tab.texts(css(".whose")) == [whose]
  tab.click("With a late entry")
  tab.click("With a late entry")
  expect tab.texts(css(".whose")) == [whose]
  tab.reload()
  tab.click("Order of play")
  expect tab.is_checked("With a late entry")
  expect tab.value("Follow a team") == "" and tab.count(css(".whose")) == 0
}
