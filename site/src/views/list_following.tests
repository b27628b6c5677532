// Following a team in the order of play.
import test_tabs { css, open_tab, wait }
import ./helpers { SheetRow, download_rows, open_small_hall, print_on_a4 }

with test_tabs

test "following a team lists its matches, and nobody else's" {
  tab = open_tab("/")
  tab.type("Follow a team", "Team 5")
  tab.click("Order of play")
  expect tab.texts(css(".order tbody tr > :nth-child(1)"))
    == ["12", "17", "24", "27", "28", "29", "30", "31"]
}

// What a captain would pick out of the download: each match's number, and whether it names the
// team.
fn picked_by_hand(downloaded: [SheetRow], team: Int) -> List<(Text, Bool)> {
  var names: List<Text> = ["Team {team}"], found = List<(Text, Bool)>()
  for row in downloaded {
    sides = row.sides()
    if not sides.any(side => names.has(side)) { continue }
    found.push((row.number, sides.has("Team {team}")))
    if row.stage.strip_prefix("Group ") is some(letter) {
      for place in ["1st", "2nd", "3rd", "4th"] { names.push("{place} in {letter}") }
    } else {
      names.push("Winner of #{row.number}")
      names.push("Loser of #{row.number}")
    }
  }

  found
}

test "each team's list has the matches that it can play, and marks those that it isn't sure of" {
  set_time_limit(120s)
  (teams, format) = each((6, "knockout"), (4, "1x0"), (6, "1x4"), (10, "3x1"), (11, "3x2"))
  third = each("no", "yes")
  tab = open_tab(
    "/?teams={teams}&courts=3&match=40&rest=20&fri=no&sat=0900-1800&sun=0900-1600&lunch=no&format={format}&third={third}"
  )
  tab.click("Order of play")
  downloaded = download_rows(tab)
  for team in 1..=teams {
    tab.type("Follow a team", "Team {team}")
    (numbers, rows) =
      (tab.texts(css(".order tbody tr > :first-child")), tab.texts(css(".order tbody tr")))
    expect List.filled_by(
      rows.size,
      at => (numbers[at], not rows[at].contains("Depends on results")),
    ) == picked_by_hand(downloaded, team)
  }
}

test "a team's list says whose it is, and can be searched, while the download keeps every match" {
  tab = open_tab("/")
  tab.click("Order of play")
  expect tab.count(css(".whose")) == 0 and tab.count(css(".unsure")) == 0
  tab.click("Download CSV")
  tab.type("Follow a team", "Team 5")
  expect tab.texts(css(".whose")) == ["Team 5's matches: 3 are sure, and 5 depend on results."]
  expect tab.texts(css(".order tbody tr > :nth-child(6)")) == [
    "Team 5 v Team 12",
    "Team 5 v Team 13",
    "Team 4 v Team 5",
    "1st in B v 2nd in D Depends on results",
    "1st in D v 2nd in B Depends on results",
    "Winner of #25 v Winner of #28 Depends on results",
    "Winner of #27 v Winner of #26 Depends on results",
    "Winner of #29 v Winner of #30 Depends on results",
  ]

  tab.type("Search the matches", "semi")
  wait(1s)
  expect tab.texts(css(".order tbody tr > :first-child")) == ["29", "30"]
  expect tab.texts(css(".partial")) == ["The search for “semi” leaves 2 of 8 matches."]
  expect tab.texts(css(".whose")) == ["Team 5's matches: 3 are sure, and 5 depend on results."]
  tab.click("Download CSV")
  [before, after] = tab.downloads() else panic("two clicks are two files")
  expect after.body == before.body and after.text().lines().size == 1 + 31

  tab.click("On court")
  expect tab.value("Follow a team") == "4" and tab.count(css(".match:not(.faded)")) == 8
}

test "a bye has no row in a team's list" {
  tab = open_small_hall()
  tab.click("Order of play")
  tab.type("Follow a team", "Team 1")
  expect tab.texts(css(".whose")) == ["Team 1's matches: 1 is sure, and 1 depends on results."]
  expect tab.texts(css(".order tbody tr > :nth-child(6)"))
    == ["Team 1 v Winner of #1", "Winner of #3 v Winner of #2 Depends on results"]
  tab.type("Follow a team", "Team 5")
  expect tab.texts(css(".order tbody tr > :nth-child(6)")) == [
    "Team 4 v Team 5",
    "Team 1 v Winner of #1 Depends on results",
    "Winner of #3 v Winner of #2 Depends on results",
  ]
}

test "the list has every match again once the team leaves the plan, or is no longer followed" {
  tab = open_tab("/")
  tab.click("With a late entry")
  tab.click("Order of play")
  tab.type("Follow a team", "Team 17")
  expect tab.texts(css(".order tbody tr:not(:has(.unsure)) > :nth-child(6)")).sorted()
    == ["Team 1 v Team 17", "Team 16 v Team 17", "Team 8 v Team 17", "Team 9 v Team 17"]
  tab.click("With a late entry")
  expect tab.count(css(".order tbody tr")) == 31 and tab.count(css(".whose")) == 0
  expect tab.value("Follow a team") == ""

  tab.type("Follow a team", "Team 1")
  expect tab.count(css(".order tbody tr")) == 8
  tab.type("Follow a team", "Follow a team…")
  expect tab.count(css(".order tbody tr")) == 31 and tab.count(css(".unsure")) == 0
}

test "a team's list is whole on screen and on paper, wherever the long one was scrolled to" {
  set_time_limit(120s)
  tab = open_tab("/?teams=20&courts=8&match=45&rest=0&fri=no&sat=0800-2000&sun=0800-2000&lunch=no")
  tab.resize(1280, 900)
  tab.click("Order of play")
  tab.scroll_by(css(".order"), 0.0, 6000.0)
  tab.type("Follow a team", "Team 20")
  for is_on_paper in [false, true] {
    if is_on_paper { print_on_a4(tab) }
    expect tab.is_visible("Team 20's matches: 19 are sure, and 3 depend on results.")
    expect tab.is_visible("Follow a team") == not is_on_paper
    expect tab.count(css(".order tbody tr")) == 22
    expect tab.texts(css(".unsure")) == List.filled(3, Text("Depends on results"))
    expect not tab.overflows_horizontally(css(".order td"))
  }
}

test "a team's list follows the format that's on show, through one that has no timetable" {
  tab = open_tab("/")
  tab.click("Order of play")
  tab.type("Follow a team", "Team 5")
  tab.click("Show all 13 formats")
  tab.click("Straight knockout")
  expect tab.texts(css(".whose")) == ["Team 5's matches: 1 is sure, and 3 depend on results."]
  tab.click("League")
  expect tab.count(css(".whose")) == 0
  tab.type("Teams", "5")
  expect tab.texts(css(".whose")) == ["Team 5's matches: 4 are sure."]
}

test "a team's days are given above its list, on screen and on paper" {
  tab = open_tab("/")
  tab.click("Order of play")
  expect tab.count(css(".load")) == 0
  tab.type("Follow a team", "Team 5")
  for is_on_paper in [false, true] {
    if is_on_paper { print_on_a4(tab) }
    expect tab.is_visible("Saturday: 2 matches. Sunday: up to 4 matches.")
    line = tab.bounding_box(css(".load"))
    expect line.y + line.height <= tab.bounding_box(css(".order")).y
  }
}

test "a late entry that leaves the plan and comes back is followed again, but not after a reload" {
  whose = "Team 17's matches: 4 are sure, and 5 depend on results."
  tab = open_tab("/")
  tab.click("With a late entry")
  tab.type("Follow a team", "Team 17")
  tab.click("Order of play")
  expect tab.texts(css(".whose")) == [whose]
  tab.click("With a late entry")
  tab.click("With a late entry")
  expect tab.texts(css(".whose")) == [whose]
  tab.reload()
  tab.click("Order of play")
  expect tab.is_checked("With a late entry")
  expect tab.value("Follow a team") == "" and tab.count(css(".whose")) == 0
}
