import test_tabs { css, open_tab, wait }
import ./helpers { open_small_hall, print_on_a4 }

with test_tabs

test "the order of play lists every match, and downloads as it's listed" {
  tab = open_small_hall()
  tab.click("Order of play")
  expect tab.texts(css(".order tbody tr > :nth-child(3)"))
    == ["09:00–10:00", "10:00–11:00", "11:00–12:00", "12:30–13:30 Late"]
  tab.click("Download CSV")
  [file] = tab.downloads() else panic("one click is one file")
  expect file.name == "timetable.csv"
  expect file.body.utf8_lossy().lines()[1..] == [
    "1,Saturday,09:00–10:00,1,Quarter-final,Team 4 v Team 5,",
    "2,Saturday,10:00–11:00,1,Semi-final,Team 2 v Team 3,",
    "3,Saturday,11:00–12:00,1,Semi-final,Team 1 v Winner of #1,",
    "4,Saturday,12:30–13:30,1,Final,Winner of #3 v Winner of #2,Ends after closing",
  ]
}

test "the order of play gives each match its day and court, and can be searched" {
  tab = open_tab("/")
  tab.click("Order of play")
  tab.type("Search the matches", "semi")
  wait(1s)
  expect tab.texts(css(".order tbody tr > :nth-child(2)")) == ["Sunday", "Sunday"]
  expect tab.texts(css(".order tbody tr > :nth-child(4)")) == ["1", "2"]
}

test "a match that starts after midnight is given the next day" {
  tab = open_tab("/?teams=4&courts=1&match=60&rest=0&fri=no&sat=2300-2400&sun=no&lunch=no")
  expect tab.attribute(css(".match.final"), "aria-label")
    == "#3, Final: Winner of #1 v Winner of #2. Sun 01:00–02:00, court 1"
  tab.click("Order of play")
  expect tab.texts(css(".order tbody tr > :nth-child(2)")) == ["Saturday", "Sunday", "Sunday"]
  expect tab.texts(css(".order tbody tr > :nth-child(3)"))[..2]
    == ["23:00–24:00", "00:00–01:00 Late"]
}

test "a long order of play is printed whole, wherever the screen is scrolled to" {
  set_time_limit(120s)

  // A league of twenty has 190 matches, and then there are semi-finals and a final.
  tab = open_tab("/?teams=20&courts=8&match=45&rest=0&fri=no&sat=0800-2000&sun=0800-2000&lunch=no")
  tab.click("Order of play")
  tab.click("Download CSV")
  lines = tab.downloads()[0].body.utf8_lossy().lines()[1..].map(line => Text(line))
  expect lines.size == 193
  tab.scroll_by(css(".order"), 0.0, each(0.0, 3000.0))
  expect 0 < tab.count(css(".order tbody tr")) < 50

  print_on_a4(tab)
  for column in 0..6 {
    expect tab.texts(css(".order tbody tr > :nth-child({column + 1})"))
      == lines.map(line => Text(line.split(',').list()[column]))
  }

  // Paper doesn't scroll, so the last row has to lie inside the list's box.
  (list, final) = (tab.bounding_box(css(".order")), tab.bounding_boxes(css(".order tbody tr"))[192])
  expect final.height > 0.0 and final.y + final.height <= list.y + list.height + 1.0
  expect not tab.overflows_horizontally(css(".order"))
}

test "a printout of a search says that it isn't the whole order of play" {
  tab = open_tab("/")
  tab.click("Order of play")
  expect tab.count(css(".partial")) == 0
  tab.type("Search the matches", "semi")
  wait(1s)
  print_on_a4(tab)
  expect tab.count(css(".order tbody tr")) == 2
  expect tab.is_visible(css(".partial", text: "The search for “semi” leaves 2 of 31 matches."))
}

test "following a team lists its matches, and nobody else's" {
  tab = open_tab("/")
  tab.type("Follow a team", "Team 5")
  tab.click("Order of play")
  expect tab.texts(css(".order tbody tr > :nth-child(1)"))
    == ["12", "17", "24", "27", "28", "29", "30", "31"]
}

// What a captain would pick out of the download: each match's number, and whether it names the
// team.
fn picked_by_hand(csv: Str, team: Int) -> List<(Text, Bool)> {
  var names: List<Text> = ["Team {team}"], found = List<(Text, Bool)>()
  for line in csv.lines()[1..] {
    cells = line.split(',').list()
    sides = cells[5].split_text(" v ").list()
    if not sides.any(side => names.has(side)) { continue }
    found.push((cells[0], sides.has("Team {team}")))
    if cells[4].strip_prefix("Group ") is some(letter) {
      for place in ["1st", "2nd", "3rd", "4th"] { names.push("{place} in {letter}") }
    } else {
      names.push("Winner of #{cells[0]}")
    }
  }

  found
}

test "each team's list has the matches that it can play, and marks those that it isn't sure of" {
  set_time_limit(120s)
  (teams, format) = each((6, "knockout"), (4, "1x0"), (6, "1x4"), (10, "3x1"), (11, "3x2"))
  tab = open_tab(
    "/?teams={teams}&courts=3&match=40&rest=20&fri=no&sat=0900-1800&sun=0900-1600&lunch=no&format={format}"
  )
  tab.click("Order of play")
  tab.click("Download CSV")
  csv = tab.downloads()[0].body.utf8_lossy()
  for team in 1..=teams {
    tab.type("Follow a team", "Team {team}")
    (numbers, rows) =
      (tab.texts(css(".order tbody tr > :first-child")), tab.texts(css(".order tbody tr")))
    expect List.filled_by(
      rows.size,
      at => (numbers[at], not rows[at].contains("Depends on results")),
    ) == picked_by_hand(csv, team)
  }
}
