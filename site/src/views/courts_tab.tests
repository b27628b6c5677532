import test_tabs { css, open_tab }
import ../labels
import ./helpers { Medium, lay_out_on, open_small_hall, open_with_third_place, print_on_a4 }

with test_tabs

test "the chart names each match, and marks the one that's late" {
  tab = open_small_hall()
  expect tab.texts(css(".match b")) == ["4 v 5", "2 v 3", "1 v W1", "W3 v W2"]
  expect tab.attribute(css(".match.late"), "aria-label")
    == "#4, Final: Winner of #3 v Winner of #2. Sat 12:30–13:30, court 1"
  expect tab.texts(css("#timetable header .badge")) == ["30 min late"]
  expect tab.has_text(css(".verdict"), "no timetable was found")
}

test "the chart draws matches and closing time to scale" {
  tab = open_small_hall()
  lane = tab.bounding_box(css(".lane"))
  (final, closed) = (tab.bounding_box(css(".match.final")), tab.bounding_box(css(".closed")))

  // The lane runs from 09:00 to 14:00.
  hour = lane.width / 5.0
  expect (final.x - lane.x - 3.5 * hour).abs() < 1.0 and (final.width - hour).abs() < 1.0
  expect (closed.x - lane.x - 4.0 * hour).abs() < 1.0
}

test "the chart has a lane for each court, and no match at lunch" {
  tab = open_tab("/")
  expect tab.count(css(".lane")) == 4 and tab.count(css(".match")) == 31
  tab.click("Lunch")
  expect tab.texts(css(".day:first-child .lane:nth-child(4) .match small span:first-child"))
    == ["09:00", "09:50", "10:40", "13:00", "13:50", "14:40", "15:30", "16:20", "17:10"]
}

test "following a team shows its sure matches and its possible ones" {
  tab = open_tab("/")
  tab.type("Follow a team", "Team 5")
  expect tab.texts(css(".match:not(.faded, .possible) b")).sorted() == ["4 v 5", "5 v 12", "5 v 13"]
  expect tab.texts(css(".match.possible b")).sorted()
    == ["B1 v D2", "D1 v B2", "W25 v W28", "W27 v W26", "W29 v W30"]

  // It plays on Saturday at 13:10 and 15:40, and then on Sunday.
  expect tab.has_text(
    css(".follow p"),
    "Team 5 is sure of 3 matches. Its shortest rest between them is 1 h 40 min.",
  )
}

test "a team's shortest rest can be the one between two days" {
  tab = open_tab(
    "/?teams=4&courts=1&match=60&rest=0&fri=no&sat=2200-2400&sun=0000-0600&lunch=no&format=1x0"
  )

  // Team 2 plays at 23:00, 00:00 and 03:00.
  tab.type("Follow a team", "Team 2")
  expect tab.texts(css(".follow p"))
    == ["Team 2 is sure of 3 matches. Its shortest rest between them is 0 min."]
}

test "a team that withdraws is no longer followed" {
  tab = open_tab("/")
  tab.type("Follow a team", "Team 16")
  expect tab.count(css(".match.faded")) == 23
  tab.click("One team fewer")
  expect tab.count(css(".match.faded")) == 0 and tab.value("Follow a team") == ""
}

test "each court's lane has that court's matches" {
  tab = open_tab(
    "/?teams=4&courts=2&match=60&rest=0&fri=no&sat=0900-1300&sun=no&lunch=no&format=knockout"
  )
  expect tab.attribute(css(".lane:last-child .match"), "aria-label")
    == "#2, Semi-final: Team 2 v Team 3. Sat 09:00–10:00, court 2"
}

test "lunch is shaded" {
  tab = open_tab(
    "/?teams=4&courts=1&match=60&rest=0&fri=no&sat=0900-1400&sun=no&lunch=1100-1200&format=knockout"
  )
  (lane, lunch) = (tab.bounding_box(css(".lane")), tab.bounding_box(css(".closed")))
  hour = lane.width / 5.0
  expect (lunch.x - lane.x - 2.0 * hour).abs() < 1.0 and (lunch.width - hour).abs() < 1.0
}

test "the printed chart has the whole of the final's sides" {
  tab = open_tab("/?teams=24&courts=4&match=30&rest=30&fri=no&sat=0800-2000&sun=0800-2000&lunch=no")
  print_on_a4(tab)
  expect tab.texts(css(".match.final b")) == ["W137 v W138"]
  expect not tab.overflows_horizontally(css(".match.final"))
}

test "nothing in the chart is cut off or overprinted, on a screen or on paper" {
  set_time_limit(240s)
  (teams, courts, minutes, hours) = each(
    (16, 2, 50, "0900-1800"),
    (24, 8, 45, "0800-2000"),
    (24, 12, 60, "0800-1800"),
    (20, 2, 20, "0000-2400"),
    (46, 12, 15, "0800-2200"),
  )
  tab = open_tab(
    "/?teams={teams}&courts={courts}&match={minutes}&rest=0&fri=no&sat={hours}&sun={hours}&lunch=no"
  )
  last = tab.count(css(".match"))
  expect last >= 30
  for medium in [Medium.screen(360), :screen(1280), :screen(1920), :paper] {
    lay_out_on(tab, medium)

    // The last matches have the longest numbers, and the longest names for their sides.
    for number in last - 9..=last {
      expect not tab.overflows_horizontally(css(".match[aria-label^='#{number},']"))
    }

    blocks = tab.bounding_boxes(css(".match"))
    for at, sides in tab.bounding_boxes(css(".match b")) {
      expect blocks[at].y <= sides.y and sides.y + sides.height <= blocks[at].y + blocks[at].height
    }

    marks = tab.bounding_boxes(css(".day:first-child .hours span"))
    for next in 1..marks.size { expect not marks[next].overlaps(marks[next - 1]) }
  }
}

test "a short day that's drawn to the scale of a long one has real hours" {
  tab = open_tab("/?teams=30&courts=1&match=60&rest=0&fri=2300-2400&sat=no&sun=0000-2400&lunch=no")
  expect tab.texts(css(".day:first-child .hours span"))[25..]
    == ["24:00", "01:00", "02:00", "03:00"]
}

test "a narrow match keeps its group's letter" {
  tab = open_tab(
    "/?teams=20&courts=3&match=45&rest=30&fri=no&sat=0800-2100&sun=0900-1600&lunch=no&format=5x1"
  )
  tab.resize(1280, 900)
  expect tab.texts(css(".match[aria-label*='Team 5 v Team 6.']"))[0].ends_with(" 5 v 6 E")
}

test "every group match shows its letter whole, at any width and on paper" {
  set_time_limit(120s)
  (teams, groups, minutes, hours) =
    each((20, 5, 45, "0800-2100"), (12, 3, 90, "0900-1800"), (63, 21, 15, "0000-2400"))
  tab = open_tab(
    "/?teams={teams}&courts=3&match={minutes}&rest=0&fri=no&sat={hours}&sun={hours}&lunch=no&format={groups}x1"
  )
  for medium in [Medium.screen(360), :screen(800), :screen(1280), :screen(1920), :paper] {
    lay_out_on(tab, medium)
    for group in 0..groups {
      letter = labels.group_letter(group)
      shown = tab.texts(css(".match[aria-label*=', Group {letter}:']"))
      expect shown.size >= 3 and shown.all(text => text.ends_with(" {letter}"))
    }

    expect not tab.overflows_horizontally(css(".match"))
    blocks = tab.bounding_boxes(css(".match"))
    for line in tab.bounding_boxes(css(".match > *")).filter(it => it.height > 0.0) {
      expect blocks.any(
        block => block.y <= line.y and line.y + line.height <= block.y + block.height
      )
    }
  }
}

test "a followed team's days say \"up to\" only where results decide, and leave out an empty one" {
  hall = "courts=2&match=50&rest=30&sat=0900-1800"
  (plan, team, line) = each(
    ("teams=16&{hall}&sun=0900-1600", 5, "Saturday: 2 matches. Sunday: up to 4 matches."),
    ("teams=4&{hall}&sun=0900-1600&format=1x0", 1, "Saturday: 3 matches."),
    ("teams=2&{hall}&sun=0900-1600", 2, "Saturday: 1 match."),
    ("teams=5&{hall}&sun=no&format=knockout", 1, "Saturday: up to 2 matches."),
    ("teams=5&{hall}&sun=no&format=knockout", 5, "Saturday: up to 3 matches."),
  )
  tab = open_tab("/?{plan}&fri=no&lunch=no")
  expect tab.count(css(".load")) == 0
  tab.type("Follow a team", "Team {team}")
  expect tab.texts(css(".load")) == [line]
}

test "a final after midnight counts toward Saturday's limit" {
  tab = open_tab("/?teams=4&courts=1&match=60&rest=0&limit=2&fri=no&sat=2300-2400&sun=no&lunch=no")
  expect tab.texts(css("#timetable header .badge")) == ["2 h late"]
  tab.type("Follow a team", "Team 1")
  expect tab.texts(css(".load")) == ["Saturday: up to 2 matches."]
  tab.type("Most matches a day", "1")
  expect tab.is_visible("Timetable: Straight knockout") and tab.count(css(".load")) == 0
  expect tab.texts(css("#timetable header .badge")) == ["Over the daily limit"]
}

test "the chart has the match for third place beside the final, and on a followed team's route" {
  tab = open_with_third_place()
  third = css(".match[aria-label*='Third place']")
  expect tab.attribute(third, "aria-label")
    == "#31, Third place: Loser of #29 v Loser of #30. Sun 14:10–15:00, court 1"
  expect tab.attribute(css(".match.final"), "aria-label")
    == "#32, Final: Winner of #29 v Winner of #30. Sun 14:10–15:00, court 2"
  expect tab.texts(third)[0].ends_with("L29 v L30 3rd place")
  expect tab.has_text(css(".follow p"), "W12 is the winner of match #12. L12 is its loser.")
  for medium in [Medium.screen(360), :screen(1280), :screen(1920), :paper] {
    lay_out_on(tab, medium)
    expect not tab.overflows_horizontally(third)
  }

  tab.set_printing(false)
  tab.type("Follow a team", "Team 5")
  expect tab.texts(css(".match.possible b")).sorted()
    == ["B1 v D2", "D1 v B2", "L29 v L30", "W25 v W28", "W27 v W26", "W29 v W30"]
  expect tab.texts(css(".load")) == ["Saturday: 2 matches. Sunday: up to 4 matches."]
}

test "a team that starts in a semi-final is told that it plays again, win or lose" {
  tab = open_small_hall()
  tab.click("Match for third place")
  tab.type("Follow a team", "Team 1")
  expect tab.texts(css(".follow p")) == [
    "Team 1 is sure of 1 match. The dashed matches depend on its results. Win or lose, it plays one of them.",
  ]
  expect tab.texts(css(".load")) == ["Saturday: 2 matches."]
  tab.type("Follow a team", "Team 5")
  expect tab.texts(css(".follow p"))
    == ["Team 5 is sure of 1 match. The dashed matches depend on its results."]
  expect tab.texts(css(".load")) == ["Saturday: up to 3 matches."]
}
