// The page opens on 16 teams and 2 courts, with matches of 50 minutes and rests of 30. A court
// holds 10 matches on Saturday and 8 on Sunday, so the hall holds 36.
import test_tabs { BrowserTab, css, open_tab, wait }

with test_tabs

test "the first screen recommends a format" {
  tab = open_tab("/")
  expect tab.texts(css(".verdict h2")) == ["4 groups + quarter-finals"]

  // Saturday has 20 group matches. Sunday has 4 more, 4 quarter-finals, 2 semi-finals and a final.
  expect tab.texts(css(".verdict dd")) == ["3 matches", "31 matches", "Sun 15:00", "40 min late"]
  expect tab.is_visible("It ends with 1 h to spare")
}

test "more courts buy more play" {
  tab = open_tab("/")
  tab.type("Courts", "4")
  expect tab.texts(css(".verdict dd"))[0] == "7 matches"
  tab.click("One court fewer")
  expect tab.value("Courts") == "3"
  expect tab.texts(css(".verdict dd"))[0] == "4 matches"
}

test "when nothing fits, the page says why" {
  tab = open_tab("/")
  tab.type("Courts", "1")
  tab.type("Teams", "20")
  expect tab.texts(css(".verdict h2")) == ["No format fits 20 teams"]
  expect tab.has_text(css(".verdict"), "It needs 19 matches, and the hall has room for 18.")
}

test "a number that's out of range is turned down" {
  tab = open_tab("/")
  expect not tab.is_visible("Enter 2 to 64.")
  tab.type("Teams", each("", "1", "65", "-3", "2.5", "many"))
  expect tab.is_visible("Yes, it fits. Recommended for 16 teams")
  tab.focus("Courts")
  expect tab.value("Teams") == "16"
}

test "a number that grows too large as it's typed leaves no trace, and its range is shown" {
  tab = open_tab("/")
  tab.type("Teams", "")
  for key in ["1", "2", "0"] { tab.press(key) }
  expect tab.value("Teams") == "120" and tab.is_visible("Enter 2 to 64.")
  expect tab.is_visible("Yes, it fits. Recommended for 16 teams")
}

test "the buttons step to multiples of five, and stop at the ends" {
  tab = open_tab("/")
  tab.type("Match (min)", "42")
  tab.click("Longer matches")
  expect tab.value("Match (min)") == "45"
  tab.type("Rest (min)", "3")
  tab.click("Less rest")
  expect tab.value("Rest (min)") == "0" and tab.is_disabled("Less rest")
}

test "the last open day can't be closed, and a closed day keeps its hours" {
  tab = open_tab("/")
  tab.type("Sunday until", "20:00")
  tab.click("Sunday")
  expect tab.is_disabled("Saturday") and tab.is_disabled("Sunday until")
  expect tab.texts(css(".verdict h2")) == ["Straight knockout"]
  tab.click("Sunday")

  // Until 20:00 the hall holds 46, and groups of six, five and five need 35 + 5.
  expect tab.texts(css(".verdict dd"))[..2] == ["4 matches", "40 matches"]
}

// Five teams on one court, with matches of an hour, from 09:00 to 13:00 on Saturday alone. That's
// room for just the four matches of a knockout, but the rest before the final makes it late.
fn open_small_hall() -> BrowserTab {
  tab = open_tab("/")
  tab.type("Teams", "5")
  tab.type("Courts", "1")
  tab.type("Match (min)", "60")
  tab.click("Sunday")
  tab.type("Saturday until", "13:00")
  tab
}

test "the chart names each match, and marks the one that's late" {
  tab = open_small_hall()
  expect tab.texts(css(".match b")) == ["4 v 5", "2 v 3", "1 v W1", "W3 v W2"]
  expect tab.attribute(css(".match.late"), "aria-label")
    == "#4, Final: Winner of #3 v Winner of #2. Sat 12:30–13:30, court 1"
  expect tab.texts(css("#timetable header .badge")) == ["30 min late"]
  expect tab.has_text(css(".verdict"), "no timetable was found")
}

test "the chart draws matches and closing time to scale" {
  tab = open_small_hall()
  lane = tab.bounding_box(css(".lane"))
  (final, closed) = (tab.bounding_box(css(".match.final")), tab.bounding_box(css(".closed")))

  // The lane runs from 09:00 to 14:00.
  hour = lane.width / 5.0
  expect (final.x - lane.x - 3.5 * hour).abs() < 1.0 and (final.width - hour).abs() < 1.0
  expect (closed.x - lane.x - 4.0 * hour).abs() < 1.0
}

test "the chart has a lane for each court, and no match at lunch" {
  tab = open_tab("/")
  expect tab.count(css(".lane")) == 4 and tab.count(css(".match")) == 31
  tab.click("Lunch")
  expect tab.texts(css(".day:first-child .lane:nth-child(4) .match small span:first-child"))
    == ["09:00", "09:50", "10:40", "13:00", "13:50", "14:40", "15:30", "16:20", "17:10"]
}

fn table_column(tab: BrowserTab, position: Int) -> List<Text> {
  tab.texts(css("#formats tbody tr > :nth-child({position})"))
}

test "the table compares guarantees, counts and finishing times" {
  tab = open_tab("/")
  expect tab.texts(css("#formats .row-link")) == [
    "Straight knockout",
    "5 groups + knockout of 5",
    "5 groups + knockout of 10",
    "4 groups + semi-finals",
    "4 groups + quarter-finals",
    "3 groups + knockout of 3",
    "3 groups + knockout of 6",
  ]
  expect table_column(tab, 2) == ["1", "2", "2", "3", "3", "4", "4"]

  // Five groups have 6 + 4 × 3 matches, four have 4 × 6, and three have 15 + 2 × 10.
  expect table_column(tab, 3) == ["15", "22", "27", "27", "31", "37", "40"]

  // The knockout has six turns on the courts, a rest, the semi-finals, a rest and the final.
  expect table_column(tab, 4)[0] == "Sat 16:40"

  expect table_column(tab, 5).map(it => it.starts_with("Fits"))
    == [true, true, true, true, true, false, false]
  expect tab.texts(css("tr:has(.best) .row-link")) == ["4 groups + quarter-finals"]
  expect tab.has_text(css("#formats"), "The hall has room for 36 matches.")

  // The knockout leaves 80 minutes of Saturday and seven hours of Sunday, but not the night
  // between.
  tab.click("Straight knockout")
  expect tab.texts(css("#timetable header .badge")) == ["Fits, 8 h 20 min to spare"]
}

test "the full list has the formats that are far too long" {
  tab = open_tab("/")
  tab.click("Show all 13 formats")
  expect table_column(tab, 3)[7..] == ["57", "59", "63", "120", "121", "123"]
  tab.click("League")
  expect tab.texts(css("#timetable header .badge")) == ["Over 6 h late"]
  expect tab.count(css(".match")) == 0
  tab.click("Show the short list")
  expect tab.texts(css("#formats [aria-current]")) == ["League"]
}

test "a chosen format stays as the fields change, for as long as it's on offer" {
  tab = open_tab("/")
  tab.click("5 groups + knockout of 10")
  tab.click("One court more")
  expect tab.is_visible("Timetable: 5 groups + knockout of 10") and tab.count(css(".match")) == 27
  tab.type("Teams", "2")
  expect tab.is_visible("Timetable: Straight knockout") and tab.count(css(".match")) == 1
  tab.type("Teams", "16")
  tab.click("Back to the recommended format")
  expect tab.is_visible("Timetable: 3 groups + knockout of 6")
}

test "a late entry breaks the recommended format, and the page names the one to play instead" {
  tab = open_tab("/")
  expect tab.has_text(
    css("#late-entry"),
    "team 17 would bring group A up to 5, which adds 4 matches.",
  )

  // Four more matches take two more turns on the courts, which is 100 minutes.
  expect tab.texts(css(".summary b")) == ["Sun 15:00", "Sun 16:40"]
  expect tab.texts(css(".summary .badge")) == ["Fits, 1 h to spare", "40 min late"]
  expect tab.texts(css(".summary p"))[3..] == ["17 teams", "35 matches", "At least 3 each"]
  expect tab.texts(css(".advice")) == [
    "With 17 teams, the format to play is 4 groups + semi-finals, which fits and guarantees 3 matches.",
  ]
  expect table_column(tab, 6)[..5] == ["Fits", "Fits", "Fits", "Fits", "40 min late"]
}

test "a late entry can be drawn without being accepted" {
  tab = open_tab("/")
  tab.click("Show it in the timetable")
  tab.click("Show it in the timetable")
  expect tab.count(css(".match")) == 35 and tab.value("Teams") == "16"
  expect tab.texts(css(".match.added b")).sorted() == ["1 v 17", "13 v 17", "5 v 17", "9 v 17"]
  tab.click("With a late entry")
  expect tab.count(css(".match")) == 31 and tab.count(css(".match.added")) == 0
}

test "accepting a late entry gives what the page said it would" {
  tab = open_tab("/")
  tab.click("With a late entry")
  tab.click("Accept the entry")
  expect tab.value("Teams") == "17" and not tab.is_checked("With a late entry")
  expect tab.texts(css(".verdict h2")) == ["4 groups + semi-finals"]
  expect tab.count(css(".match")) == 31
}

test "a late entry is worked out for the format that's picked, and for the largest field" {
  tab = open_tab("/")
  tab.click("Straight knockout")
  expect tab.has_text(
    css("#late-entry"),
    "team 17 would be the bottom seed, which adds 1 match and a new first round.",
  )
  tab.type("Teams", "64")
  expect tab.texts(css(".advice")) == ["No format fits 65 teams."]
  expect tab.is_disabled("Accept the entry")
}

const remedies_for_17: List<Text> = [
  "Close at 16:45 on Sunday",
  "Cut matches to 45 min",
  "Use 3 courts",
  "Add Friday, 17:00–21:00",
]

test "each remedy makes the format on show fit" {
  tab = open_tab("/")
  expect tab.count(css(".remedies")) == 0
  tab.click("With a late entry")
  expect tab.texts(css(".remedies button")) == remedies_for_17
  tab.click(remedies_for_17[each(0..4)])
  expect tab.is_visible("Timetable: 4 groups + quarter-finals") and tab.count(css(".match")) == 35
  expect tab.texts(css("#timetable header .badge"))[0].starts_with("Fits")
  expect tab.count(css(".remedies")) == 0 and tab.count(css(".match.late")) == 0
}

test "a hopeless format gets a reason and no remedy" {
  tab = open_tab("/")
  tab.type("Teams", "40")
  tab.click("Show all 29 formats")
  tab.click("League")
  expect tab.texts(css(".remedies")) == [
    "It needs 780 matches, and the hall has room for 36. No single small change was found that makes it fit.",
  ]
}

test "following a team shows its sure matches and its possible ones" {
  tab = open_tab("/")
  tab.type("Follow a team", "Team 5")
  expect tab.texts(css(".match:not(.faded, .possible) b")).sorted() == ["1 v 5", "5 v 13", "5 v 9"]
  expect tab.texts(css(".match.possible b")).sorted()
    == ["A1 v C2", "C1 v A2", "W25 v W28", "W27 v W26", "W29 v W30"]
  expect tab.has_text(
    css(".follow p"),
    "Team 5 is sure of 3 matches. Its shortest rest between them is 50 min.",
  )
}

test "a team that withdraws is no longer followed" {
  tab = open_tab("/")
  tab.type("Follow a team", "Team 16")
  expect tab.count(css(".match.faded")) == 23
  tab.click("One team fewer")
  expect tab.count(css(".match.faded")) == 0 and tab.value("Follow a team") == ""
}

test "the groups list their teams and their matches" {
  tab = open_tab("/")
  tab.click("With a late entry")
  tab.click("The draw")
  expect tab.texts(css(".group:first-child li")) == ["1", "5", "9", "13", "17"]
  expect tab.texts(css(".group small")) == ["10 matches", "6 matches", "6 matches", "6 matches"]
  expect tab.count(css(".tie")) == 7 and tab.count(css(".bye")) == 0
}

test "the bracket has no box for a bye, and says who had one" {
  tab = open_small_hall()
  tab.click("The draw")
  expect tab.texts(css(".tie > small")) == [
    "#1 · Sat 09:00 · Court 1",
    "#3 · Sat 11:00 · Court 1",
    "#2 · Sat 10:00 · Court 1",
    "#4 · Sat 12:30 · Court 1",
  ]
  expect tab.texts(css(".tie p:has(.bye) span")) == ["Team 1", "Team 2", "Team 3"]
}

test "a league has no bracket" {
  tab = open_tab("/")
  tab.type("Teams", "5")
  tab.click("League")
  tab.click("The draw")
  expect tab.texts(css(".group small")) == ["10 matches"] and tab.count(css(".tie")) == 0
}

test "the order of play lists every match, and downloads as it's listed" {
  tab = open_small_hall()
  tab.click("Order of play")
  expect tab.texts(css(".order tbody tr > :nth-child(3)"))
    == ["09:00–10:00", "10:00–11:00", "11:00–12:00", "12:30–13:30 Late"]
  tab.click("Download CSV")
  [file] = tab.downloads() else panic("one click is one file")
  expect file.name == "timetable.csv"
  expect file.body.utf8_lossy().lines()[1..] == [
    "1,Saturday,09:00–10:00,1,Quarter-final,Team 4 v Team 5,",
    "2,Saturday,10:00–11:00,1,Semi-final,Team 2 v Team 3,",
    "3,Saturday,11:00–12:00,1,Semi-final,Team 1 v Winner of #1,",
    "4,Saturday,12:30–13:30,1,Final,Winner of #3 v Winner of #2,Ends after closing",
  ]
}

test "a plan survives a reload, and its link opens the same timetable for someone else" {
  tab = open_tab("/")
  tab.type("Teams", "13")
  tab.click("Lunch")
  tab.click("4 groups + semi-finals")
  tab.click("With a late entry")
  matches = tab.texts(css(".match"))

  // Fourteen teams make two groups of four and two of three.
  expect matches.size == 2 * 6 + 2 * 3 + 3
  tab.reload()
  expect tab.texts(css(".match")) == matches
  tab.click("Copy link")
  link = tab.copied() else panic("nothing was copied")
  expect link.starts_with("http") and link.ends_with(tab.address())
  expect open_tab(tab.address(), browser: "phone").texts(css(".match")) == matches
}

test "a damaged link is reported" {
  warning = "That link couldn't be read, so this is the example instead."
  expect not open_tab("/").is_visible(warning)
  tab = open_tab("/?teams=20&courts=3&mat")
  expect tab.is_visible(warning) and tab.value("Teams") == "16"
}

test "the largest tournament in the largest hall is worked out" {
  set_time_limit(120s)
  tab = open_tab(
    "/?teams=63&courts=12&match=15&rest=0&fri=0000-2400&sat=0000-2400&sun=0000-2400&lunch=no"
  )
  tab.click("One team more")
  expect tab.texts(css(".verdict dd"))[..2] == ["63 matches", "2,019 matches"]
}

test "the bars give the guarantee for each number of teams, and follow the fields" {
  tab = open_tab("/?teams=6&courts=1&match=60&rest=0&fri=no&sat=0900-1900&sun=no&lunch=no")
  wait(1s)

  // The hall holds ten matches. That's a league of five, two groups of three or of four and three
  // with their final, or a knockout of eleven.
  expect tab.texts(css(".bars small"))[0] == "3"
  expect tab.texts(css(".bars b")) == ["2", "3", "4", "2", "2", "1", "1", "1", "1", "✕", "✕", "✕"]
  tab.click("5 teams: 4 matches each")
  expect tab.value("Teams") == "5" and tab.texts(css(".verdict h2")) == ["League"]
  tab.type("Saturday until", "10:00")
  expect not tab.is_visible("5 teams: 4 matches each")
  wait(1s)
  expect tab.texts(css(".bars b"))[..3] == ["1", "✕", "✕"]
}

test "nothing spills off the side of a phone" {
  tab = open_tab("/")
  tab.resize(360, 740)
  for view_name in ["On court", "The draw", "Order of play"] {
    tab.click(view_name)
    expect not tab.overflows_horizontally(css("html"))
  }
}
