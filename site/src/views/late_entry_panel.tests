import test_tabs { css, open_tab }
import ./helpers { table_column }

with test_tabs

test "a late entry breaks the recommended format, and the page names the one to play instead" {
  tab = open_tab("/")
  expect tab.has_text(
    css("#late-entry"),
    "team 17 would bring group A up to 5, which adds 4 matches.",
  )

  // Four more matches take two more turns on the courts, which is 100 minutes.
  expect tab.texts(css(".summary b")) == ["Sun 15:00", "Sun 16:40"]
  expect tab.texts(css(".summary .badge")) == ["Fits, 1 h to spare", "40 min late"]
  expect tab.texts(css(".summary p"))[3..] == ["17 teams", "35 matches", "At least 3 each"]
  expect tab.texts(css(".advice")) == [
    "With 17 teams, the format to play is 4 groups + semi-finals, which fits and guarantees 3 matches.",
  ]
  expect table_column(tab, 6)[..5] == ["Fits", "Fits", "Fits", "Fits", "40 min late"]
}

test "the advice names a better format that isn't ruled out" {
  (query, advice) = each(
    (
      "teams=10&courts=2&match=40&rest=30&sat=0900-1700&sun=no&lunch=1200-1300",
      "With 11 teams, the format to play is Straight knockout, which fits and guarantees 1 match. Not ruled out: 3 groups + knockout of 3, with 2 matches each.",
    ),
    (
      "teams=19&courts=3&match=30&rest=120&sat=0900-1100&sun=0900-1700&lunch=no",
      "No format fits 20 teams. Not ruled out: Straight knockout, with 1 match each.",
    ),
  )
  expect open_tab("/?{query}&fri=no").texts(css(".advice")) == [advice]
}

test "a late entry can be drawn without being accepted" {
  tab = open_tab("/")
  tab.click("Show it in the timetable")
  tab.click("Show it in the timetable")
  expect tab.count(css(".match")) == 35 and tab.value("Teams") == "16"
  expect tab.texts(css(".match.added b")).sorted() == ["1 v 17", "16 v 17", "8 v 17", "9 v 17"]
  tab.click("With a late entry")
  expect tab.count(css(".match")) == 31 and tab.count(css(".match.added")) == 0
}

test "accepting a late entry gives what the page said it would" {
  tab = open_tab("/")
  tab.click("With a late entry")
  tab.click("Accept the entry")
  expect tab.value("Teams") == "17" and not tab.is_checked("With a late entry")
  expect tab.texts(css(".verdict h2")) == ["4 groups + semi-finals"]
  expect tab.count(css(".match")) == 31
}

test "accepting a late entry that still fits keeps the timetable that was previewed" {
  tab = open_tab("/")
  tab.type("Teams", "20")
  expect tab.texts(css(".verdict dd"))[4] == "Still fits"
  tab.click("Show it in the timetable")
  previewed = tab.texts(css(".match"))
  tab.click("Accept the entry")
  for is_reloaded in [false, true] {
    if is_reloaded { tab.reload() }
    expect tab.is_visible("Timetable: 6 groups + knockout of 6") and tab.value("Teams") == "21"
    expect tab.texts(css(".match")) == previewed and previewed.size == 32
    expect tab.texts(css(".summary b"))[0] == "Sun 15:50"
    expect tab.texts(css(".verdict h2")) == ["7 groups + knockout of 7"]
    expect tab.is_visible("Back to the recommended format")
  }

  tab.click("The draw")
  expect [1, 4].map(group => tab.texts(css(".group:nth-child({group}) li")).join(" "))
    == ["1 12 13", "4 9 16 21"]
}

test "the panel says beforehand which format accepting will show" {
  (teams, picked, is_kept, name) = each(
    (20, "best", true, "6 groups + knockout of 6"),
    (16, "best", false, "4 groups + semi-finals"),
    // A format that she picked stays on show, even if the entry makes it late.
    (16, "4x2", true, "4 groups + quarter-finals"),
    // These picks are for one team more than there are, so the recommendation is on show.
    (20, "7x1", true, "6 groups + knockout of 6"),
    (14, "5x1", false, "5 groups + knockout of 5"),
    // Nothing fits, so the nearest miss is shown.
    (40, "best", true, "Straight knockout"),
  )
  tab = open_tab(
    "/?teams={teams}&courts=2&match=50&rest=30&format={picked}&fri=no&sat=0900-1800&sun=0900-1600&lunch=no"
  )
  outcome = if is_kept { "keeps {name} on show" } else { "will show {name} instead" }
  expect tab.texts(css(".accepting")) == ["Accepting the entry {outcome}."]
  tab.click("Accept the entry")
  expect tab.is_visible("Timetable: {name}")
}

test "the page goes on following its recommendation if accepting leaves that as it was" {
  tab = open_tab("/")
  tab.type("Teams", "26")
  expect tab.texts(css(".verdict dd"))[4] == "Still fits"
  tab.click("Accept the entry")
  expect tab.value("Teams") == "27" and tab.address().contains("format=best")
}

test "a late entry is worked out for the format that's picked, and for the largest field" {
  tab = open_tab("/")
  tab.click("Straight knockout")
  expect tab.has_text(
    css("#late-entry"),
    "team 17 would be the bottom seed, which adds 1 match and a new first round.",
  )
  tab.type("Teams", "64")
  expect tab.texts(css(".advice")) == ["No format fits 65 teams."]
  expect tab.is_disabled("Accept the entry") and tab.count(css(".accepting")) == 0
}

test "a late entry takes the snake's next place" {
  tab = open_tab("/")
  tab.type("Teams", "14")
  tab.click("Show all 11 formats")
  tab.click("4 groups + quarter-finals")
  expect tab.is_visible("14 teams, 25 matches, at least 2 each")
  expect tab.has_text(
    css("#late-entry"),
    "team 15 would bring group B up to 4, which adds 3 matches.",
  )
}

test "a long time to spare stays on one line" {
  tab = open_tab(
    "/?teams=20&courts=3&match=45&rest=0&fri=no&sat=0800-2100&sun=0900-1600&lunch=no&format=5x1"
  )
  tab.resize(1280, 900)
  expect tab.texts(css(".summary .badge"))[0] == "Fits, 10 h 15 min to spare"
  one_line = tab.bounding_box(css("#formats .best")).height
  expect tab.bounding_boxes(css(".summary .badge"))[0].height < 1.5 * one_line
}

test "the advice says so when the format on show is still the one to play" {
  tab = open_tab("/")
  tab.type("Teams", "26")
  expect tab.texts(css(".advice")) == ["With 27 teams, this is the format to play."]
}
