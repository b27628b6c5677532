import test_tabs { css, open_tab, wait }

with test_tabs

test "the bars give the guarantee for each number of teams, and follow the fields" {
  tab = open_tab("/?teams=6&courts=1&match=60&rest=0&fri=no&sat=0900-1900&sun=no&lunch=no")
  wait(1s)

  // The hall holds ten matches. That's a league of five, two groups of three or of four and three
  // with their final, or a knockout of eleven.
  expect tab.texts(css(".bars small"))[0] == "3"
  expect tab.texts(css(".bars b")) == ["2", "3", "4", "2", "2", "1", "1", "1", "1", "✕", "✕", "✕"]
  tab.click("5 teams: 4 matches each")
  expect tab.value("Teams") == "5" and tab.texts(css(".verdict h2")) == ["League"]
  tab.type("Saturday until", "10:00")
  expect not tab.is_visible("5 teams: 4 matches each")
  wait(1s)
  expect tab.texts(css(".bars b"))[..3] == ["1", "✕", "✕"]
}

test "a bar is as tall as its guarantee" {
  tab = open_tab("/?teams=6&courts=1&match=60&rest=0&fri=no&sat=0900-1900&sun=no&lunch=no")
  wait(1s)
  heights =
    [1, 3].map(at => tab.attribute(css(".bars button:nth-child({at}) .bar"), "style") else "")
  expect heights[0].contains("height: 65px") and heights[1].contains("height: 130px")
}

test "the bars obey the daily limit" {
  tab = open_tab("/?teams=6&courts=1&match=60&rest=0&fri=no&sat=0900-1900&sun=no&lunch=no")
  wait(1s)
  tab.type("Most matches a day", "3")
  wait(1s)

  // Three matches are a league of four, two groups of three and a final, or a knockout of eight.
  expect tab.texts(css(".bars b"))[..7] == ["2", "3", "1", "2", "1", "1", "✕"]
}

test "the bars count the match for third place" {
  tab = open_tab("/?teams=6&courts=1&match=60&rest=0&fri=no&sat=0900-1900&sun=no&lunch=no")
  wait(1s)
  expect tab.is_visible("11 teams: 1 match each")
  tab.click("Match for third place")
  wait(1s)

  // A knockout of eleven now needs eleven matches, and the hall holds ten.
  expect tab.texts(css(".bars b")) == ["2", "3", "4", "2", "2", "1", "1", "1", "✕", "✕", "✕", "✕"]
}

test "a bar is marked if a greater guarantee isn't ruled out, and the mark is explained" {
  tab = open_tab("/?teams=10&courts=2&match=40&rest=30&fri=no&sat=0900-1700&sun=no&lunch=1200-1300")
  wait(1s)
  expect tab.count(css(".bars button")) == 12 and tab.texts(css(".bars small"))[0] == "7"
  expect tab.texts(css(".bars button:has(.mark) small")) == ["9", "11"]
  expect tab.is_visible("11 teams: 1 match each. Not ruled out: 2 matches each")
  expect tab.has_text(css("#entries"), "A question mark means")

  // Those bars are still remembered, but they're no longer on show.
  tab.type("Teams", "30")
  wait(1s)
  expect tab.count(css(".mark")) == 0 and not tab.has_text(css("#entries"), "A question mark means")
}

test "a cross is marked too, and the example has no doubt about any number of teams" {
  tab = open_tab(
    "/?teams=19&courts=3&match=30&rest=120&fri=no&sat=0900-1100&sun=0900-1700&lunch=no"
  )
  wait(1s)
  expect tab.texts(css(".bars button:nth-child(5) > :not(.bar)")) == ["?", "✕", "20"]
  expect tab.is_visible("20 teams: nothing fits. Not ruled out: 1 match each")

  tab.visit("/")
  wait(1s)
  expect tab.count(css(".mark")) == 0 and not tab.has_text(css(".pair"), "ruled out")
}

test "for each number of teams, the late entry's advice and the bar have just the verdict's doubt" {
  set_time_limit(120s)
  (first, hall) = each(
    (7, "courts=2&match=40&rest=30&sat=0900-1700&sun=no&lunch=1200-1300"),
    (7, "courts=2&match=40&rest=30&third=yes&sat=0900-1700&sun=no&lunch=1200-1300"),
    (14, "courts=3&match=30&rest=120&sat=0900-1100&sun=0900-1700&lunch=no"),
    (9, "courts=6&match=35&rest=20&sat=0900-1800&sun=0800-1800&lunch=1200-1300"),
    (18, "courts=8&match=55&rest=45&limit=3&sat=1000-1500&sun=1000-2000&lunch=no"),
  )
  tab = open_tab("/?teams={first + 3}&fri=no&{hall}")
  wait(1s)
  labels = List.filled_by(12, at => tab.name_of(css(".bars button:nth-child({at + 1})")))
  marked = tab.texts(css(".bars button:has(.mark) small"))
  var doubtful = List<Text>()
  tab.type("Teams", "{first - 1}")
  for at, label in labels {
    advice = tab.texts(css(".advice"))[0]
    tab.click("One team more")
    doubt = tab.texts(css(".verdict .doubt")).first() else {
      expect not advice.contains("ruled out") and not label.contains("ruled out")
      continue
    }

    // As in "Not ruled out: League, with 16 matches each".
    named = doubt.cut('.').0
    expect advice.ends_with(" {named}.")
    expect label.ends_with(". Not ruled out: {named.cut_text(", with ").1 else ""}")
    doubtful.push("{first + at}")
  }

  expect marked == doubtful and not doubtful.is_empty()
}

test "the chart stays between the fewest teams and the most" {
  (teams, first, last) = each((2, "2", "13"), (64, "53", "64"))
  tab = open_tab("/")
  tab.type("Teams", "{teams}")
  numbers = tab.texts(css(".bars small"))
  expect numbers.size == 12 and numbers.first() == first and numbers.last() == last
}
