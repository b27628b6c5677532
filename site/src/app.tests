// The page opens on 16 teams and 2 courts, with matches of 50 minutes and rests of 30. A court
// holds 10 matches on Saturday and 8 on Sunday, so the hall holds 36.
import test_tabs { css, open_tab }

with test_tabs

test "the first screen recommends a format" {
  tab = open_tab("/")
  expect tab.texts(css(".verdict h2")) == ["4 groups + quarter-finals"]

  // Saturday has 20 group matches. Sunday has 4 more, 4 quarter-finals, 2 semi-finals and a final.
  expect tab.texts(css(".verdict dd")) == ["3 matches", "31 matches", "Sun 15:00"]
  expect tab.is_visible("It ends with 1 h to spare")
}

test "more courts buy more play" {
  tab = open_tab("/")
  tab.type("Courts", "4")
  expect tab.texts(css(".verdict dd"))[0] == "7 matches"
  tab.click("One court fewer")
  expect tab.value("Courts") == "3"
  expect tab.texts(css(".verdict dd"))[0] == "4 matches"
}

test "when nothing fits, the page says why" {
  tab = open_tab("/")
  tab.type("Courts", "1")
  tab.type("Teams", "20")
  expect tab.texts(css(".verdict h2")) == ["No format fits 20 teams"]
  expect tab.has_text(css(".verdict"), "It needs 19 matches, and the hall has room for 18.")
}

test "a number that's out of range is turned down" {
  tab = open_tab("/")
  tab.type("Teams", each("", "1", "65", "-3", "2.5", "many"))
  expect tab.is_visible("Yes, it fits. Recommended for 16 teams")
  tab.focus("Courts")
  expect tab.value("Teams") == "16"
}

test "the buttons step to multiples of five, and stop at the ends" {
  tab = open_tab("/")
  tab.type("Match (min)", "42")
  tab.click("Longer matches")
  expect tab.value("Match (min)") == "45"
  tab.type("Rest (min)", "3")
  tab.click("Less rest")
  expect tab.value("Rest (min)") == "0" and tab.is_disabled("Less rest")
}

test "the last open day can't be closed, and a closed day keeps its hours" {
  tab = open_tab("/")
  tab.type("Sunday until", "20:00")
  tab.click("Sunday")
  expect tab.is_disabled("Saturday") and tab.is_disabled("Sunday until")
  expect tab.texts(css(".verdict h2")) == ["Straight knockout"]
  tab.click("Sunday")

  // Until 20:00 the hall holds 46, and groups of six, five and five need 35 + 5.
  expect tab.texts(css(".verdict dd"))[..2] == ["4 matches", "40 matches"]
}
