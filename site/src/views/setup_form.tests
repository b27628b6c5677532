import test_tabs { css, open_tab }

with test_tabs

test "a number that's out of range is turned down" {
  tab = open_tab("/")
  expect not tab.is_visible("Enter 2 to 64.")
  tab.type("Teams", each("", "1", "65", "-3", "2.5", "many"))
  expect tab.is_visible("Yes, it fits. Recommended for 16 teams")
  tab.focus("Courts")
  expect tab.value("Teams") == "16"
}

test "a number that grows too large as it's typed leaves no trace, and its range is shown" {
  tab = open_tab("/")
  tab.type("Teams", "")
  for key in ["1", "2", "0"] { tab.press(key) }
  expect tab.value("Teams") == "120" and tab.is_visible("Enter 2 to 64.")
  expect tab.is_visible("Yes, it fits. Recommended for 16 teams")
}

test "the buttons step to multiples of five, and stop at the ends" {
  tab = open_tab("/")
  tab.type("Match (min)", "42")
  tab.click("Longer matches")
  expect tab.value("Match (min)") == "45"
  tab.type("Rest (min)", "3")
  tab.click("Less rest")
  expect tab.value("Rest (min)") == "0" and tab.is_disabled("Less rest")
}

test "the last open day can't be closed, and a closed day keeps its hours" {
  tab = open_tab("/")
  tab.type("Sunday until", "20:00")
  tab.click("Sunday")
  expect tab.is_disabled("Saturday") and tab.is_disabled("Sunday until")
  expect tab.texts(css(".verdict h2")) == ["Straight knockout"]
  tab.click("Sunday")

  // Until 20:00 the hall holds 46, and groups of six, five and five need 35 + 5.
  expect tab.texts(css(".verdict dd"))[..2] == ["4 matches", "40 matches"]
}

test "the daily limit is none, or from 1 to 10, and can be taken off again" {
  tab = open_tab("/")
  expect tab.texts(css("#limit option")).join(",") == "No limit,1,2,3,4,5,6,7,8,9,10"
  expect tab.value("Most matches a day") == ""
  matches = tab.texts(css(".match"))
  tab.type("Most matches a day", "2")
  expect tab.texts(css(".verdict h2")) == ["Straight knockout"]
  tab.type("Most matches a day", "No limit")
  expect tab.texts(css(".match")) == matches
}
