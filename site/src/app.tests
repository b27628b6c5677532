import test_tabs { css, open_tab }

with test_tabs

const bad_link_warning = "That link couldn't be read, so this is the example instead."

test "a plan survives a reload, and its link opens the same timetable for someone else" {
  tab = open_tab("/")
  tab.type("Teams", "13")
  tab.click("Lunch")
  tab.click("4 groups + semi-finals")
  tab.click("With a late entry")
  matches = tab.texts(css(".match"))

  // Fourteen teams make two groups of four and two of three.
  expect matches.size == 2 * 6 + 2 * 3 + 3
  tab.reload()
  expect tab.texts(css(".match")) == matches
  tab.click("Copy link")
  link = tab.copied() else panic("nothing was copied")
  expect link.starts_with("http") and link.ends_with(tab.address())
  expect open_tab(tab.address(), browser: "phone").texts(css(".match")) == matches
}

test "a day that's switched off still has its hours after a reload" {
  tab = open_tab("/")
  tab.type("Sunday until", "20:00")
  tab.click("Sunday")
  tab.reload()
  expect not tab.is_checked("Sunday")
  tab.click("Sunday")
  expect tab.texts(css(".verdict dd"))[..2] == ["4 matches", "40 matches"]
}

test "a damaged link is reported" {
  expect not open_tab("/").is_visible(bad_link_warning)
  tab = open_tab("/?teams=20&courts=3&mat")
  expect tab.is_visible(bad_link_warning) and tab.value("Teams") == "16"
}

test "a link that has lost the end of its format is reported" {
  tab = open_tab(
    "/?teams=12&courts=2&match=50&rest=30&fri=no&sat=0900-1800&sun=0900-1600&lunch=no&format=4x"
  )
  expect tab.is_visible(bad_link_warning)
}

test "a link keeps the daily limit, and one whose limit is out of range is refused" {
  sender = open_tab("/")
  sender.type("Most matches a day", "3")
  tab = open_tab(sender.address(), browser: "phone")
  expect tab.value("Most matches a day") == "3" and not tab.is_visible(bad_link_warning)
  expect tab.texts(css(".verdict h2")) == ["4 groups + semi-finals"]
  refused = open_tab(sender.address().replace("limit=3", "limit={each(0, 11)}"))
  expect refused.value("Most matches a day") == "" and refused.is_visible(bad_link_warning)
}

test "a link from before there was a daily limit opens with none" {
  tab = open_tab(
    "/?teams=16&courts=2&match=50&rest=30&format=best&late=no&fri=no&sat=0900-1800&sun=0900-1600&lunch=no"
  )
  expect not tab.is_visible(bad_link_warning)
  expect tab.value("Most matches a day") == ""
  expect tab.texts(css(".verdict dd"))[1..4] == ["31 matches", "Sun 15:00", "Up to 4 matches"]
}

test "a link keeps the match for third place, and is refused if it's cut short" {
  sender = open_tab("/")
  sender.click("Match for third place")
  address = sender.address()
  tab = open_tab(address, browser: "phone")
  expect tab.is_checked("Match for third place") and not tab.is_visible(bad_link_warning)
  expect tab.texts(css(".verdict dd"))[1] == "32 matches"
  refused = open_tab(each(address[..address.size - 1], address.cut_text("&format").0))
  expect not refused.is_checked("Match for third place") and refused.is_visible(bad_link_warning)
}

test "a link from before there was a match for third place opens without one" {
  tab = open_tab(
    "/?teams=16&courts=2&match=50&rest=30&limit=no&format=best&late=no&fri=no&sat=0900-1800&sun=0900-1600&lunch=no"
  )
  expect not tab.is_visible(bad_link_warning)
  expect not tab.is_checked("Match for third place")
  expect tab.texts(css(".verdict dd"))[1] == "31 matches"
}

test "the largest tournament in the largest hall is worked out" {
  set_time_limit(120s)
  tab = open_tab(
    "/?teams=63&courts=12&match=15&rest=0&fri=0000-2400&sat=0000-2400&sun=0000-2400&lunch=no"
  )
  tab.click("One team more")
  expect tab.texts(css(".verdict dd"))[..2] == ["63 matches", "2,019 matches"]

  // Groups of 21, 21 and 22 have 651 matches, and the knockout of six has 5.
  tab.type("Most matches a day", "10")
  expect tab.texts(css(".verdict dd"))[..2] == ["20 matches", "656 matches"]
  tab.click("Match for third place")
  expect tab.texts(css(".verdict dd"))[..2] == ["20 matches", "657 matches"]
}

test "nothing spills off the side of a phone" {
  tab = open_tab("/")
  tab.resize(360, 740)
  for view_name in ["On court", "The draw", "Order of play"] {
    tab.click(view_name)
    expect not tab.overflows_horizontally(css("html"))
  }
}

test "every badge is one line, and the longest ones fit their cards at any width" {
  set_time_limit(120s)
  (query, longest) = each(
    (
      "teams=2&courts=1&match=20&rest=0&fri=0000-2400&sat=0000-2400&sun=0000-2400",
      "Fits, 71 h 40 min to spare",
    ),
    (
      "teams=10&courts=4&match=65&rest=60&fri=no&sat=0800-1600&sun=0900-1600&format=1x0",
      "No timetable found",
    ),
    (
      "teams=16&courts=2&match=50&rest=30&limit=3&fri=no&sat=0900-1800&sun=0900-1600&format=1x0",
      "Over the daily limit",
    ),
  )
  tab = open_tab("/?{query}&lunch=no")
  expect tab.texts(css(".summary .badge"))[0] == longest
  for width in [320, 360, 640, 900, 1152, 1280, 1920] {
    tab.resize(width, 900)
    one_line = tab.bounding_box(css("#formats .best")).height
    expect tab.bounding_boxes(css(".badge")).all(badge => badge.height < 1.5 * one_line)
    expect not tab.overflows_horizontally(css(".badge, .summary, #late-entry"))
  }
}

test "clicking and typing at random never breaks the page" {
  set_time_limit(240s)
  tab = open_tab("/")
  for _ in 0..60 {
    tab.run_random_steps(1)

    // A page that's shorter after a reload is held at its foot until someone scrolls. A person has
    // to do that to reach a control that's out of sight, but a test's click doesn't.
    tab.scroll_by(css("main"), 0.0, -1.0)
  }
}
