import test_tabs { css, open_tab }
import ./helpers { open_small_hall, open_with_limit, open_with_third_place, table_column }

with test_tabs

test "the table compares guarantees, counts and finishing times" {
  tab = open_tab("/")
  expect tab.texts(css("#formats .row-link")) == [
    "Straight knockout",
    "5 groups + knockout of 5",
    "5 groups + knockout of 10",
    "4 groups + semi-finals",
    "4 groups + quarter-finals",
    "3 groups + knockout of 3",
    "3 groups + knockout of 6",
  ]
  expect table_column(tab, 2) == ["1", "2", "2", "3", "3", "4", "4"]

  // Five groups have 6 + 4 × 3 matches, four have 4 × 6, and three have 15 + 2 × 10.
  expect table_column(tab, 3) == ["15", "22", "27", "27", "31", "37", "40"]

  // The knockout has six turns on the courts, a rest, the semi-finals, a rest and the final.
  expect table_column(tab, 4)[0] == "Sat 16:40"

  expect table_column(tab, 5).map(it => it.starts_with("Fits"))
    == [true, true, true, true, true, false, false]
  expect tab.texts(css("tr:has(.best) .row-link")) == ["4 groups + quarter-finals"]
  expect tab.has_text(css("#formats"), "The hall has room for 36 matches.")

  // The knockout leaves 80 minutes of Saturday and seven hours of Sunday, but not the night
  // between.
  tab.click("Straight knockout")
  expect tab.texts(css("#timetable header .badge")) == ["Fits, 8 h 20 min to spare"]
}

test "the full list has the formats that are far too long" {
  tab = open_tab("/")
  tab.click("Show all 13 formats")
  expect table_column(tab, 3)[7..] == ["57", "59", "63", "120", "121", "123"]
  tab.click("League")
  expect tab.texts(css("#timetable header .badge")) == ["Over 6 h late"]
  expect tab.count(css(".match")) == 0
  tab.click("Show the short list")
  expect tab.texts(css("#formats [aria-current]")) == ["League"]
}

test "a chosen format stays as the fields change, for as long as it's on offer" {
  tab = open_tab("/")
  tab.click("5 groups + knockout of 10")
  tab.click("One court more")
  expect tab.is_visible("Timetable: 5 groups + knockout of 10") and tab.count(css(".match")) == 27
  tab.type("Teams", "2")
  expect tab.is_visible("Timetable: Straight knockout") and tab.count(css(".match")) == 1
  tab.type("Teams", "16")
  tab.click("Back to the recommended format")
  expect tab.is_visible("Timetable: 3 groups + knockout of 6")
}

test "a finish is drawn against the hall's hours" {
  tab = open_small_hall()
  track = tab.bounding_boxes(css(".track"))[0]

  // The track is four hours and six of overtime, and the knockout takes four and a half.
  expect (tab.bounding_boxes(css(".used"))[0].width - 0.45 * track.width).abs() < 1.0
  expect (tab.bounding_boxes(css(".closing"))[0].x - track.x - 0.4 * track.width).abs() < 1.0
}

test "a format that fits if the hall closes six hours later isn't said to need more" {
  tab = open_tab(
    "/?teams=10&courts=4&match=65&rest=60&fri=no&sat=0800-1600&sun=0900-1600&lunch=no&format=1x0"
  )
  expect tab.texts(css("#timetable header .badge")) == ["No timetable found"]
  expect tab.texts(css("#timetable .empty"))
    == ["There's no timetable to draw, since none was found that ends within six hours of closing."]
  tab.type("Sunday until", "22:00")
  expect tab.texts(css("#timetable header .badge"))[0].starts_with("Fits")
}

test "a format that's over the daily limit has its counts and a reason, but no timetable" {
  tab = open_with_limit(3)
  tab.click("Show all 13 formats")

  // These are 4 groups + quarter-finals, and the league, which would also be hours late.
  (over, no_finish) = ("Over the daily limit", "No timetable")
  expect [2, 3, 4, 5, 6].map(at => table_column(tab, at)[4]) == ["3", "31", no_finish, over, over]
  expect [3, 4, 5, 6].map(at => table_column(tab, at)[10]) == ["120", no_finish, over, over]
  tab.click("League")
  expect tab.texts(css("#timetable header .badge")) == [over]
  expect tab.is_visible("16 teams, 120 matches, at least 15 each")
  expect tab.has_text(
    css(".remedies"),
    "A team could play 15 matches, and 3 a day for 2 days allows 6.",
  )
  expect tab.is_visible("There's no timetable to draw, since none can keep the daily limit.")
  expect tab.count(css(".match")) == 0 and tab.count(css(".busiest")) == 0
}

test "a format that only the search fails isn't said to be over the daily limit" {
  tab = open_tab(
    "/?teams=27&courts=8&match=55&rest=45&limit=3&format=8x1&fri=no&sat=1000-1500&sun=1000-2000&lunch=no"
  )
  expect tab.texts(css("#timetable header .badge")) == ["No timetable found"]
  expect tab.has_text(
    css(".remedies"),
    "no timetable was found that gives each team its rest and ends on time within the daily limit.",
  )
  expect tab.count(css(".doubt")) == 1
}

test "both of a row's badges are whole when they say that it's over the daily limit" {
  set_time_limit(120s)
  tab = open_with_limit(3)
  tab.click("Show all 13 formats")
  for width in [360, 800, 912, 1152, 1264, 1920] {
    tab.resize(width, 900)
    inside = tab.bounding_box(css("#formats > header"))
    for badge in tab.bounding_boxes(css("#formats .badge")) {
      expect badge.x + badge.width <= inside.x + inside.width + 5.0
    }
  }
}

test "a match for third place is counted in each format that has two semi-finals" {
  tab = open_with_third_place()
  tab.click("Show all 13 formats")
  (names, counts) = (tab.texts(css("#formats .row-link")), table_column(tab, 3))
  (name, count) = each(
    ("Straight knockout", "16"),
    ("4 groups + semi-finals", "28"),
    ("3 groups + knockout of 3", "37"),
    ("2 groups + final", "57"),
    ("League", "120"),
    ("League + final", "121"),
  )
  expect counts[names.find(name) else panic("it keeps its name")] == count
}

test "picking the recommended format goes back to following the recommendation" {
  tab = open_tab("/")
  tab.click("Straight knockout")
  expect tab.address().contains("&format=knockout&")
  tab.click("4 groups + quarter-finals")
  expect tab.address().contains("&format=best&")
  tab.click("One court more")
  expect tab.is_visible("Timetable: 3 groups + knockout of 6")
}

test "sorting the table keeps \"Recommended\" beside its format" {
  tab = open_tab("/")
  for _ in 0..2 { tab.click("Matches") }
  expect table_column(tab, 3) == ["40", "37", "31", "27", "27", "22", "15"]
  expect tab.texts(css("tr:has(.best) .row-link")) == ["4 groups + quarter-finals"]
}
