import test_tabs { BrowserTab, css, open_tab }
import ../link { Plan }
import ../rules/draw { Draw }
import ../rules/format { formats_for }
import ../rules/lower_bound { earliest_finish }
import ../rules/samples { at, closed, closing_for, open, two_days }
import ../rules/setup { Setup }
import ../rules/weekend { Weekend }
import ./helpers { open_with_limit, open_with_third_place }

with test_tabs

test "the first screen recommends a format" {
  tab = open_tab("/")
  expect tab.texts(css(".verdict h2")) == ["4 groups + quarter-finals"]

  // Saturday has 20 group matches. Sunday has 4 more, 4 quarter-finals, 2 semi-finals and a final.
  expect tab.texts(css(".verdict dd"))
    == ["3 matches", "31 matches", "Sun 15:00", "Up to 4 matches", "40 min late"]
  expect tab.is_visible("It ends with 1 h to spare") and tab.count(css(".doubt")) == 0
}

test "the example's five figures share one row in a window 1280 wide, even with a scroll bar" {
  tab = if each(false, true) { open_with_third_place() } else { open_tab("/") }
  tab.resize(each(1280, 1263), 800)
  figures = tab.bounding_boxes(css(".verdict dd"))
  expect figures.size == 5 and figures.all(figure => figure.y == figures[0].y)
  expect not tab.overflows_horizontally(css(".verdict dl"))
}

test "more courts buy more play" {
  tab = open_tab("/")
  tab.type("Courts", "4")
  expect tab.texts(css(".verdict dd"))[0] == "7 matches"
  tab.click("One court fewer")
  expect tab.value("Courts") == "3"
  expect tab.texts(css(".verdict dd"))[0] == "4 matches"
}

test "when nothing fits, the page says why" {
  tab = open_tab("/")
  tab.type("Courts", "1")
  tab.type("Teams", "20")
  expect tab.texts(css(".verdict h2")) == ["No format fits 20 teams"]
  expect tab.has_text(css(".verdict"), "It needs 19 matches, and the hall has room for 18.")
}

test "the verdict says when there's room for a late entry" {
  tab = open_tab("/")
  tab.type("Sunday until", "16:45")
  expect tab.texts(css(".verdict dd"))
    == ["3 matches", "31 matches", "Sun 15:00", "Up to 4 matches", "Still fits"]
}

test "twenty teams on four courts get five matches each, which only just fits" {
  tab = open_tab("/?teams=20&courts=4&match=45&rest=60&fri=no&sat=0800-1600&sun=0900-1600&lunch=no")
  expect tab.texts(css(".verdict h2")) == ["3 groups + knockout of 3"]
  expect tab.texts(css(".verdict dd"))[..2] == ["5 matches", "59 matches"]
}

test "22 teams get the ten matches each that 23 would" {
  tab = open_tab("/?teams=22&courts=7&match=30&rest=45&fri=no&sat=0800-1900&sun=1000-1400&lunch=no")
  expect tab.texts(css(".verdict h2")) == ["2 groups + final"]
  expect tab.texts(css(".verdict dd"))[..2] == ["10 matches", "111 matches"]
}

// A league of these 17 teams can end on Sunday at 17:50, and no sooner.
fn open_close_call(sunday_until: Str) -> BrowserTab {
  open_tab(
    "/?teams=17&courts=6&match=35&rest=20&fri=no&sat=0900-1800&sun=0800-{sunday_until}&lunch=1200-1300"
  )
}

test "the verdict owns up to a better format that it may have missed" {
  tab = open_close_call("1800")
  expect tab.texts(css(".verdict h2")) == ["2 groups + quarter-finals"]
  expect tab.texts(css(".verdict dd"))[0] == "7 matches"
  expect tab.texts(css(".verdict .doubt")) == [
    "Not ruled out: League, with 16 matches each. No timetable was found for it that ends on time.",
  ]
}

test "picking the format that isn't ruled out shows it as late, with its remedies" {
  tab = open_close_call("1800")
  tab.click(css(".verdict .doubt button"))
  expect tab.is_visible("Timetable: League") and tab.count(css(".match")) == 136
  expect tab.texts(css("#timetable header .badge")) == ["25 min late"]
  expect tab.texts(css(".remedies button"))[0] == "Close at 18:30 on Sunday"
  expect tab.texts(css(".verdict h2")) == ["2 groups + quarter-finals"]
}

test "the verdict has no doubt once counting rules the better format out, or it fits" {
  (sunday_until, recommended) = each(("1745", "2 groups + quarter-finals"), ("1830", "League"))
  tab = open_close_call(sunday_until)
  expect tab.texts(css(".verdict h2")) == [recommended] and tab.count(css(".doubt")) == 0
}

test "a refusal names a format that isn't ruled out too" {
  tab = open_tab(
    "/?teams=20&courts=3&match=30&rest=120&fri=no&sat=0900-1100&sun=0900-1700&lunch=no"
  )
  expect tab.texts(css(".verdict h2")) == ["No format fits 20 teams"]
  expect tab.texts(css(".verdict .doubt")) == [
    "Not ruled out: Straight knockout, with 1 match each. No timetable was found for it that ends on time.",
  ]
}

test "the verdict speaks of the greatest guarantee that counting leaves a chance" {
  set_time_limit(120s)
  teams = each(7, 10, 14, 19)
  roomy = Weekend {
    ..each(two_days(1, 60, 45), two_days(2, 50, 30), two_days(4, 45, 60)),
    days: [closed, open(9, 15), open(9, 24)],
  }

  // A search is likeliest to miss a format in a hall that closes just as counting says it could
  // end.
  draws = formats_for(teams).map(format => Draw(teams, format))
  for close_call in draws {
    bound = earliest_finish(close_call, roomy) else continue
    if not (at(:sunday, 9) < bound <= roomy.closing()) { continue }
    var weekend = copy roomy
    weekend.days[2].to = closing_for(:sunday, bound)
    chances =
      draws.filter(it => earliest_finish(it, weekend) is some(end) and end <= weekend.closing())
    most = words.matches(chances.map(it => it.guarantee).max() else panic("one has a chance"))

    tab = open_tab("/{link.address(Plan { setup: Setup { teams, weekend } })}")
    doubts = tab.texts(css(".verdict .doubt"))
    if tab.texts(css(".verdict dd")).first() == most {
      expect doubts.is_empty()
    } else {
      expect doubts.size == 1 and doubts[0].contains(", with {most} each.")
    }

    tab.close()
  }
}

test "the verdict gives the recommended format's busiest day, and the timetable gives its own" {
  tab = open_close_call("1800")
  expect tab.texts(css(".busiest")) == ["Busiest day: up to 8 matches"]
  tab.click("Straight knockout")
  expect tab.texts(css(".busiest")) == ["Busiest day: up to 5 matches"]
  expect tab.texts(css(".verdict dt"))[3] == "Busiest day"
  expect tab.texts(css(".verdict dd"))[3] == "Up to 8 matches"
}

// The format, its guarantee, its matches and its busiest day, in a verdict that has no doubt.
fn sure_verdict(tab: BrowserTab) -> Text {
  expect tab.count(css(".doubt")) == 0
  figures = tab.texts(css(".verdict dd"))
  "{tab.texts(css(".verdict h2"))[0]}: {figures[0]}, {figures[1]}, {figures[3]}"
}

test "a daily limit decides the recommendation, along with the hours of each day" {
  tab = open_with_limit(4)
  expect sure_verdict(tab) == "4 groups + quarter-finals: 3 matches, 31 matches, Up to 4 matches"
  tab.type("Most matches a day", "3")
  expect sure_verdict(tab) == "4 groups + semi-finals: 3 matches, 27 matches, Up to 3 matches"
  tab.type("Saturday until", "14:00")
  tab.type("Sunday until", "21:00")
  expect sure_verdict(tab) == "Straight knockout: 1 match, 15 matches, Up to 2 matches"
  tab.type("Saturday until", "16:00")
  expect sure_verdict(tab) == "4 groups + semi-finals: 3 matches, 27 matches, Up to 3 matches"
}

test "seventeen teams get the most that each limit allows" {
  tab = open_close_call("1800")
  tab.type("Most matches a day", "5")
  expect sure_verdict(tab) == "2 groups + final: 7 matches, 65 matches, Up to 5 matches"
  tab.type("Most matches a day", "4")
  expect sure_verdict(tab) == "3 groups + knockout of 6: 4 matches, 45 matches, Up to 4 matches"
}

test "a league that fits under a daily limit still fits when the hall closes later" {
  sunday_until = each("1800", "1830", "1900", "2400")
  tab = open_tab(
    "/?teams=12&courts=4&match=25&rest=50&limit=6&fri=no&sat=0830-1430&sun=1000-{sunday_until}&lunch=no"
  )
  expect sure_verdict(tab).starts_with("League: 11 matches,")
}

test "an odd league can use all of an even limit, but not of an odd one" {
  tab = open_with_limit(2)
  tab.type("Teams", "5")
  expect sure_verdict(tab) == "League: 4 matches, 10 matches, Up to 2 matches"
  expect [1, 2].map(day => tab.count(css(".day:nth-child({day}) .match"))) == [5, 5]
  tab.type("Teams", "7")
  tab.type("Most matches a day", "3")
  expect sure_verdict(tab) == "2 groups + semi-finals: 2 matches, 12 matches, Up to 3 matches"
}

test "a knockout in one day is over the limit once it has a round too many" {
  tab = open_with_limit(2)
  tab.click("Sunday")
  tab.type("Teams", "4")
  expect sure_verdict(tab) == "Straight knockout: 1 match, 3 matches, Up to 2 matches"
  expect tab.texts(css(".verdict dd"))[4] == "Over the daily limit"
  expect tab.texts(css(".summary .badge"))[1] == "Over the daily limit"
  tab.click("Accept the entry")
  expect tab.texts(css(".verdict h2")) == ["No format fits 5 teams"]
    and tab.count(css(".doubt")) == 0
  expect tab.has_text(
    css(".verdict"),
    "A team could play 3 matches, and 2 a day for 1 day allows 2.",
  )
  tab.click("Add Sunday, 09:00–16:00")
  expect tab.is_visible("Timetable: Straight knockout")
  expect tab.texts(css("#timetable header .badge"))[0].starts_with("Fits")
}

test "with a match for third place, the example has one more match and ends at the same time" {
  expect not open_tab("/").is_checked("Match for third place")
  tab = open_with_third_place()
  expect tab.texts(css(".verdict h2")) == ["4 groups + quarter-finals"]
  expect tab.texts(css(".verdict dd"))
    == ["3 matches", "32 matches", "Sun 15:00", "Up to 4 matches", "40 min late"]
  expect tab.texts(css(".summary p"))[3..] == ["17 teams", "36 matches", "At least 3 each"]
  tab.click("With a late entry")
  expect tab.count(css(".match")) == 36
  expect tab.texts(css("#timetable header .badge")) == ["40 min late"]
}

test "on one court, a match for third place can change the recommendation" {
  tab = open_tab("/?teams=8&courts=1&match=50&rest=30&fri=no&sat=0900-1800&sun=0900-1430&lunch=no")
  expect sure_verdict(tab).starts_with("2 groups + semi-finals: 3 matches, 15 matches,")
  tab.click("Match for third place")
  expect sure_verdict(tab).starts_with("2 groups + final: 3 matches, 13 matches,")
  tab.click("2 groups + semi-finals")
  expect tab.is_visible("8 teams, 16 matches, at least 3 each")
  expect tab.texts(css("#timetable header .badge")) == ["30 min late"]
}

test "a match for third place takes no team over a limit that the final keeps" {
  tab = open_with_limit(2)
  tab.click("Sunday")
  tab.type("Teams", "4")
  tab.click("Match for third place")
  expect sure_verdict(tab) == "Straight knockout: 2 matches, 4 matches, Up to 2 matches"
}

test "a daily limit can find a league that no limit only says isn't ruled out" {
  tab = open_tab(
    "/?teams=10&courts=3&match=30&rest=20&fri=no&sat=0830-1330&sun=0800-1330&lunch=1200-1300"
  )
  expect tab.texts(css(".verdict h2")) == ["2 groups + semi-finals"]
  expect tab.texts(css(".verdict dd"))[0] == "4 matches"
  expect tab.texts(css(".verdict .doubt button")) == ["League"]
  tab.type("Most matches a day", "5")
  expect tab.texts(css(".verdict h2")) == ["League"]
  expect tab.texts(css(".verdict dd"))[..3] == ["9 matches", "45 matches", "Sun 13:30"]
}
