// Helpers for the page tests.
//
// The page opens on 16 teams and 2 courts, with matches of 50 minutes and rests of 30. A court
// holds 10 matches on Saturday and 8 on Sunday, so the hall holds 36.
import test_tabs { BrowserTab, css, open_tab }

// Five teams on one court, with matches of an hour, from 09:00 to 13:00 on Saturday alone. That's
// room for just the four matches of a knockout, but the rest before the final makes it late.
pub fn open_small_hall() -> BrowserTab {
  tab = open_tab("/")
  tab.type("Teams", "5")
  tab.type("Courts", "1")
  tab.type("Match (min)", "60")
  tab.click("Sunday")
  tab.type("Saturday until", "13:00")
  tab
}

pub fn table_column(tab: BrowserTab, position: Int) -> List<Text> {
  tab.texts(css("#formats tbody tr > :nth-child({position})"))
}

// Lays the page out as it's printed on A4, inside margins of a centimeter.
pub fn print_on_a4(tab: BrowserTab) {
  tab.resize(718, 1047)
  tab.set_printing(true)
}

// A screen of some width in pixels, or a sheet of A4.
pub type Medium = screen(width: Int) | paper

pub fn lay_out_on(tab: BrowserTab, medium: Medium) {
  match medium {
    :screen(width) => tab.resize(width, 900)
    :paper => print_on_a4(tab)
  }
}

// The example plan, with a daily limit.
pub fn open_with_limit(limit: Int) -> BrowserTab {
  tab = open_tab("/")
  tab.type("Most matches a day", "{limit}")
  tab
}

// The example plan, with a match for third place.
pub fn open_with_third_place() -> BrowserTab {
  tab = open_tab("/")
  tab.click("Match for third place")
  tab
}

// A match as the download has it.
pub data SheetRow { number: Text, day: Text, time: Text, court: Text, stage: Text, teams: Text }

pub fn SheetRow.sides(self) -> List<Text> { @teams.split_text(" v ").list().map(it => Text(it)) }

// Downloads the order of play, and reads the rows below its heading.
pub fn download_rows(tab: BrowserTab) -> List<SheetRow> {
  tab.click("Download CSV")
  sheet = tab.downloads().last()?.text() else panic("nothing was downloaded")
  sheet.lines()[1..].map(line => {
    [number, day, time, court, stage, teams, _note] =
      line.split(',').list() else panic("a row has seven cells")
    SheetRow { number, day, time, court, stage, teams }
  })
}
