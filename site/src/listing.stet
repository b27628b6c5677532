// The order of play as rows of text, for the page's list and for a spreadsheet.
import csv
import fields
import ./labels
import ./rules/fixtures { Fixture }
import ./rules/weekend { minutes_per_day }
import ./words

pub data Line {
  number: Int,
  day: Text,
  time: Text,
  court: Int,
  stage: Text,
  teams: Text,
  is_late: Bool,
}

pub Line is fields.Fields

pub fn Line.new(fixture: Fixture) -> Line {
  Line {
    number: fixture.number + 1,
    day: words.day_of(fixture.day.midnight + fixture.start),
    time: "{words.clock(fixture.start % minutes_per_day)}–{words.clock(fixture.end)}",
    court: fixture.court + 1,
    stage: labels.stage(fixture.game.stage),
    teams: labels.sides(fixture.game),
    is_late: fixture.is_late,
  }
}

// What the row says, without its marks.
pub fn Line.cells(self) -> List<Text> { ["{@number}", @day, @time, "{@court}", @stage, @teams] }

pub fn to_csv(fixtures: [Fixture]) -> Text {
  var sheet = csv.Writer.for_people(',')
  sheet.write_row(["Match", "Day", "Time", "Court", "Stage", "Teams", "Note"])
  for fixture in fixtures {
    line = Line(fixture)
    note: Text = if line.is_late { "Ends after closing" } else { "" }
    sheet.write_row(line.cells() + [note])
  }

  // Excel needs this mark to read the file as UTF-8.
  "\u{feff}{sheet.take_text()}"
}
