// How the page says what's wrong with a format. `Outlook.standing` decides what that is.
import ./limit_words { why_over }
import ./rules/comparison { Outlook }
import ./rules/timetable { max_overtime }
import ./words

// How late a format would run, unless the daily limit stops it altogether.
pub fn lateness(outlook: Outlook) -> Text {
  match outlook.standing() {
    :fits(spare) => words.margin(spare)
    :late(minutes) => words.margin(-minutes)
    :over_the_limit(_) => "Over the daily limit"
    :beyond_overtime => "Over {words.duration(max_overtime)} late"
    :not_found => "No timetable found"
  }
}

// Why a format doesn't fit. Only a count can show that it's impossible, so a search that came up
// short is reported as just that.
pub fn why_not(outlook: Outlook) -> Text {
  (draw, weekend) = (outlook.draw, outlook.weekend)
  if outlook.standing() is :over_the_limit(excess) { return why_over(excess, draw, weekend) }
  if outlook.is_overfull() {
    return "It needs {words.matches(draw.matches.size)}, and the hall has room for {weekend.capacity()}."
  }

  within = if weekend.daily_limit is none { "" } else { " within the daily limit" }
  "The hall has room for its matches, but no timetable was found that gives each team its rest and ends on time{within}."
}

// What's said in place of a timetable, or none if there's one to draw.
pub fn why_no_timetable(outlook: Outlook) -> Text? {
  reason: Text = match outlook.standing() {
    :fits(_) | :late(_) => return none
    :over_the_limit(_) => "none can keep the daily limit"
    :beyond_overtime | :not_found =>
      "none was found that ends within {words.duration_in_words(max_overtime)} of closing"
  }

  "There's no timetable to draw, since {reason}."
}
