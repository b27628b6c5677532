import ../fit_words { why_not }
import ../rules/comparison { Outlook }
import ../rules/remedies { Remedy, remedies }
import ../rules/weekend { Weekend }
import ../words

// Says why a format doesn't fit, and offers the changes that would mend that.
pub view RemedyList(outlook: Outlook, on.apply: Weekend) {
  live found = remedies(outlook)

  if outlook.fits() { return }
  <div class="remedies">
    <p>
      "{why_not(outlook)} "
      <b>
        if @found.is_empty() {
          "No single small change was found that makes it fit."
        } else {
          "Any one of these makes it fit:"
        }
      </b>
    </p>
    <div class="row">
      for remedy in @found key describe(remedy) {
        <button class="small" on.click={on.apply(remedy.outlook.weekend)}>
          {describe(remedy)}
        </button>
      }
    </div>
  </div>
}

fn describe(remedy: Remedy) -> Text {
  match remedy.change {
    :close_at(day, time) => "Close at {words.clock(time)} on {day.title}"
    :shorten_to(minutes) => "Cut matches to {minutes} min"
    :use_courts(courts) => "Use {courts} courts"
    :open_on(day) => {
      hours = remedy.outlook.weekend.hours(day)
      "Add {day.title}, {words.clock(hours.from)}–{words.clock(hours.to)}"
    }
    :skip_lunch => "Play through lunch"
  }
}
