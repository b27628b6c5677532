import ../rules/comparison { Outlook }
import ../rules/remedies { Change, remedies }
import ../rules/weekend { Weekend }
import ../words

// Says why a format doesn't fit, and offers the changes that would mend that.
pub view RemedyList(outlook: Outlook, on.apply: Weekend) {
  live found = remedies(outlook)

  if outlook.fits() { return }
  <div class="remedies">
    <p>
      "{words.why_not(outlook)} "
      <b>
        if @found.is_empty() {
          "No single small change was found that makes it fit."
        } else {
          "Any one of these makes it fit:"
        }
      </b>
    </p>
    <div class="row">
      for remedy in @found key describe(remedy.change) {
        <button class="small" on.click={on.apply(remedy.outlook.weekend)}>
          {describe(remedy.change)}
        </button>
      }
    </div>
  </div>
}

fn describe(change: Change) -> Text {
  match change {
    :close_at(day, time) => "Close at {words.clock(time)} on {day.title}"
    :shorten_to(minutes) => "Cut matches to {minutes} min"
    :use_courts(courts) => "Use {courts} courts"
    :open_on(day) => "Play on {day.title} too"
    :skip_lunch => "Play through lunch"
  }
}
