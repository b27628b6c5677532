// The answer to the page's question.
import ../fit_words { lateness, why_not }
import ../rules/comparison { Comparison, Outlook }
import ../rules/format { Format }
import ../words

// `larger` compares the formats with one more team.
pub view Verdict(comparison: Comparison, larger: Comparison, on.choose: Format) {
  <section class="verdict" class.refused={comparison.best is none} aria-label="Verdict">
    if comparison.recommended() is some(best) {
      <Recommendation best={best} larger={larger}/>
    } else {
      <Refusal closest={comparison.quickest()}/>
    }
    if comparison.not_ruled_out() is some(outlook) {
      <p class="doubt">
        "Not ruled out: "
        <button class="link" on.click={on.choose(outlook.draw.format)}>
          {words.format_name(outlook.draw.format)}
        </button>
        ", with {words.matches(outlook.draw.guarantee)} each. No timetable was found for it that ends on time."
      </p>
    }
  </section>
}

view Recommendation(best: Outlook, larger: Comparison) {
  timetable = best.timetable else return

  <p class="eyebrow">"Yes, it fits. Recommended for {best.draw.teams} teams"</p>
  <h2 aria-live="polite">{words.format_name(best.draw.format)}</h2>
  <p class="detail">"{words.format_detail(best.draw)}."</p>
  <dl>
    <div><dt>"Every team plays at least"</dt><dd>{words.matches(best.draw.guarantee)}</dd></div>
    <div><dt>"The hall hosts"</dt><dd>{words.matches(best.draw.matches.size)}</dd></div>
    <div>
      <dt>"It ends with {words.margin(timetable.spare())}"</dt>
      <dd>{words.ending(timetable.finish())}</dd>
    </div>
    <div><dt>"Busiest day"</dt><dd>"Up to {words.matches(timetable.busiest_day())}"</dd></div>
    if larger.find(best.draw.format) is some(with_late_entry) {
      <div><dt>"With one late entry"</dt><dd>{late_entry_verdict(with_late_entry)}</dd></div>
    }
  </dl>
}

fn late_entry_verdict(outlook: Outlook) -> Text {
  if outlook.fits() { "Still fits" } else { lateness(outlook) }
}

view Refusal(closest: Outlook) {
  <p class="eyebrow">"No, not as it stands"</p>
  <h2 aria-live="polite">"No format fits {closest.draw.teams} teams"</h2>
  <p class="detail">
    "The closest is: {words.format_name(closest.draw.format)}. {why_not(closest)}"
  </p>
}
