import icons { Icon }
import ../fit_words { lateness }
import ../rules/comparison { Outlook }
import ../words

// Says whether a format fits, and by how much. A brief one leaves out the time to spare.
pub view FitBadge(outlook: Outlook, is_brief: Bool = false) {
  if outlook.fits() and outlook.timetable is some(timetable) {
    <span class="badge success">
      <Icon name={icons.check}/>
      if is_brief { "Fits" } else { "Fits, {words.margin(timetable.spare())}" }
    </span>
  } else {
    <span class="badge danger"><Icon name={icons.x}/>{lateness(outlook)}</span>
  }
}
