import icons { Icon }
import ../rules/comparison { Outlook }
import ../rules/timetable { max_overtime }
import ../words

// Says whether a format fits, and by how much.
pub view FitBadge(outlook: Outlook) {
  if outlook.timetable is some(timetable) {
    margin = words.margin(timetable.spare())
    if outlook.fits() {
      <span class="badge success"><Icon name={icons.check}/>"Fits, {margin}"</span>
    } else {
      <span class="badge danger"><Icon name={icons.x}/>{margin}</span>
    }
  } else {
    <span class="badge">"Over {words.duration(max_overtime)} late"</span>
  }
}
