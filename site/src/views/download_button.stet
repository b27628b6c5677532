import browser
import icons { Icon }
import ../listing { to_csv }
import ../rules/fixtures { Fixture }

pub view DownloadButton(fixtures: [Fixture]) {
  <button class="end" on.click={Files.download(File([to_csv(fixtures)], "timetable.csv"))}>
    <Icon name={icons.download}/>"Download CSV"
  </button>
}
