import browser
import icons { Icon }
import ../explain/summary
import ../state/desk

pub view ReportButton() {
  fn download() {
    text = summary.report(desk.eruption.title, desk.current, desk.fits)
    Files.download(File([text], "how-much-ash-fell.txt"))
  }

  <button class="ghost" on.click={download()}>
    <Icon name={icons.download}/>"Download the working"
  </button>
}
