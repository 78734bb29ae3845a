import browser
import icons { Icon }
import ../explain/download { download_text }
import ../state/desk

pub view DownloadButton() {
  fn save_file() {
    text = download_text(desk.eruption.title, desk.current, desk.fits)
    Files.download(File([text], "how-much-ash-fell.txt"))
  }

  <button class="ghost" on.click={save_file()}>
    <Icon name={icons.download}/>"Download the working"
  </button>
}
