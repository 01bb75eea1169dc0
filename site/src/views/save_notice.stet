// The notice of a damaged save. It's in the page's flow, so that it covers none of the controls.
import ../notice

pub view SaveNotice() {
  if notice.words is some(words) {
    <div id="save-notice" class="alert warning">
      <p role="alert">{words}</p>
      <button class="small" on.click={notice.end()}>"Dismiss"</button>
    </div>
  }
}
