// What has gone wrong with the saves, at the top of the parish book.
import ../play/saving

pub view SaveNotices() {
  if saving.is_warning {
    <p class="save-notice" role="alert">
      "Your changes couldn't be saved on this device. "
      <button class="link" on.click={saving.dismiss_warning()}>"Dismiss"</button>
    </p>
  }
}
