// What has gone wrong with the saves, at the top of the parish book.
import ../play/current
import ../play/saving

pub view SaveNotices() {
  if saving.records.has_new_loss() {
    <p class="save-notice" role="status">
      "Some saved games couldn't be read, so their parishes start afresh."
    </p>
  }

  if saving.records.is_damaged(current.parish) {
    <p class="save-notice" role="status">
      "This parish's saved game couldn't be read, so it starts afresh."
    </p>
  }

  if saving.is_warning {
    <p class="save-notice" role="alert">
      "Your changes couldn't be saved on this device. "
      <button class="link" on.click={saving.dismiss_warning()}>"Dismiss"</button>
    </p>
  }
}
