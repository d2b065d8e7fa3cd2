// What's around every screen. It stays as she moves between them, so a screen reader doesn't
// repeat the warning.
import notices
import ../desk/desk

pub view Layout(children: view()) {
  children()
  if desk.shows_save_warning {
    <p class="save-warning" class.is-at-top={not notices.all.is_empty()} role="alert">
      <span>"Your changes couldn't be saved on this device."</span>
      <button class="link" on.click={desk.dismiss_save_warning()}>"Dismiss"</button>
    </p>
  }
}
