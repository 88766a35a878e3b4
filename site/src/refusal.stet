// The message that says why a link wasn't opened. It stays until it's dismissed or dropped.
import widgets/toasts

// Only a toast that has a button can be taken back, which stopping this does.
pub action show(reason: Text) {
  restart if running

  _ = await toasts.show_with_button(reason, "OK", kind: :error, duration: 0s)
}

pub fn drop() { show.stop() }
