// Tells the player that the browser won't store something.
import widgets/toasts
import ./saving

pub const message = "Your changes couldn't be saved on this device."

// A homemade dance has a warning of its own, which can't be dismissed.
live has_unsaved = saving.waiting.any(dance => dance is :numbered(_)) or saving.is_draft_unsaved

var is_dismissed = false

pub view Notice() {
  task show {
    run while @has_unsaved and not @is_dismissed

    _ = await toasts.show_with_button(message, "Dismiss", kind: :error, duration: 0s)
    @is_dismissed = true
  }

  if @has_unsaved and not @is_dismissed { <toasts.ToastList role="alert"/> }
}

// Brings the notice back, if it's been dismissed.
pub fn warn_again() { @is_dismissed = false }

task warn_of_next_failure {
  run while not @has_unsaved

  warn_again()
}
