// What happens while the browser won't store something, and once it will again.
import widgets/toasts
import ./scorebook
import ./shelf
import ./workshop

const notice = "Your changes couldn't be saved on this device."

// A homemade dance has a warning of its own, which can't be dismissed.
live has_unsaved = scorebook.has_unsaved or workshop.is_unsaved

var is_dismissed = false

pub view Notice() {
  task show {
    run while @has_unsaved and not @is_dismissed

    _ = await toasts.show_with_button(notice, "Dismiss", kind: :error, duration: 0s)
    @is_dismissed = true
  }

  if @has_unsaved and not @is_dismissed { <toasts.ToastList role="alert"/> }
}

// Brings the notice back, if it's been dismissed.
pub fn warn_again() { @is_dismissed = false }

task warn_of_next_failure {
  run while not @has_unsaved

  warn_again()
}

// A save that goes through calls this, since there may now be room for those that didn't.
pub fn try_again() {
  scorebook.try_again()
  shelf.try_again()
  workshop.try_again()
}
