// Says that the saved scenes couldn't be read, until it's dismissed or no longer drawn.
import widgets/toasts

pub view UnreadNotice() {
  // The toast has a button because only that kind goes when its task is stopped.
  task report {
    _ = await toasts.show_with_button(
      "Your saved scenes couldn't be read, so these are the examples.",
      "OK",
      kind: :warning,
      duration: 0s,
    )
  }

  // The list appears together with its toast, which a screen reader only announces of an alert.
  <toasts.ToastList role="alert"/>
}
