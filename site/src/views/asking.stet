// Asking before something is lost.
import router
import widgets/dialog
import widgets/toasts
import ../store

// A yes is about the marking as it stood, so it doesn't count if another tab has changed that.
pub fn is_agreed(question: Text, detail: Text, accept: Text) -> Bool {
  asked_about = copy store.current
  if not await dialog.confirm(question, detail: detail, accept: accept, is_destructive: true) {
    return false
  }

  if store.current == asked_about { return true }
  warn_of_other_tab()
  false
}

pub fn warn_of_other_tab() {
  toasts.show(
    "Another tab has changed the marking, so nothing was done. Look again.",
    kind: :warning,
  )
}

// For a task that runs while there's typing to lose. It never returns.
pub fn before_leaving() {
  await router.ask_before_leaving("What you typed hasn’t been saved. Leave it?")
}
