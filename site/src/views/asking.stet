// Asking before something is lost.
import router
import widgets/dialog
import widgets/toasts
import ../rules/marks { Mark, Unasked }
import ../rules/phrases
import ../store

// A yes is about the marking as it stood, so it doesn't count if another tab has changed that.
pub fn is_agreed(question: Text, detail: Text, accept: Text) -> Bool {
  asked_about = copy store.current
  if not await dialog.confirm(question, detail: detail, accept: accept, is_destructive: true) {
    return false
  }

  if store.current == asked_about { return true }
  warn_of_other_tab()
  false
}

// Replacing a marking empties the notes box, so this yes is about the box as it stood too.
pub fn is_replacing_agreed(question: Text, accept: Text) -> Bool {
  in_box = copy store.draft
  detail = phrases.about_replacing(store.current, in_box)
  if not await is_agreed(question, detail, accept) { return false }
  if store.draft == in_box { return true }
  warn_of_other_tab(changed: "the notes in the box")
  false
}

pub fn warn_of_other_tab(changed: Str = "the marking") {
  toasts.show("Another tab has changed {changed}, so nothing was done. Look again.", kind: :warning)
}

// Tries a change, and asks first if it would move an earmarked calf. Returns whether it was made.
pub fn minding_marks<E>(
  question: Text,
  accept: Text,
  attempt: fn(List<Mark>) fails E | Unasked,
) -> Bool fails E {
  var agreed = List<Mark>()
  loop {
    attempt(agreed) catch Unasked(unasked) {
      if not await is_agreed(question, phrases.about_marks(unasked.marks), accept) { return false }
      agreed = unasked.marks
      continue
    }

    return true
  }
}

// For a task that runs while there's typing to lose. It never returns.
pub fn before_leaving() {
  await router.ask_before_leaving("What you typed hasn’t been saved. Leave it?")
}
