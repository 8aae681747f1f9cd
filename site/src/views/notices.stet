// What someone has to know about the marking, whichever screen they're on.
import widgets/toasts
import ../store
import ./marking_menu

pub view Notices() {
  // The notice below may be scrolled out of sight.
  task warn_of_failed_save {
    run while store.has_save_failed

    if await toasts.show_with_button(
      "This browser couldn’t save that.",
      "Back up",
      kind: :error,
      duration: 0s,
    ) {
      marking_menu.download_backup()
    }
  }

  task warn_of_unsaved_draft {
    run while store.is_draft_unsaved

    warning = "The notes in the box couldn’t be saved on this device."
    while await toasts.show_with_button(warning, "Try again", kind: :error, duration: 0s) {
      store.set_draft(store.draft)
    }
  }

  <div class="notices">
    if store.has_save_failed {
      <p class="alert danger" role="alert">
        "This browser couldn’t save the last change. Download a backup from the Marking menu before you close the page."
      </p>
    }
    if store.is_unreadable {
      <div class="alert danger" role="alert">
        <p>
          "The marking that was saved here can’t be read, so the example is shown in its place."
        </p>
        <button on.click={marking_menu.download_damaged()}>"Download what was saved"</button>
      </div>
    } else if store.current.is_example {
      <div id="example" class="intro">
        <p>
          <strong>"A calf follows its mother, and the mother shows whose it is. "</strong>
          "The page weighs what the watchers saw, and you decide. This night is made up, so try anything."
        </p>
        <button on.click={marking_menu.start_empty()}>"Start your own marking"</button>
      </div>
    }
  </div>
}
