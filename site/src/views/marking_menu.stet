// Starting a marking, and keeping one in a file.
import icons { Icon }
import json
import uploads
import widgets/dialog
import widgets/menus { Menu, MenuItem }
import widgets/toasts
import ../address { Screen }
import ../rules/example
import ../rules/marking { Marking }
import ../store
import ./asking
import ./sharing

// A browser holds one marking, so this asks before it puts another in its place.
action ask_to_replace(next: Marking, question: Text, accept: Text, then_show: Screen) {
  skip if running

  if not await asking.is_replacing_agreed(question, accept) { return }
  store.replace_with(next)
  address.go_to(then_show)
}

pub fn start_empty() {
  ask_to_replace(Marking(store.untitled), "Start an empty marking?", "Start", :herd)
}

fn start_with_same_herd() {
  next = store.current.with_same_herd(store.untitled)
  ask_to_replace(next, "Start again with the same families and cows?", "Start", :herd)
}

pub fn download_backup() {
  sharing.download(json.encode(store.current), "calf-marking.json")
}

pub fn download_damaged() {
  sharing.download(store.damaged_text(), "damaged-calf-marking.json")
}

action open_backup(file: File) {
  skip if running

  opened = json.try_decode<Marking>(await Files.read_text(file) else "") else return toasts.show(
    "That file isn’t a backup that this page can read. Nothing was changed.",
    kind: :error,
  )

  ask_to_replace(opened, "Open “{opened.title}”?", "Open", :queue)
}

pub view MarkingMenu() {
  var is_choosing_file = false

  <Menu class="ghost" aria-label="Marking">
    view label() {
      <Icon name={icons.folder_open}/> <span class="wide-only">"Marking"</span>
    }
    <MenuItem on.click={download_backup()}>"Download a backup"</MenuItem>
    if store.has_damaged_text {
      <MenuItem on.click={download_damaged()}>
        "Download the marking that couldn’t be read"
      </MenuItem>
    }
    <MenuItem on.click={@is_choosing_file = true}>"Open a backup…"</MenuItem>
    <MenuItem on.click={start_with_same_herd()}>"Start again with the same herd…"</MenuItem>
    <MenuItem on.click={start_empty()}>"Start an empty marking…"</MenuItem>
    <MenuItem on.click={ask_to_replace(example.new(), "Open the example?", "Open", :queue)}>
      "Open the example…"
    </MenuItem>
  </Menu>
  if @is_choosing_file {
    <BackupDialog on.close={@is_choosing_file = false}/>
  }
}

view BackupDialog(on.close) {
  fn choose(files: List<File>) {
    open_backup(files.first() else return)
    on.close()
  }

  <dialog.Dialog aria-labelledby="backup-dialog" on.close={on.close()}>
    <h2 id="backup-dialog">"Open a backup"</h2>
    <uploads.DropZone class="empty" on.files={choose(value)}>
      <p>"Drop a backup from this page here."</p>
      <uploads.FileButton accept=".json,application/json" multiple={false} on.files={choose(value)}>
        "Choose a file"
      </uploads.FileButton>
    </uploads.DropZone>
    <footer><button type="button" on.click={on.close()}>"Cancel"</button></footer>
  </dialog.Dialog>
}
