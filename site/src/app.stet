import site
import widgets/dialog
import widgets/toasts
import ./address
import ./rules/decisions
import ./store
import ./views/deciding
import ./views/frame { Frame }
import ./views/herd_screen { HerdScreen }
import ./views/lists_screen { ListsScreen }
import ./views/notes_screen { NotesScreen }
import ./views/queue_screen { QueueScreen }

// A corral seldom has a signal, so the page keeps a copy of itself.
const config = site.Config { base: "./", offline: site.Offline { files: ["icon.svg"] } }

// No handler or task confirms a mother except through the one function behind the Confirm buttons.
claim never uses decisions.Decisions.confirm except [deciding.confirm]

// A marking is never replaced without asking.
claim before store.replace_with(_) { dialog.confirm returned true }

view Page() {
  <Frame>
    match address.screen {
      :queue => <QueueScreen/>
      :notes => <NotesScreen/>
      :lists => <ListsScreen/>
      :herd => <HerdScreen/>
    }
  </Frame>
  <dialog.ConfirmDialog/>
  <toasts.ToastList/>
}
