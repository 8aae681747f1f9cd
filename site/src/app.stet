import site
import widgets/dialog
import widgets/toasts
import ./address
import ./rules/decisions
import ./views/deciding
import ./views/frame { Frame }
import ./views/herd_screen { HerdScreen }
import ./views/lists_screen { ListsScreen }
import ./views/notes_screen { NotesScreen }
import ./views/queue_screen { QueueScreen }

const config = site.Config { base: "./" }

// No handler or task confirms a mother except through the one function behind the Confirm buttons.
claim never uses decisions.Decisions.confirm except [deciding.confirm]

view Page() {
  <Frame>
    match address.screen {
      :queue => <QueueScreen/>
      :notes => <NotesScreen/>
      :lists => <ListsScreen/>
      :herd => <HerdScreen/>
    }
  </Frame>
  <dialog.ConfirmDialog/>
  <toasts.ToastList/>
}
