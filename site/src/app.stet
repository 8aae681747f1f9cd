import site
import widgets/toasts
import ./rules/decisions
import ./views/deciding
import ./views/frame { Frame }
import ./views/queue_screen { QueueScreen }

const config = site.Config { base: "./" }

// No handler or task confirms a mother except through the one function behind the Confirm buttons.
claim never uses decisions.Decisions.confirm except [deciding.confirm]

view Page() {
  <Frame><QueueScreen/></Frame>
  <toasts.ToastList/>
}
