import site
import ./views/frame { Frame }
import ./views/queue_screen { QueueScreen }

const config = site.Config { base: "./" }

view Page() {
  <Frame><QueueScreen/></Frame>
}
