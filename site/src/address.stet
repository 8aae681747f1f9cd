// What the address says to show. It's all in the query string, so any host can serve the page as
// plain files.
import router
import ./rules/names

pub live calf = names.read_calf(router.query("calf") else "")

pub table Screen | label: Str {
  queue          | "Queue"
  notes          | "Notes"
  lists          | "Lists"
  herd           | "Herd"
  earmarking     | "Earmarking"
}

pub live screen = Screen.from_name(router.query("screen") else "") else :queue

pub fn go_to(next: Screen) { router.push("?screen={next.name}") }
