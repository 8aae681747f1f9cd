// What the address says to show. It's all in the query string, so any host can serve the page as
// plain files.
import router
import ./rules/names

pub live calf = names.read_calf(router.query("calf") else "")
