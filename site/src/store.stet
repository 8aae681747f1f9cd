// The marking that's kept in this browser. Other files can read it, and can change it only by
// calling the functions here.
import storage
import ./rules/example
import ./rules/queue

// The unsent area outlasts a browser that's killed, as by a battery that runs out.
live saved = storage.slot("marking", example.new(), area: :unsent)

pub live current = @saved.value
pub live cases = queue.cases_of(@current)
