// The marking that's kept in this browser. Other files can read it, and can change it only by
// calling the functions here.
import storage
import ./rules/decisions { Exception }
import ./rules/example
import ./rules/names { CalfNumber, CowTag }
import ./rules/queue

// The unsent area outlasts a browser that's killed, as by a battery that runs out.
live saved = storage.slot("marking", example.new(), area: :unsent)

pub live current = @saved.value
pub live cases = queue.cases_of(@current)

pub fn confirm(calf: CalfNumber, cow: CowTag, exception: Exception?) {
  @saved.change(it => it.confirm(calf, cow, exception))
}

pub fn undo(calf: CalfNumber, cow: CowTag) { @saved.change(it => it.undo(calf, cow)) }
