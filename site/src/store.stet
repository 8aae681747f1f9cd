// The marking that's kept in this browser. Other files can read it, and can change it only by
// calling the functions here.
import storage
import ./rules/decisions { Exception }
import ./rules/example
import ./rules/names { CalfNumber, CowTag }
import ./rules/queue
import ./rules/sightings { Sighting, SightingId }

// The unsent area outlasts a browser that's killed, as by a battery that runs out.
live saved = storage.slot("marking", example.new(), area: :unsent)

pub live current = @saved.value
pub live cases = queue.cases_of(@current)

pub fn confirm(calf: CalfNumber, cow: CowTag, exception: Exception?) {
  @saved.change(it => it.confirm(calf, cow, exception))
}

pub fn undo(calf: CalfNumber, cow: CowTag) { @saved.change(it => it.undo(calf, cow)) }

pub fn ask_for_look(calf: CalfNumber) { @saved.change(it => it.ask_for_look(calf)) }

pub fn withdraw_request(calf: CalfNumber) { @saved.change(it => it.withdraw_request(calf)) }

// Returns how many of them were new.
pub fn add_sightings(seen: List<Sighting>) -> Int { @saved.change(it => it.add_sightings(seen)) }

pub fn remove_sightings(ids: List<SightingId>) {
  @saved.change(it => {
    for id in ids { it.logbook.remove(id) }
  })
}

pub fn set_struck_out(id: SightingId, is_struck_out: Bool) {
  @saved.change(it => it.logbook.set_struck_out(id, is_struck_out))
}
