// The marking that's kept in this browser. Other files can read it, and can change it only by
// calling the functions here.
import json
import storage
import ./rules/decisions { Exception }
import ./rules/earmarking { Answer, Record }
import ./rules/example
import ./rules/herd { Family, FamilyId }
import ./rules/intake { Receipt }
import ./rules/marking { Marking }
import ./rules/marks { Mark, Unasked }
import ./rules/names { CalfNumber, CowTag, Name }
import ./rules/notes { Line }
import ./rules/queue
import ./rules/sightings { Note, Sighting, SightingId, Sign }

const storage_key = "marking"
const draft_key = "draft"

pub const untitled = "Calf marking"

// The unsent area outlasts a browser that's killed, as by a battery that runs out.
live saved = storage.slot(storage_key, example.new(), area: :unsent, shows_notice: false)

pub live current = @saved.value
pub live cases = queue.cases_of(@current)
pub live has_save_failed = @saved.has_failed
pub live is_unreadable = @saved.is_unreadable

// The notes that are in the box, and haven't been added.
live saved_draft = storage.slot(draft_key, Text(""), area: :unsent)

// What's in the box, while the browser refuses to save it.
var unsaved_draft: Text? = none

pub live draft = @unsaved_draft else @saved_draft.value
pub live is_draft_unsaved = @unsaved_draft is not none

pub fn set_draft(text: Text) {
  // Whatever is typed, only the box's own key is written, and by no other form of `Storage.set`.
  claim before Storage.set(_, key, _) { key == "draft" }
  claim never uses Storage.set except [Storage.set]

  // A proof can't tell which key a slot writes to, so this one is only read. It hears of the write.
  // Emptying the box removes its key, which works even if the storage is full.
  is_saved = Storage.set(:unsent, draft_key, if text.is_empty() { none } else { json.encode(text) })
  @unsaved_draft = if is_saved { none } else { text }
}

// A slot moves text that it can't read to this key, before it saves over that.
live set_aside = storage.slot("marking.unread", Text(""), from_text: as_saved, area: :unsent)

pub live has_damaged_text = @is_unreadable or @set_aside.found is not none

fn as_saved(text: Str) -> Text? { Text(text) }

pub fn damaged_text() -> Text {
  if @is_unreadable { Storage.get(:unsent, storage_key) else "" } else { @set_aside.value }
}

pub fn replace_with(next: Marking) {
  // Numbers are used again for other calves, so no note may wait in the box for the next marking.
  claim set_draft(text: "") called

  @saved.set(next)
  set_draft("")
}

// Every other change is saved through here, so that app.stet can rule out other ways.
fn change<R: Owned, E>(make_change: pure fn(edit Marking) -> R fails E) -> R fails E {
  @saved.change(make_change)
}

// For a change that may move an earmarked calf. This goes by the newest marking, so it also finds a
// mark that this tab hasn't heard of.
fn change_minding_marks<E>(agreed: List<Mark>, make_change: pure fn(edit Marking) fails E)
    fails E | Unasked {
  change(it => {
    var changed = copy it
    make_change(edit changed)
    marks.check_moves(it, changed, agreed)
    it = changed
  })
}

pub fn confirm(calf: CalfNumber, cow: CowTag, exception: Exception?) {
  change(it => it.confirm(calf, cow, exception))
}

pub fn undo(calf: CalfNumber, cow: CowTag, agreed: List<Mark>) {
  change_minding_marks(agreed, it => it.undo(calf, cow))
}

pub fn keep_mother(calf: CalfNumber, cow: CowTag) { change(it => it.keep_mother(calf, cow)) }

pub fn ask_for_look(calf: CalfNumber) { change(it => it.ask_for_look(calf)) }

pub fn withdraw_request(calf: CalfNumber) { change(it => it.withdraw_request(calf)) }

// Returns false for a copy.
pub fn add_sighting(sighting: Sighting) -> Bool {
  change(it => it.add_sightings([Note { sighting }])) == 1
}

// The receipt goes by the newest marking, which a preview may not have heard of.
pub fn add_notes(lines: List<Line>) -> Receipt { change(it => intake.add(edit it, lines)) }

pub fn remove_sightings(ids: List<SightingId>) { change(it => it.remove_sightings(ids)) }

pub fn set_struck_out(id: SightingId, is_struck_out: Bool) {
  change(it => it.set_struck_out(id, is_struck_out))
}

pub fn correct_sighting(shown: Sighting, calf: CalfNumber, cow: CowTag, sign: Sign) {
  change(it => it.correct_sighting(shown, calf, cow, sign))
}

pub fn set_details(title: Text, handed_out: Set<CalfNumber>) {
  change(it => (it.title, it.handed_out) = (title, handed_out))
}

// With no id, it adds the family. If any of it is refused, none of it is saved.
pub fn save_family(id: FamilyId?, name: Name, cows: List<CowTag>, agreed: List<Mark>) {
  change_minding_marks(agreed, it => { _ = it.save_family(id, name, cows) })
}

pub fn remove_family(id: FamilyId, agreed: List<Mark>) {
  change_minding_marks(agreed, it => it.remove_family(id))
}

pub fn set_family(cow: CowTag, id: FamilyId?, agreed: List<Mark>) {
  change_minding_marks(agreed, it => it.set_family(cow, id))
}

pub fn set_looks(cow: CowTag, looks: Text) { change(it => it.set_looks(cow, looks)) }

pub fn remove_cow(cow: CowTag) { change(it => it.remove_cow(cow)) }

pub fn earmark(calf: CalfNumber, family: Family, mother: CowTag) {
  change(it => it.earmark(calf, family, mother))
}

pub fn let_go(calf: CalfNumber, shown: Answer) { change(it => it.let_go(calf, shown)) }

pub fn take_back(calf: CalfNumber, shown: Record) { change(it => it.take_back(calf, shown)) }
