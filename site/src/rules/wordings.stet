// What a sighting was before its corrections, by which another device can tell that it has it.
import ./names { CalfNumber, CowTag }
import ./sightings { Minute, Sighting, SightingId, Sign }

// The page didn't always save the sign.
pub data Wording {
  watcher_key: Text,
  minute: Minute,
  calf: CalfNumber,
  cow: CowTag,
  sign: Sign? = none,
}

pub fn of(it: Sighting) -> Wording {
  Wording {
    watcher_key: it.watcher.key,
    minute: it.minute,
    calf: it.calf,
    cow: it.cow,
    sign: it.sign,
  }
}

fn Wording.id(self) -> SightingId {
  SightingId { watcher_key: @watcher_key, minute: @minute, calf: @calf, cow: @cow }
}

// A misread cow may be named nowhere else, so her spelling in the marking can change.
pub fn is_same_note(one: Wording, other: SightingId) -> Bool {
  one.minute == other.minute
    and one.calf == other.calf
    and one.watcher_key == other.watcher_key
    and names.cow_key(one.cow) == names.cow_key(other.cow)
}

// A sighting, and what it was before each correction, from the first on.
pub data Noted { sighting: Sighting, earlier: List<Wording> = [] }

pub fn Noted.is_corrected(self) -> Bool { not @earlier.is_empty() }

fn Noted.first(self) -> Wording { @earlier.first() else of(@sighting) }

pub fn Noted.begins_like(self, other: Noted) -> Bool { is_same_note(@first(), other.first().id()) }

fn Noted.has_wording(self, id: SightingId) -> Bool {
  is_same_note(of(@sighting), id) or @earlier.any(it => is_same_note(it, id))
}

fn Noted.shares_wording(self, other: Noted) -> Bool {
  @has_wording(other.sighting.id()) or other.earlier.any(it => @has_wording(it.id()))
}

// A sighting can be corrected into what another one used to be, so two that were both corrected may
// share a wording. They're known to be two if they began differently, and were sent together.
fn are_told_apart(here: Noted, noted: Noted, sent: [Noted]) -> Bool {
  here.is_corrected()
    and not here.begins_like(noted)
    and sent.any(it => it.is_corrected() and it.begins_like(here))
}

// Whether a corrected note is of a sighting that's here. `sent` is all the notes that it came with.
pub fn is_note_of(here: Noted, noted: Noted, sent: [Noted]) -> Bool {
  // It can't count beside the sighting that began as it did, however that has been corrected.
  claim if here.is_corrected() and noted.earlier.first()?.id() == here.earlier[0].id() { result }

  // Nor beside one that hasn't been corrected, and is in any of its earlier wordings.
  claim if not here.is_corrected() and (any it in noted.earlier { it.id() == here.sighting.id() }) {
    result
  }

  here.shares_wording(noted) and not are_told_apart(here, noted, sent)
}
