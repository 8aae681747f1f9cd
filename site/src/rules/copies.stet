// Whether a note is already here. It is if it has a lookalike in the logbook, unless the two are
// told apart.
//
// Only `are_told_apart` looks at a note's batch, which is all the notes that were pasted with it.
part of sightings

// Returns false for a note that's already here.
pub fn Logbook.add(edit self, note: Note, batch: [Note]) -> Bool {
  spec sighting = note.sighting
  spec is_copy = any _, other in old @entries {
    other.watcher.key == sighting.watcher.key
      and other.minute == sighting.minute
      and other.calf == sighting.calf
      and other.cow == sighting.cow
  }

  claim result == not (is_copy or (old self).has(note, batch))
  claim if not result { identical(self, old self) }
  claim if result {
    @entries.has(sighting.id())
      and @note_for(sighting.id()) == note
      and @entries.size == old @entries.size + 1
  }

  claim @has_all_of(old self) and @has(note, batch)

  if @find(note, batch) is not none { return false }
  id = note.sighting.id()
  @entries[id] = note.sighting
  if note.is_corrected() { @corrections[id] = note.earlier }
  true
}

// The sighting here that a note repeats. One that the note is a correction of comes first.
pub fn Logbook.find(self, note: Note, batch: [Note]) -> SightingId? {
  claim (result is not none) == @has(note, batch)
  claim if result is some(found) { @entries.has(found) }

  // Watchers send the same notes again and again, so the usual copy is found without a search.
  if not note.is_corrected() and @entries.has(note.sighting.id()) { return note.sighting.id() }

  same = @lookalikes(note).filter(id => not are_told_apart(@note_for(id), note, batch))
  same.first_where(id => note.is_correction_of(@note_for(id))) else try same.first()
}

// The sighting that has the note's id, and then those that share a wording with it.
fn Logbook.lookalikes(self, note: Note) -> List<SightingId> {
  claim every other: SightingId { result.has(other) == @is_lookalike(other, note) }

  id = note.sighting.id()
  var found: List<SightingId> = if @entries.has(id) { [id] } else { [] }
  if note.is_corrected() {
    for other, _ in @entries {
      if other.minute != id.minute or other.watcher_key != id.watcher_key { continue }
      if other != id and @note_for(other).shares_wording(note) { found.push(other) }
    }
  } else {
    // Its only wording is its id, so just the earlier wordings here are left to search.
    for other, earlier in @corrections {
      if earlier.any(it => it.matches(id)) { found.push(other) }
    }
  }

  found
}

// A sighting can be corrected into what another one used to be, so two that were both corrected may
// share a wording. They're known to be two if they began differently, and one batch has both.
fn are_told_apart(here: Note, note: Note, batch: [Note]) -> Bool {
  // Whatever its batch, a corrected note can't count beside the sighting that it came from.
  claim if note.came_from(here) { not result }

  here.is_corrected()
    and note.is_corrected()
    and here.sighting.id() != note.sighting.id()
    and not note.is_correction_of(here)
    and batch.any(it => it.is_correction_of(here))
}

// Whether this note was corrected from the wording that the other began with.
fn Note.is_correction_of(self, other: Note) -> Bool {
  first = @earlier.first() else return false
  first.matches(other.earlier.first()?.id() else other.sighting.id())
}

fn Note.shares_wording(self, other: Note) -> Bool {
  claim if other.came_from(self) { result }

  @has_wording(other.sighting.id()) or other.earlier.any(it => @has_wording(it.id()))
}

fn Note.has_wording(self, id: SightingId) -> Bool {
  @sighting.wording().matches(id) or @earlier.any(it => it.matches(id))
}

// A misread cow may be named nowhere else, so her spelling in the marking can change.
fn Wording.matches(self, id: SightingId) -> Bool {
  @minute == id.minute
    and @calf == id.calf
    and @watcher_key == id.watcher_key
    and names.cow_key(@cow) == names.cow_key(id.cow)
}

fn Wording.id(self) -> SightingId {
  SightingId { watcher_key: @watcher_key, minute: @minute, calf: @calf, cow: @cow }
}

// The rest of this file is for the claims, and the page never runs it.

// Whether a note is already here.
pub spec fn Logbook.has(self, note: Note, batch: [Note]) -> Bool {
  opaque

  id = note.sighting.id()
  if not note.is_corrected() { return @entries.has(id) or @was_corrected_from(id) }
  @entries.has(id) or any other, _ in @entries {
    @is_lookalike(other, note) and not are_told_apart(@note_for(other), note, batch)
  }
}

spec fn Logbook.is_lookalike(self, other: SightingId, note: Note) -> Bool {
  id = note.sighting.id()
  if not @entries.has(other) { return false }
  if other == id { return true }
  if note.is_corrected() {
    other.watcher_key == id.watcher_key
      and other.minute == id.minute
      and @note_for(other).shares_wording(note)
  } else {
    @corrections.has(other) and any it in @corrections[other] { it.matches(id) }
  }
}

// Whether the other began as this corrected note did, or else hasn't been corrected and is in any
// of this one's earlier wordings.
spec fn Note.came_from(self, other: Note) -> Bool {
  @sighting.watcher.key == other.sighting.watcher.key
    and @sighting.minute == other.sighting.minute
    and if other.is_corrected() {
      @earlier.first()?.id() == other.earlier[0].id()
    } else {
      any it in @earlier { it.id() == other.sighting.id() }
    }
}

// Whether some sighting here was noted that way before a correction.
pub spec fn Logbook.was_corrected_from(self, id: SightingId) -> Bool {
  any _, earlier in @corrections {
    any it in earlier {
      it.watcher_key == id.watcher_key
        and it.minute == id.minute
        and it.calf == id.calf
        and names.cow_key(it.cow) == names.cow_key(id.cow)
    }
  }
}

// Every sighting of the earlier logbook is here, just as it was.
pub spec fn Logbook.has_all_of(self, before: Logbook) -> Bool {
  every id, sighting in before.entries {
    @entries.get(id) == sighting and @corrections.get(id) == before.corrections.get(id)
  }
}

pub proof fn copies_stay_copies(before: Logbook, after: Logbook, note: Note, batch: [Note]) {
  require after.has_all_of(before)

  claim if before.has(note, batch) { after.has(note, batch) }

  prove every id, _ in before.entries { identical(after.note_for(id), before.note_for(id)) }
}
