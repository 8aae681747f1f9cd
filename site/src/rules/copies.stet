// Whether a note is already here.
part of sightings

// Whether some sighting here was noted that way before a correction.
pub spec fn Logbook.was_corrected_from(self, id: SightingId) -> Bool {
  any _, earlier in @corrections {
    any it in earlier {
      it.watcher_key == id.watcher_key
        and it.minute == id.minute
        and it.calf == id.calf
        and names.cow_key(it.cow) == names.cow_key(id.cow)
    }
  }
}

// The sighting that a note with this id is a copy of, as it stands or before it was corrected.
pub fn Logbook.original_of(self, id: SightingId) -> SightingId? {
  claim (result is not none) == (@entries.has(id) or @was_corrected_from(id))
  claim if result is some(original) { @entries.has(original) }

  if @entries.has(id) { return id }
  for corrected, earlier in @corrections {
    if earlier.any(it => is_same_note(it, id)) { return corrected }
  }

  none
}

// Whether a sighting is already here, in any wording. `sent` is all the notes that it came with.
pub spec fn Logbook.has(self, note: Note, sent: [Note]) -> Bool {
  opaque

  id = note.sighting.id()
  if not note.is_corrected() { return @entries.has(id) or @was_corrected_from(id) }
  @entries.has(id) or any other, _ in @entries {
    other.watcher_key == id.watcher_key
      and other.minute == id.minute
      and is_note_of(@note_for(other), note, sent)
  }
}

// Every sighting of the earlier logbook is here, just as it was.
pub spec fn Logbook.has_all_of(self, before: Logbook) -> Bool {
  every id, sighting in before.entries {
    @entries.get(id) == sighting and @corrections.get(id) == before.corrections.get(id)
  }
}

pub proof fn copies_stay_copies(before: Logbook, after: Logbook, note: Note, sent: [Note]) {
  require after.has_all_of(before)

  claim if before.has(note, sent) { after.has(note, sent) }

  prove every id, _ in before.entries { identical(after.note_for(id), before.note_for(id)) }
}

// The sighting here that a note is of. One that began as the note did comes before any other.
pub fn Logbook.find(self, note: Note, sent: [Note]) -> SightingId? {
  claim (result is not none) == @has(note, sent)
  claim if result is some(found) { @entries.has(found) }

  id = note.sighting.id()
  if not note.is_corrected() { return @original_of(id) }

  var alike: List<SightingId> = if @entries.has(id) { [id] } else { [] }
  for other, _ in @entries {
    invariant alike.is_empty() or @has(note, sent)
    invariant if alike.is_empty() {
      not @entries.has(id) and every done, _ in @entries {
        _rest.has(done)
          or done.watcher_key != id.watcher_key
          or done.minute != id.minute
          or not is_note_of(@note_for(done), note, sent)
      }
    }

    if other.minute != id.minute or other.watcher_key != id.watcher_key { continue }
    if is_note_of(@note_for(other), note, sent) { alike.push(other) }
  }

  alike.first_where(it => @note_for(it).begins_like(note)) else try alike.first()
}

// Returns false for a sighting that's already here.
pub fn Logbook.add(edit self, note: Note, sent: [Note] = []) -> Bool {
  spec sighting = note.sighting
  spec is_copy = any _, other in old @entries {
    other.watcher.key == sighting.watcher.key
      and other.minute == sighting.minute
      and other.calf == sighting.calf
      and other.cow == sighting.cow
  }

  claim result == not (is_copy or (old self).has(note, sent))
  claim if not result { identical(self, old self) }
  claim if result {
    @entries.has(sighting.id())
      and @note_for(sighting.id()) == note
      and @entries.size == old @entries.size + 1
  }

  claim @has_all_of(old self) and @has(note, sent)

  if @find(note, sent) is not none { return false }
  id = note.sighting.id()
  @entries[id] = note.sighting
  if note.is_corrected() { @corrections[id] = note.earlier }
  true
}

// A misread cow may be named nowhere else, so her spelling in the marking can change.
pub fn is_same_note(one: Wording, other: SightingId) -> Bool {
  one.minute == other.minute
    and one.calf == other.calf
    and one.watcher_key == other.watcher_key
    and names.cow_key(one.cow) == names.cow_key(other.cow)
}

fn Note.first(self) -> Wording { @earlier.first() else @sighting.wording() }

pub fn Note.begins_like(self, other: Note) -> Bool { is_same_note(@first(), other.first().id()) }

fn Note.has_wording(self, id: SightingId) -> Bool {
  is_same_note(@sighting.wording(), id) or @earlier.any(it => is_same_note(it, id))
}

fn Note.shares_wording(self, other: Note) -> Bool {
  @has_wording(other.sighting.id()) or other.earlier.any(it => @has_wording(it.id()))
}

// A sighting can be corrected into what another one used to be, so two that were both corrected may
// share a wording. They're known to be two if they began differently, and were sent together.
fn are_told_apart(here: Note, note: Note, sent: [Note]) -> Bool {
  here.is_corrected()
    and not here.begins_like(note)
    and sent.any(it => it.is_corrected() and it.begins_like(here))
}

// Whether a corrected note is of a sighting that's here. `sent` is all the notes that it came with.
pub fn is_note_of(here: Note, note: Note, sent: [Note]) -> Bool {
  // It can't count beside the sighting that began as it did, however that has been corrected.
  claim if here.is_corrected() and note.earlier.first()?.id() == here.earlier[0].id() { result }

  // Nor beside one that hasn't been corrected, and is in any of its earlier wordings.
  claim if not here.is_corrected() and (any it in note.earlier { it.id() == here.sighting.id() }) {
    result
  }

  here.shares_wording(note) and not are_told_apart(here, note, sent)
}

fn Wording.id(self) -> SightingId {
  SightingId { watcher_key: @watcher_key, minute: @minute, calf: @calf, cow: @cow }
}
