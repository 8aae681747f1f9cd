// Adding, striking out, removing and correcting a marking's sightings.
part of marking

// Returns how many of the sightings were new.
pub fn Marking.add_sightings(edit self, notes: [Note]) -> Int {
  spec batch = (old self).respelled(notes)
  spec before = old @logbook

  // However well the sightings agree, they settle nothing.
  claim identical(self, Marking { ..old self, logbook: @logbook })
  claim every note in batch { @logbook.has(note, batch) }
  claim @logbook.entries.size == before.entries.size + result

  // A copy never rewords a sighting or lifts its strike, even if it was corrected elsewhere.
  claim @logbook.has_all_of(before)

  // What's added is just as it was sent, and wasn't here in any wording.
  claim every id, _ in @logbook.entries {
    before.entries.has(id) or any note in batch {
      @logbook.note_for(id) == note and not before.has(note, batch)
    }
  }

  // Notes that are sent again change nothing.
  claim if every note in batch { before.has(note, batch) } { identical(self, old self) }

  var added = 0
  respelled = @respelled(notes)
  for at, note in respelled {
    invariant @logbook.has_all_of(before)
    invariant every i in 0..at { @logbook.has(batch[i], batch) }
    invariant every id, _ in @logbook.entries {
      before.entries.has(id)
        or any it in batch { @logbook.note_for(id) == it and not before.has(it, batch) }
    }

    invariant added == 0 or any it in batch { not before.has(it, batch) }
    invariant added > 0 or identical(@logbook, before)

    spec so_far = @logbook
    proof sightings.copies_stay_copies(before, so_far, note, batch)
    if @logbook.add(note, respelled) { added += 1 }
    prove every i in 0..at { @logbook.has(batch[i], batch) } by {
      sightings.copies_stay_copies(so_far, @logbook, batch[i], batch)
    }
  }

  added
}

pub fn Marking.set_struck_out(edit self, id: SightingId, is_struck_out: Bool) {
  spec before = old @logbook.entries

  claim if before.get(id) is some(sighting) {
    @logbook.entries.get(id) == Sighting { ..sighting, is_struck_out }
  } else {
    identical(self, old self)
  }

  claim every other: SightingId {
    other == id or @logbook.entries.get(other) == before.get(other)
  }

  claim identical(self, Marking { ..old self, logbook: @logbook })

  @logbook.set_struck_out(id, is_struck_out)
}

pub fn Marking.remove_sightings(edit self, ids: [SightingId]) {
  claim every id: SightingId {
    @logbook.entries.get(id) == if ids.has(id) { none } else { (old @logbook.entries).get(id) }
  }

  // A sighting that's added again has come in anew.
  claim every calf, mother in @decisions.mothers {
    every id: SightingId {
      mother.overruled.has(id)
        == ((old @decisions.mothers)[calf].overruled.has(id) and not ids.has(id))
    }
  }

  claim identical(self, Marking { ..old self, logbook: @logbook, decisions: @decisions })

  for id in ids { @logbook.remove(id) }
  @decisions.forget_sightings(ids)
}

// For doubts and requests, this is like removing the sighting and adding it again.
pub fn Marking.correct_sighting(
  edit self,
  shown: Sighting,
  calf: CalfNumber,
  tag: CowTag,
  sign: Sign,
) {
  spec before = old @logbook.entries
  spec corrected = Sighting { ..shown, calf, cow: (old self).spell(tag), sign }
  spec from = shown.id()
  spec to = corrected.id()
  spec is_made = succeeds and corrected != shown

  claim succeeds
    == (before.get(from) == shown
      and not shown.is_struck_out
      and (to == from or not before.has(to)))
  claim if not is_made { identical(self, old self) }

  // It takes the place of the sighting that was shown, and no other changes.
  claim if is_made {
    every id: SightingId {
      @logbook.entries.get(id)
        == if id == to { corrected } else if id == from { none } else { before.get(id) }
    }
  }

  claim if is_made {
    every id: SightingId {
      @logbook.is_corrected(id) == (id == to or (id != from and (old @logbook).is_corrected(id)))
    }
  }

  // It has come in anew.
  claim if is_made {
    every settled, mother in @decisions.mothers {
      every id: SightingId {
        mother.overruled.has(id)
          == ((old @decisions.mothers)[settled].overruled.has(id) and id != from)
      }
    }
  }

  // A note that was a copy still is, so sending the same notes again can't undo a correction.
  claim every id: SightingId {
    if before.has(id) or (old @logbook).was_corrected_from(id) {
      @logbook.entries.has(id) or @logbook.was_corrected_from(id)
    }
  }

  // No other note becomes one.
  claim every id: SightingId {
    if @logbook.was_corrected_from(id) and not (old @logbook).was_corrected_from(id) {
      (id.watcher_key, id.minute, id.calf) == (shown.watcher.key, shown.minute, shown.calf)
        and names.cow_key(id.cow) == names.cow_key(shown.cow)
    }
  }

  // No watcher gains or loses a sighting, and none moves to another time.
  claim @logbook.entries.size == before.size
  claim every _, now in @logbook.entries {
    any _, then in before { then.watcher == now.watcher and then.minute == now.minute }
  }

  claim identical(self, Marking { ..old self, logbook: @logbook, decisions: @decisions })

  cow = @spell(tag)
  @logbook.correct(shown, calf, cow, sign)
  if (calf, cow, sign) != (shown.calf, shown.cow, shown.sign) {
    @decisions.forget_sightings([shown.id()])
  }
}
