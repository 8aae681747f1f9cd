// The cows that a marking names, and how it spells a tag that someone typed.
part of marking

pub fn Marking.spell(self, tag: CowTag) -> CowTag {
  claim @is_same_cow(tag, result)

  // A cow that the marking has is never taken for a new one.
  claim every cow: CowTag {
    if is_named(cow, @herd, @logbook, @decisions) and names.cow_key(cow) == names.cow_key(tag) {
      is_named(result, @herd, @logbook, @decisions)
    }
  }

  @spell_all([tag])[0]
}

// The tags as this marking spells their cows. This reads the whole marking, so ask for many at
// once.
pub fn Marking.spell_all(self, tags: [CowTag]) -> List<CowTag> {
  claim result.size == tags.size
  claim every i, tag in tags { @is_same_cow(tag, result[i]) }

  spelling.respell(tags, @named_cows())
}

// The same spellings, each filed under the tag that was typed.
pub fn Marking.spellings(self, tags: [CowTag]) -> Map<CowTag, CowTag> {
  var spellings = Map<CowTag, CowTag>()
  for i, cow in @spell_all(tags) { spellings[tags[i]] = cow }
  spellings
}

// The notes as this marking would file them. An earlier wording names no cow in it.
pub fn Marking.respelled(self, notes: [Note]) -> List<Note> {
  claim result.size == notes.size
  claim every i, note in notes {
    cow = @spell_all(notes.map(it => it.sighting.cow))[i]
    result[i] == Note { ..note, sighting: Sighting { ..note.sighting, cow } }
  }

  cows = @spell_all(notes.map(it => it.sighting.cow))
  List.filled_by(notes.size, i => notes[i].with_cow(cows[i]))
}

pub fn Marking.cows(self) -> List<CowTag> {
  @named_cows().keys().sorted_by(cow => ranges.tag_order(cow))
}

// Every cow that's registered, or was seen or confirmed.
fn Marking.named_cows(self) -> Set<CowTag> {
  claim every cow: CowTag {
    result.has(cow) == is_named(cow, @herd, @logbook, @decisions)
  }

  var cows = Set.of(@herd.cows.keys())
  for _, sighting in @logbook.entries { cows.add(sighting.cow) }
  for _, mother in @decisions.mothers { cows.add(mother.cow) }
  cows
}

spec fn is_named(cow: CowTag, herd: Herd, logbook: Logbook, decisions: Decisions) -> Bool {
  herd.cows.has(cow)
    or (any _, sighting in logbook.entries { sighting.cow == cow })
    or (any _, mother in decisions.mothers { mother.cow == cow })
}

// A tag's zeros are all that may change, and not even those if the marking has it as it's typed.
spec fn Marking.is_same_cow(self, typed: CowTag, spelled: CowTag) -> Bool {
  names.cow_key(spelled) == names.cow_key(typed)
    and if is_named(typed, @herd, @logbook, @decisions) { spelled == typed }
}
