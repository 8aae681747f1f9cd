// Changing a marking's families and cows.
part of marking

pub data FamilyHasMarks {}

// With no id, it adds the family. Returns the family's id.
pub fn Marking.save_family(edit self, id: FamilyId?, name: Name, cows: [CowTag]) -> FamilyId {
  spec before = old @herd
  spec is_name_free = every other, taken in before.families { other == id or taken.key != name.key }
  spec is_gone = id is some(known) and not before.families.has(known)
  spec listed = (old self).spell_all(cows)
  spec are_cows_free = every cow in listed {
    before.owner_of(cow) is none or before.owner_of(cow) == id
  }

  claim succeeds == (not name.text.is_empty() and is_name_free and not is_gone and are_cows_free)
  claim if fails { identical(self, old self) }
  claim if succeeds {
    @herd.families.get(result) == name
      and if id is none { not before.families.has(result) } else { result == id }
  }

  // The family gets the cows that were listed, and no others.
  claim if succeeds {
    every cow: CowTag {
      @herd.owner_of(cow) == if listed.has(cow) { result } else { before.owner_of(cow) }
    }
  }

  // No other family loses its name or a cow this way.
  claim every other, taken in before.families { other == id or @herd.families.get(other) == taken }
  claim every cow: CowTag {
    if before.owner_of(cow) is some(owner) { @herd.owner_of(cow) == owner }
  }

  claim identical(self, Marking { ..old self, herd: @herd })

  var changed = copy @herd
  family = id else changed.add_family(name)
  changed.rename_family(family, name)
  changed.add_cows(@spell_all(cows), family)
  @herd = changed
  family
}

pub fn Marking.has_marks_for(self, family: FamilyId) -> Bool {
  @records.any((_, record) => record == :earmarked(family))
}

pub fn Marking.remove_family(edit self, id: FamilyId) {
  spec before = old @herd

  claim fails == any _, record in old @records { record == :earmarked(id) }
  claim if fails { identical(self, old self) }
  claim if succeeds {
    every other: FamilyId {
      @herd.families.get(other) == if other == id { none } else { before.families.get(other) }
    }
  }

  // Its cows pass to nobody, and every other family keeps its own.
  claim if succeeds {
    every cow: CowTag {
      @herd.owner_of(cow) == if before.owner_of(cow) == id { none } else { before.owner_of(cow) }
    }
  }

  claim identical(self, Marking { ..old self, herd: @herd })

  if @has_marks_for(id) { fail FamilyHasMarks {} }
  @herd.remove_family(id)
}

pub fn Marking.set_family(edit self, tag: CowTag, family: FamilyId?) {
  spec cow = (old self).spell(tag)

  claim fails == (family is some(id) and not (old @herd.families).has(id))
  claim if succeeds { @herd.owner_of(cow) == family } else { identical(self, old self) }
  claim every other: CowTag {
    other == cow or @herd.owner_of(other) == (old @herd).owner_of(other)
  }

  claim identical(self, Marking { ..old self, herd: @herd })

  @herd.set_family(@spell(tag), family)
}

pub fn Marking.set_looks(edit self, tag: CowTag, looks: Str) {
  spec cow = (old self).spell(tag)

  claim @herd.cows.get(cow)?.looks == looks
  claim every other: CowTag {
    other == cow or @herd.cows.get(other) == (old @herd.cows).get(other)
  }

  @herd.set_looks(@spell(tag), looks)
}

// A cow stays while a sighting or a confirmation names her, as one from another tab may by now.
pub fn Marking.remove_cow(edit self, cow: Str) {
  spec is_mother = any _, mother in old @decisions.mothers { mother.cow == cow }
  spec was_seen = any _, sighting in old @logbook.entries { sighting.cow == cow }

  claim if is_mother or was_seen { identical(self, old self) } else { not @herd.cows.has(cow) }
  claim every other: CowTag {
    other == cow or @herd.owner_of(other) == (old @herd).owner_of(other)
  }

  claim identical(self, Marking { ..old self, herd: @herd })

  // No confirmed calf loses its family this way.
  claim every _, mother in @decisions.mothers {
    @herd.owner_of(mother.cow) == (old @herd).owner_of(mother.cow)
  }

  if @decisions.mothers.any((_, mother) => mother.cow == cow) { return }
  if @logbook.entries.any((_, sighting) => sighting.cow == cow) { return }
  @herd.remove_cow(cow)
}
