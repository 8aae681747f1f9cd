// Recording that a calf was earmarked or let go, and taking that back.
part of marking

// The page showed something that's no longer so, as when another tab has changed the marking.
pub data OutOfDate {}

pub fn Marking.record_of(self, calf: CalfNumber) -> Record? {
  claim match result {
    some(:earmarked(family)) => @records.get(calf) == SavedRecord.earmarked(family.id)
      and @herd.families.get(family.id) == family.name
    some(:let_go) => @records.get(calf) == SavedRecord.let_go
    none => not @records.has(calf)
  }

  match try @records.get(calf) {
    :earmarked(id) => Record.earmarked(Family { id, name: @herd.families[id] })
    :let_go => Record.let_go
  }
}

// Only this calf's record has changed, and so no mother, exception, family or weight has.
spec fn Marking.differs_just_in_record(self, before: Marking, calf: CalfNumber) -> Bool {
  identical(self, Marking { ..before, records: @records }) and every other: CalfNumber {
    other == calf or @records.get(other) == before.records.get(other)
  }
}

// The family and the mother are those that the herders were shown.
pub fn Marking.earmark(edit self, calf: CalfNumber, family: Family, mother: CowTag) {
  claim succeeds
    == (not (old @records).has(calf)
      and (old @decisions.mothers).get(calf)?.cow == mother
      and (old @herd).owner_of(mother) == family.id
      and (old @herd.families).get(family.id) == family.name
      and not doubts.is_in_doubt(old self, calf))
  claim if fails { identical(self, old self) }
  claim if succeeds { @records.get(calf) == SavedRecord.earmarked(family.id) }
  claim @differs_just_in_record(old self, calf)

  // No mark is cut on the strength of sightings that have all gone.
  claim if succeeds and (old @decisions.mothers)[calf].weight > 0 {
    weigh(old @logbook, calf, mother) > 0
  }

  if earmarking.look_up(self, calf) != :mark(family, mother) { fail OutOfDate {} }
  @records[calf] = :earmarked(family.id)
}

pub fn Marking.let_go(edit self, calf: CalfNumber, shown: Answer) {
  claim succeeds
    == ((old self).knows_of(calf)
      and not (old @records).has(calf)
      and earmarking.look_up(old self, calf) == shown)
  claim if fails { identical(self, old self) } else { @records.get(calf) == SavedRecord.let_go }
  claim @differs_just_in_record(old self, calf)

  answer = earmarking.look_up(self, calf)
  if answer != shown or answer is :recorded(_) | :unknown { fail OutOfDate {} }
  @records[calf] = :let_go
}

pub fn Marking.take_back(edit self, calf: CalfNumber, shown: Record) {
  claim succeeds == ((old self).record_of(calf) == shown)
  claim if fails { identical(self, old self) } else { not @records.has(calf) }
  claim @differs_just_in_record(old self, calf)

  if @record_of(calf) != shown { fail OutOfDate {} }
  _ = @records.swap_remove(calf)
}
