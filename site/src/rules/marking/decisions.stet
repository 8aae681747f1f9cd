// Confirming a calf's mother, keeping her, and undoing that.
part of marking

fn Marking.evidence_for(self, calf: CalfNumber, cow: Str) -> Evidence {
  Evidence { overruled: @logbook.with_other_cows(calf, cow), weight: weigh(@logbook, calf, cow) }
}

// No sighting that has come in counts as later than the calf's confirmation, and any other will.
// From now on, its mother's weight is compared with what it is now.
spec fn Marking.is_decided_on_what_is_in(self, calf: CalfNumber) -> Bool {
  @decisions.mothers.get(calf) is some(mother)
    and mother.weight == weigh(@logbook, calf, mother.cow)
    and every id: SightingId {
      mother.overruled.has(id)
        == (id.calf == calf and id.cow != mother.cow and @logbook.entries.has(id))
    }
}

pub fn Marking.confirm(edit self, calf: CalfNumber, tag: CowTag, exception: Exception?) {
  spec cow = (old self).spell(tag)
  spec before = old @decisions.mothers
  spec has_calf = any _, mother in before { mother.cow == cow }

  // Only a second mother is refused, or a second calf that has no exception.
  claim succeeds == (not before.has(calf) and (not has_calf or exception is not none))
  claim if fails { identical(self, old self) } else { @is_decided_on_what_is_in(calf) }

  // No way of writing her zeros gets round that, unless the marking already had two spellings.
  claim if succeeds and exception is none {
    every _, mother in before {
      names.cow_key(mother.cow) != names.cow_key(tag)
        or (mother.cow != cow and is_named(cow, old @herd, old @logbook, old @decisions))
    }
  }

  // The only exception that's ever recorded is the one that the herders gave, where it's needed.
  claim if succeeds {
    @decisions.mothers.get(calf) is some(given)
      and given.cow == cow
      and given.exception == (if has_calf { exception } else { none })
      and every _, mother in before { mother.cow != cow or mother.turn < given.turn }
  }

  claim every other: CalfNumber {
    other == calf or @decisions.mothers.get(other) == before.get(other)
  }

  claim identical(self, Marking { ..old self, decisions: @decisions })

  chosen = @spell(tag)
  @decisions.confirm(calf, chosen, exception, @evidence_for(calf, chosen))
}

// The herders stand by a calf's mother, against the sightings that have come in so far.
pub fn Marking.keep_mother(edit self, calf: CalfNumber, cow: Str) {
  spec before = old @decisions.mothers

  claim if before.get(calf)?.cow == cow {
    @is_decided_on_what_is_in(calf)
  } else {
    identical(self, old self)
  }

  claim every other: CalfNumber {
    other == calf or @decisions.mothers.get(other) == before.get(other)
  }

  claim identical(self, Marking { ..old self, decisions: @decisions })

  @decisions.keep_mother(calf, cow, @evidence_for(calf, cow))
}

pub fn Marking.undo(edit self, calf: CalfNumber, cow: Str) {
  spec before = old @decisions.mothers

  claim if before.get(calf)?.cow == cow {
    not @decisions.mothers.has(calf)
  } else {
    identical(self, old self)
  }

  // No other calf loses its mother, not even this one's twin.
  claim every other: CalfNumber {
    other == calf or @decisions.mothers.get(other) == before.get(other)
  }

  claim identical(self, Marking { ..old self, decisions: @decisions })

  @decisions.undo(calf, cow)
}

// The family of a calf's confirmed mother.
pub fn Marking.family_of(self, calf: CalfNumber) -> Family? {
  claim result?.id
    == if @decisions.mothers.get(calf) is some(mother) { @herd.owner_of(mother.cow) } else { none }
  claim if result is some(family) { @herd.families.get(family.id) == family.name }

  @herd.family_of((try @decisions.mothers.get(calf)).cow)
}
