// What the herders have decided. This is the only record of which cow is whose mother.
import json { Json }
import ./names { CalfNumber, CowTag }
import ./sightings { SightingId }

// The herders' reason for giving a cow one more calf.
pub table Exception | label: Str {
  twins             | "Twins"
  fostered          | "Fostered"
}

// What the herders knew when they confirmed a calf's mother, or last kept her. A doubt comes of
// what has changed since.
pub data Evidence {
  // The calf's sightings with other cows.
  overruled: List<SightingId>,
  // What the mother weighed for the calf.
  weight: Int,
}

// Of a cow's calves, one that was confirmed later has a higher `turn`.
pub data Confirmation {
  cow: CowTag,
  exception: Exception? = none,
  turn: Int = 0,
  // These two are its `Evidence`, laid out as markings and backups save it. If they weren't saved,
  // every sighting counts as later, and no weight is less than hers was.
  overruled: List<SightingId> = [],
  weight: Int = 0,
}

pub type Refusal = calf_is_settled | cow_needs_exception

// Each calf is a key, so it has at most one confirmed mother.
pub type Decisions { pub readonly mothers: Map<CalfNumber, Confirmation> = Map() }
  // No two calves share a cow unless the later one is an exception. In a marking that was saved
  // without turns, either may be.
  // allow(slow-guard): a marking has hundreds of calves, and its file comes from the herders.
  claim every calf, one in @mothers {
    every sibling, other in @mothers {
      calf == sibling
        or one.cow != other.cow
        or one.turn < other.turn
        or one.exception is not none
        or (one.turn == other.turn and other.exception is not none)
    }
  }

pub Decisions is Json

pub fn Decisions.new() -> Decisions { Decisions {} }

// Whether the same calves are settled, with the same mothers and exceptions.
pub spec fn Decisions.settles_like(self, other: Decisions) -> Bool {
  every calf: CalfNumber {
    @mothers.has(calf) == other.mothers.has(calf)
      and if @mothers.has(calf) {
        @mothers[calf].cow == other.mothers[calf].cow
          and @mothers[calf].exception == other.mothers[calf].exception
          and @mothers[calf].turn == other.mothers[calf].turn
      }
  }
}

pub fn Decisions.is_settled(self, calf: CalfNumber) -> Bool { @mothers.has(calf) }

// Whether the cow is the confirmed mother of some calf besides this one.
pub fn Decisions.has_other_calf(self, cow: Str, calf: CalfNumber) -> Bool {
  @mothers.any((other, mother) => other != calf and mother.cow == cow)
}

pub fn Decisions.calves_of(self, cow: Str) -> List<CalfNumber> {
  // The dialog goes by this in asking for an exception.
  claim every calf: CalfNumber { result.has(calf) == (@mothers.get(calf)?.cow == cow) }

  var calves = List<CalfNumber>()
  for calf, mother in @mothers {
    if mother.cow == cow { calves.push(calf) }
  }

  calves.sort()
  calves
}

// An exception lets a calf in beside those that its cow already has. Once they've all been undone
// it says nothing, whatever calves she's given afterward.
pub fn Decisions.exception_of(self, calf: CalfNumber) -> Exception? {
  own = try @mothers.get(calf)
  has_earlier = @mothers.any((other, mother) => {
    other != calf and mother.cow == own.cow and mother.turn <= own.turn
  })

  if has_earlier { own.exception } else { none }
}

fn Decisions.next_turn(self, cow: Str) -> Int {
  claim every _, mother in @mothers { mother.cow != cow or mother.turn < result }

  var turn = 0
  for _, mother in @mothers {
    if mother.cow == cow { turn = max(turn, mother.turn + 1) }
  }

  turn
}

pub fn Decisions.confirm(
  edit self,
  calf: CalfNumber,
  cow: CowTag,
  exception: Exception?,
  evidence: Evidence,
) {
  spec has_calf = any _, mother in old @mothers { mother.cow == cow }

  claim succeeds == (not (old @mothers).has(calf) and (not has_calf or exception is not none))
  claim if fails { identical(self, old self) }
  claim if succeeds {
    @mothers.get(calf) is some(given)
      and given.cow == cow
      and given.overruled == evidence.overruled
      and given.weight == evidence.weight
      and given.exception == (if has_calf { exception } else { none })
      and every _, mother in old @mothers { mother.cow != cow or mother.turn < given.turn }
  }

  // No other calf gains, loses or changes a mother.
  claim every other: CalfNumber {
    other == calf or @mothers.get(other) == (old @mothers).get(other)
  }

  if @is_settled(calf) { fail Refusal.calf_is_settled }
  is_second_calf = @has_other_calf(cow, calf)
  if is_second_calf and exception is none { fail Refusal.cow_needs_exception }
  @mothers[calf] = Confirmation {
    cow,
    exception: if is_second_calf { exception } else { none },
    turn: @next_turn(cow),
    overruled: evidence.overruled,
    weight: evidence.weight,
  }
}

// Naming the cow keeps a button that's out of date from undoing a newer confirmation.
pub fn Decisions.undo(edit self, calf: CalfNumber, cow: Str) {
  claim if (old @mothers).get(calf)?.cow == cow {
    not @mothers.has(calf)
  } else {
    identical(self, old self)
  }

  claim every other: CalfNumber {
    other == calf or @mothers.get(other) == (old @mothers).get(other)
  }

  if @mothers.get(calf)?.cow == cow { _ = @mothers.swap_remove(calf) }
}

// Like an undo, this does nothing unless the cow is the calf's mother.
pub fn Decisions.keep_mother(edit self, calf: CalfNumber, cow: Str, evidence: Evidence) {
  claim if (old @mothers).get(calf) is some(mother) and mother.cow == cow {
    @mothers.get(calf)
      == Confirmation { ..mother, overruled: evidence.overruled, weight: evidence.weight }
  } else {
    identical(self, old self)
  }

  claim every other: CalfNumber {
    other == calf or @mothers.get(other) == (old @mothers).get(other)
  }

  if edit @mothers.get(calf) is some(mother) and mother.cow == cow {
    (mother.overruled, mother.weight) = (evidence.overruled, evidence.weight)
  }
}

pub fn Decisions.forget_sightings(edit self, ids: [SightingId]) {
  claim @settles_like(old self)
  claim every calf, mother in @mothers { mother.weight == (old @mothers)[calf].weight }
  claim every calf, mother in @mothers {
    every id: SightingId {
      mother.overruled.has(id) == ((old @mothers)[calf].overruled.has(id) and not ids.has(id))
    }
  }

  for _, edit mother in @mothers { mother.overruled.retain(id => not ids.has(id)) }
}
