// What the herders have decided. This is the only record of which cow is whose mother.
import json { Json }
import ./names { CalfNumber, CowTag }

// The herders' reason for giving a cow one more calf.
pub table Exception | label: Str {
  twins             | "Twins"
  fostered          | "Fostered"
}

pub data Confirmation { cow: CowTag, exception: Exception? = none }

pub type Refusal = calf_is_settled | cow_needs_exception

// Each calf is a key, so it has at most one confirmed mother.
pub type Decisions { pub readonly mothers: Map<CalfNumber, Confirmation> = Map() }
  // No two calves share a cow unless one of them is an exception.
  // allow(slow-guard): a marking has hundreds of calves, and its file comes from the herders.
  claim every calf, one in @mothers {
    every sibling, other in @mothers {
      calf == sibling
        or one.cow != other.cow
        or one.exception is not none
        or other.exception is not none
    }
  }

pub Decisions is Json

pub fn Decisions.new() -> Decisions { Decisions {} }

pub fn Decisions.is_settled(self, calf: CalfNumber) -> Bool { @mothers.has(calf) }

// Whether the cow is the confirmed mother of some calf besides this one.
pub fn Decisions.has_other_calf(self, cow: Str, calf: CalfNumber) -> Bool {
  @mothers.any((other, mother) => other != calf and mother.cow == cow)
}

pub fn Decisions.calves_of(self, cow: Str) -> List<CalfNumber> {
  var calves = List<CalfNumber>()
  for calf, mother in @mothers {
    if mother.cow == cow { calves.push(calf) }
  }

  calves.sort()
  calves
}

pub fn Decisions.confirm(edit self, calf: CalfNumber, cow: CowTag, exception: Exception?) {
  spec has_calf = any _, mother in old @mothers { mother.cow == cow }

  claim succeeds == (not (old @mothers).has(calf) and (not has_calf or exception is not none))
  claim if fails { identical(self, old self) }
  claim if succeeds {
    @mothers.get(calf) == Confirmation { cow, exception: if has_calf { exception } else { none } }
  }

  // No other calf gains, loses or changes a mother.
  claim every other: CalfNumber {
    other == calf or @mothers.get(other) == (old @mothers).get(other)
  }

  if @is_settled(calf) { fail Refusal.calf_is_settled }
  is_second_calf = @has_other_calf(cow, calf)
  if is_second_calf and exception is none { fail Refusal.cow_needs_exception }
  @mothers[calf] = Confirmation { cow, exception: if is_second_calf { exception } else { none } }
}

// Naming the cow keeps a button that's out of date from undoing a newer confirmation.
pub fn Decisions.undo(edit self, calf: CalfNumber, cow: Str) {
  claim if (old @mothers).get(calf)?.cow == cow {
    not @mothers.has(calf)
  } else {
    identical(self, old self)
  }

  claim every other: CalfNumber {
    other == calf or @mothers.get(other) == (old @mothers).get(other)
  }

  if @mothers.get(calf)?.cow == cow { _ = @mothers.swap_remove(calf) }
}
