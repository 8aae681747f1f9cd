// The second catch, where each calf is earmarked or let go, and its number comes off.
import ./doubts
import ./herd { Family, FamilyId }
import ./lists
import ./marking { Marking }
import ./names { CalfNumber, CowTag }

// What was done with a calf, under the name that its mark's family has now.
pub type Record = earmarked(Family) | let_go

pub table Reason | label: Str {
  not_settled    | "Not settled"
  in_doubt       | "In doubt"
  no_family      | "No family"
}

// What the herders are told of the calf that they're holding.
pub type Answer =
  | mark(family: Family, mother: CowTag)
  | dont_mark(Reason)
  | recorded(Record)
  | unknown

pub fn look_up(marking: Marking, calf: CalfNumber) -> Answer {
  spec is_numbered = marking.knows_of(calf) and not marking.records.has(calf)
  spec is_settled = marking.decisions.mothers.has(calf)
  spec is_in_doubt = doubts.is_in_doubt(marking, calf)

  claim match result {
    :mark(family, mother) => is_numbered
      and marking.decisions.mothers.get(calf)?.cow == mother
      and not is_in_doubt
      and marking.herd.owner_of(mother) == family.id
      and marking.herd.families.get(family.id) == family.name
    :dont_mark(:not_settled) => is_numbered and not is_settled
    :dont_mark(:in_doubt) => is_numbered and is_settled and is_in_doubt
    :dont_mark(:no_family) =>
      is_numbered and is_settled and not is_in_doubt and marking.family_of(calf) is none
    :recorded(record) => marking.record_of(calf) == record
    :unknown => not marking.knows_of(calf)
  }

  if marking.record_of(calf) is some(record) { return :recorded(record) }
  if not marking.calves().has(calf) { return :unknown }
  mother = marking.decisions.mothers.get(calf) else return :dont_mark(:not_settled)
  if doubts.doubt_about(marking, calf) is not none { return :dont_mark(:in_doubt) }
  family = marking.family_of(calf) else return :dont_mark(:no_family)
  :mark(family, mother.cow)
}

// A cut can't be undone, so the herders are never told to make one that the lists disagree with, or
// to make a second.
pub proof fn no_cut_goes_against_the_lists(marking: Marking, calf: CalfNumber) {
  claim if look_up(marking, calf) is :mark(family, _) {
    any row in lists.rows_for(marking, family.id) {
      row.calf == calf and not row.is_in_doubt and row.record is none
    }
  }
}

pub data Count { earmarked: Int, let_go: Int, numbered: Int }

pub fn count(marking: Marking) -> Count {
  spec all = marking.calves()

  // Every calf is counted once, as just one of the three.
  claim result.earmarked + result.let_go + result.numbered == all.size
  claim result.earmarked == all.count(calf => marking.records.get(calf) is some(:earmarked(_)))
  claim result.let_go == all.count(calf => marking.records.get(calf) is some(:let_go))
  claim result.numbered == all.count(calf => not marking.records.has(calf))

  var counted = Count { earmarked: 0, let_go: 0, numbered: 0 }
  for calf in marking.calves() {
    match marking.records.get(calf) {
      some(:earmarked(_)) => counted.earmarked += 1
      some(:let_go) => counted.let_go += 1
      none => counted.numbered += 1
    }
  }

  counted
}

// A family's calves that are still numbered, in order. With no family, it gives the rest.
pub fn still_numbered(marking: Marking, family: FamilyId?) -> List<CalfNumber> {
  claim every calf: CalfNumber {
    result.has(calf)
      == (marking.knows_of(calf)
        and not marking.records.has(calf)
        and marking.family_of(calf)?.id == family)
  }

  claim every later in 0..result.size {
    every earlier in 0..later { result[earlier] < result[later] }
  }

  marking.calves()
    .filter(calf => not marking.records.has(calf) and marking.family_of(calf)?.id == family)
}
