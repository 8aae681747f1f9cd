// The second catch, where each calf is earmarked or let go, and its number comes off.
import ./doubts
import ./herd { Family }
import ./marking { Marking }
import ./names { CalfNumber, CowTag }

// What was done with a calf, under the name that its mark's family has now.
pub type Record = earmarked(Family) | let_go

pub table Reason | label: Str {
  not_settled    | "Not settled"
  in_doubt       | "In doubt"
  no_family      | "No family"
}

// What the herders are told of the calf that they're holding.
pub type Answer =
  | mark(family: Family, mother: CowTag)
  | dont_mark(Reason)
  | recorded(Record)
  | unknown

pub fn look_up(marking: Marking, calf: CalfNumber) -> Answer {
  spec is_numbered = marking.knows_of(calf) and not marking.records.has(calf)
  spec is_settled = marking.decisions.mothers.has(calf)
  spec is_in_doubt = doubts.is_in_doubt(marking, calf)

  claim match result {
    :mark(family, mother) => is_numbered
      and marking.decisions.mothers.get(calf)?.cow == mother
      and not is_in_doubt
      and marking.herd.owner_of(mother) == family.id
      and marking.herd.families.get(family.id) == family.name
    :dont_mark(:not_settled) => is_numbered and not is_settled
    :dont_mark(:in_doubt) => is_numbered and is_settled and is_in_doubt
    :dont_mark(:no_family) =>
      is_numbered and is_settled and not is_in_doubt and marking.family_of(calf) is none
    :recorded(record) => marking.record_of(calf) == record
    :unknown => not marking.knows_of(calf)
  }

  if marking.record_of(calf) is some(record) { return :recorded(record) }
  if not marking.calves().has(calf) { return :unknown }
  mother = marking.decisions.mothers.get(calf) else return :dont_mark(:not_settled)
  if doubts.doubt_about(marking, calf) is not none { return :dont_mark(:in_doubt) }
  family = marking.family_of(calf) else return :dont_mark(:no_family)
  :mark(family, mother.cow)
}
