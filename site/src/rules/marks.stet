// An earmark is for life, so these find the calves that may be parted from their marks' families.
import ./doubts { Doubt }
import ./herd { Family, FamilyId }
import ./lists
import ./marking { Marking, SavedRecord }
import ./names { CalfNumber }

pub data Mark { key calf: CalfNumber, family: Family }

// Every earmarked calf, by number.
pub fn marks_of(marking: Marking) -> List<Mark> {
  claim every mark in result {
    marking.records.get(mark.calf) == SavedRecord.earmarked(mark.family.id)
      and marking.herd.families.get(mark.family.id) == mark.family.name
  }

  claim every calf, record in marking.records {
    record is :let_go or any mark in result { mark.calf == calf }
  }

  claim every later in 0..result.size {
    every earlier in 0..later { result[earlier].calf < result[later].calf }
  }

  var marks = List<Mark>()
  for calf, _ in marking.records {
    invariant marks.all_distinct(mark => mark.calf)
    invariant every mark in marks { marking.records.has(mark.calf) and not _rest.has(mark.calf) }

    if marking.record_of(calf) is some(:earmarked(family)) { marks.push(Mark { calf, family }) }
  }

  marks.sort_by(mark => mark.calf)
  marks
}

// A change would move these earmarked calves, and the herders haven't been told of them all.
pub data Unasked { marks: List<Mark> }

fn is_moved(before: Marking, after: Marking, calf: CalfNumber) -> Bool {
  before.decisions.mothers.get(calf)?.cow != after.decisions.mothers.get(calf)?.cow
    or before.family_of(calf)?.id != after.family_of(calf)?.id
}

// Passes a change only if every earmarked calf keeps its mother and its family, or is among those
// that the herders have agreed to.
pub fn check_moves(before: Marking, after: Marking, agreed: [Mark]) {
  claim succeeds == every mark in marks_of(before) {
    agreed.has(mark)
      or (after.decisions.mothers.get(mark.calf)?.cow
          == before.decisions.mothers.get(mark.calf)?.cow
        and after.family_of(mark.calf)?.id == before.family_of(mark.calf)?.id)
  }

  marks = marks_of(before).filter(mark => is_moved(before, after, mark.calf))
  if not marks.all(mark => agreed.has(mark)) { fail Unasked { marks } }
}

pub type Concern = no_family | other_family(Family) | in_doubt(Doubt)

pub data ToCheck { mark: Mark, concern: Concern }

fn concern_about(marking: Marking, mark: Mark) -> Concern? {
  family = marking.family_of(mark.calf) else return :no_family
  if family.id != mark.family.id { return :other_family(family) }
  :in_doubt(try doubts.doubt_about(marking, mark.calf))
}

// The calf is earmarked, and it's in doubt or no longer belongs to its mark's family.
spec fn needs_checking(marking: Marking, calf: CalfNumber) -> Bool {
  marking.records.get(calf) is some(:earmarked(id))
    and (marking.family_of(calf)?.id != id or doubts.is_in_doubt(marking, calf))
}

pub fn to_check(marking: Marking) -> List<ToCheck> {
  claim every calf: CalfNumber {
    (any it in result { it.mark.calf == calf }) == needs_checking(marking, calf)
  }

  // They're in order, so no calf is here twice.
  claim every later in 0..result.size {
    every earlier in 0..later { result[earlier].mark.calf < result[later].mark.calf }
  }

  // Each has its own mark, and the first reason that applies.
  claim every it in result {
    marking.record_of(it.mark.calf) == some(:earmarked(it.mark.family))
  }

  claim every it in result {
    now = marking.family_of(it.mark.calf)
    match it.concern {
      :no_family => now is none
      :other_family(family) => now == family and family.id != it.mark.family.id
      :in_doubt(doubt) =>
        now?.id == it.mark.family.id and doubts.doubt_about(marking, it.mark.calf) == doubt
    }
  }

  marks = marks_of(marking)
  var found = List<ToCheck>()
  for at, mark in marks {
    invariant every it in found {
      any i in 0..at { marks[i] == it.mark }
    }

    invariant every i in 0..at {
      (any it in found { it.mark.calf == marks[i].calf }) == needs_checking(marking, marks[i].calf)
    }

    invariant every later in 0..found.size {
      every earlier in 0..later { found[earlier].mark.calf < found[later].mark.calf }
    }

    if concern_about(marking, mark) is some(concern) { found.push(ToCheck { mark, concern }) }
  }

  found
}

// No family's list has a calf with another family's mark in its ear, unless the herders are told.
pub proof fn no_stray_mark_goes_unnoticed(marking: Marking, family: FamilyId?) {
  claim every row in lists.rows_for(marking, family) {
    if row.record is some(:earmarked(owner)) and owner.id != family {
      any it in to_check(marking) { it.mark.calf == row.calf }
    }
  }
}
