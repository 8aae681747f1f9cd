// Each family's list of calves. A calf is on one only through its confirmed mother.
import ./decisions { Exception }
import ./doubts
import ./earmarking { Record }
import ./herd { Family, FamilyId }
import ./marking { Marking }
import ./names { CalfNumber, CowTag }

pub data Row {
  key calf: CalfNumber,
  cow: CowTag,
  exception: Exception?,
  is_in_doubt: Bool,
  record: Record?,
}

// The list with no family has the calves whose mothers' owners haven't been entered.
pub data FamilyList { family: Family?, rows: List<Row> }

pub fn rows_for(marking: Marking, family: FamilyId?) -> List<Row> {
  // Nobody is given a calf that the herders haven't confirmed to one of their cows.
  claim every row in result {
    marking.decisions.mothers.get(row.calf)?.cow == row.cow
      and marking.herd.owner_of(row.cow) == family
  }

  // Nobody's calf is left off.
  claim every calf, mother in marking.decisions.mothers {
    if marking.herd.owner_of(mother.cow) == family {
      any row in result { row.calf == calf }
    }
  }

  // The rows are in order, so no calf is here twice.
  claim every later in 0..result.size {
    every earlier in 0..later { result[earlier].calf < result[later].calf }
  }

  // A row shows the exception that the herders gave, for as long as its cow has an earlier calf.
  claim every row in result {
    own = marking.decisions.mothers[row.calf]
    has_earlier = any calf, mother in marking.decisions.mothers {
      calf != row.calf and mother.cow == row.cow and mother.turn <= own.turn
    }

    row.exception == if has_earlier { own.exception } else { none }
  }

  claim every row in result { row.is_in_doubt == doubts.is_in_doubt(marking, row.calf) }
  claim every row in result { row.record == marking.record_of(row.calf) }

  var rows = List<Row>()
  for calf, mother in marking.decisions.mothers {
    invariant rows.all_distinct(row => row.calf)
    invariant every row in rows {
      marking.decisions.mothers.has(row.calf) and not _rest.has(row.calf)
    }

    invariant every row in rows {
      marking.decisions.mothers.get(row.calf)?.cow == row.cow
        and marking.herd.owner_of(row.cow) == family
        and row.exception == marking.decisions.exception_of(row.calf)
    }

    if marking.herd.owner_of(mother.cow) != family { continue }
    rows.push(Row {
      calf,
      cow: mother.cow,
      exception: marking.decisions.exception_of(calf),
      is_in_doubt: doubts.doubt_about(marking, calf) is not none,
      record: marking.record_of(calf),
    })
  }

  rows.sort_by(row => row.calf)
  rows
}

pub fn family_lists(marking: Marking) -> List<FamilyList> {
  claim every list in result { list.rows == rows_for(marking, list.family?.id) }

  // Every confirmed calf has a list to be on, even if its mother's family isn't known.
  claim every _, mother in marking.decisions.mothers {
    any list in result { list.family?.id == marking.herd.owner_of(mother.cow) }
  }

  // Each family has one list, under its own name.
  claim result.all_distinct(list => list.family?.id)
  claim every id, _ in marking.herd.families {
    any list in result { list.family?.id == id }
  }

  claim every list in result {
    if list.family is some(family) { marking.herd.families.get(family.id) == family.name }
  }

  var lists = marking.herd.all_families()
    .map(family => FamilyList { family, rows: rows_for(marking, family.id) })
  unowned = rows_for(marking, none)
  if not unowned.is_empty() { lists.push(FamilyList { family: none, rows: unowned }) }
  lists
}

// Two families never go home with the same calf, and no list counts one twice.
pub proof fn no_calf_is_listed_twice(marking: Marking) {
  spec lists = family_lists(marking)

  claim every i, one in lists {
    every j, other in lists {
      every m, row in one.rows {
        every n, other_row in other.rows { row.calf != other_row.calf or (i == j and m == n) }
      }
    }
  }
}

// Whoever reads a list is told why, wherever it gives one cow two calves.
pub proof fn second_calves_show_an_exception(marking: Marking, family: FamilyId?) {
  spec rows = rows_for(marking, family)

  claim every one in rows {
    every other in rows {
      if one.cow == other.cow and one.calf != other.calf {
        one.exception is not none or other.exception is not none
      }
    }
  }
}

// Confirming one calf never changes what a list says of another. The page never calls this, which
// is here to be proved.
pub fn confirming_keeps_other_rows(
  before: Marking,
  calf: CalfNumber,
  cow: CowTag,
  exception: Exception?,
  family: FamilyId?,
) -> Bool {
  claim result

  var after = copy before
  after.confirm(calf, cow, exception) catch _ { return true }
  prove every other, _ in before.decisions.mothers {
    doubts.is_in_doubt(after, other) == doubts.is_in_doubt(before, other)
  } by {
    doubts.doubt_goes_by_own_mother(before, after, other)
  }

  rows = rows_for(after, family)
  prove every row in rows_for(before, family) {
    any kept in rows { kept.calf == row.calf }
  }

  prove every row in rows_for(before, family) {
    every kept in rows { kept.calf != row.calf or kept.is_in_doubt == row.is_in_doubt }
  }

  prove every row in rows_for(before, family) {
    every kept in rows { kept.calf != row.calf or kept.exception == row.exception }
  }

  prove every row in rows_for(before, family) {
    every kept in rows { kept.calf != row.calf or kept == row }
  }

  rows_for(before, family).all(row => rows.has(row))
}
