// Each family's list of calves. A calf is on one only through its confirmed mother.
import ./decisions { Exception }
import ./herd { Family, FamilyId }
import ./marking { Marking }
import ./names { CalfNumber, CowTag }

pub data Row { key calf: CalfNumber, cow: CowTag, exception: Exception? }

// The list with no family has the calves whose mothers' owners haven't been entered.
pub data FamilyList { family: Family?, rows: List<Row> }

pub fn FamilyList.heading(self) -> Text { @family?.name.text else "Family not entered" }

pub fn rows_for(marking: Marking, family: FamilyId?) -> List<Row> {
  // Nobody is given a calf that the herders haven't confirmed to one of their cows.
  claim every row in result {
    marking.decisions.mothers.get(row.calf)?.cow == row.cow
      and marking.herd.owner_of(row.cow) == family
  }

  // Nobody's calf is left off.
  claim every calf, mother in marking.decisions.mothers {
    if marking.herd.owner_of(mother.cow) == family {
      any row in result { row.calf == calf }
    }
  }

  var rows = List<Row>()
  for calf, mother in marking.decisions.mothers {
    if marking.herd.owner_of(mother.cow) != family { continue }

    // An exception says nothing once the cow's other calf has been undone.
    has_sibling = marking.decisions.has_other_calf(mother.cow, calf)
    rows.push(Row {
      calf,
      cow: mother.cow,
      exception: if has_sibling { mother.exception } else { none },
    })
  }

  rows.sort_by(row => row.calf)
  rows
}

pub fn family_lists(marking: Marking) -> List<FamilyList> {
  claim every list in result { list.rows == rows_for(marking, list.family?.id) }

  // Every confirmed calf has a list to be on, even if its mother's family isn't known.
  claim every _, mother in marking.decisions.mothers {
    any list in result { list.family?.id == marking.herd.owner_of(mother.cow) }
  }

  var lists = marking.herd.all_families()
    .map(family => FamilyList { family, rows: rows_for(marking, family.id) })
  unowned = rows_for(marking, none)
  if not unowned.is_empty() { lists.push(FamilyList { family: none, rows: unowned }) }
  lists
}
