// How calves, cows and families are shown wherever they're mentioned.
import ../rules/herd { Family }
import ../rules/names { CalfNumber }
import ../rules/queue { Case }
import ../store

// style.css has this many colors for families.
const family_colors = 8

pub fn family_class(family: Family?) -> HtmlName {
  if family is some(known) { "family-{known.id % family_colors}" } else { "family-none" }
}

// The family of a calf's confirmed mother.
pub fn family_of_calf(calf: CalfNumber) -> Family? {
  store.current.herd.family_of((try store.current.decisions.mothers.get(calf)).cow)
}

pub view CalfPlate(case: Case, is_current: Bool = false) {
  <a
    class="plate group-{case.standing.group.name} {family_class(family_of_calf(case.calf))}"
    href="?calf={case.calf}"
    aria-label="Calf {case.calf}"
    aria-current={if is_current { "true" }}
  >
    "{case.calf}"
  </a>
}

pub view CowTag(cow: Str) {
  <span class="cow {family_class(store.current.herd.family_of(cow))}">{cow}</span>
}
