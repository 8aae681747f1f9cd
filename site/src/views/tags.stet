// How calves, cows and families are shown wherever they're mentioned.
import ../rules/herd { Family }
import ../rules/names { CalfNumber }
import ../rules/phrases
import ../rules/queue { Case }
import ../store

// style.css has this many colors for families.
const family_colors = 8

pub fn family_class(family: Family?) -> HtmlName {
  if family is some(known) { "family-{known.id % family_colors}" } else { "family-none" }
}

// A calf has the color of its place in the queue, and then its family's once it's settled.
pub fn calf_colors(case: Case) -> HtmlName {
  "group-{case.standing.group.name} {family_class(store.current.family_of(case.calf))}"
}

pub view CalfPlate(case: Case, is_current: Bool = false) {
  <a
    class="plate {calf_colors(case)}"
    class.in-doubt={case.doubt is not none}
    href="?calf={case.calf}"
    aria-label="Calf {case.calf}{if case.doubt is none { "" } else { ", in doubt" }}"
    aria-current={if is_current { "true" }}
  >
    "{case.calf}"
  </a>
}

// A sheet of paper can begin at any row, so each says whose its calf is, once that's settled.
pub view PrintedFamily(calf: CalfNumber) {
  if store.current.decisions.is_settled(calf) {
    <b class="printed-family">{phrases.family_name(store.current.family_of(calf))}</b>
  }
}

pub view CowTag(cow: Str) {
  <span class="cow {family_class(store.current.herd.family_of(cow))}">{cow}</span>
}
