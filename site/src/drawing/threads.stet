// The layout of a calf's diagram. The calf is on the left, its cows are in the middle, and the
// other calves that those cows are tied to are on the right.
import ../rules/candidates
import ../rules/marking { Marking }
import ../rules/names { CalfNumber, CowTag }
import ../rules/queue { Case }

const row_height = 46

pub type Tie = open | confirmed | ruled_out

pub data CalfSpot { key calf: CalfNumber, y: Int }
pub data CowSpot { key cow: CowTag, y: Int }
pub data Thread { calf: CalfSpot, cow: CowSpot, weight: Int, tie: Tie }

pub data Diagram {
  height: Int,
  calf: CalfSpot,
  cows: List<CowSpot>,
  others: List<CalfSpot>,
  threads: List<Thread>,
}

// There's a thread wherever a pair has been seen together or confirmed.
fn thread_between(marking: Marking, calf: CalfSpot, cow: CowSpot) -> Thread? {
  weight = candidates.weigh(marking.logbook, calf.calf, cow.cow)
  mother = marking.decisions.mothers.get(calf.calf)?.cow
  if mother == cow.cow { return Thread { calf, cow, weight, tie: :confirmed } }
  if weight == 0 { return none }
  is_open = mother is none and not marking.decisions.has_other_calf(cow.cow, calf.calf)
  Thread { calf, cow, weight, tie: if is_open { :open } else { :ruled_out } }
}

fn cows_of(marking: Marking, case: Case) -> List<CowTag> {
  var cows = case.candidates.map(candidate => candidate.cow)
  if marking.decisions.mothers.get(case.calf) is some(mother) and not cows.has(mother.cow) {
    cows.insert(0, mother.cow)
  }

  cows
}

fn other_calves(
  marking: Marking,
  cases: [Case],
  calf: CalfNumber,
  cows: [CowTag],
) -> List<CalfNumber> {
  var others = Set<CalfNumber>()
  for cow in cows {
    for hers in marking.decisions.calves_of(cow) { others.add(hers) }
    for rival in queue.rivals(cases, calf, cow) { others.add(rival.calf) }
  }

  others.keys().filter(other => other != calf)
}

// The middle of one of `count` rows that share the height.
fn row_middle(row: Int, count: Int, height: Int) -> Int { height * (2 * row + 1) / (2 * count) }

pub fn diagram(marking: Marking, cases: [Case], case: Case) -> Diagram {
  tags = cows_of(marking, case)
  numbers = other_calves(marking, cases, case.calf, tags)
  height = row_height * max(1, max(tags.size, numbers.size))

  calf = CalfSpot { calf: case.calf, y: height / 2 }
  cows = List.filled_by(tags.size, row => CowSpot {
    cow: tags[row],
    y: row_middle(row, tags.size, height),
  })

  others = List.filled_by(numbers.size, row => CalfSpot {
    calf: numbers[row],
    y: row_middle(row, numbers.size, height),
  })

  threads =
    ([calf] + others).flat_map(spot => cows.filter_map(cow => thread_between(marking, spot, cow)))
  Diagram { height, calf, cows, others, threads }
}
