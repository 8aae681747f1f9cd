// Settled calves that later notes contradict. A doubt is worked out afresh, and changes nothing.
import ./candidates { weigh }
import ./decisions { Confirmation }
import ./marking { Marking }
import ./names { CalfNumber, CowTag }
import ./sightings { Logbook }

pub data Doubt { cow: CowTag, weight: Int, mother: CowTag, mothers_weight: Int }

// The rule for "in doubt", as README.md has it.
pub spec fn casts_doubt(marking: Marking, calf: CalfNumber, cow: CowTag) -> Bool {
  marking.decisions.mothers.get(calf) is some(mother)
    and weigh(marking.logbook, calf, cow) > weigh(marking.logbook, calf, mother.cow)
    and any id, it in marking.logbook.entries {
      it.calf == calf and it.cow == cow and not it.is_struck_out and not mother.overruled.has(id)
    }
}

pub spec fn is_in_doubt(marking: Marking, calf: CalfNumber) -> Bool {
  opaque

  any cow: CowTag { casts_doubt(marking, calf, cow) }
}

fn others_seen_since(logbook: Logbook, calf: CalfNumber, mother: Confirmation) -> List<CowTag> {
  claim every cow: CowTag {
    result.has(cow)
      == (cow != mother.cow and any id, it in logbook.entries {
        it.calf == calf and it.cow == cow and not it.is_struck_out and not mother.overruled.has(id)
      })
  }

  var cows = List<CowTag>()
  for id, sighting in logbook.entries {
    if sighting.calf != calf or sighting.cow == mother.cow or sighting.is_struck_out { continue }
    if not mother.overruled.has(id) { cows.push(sighting.cow) }
  }

  cows
}

// Of the cows that cast doubt, it gives the first among the calf's candidates.
pub fn doubt_about(marking: Marking, calf: CalfNumber) -> Doubt? {
  claim (result is not none) == is_in_doubt(marking, calf)
  claim if result is some(doubt) {
    casts_doubt(marking, calf, doubt.cow)
      and marking.decisions.mothers.get(calf)?.cow == doubt.mother
      and doubt.weight == weigh(marking.logbook, calf, doubt.cow)
      and doubt.mothers_weight == weigh(marking.logbook, calf, doubt.mother)
  }

  claim if result is some(doubt) {
    every cow: CowTag {
      if casts_doubt(marking, calf, cow) { weigh(marking.logbook, calf, cow) <= doubt.weight }
    }
  }

  mother = try marking.decisions.mothers.get(calf)
  later = others_seen_since(marking.logbook, calf, mother)
  if later.is_empty() { return none }
  mothers_weight = weigh(marking.logbook, calf, mother.cow)
  all = candidates.candidates_for(calf, marking.logbook, marking.decisions)
  heaviest = try all.first_where(it => later.has(it.cow))
  if heaviest.weight <= mothers_weight { return none }
  Doubt { cow: heaviest.cow, weight: heaviest.weight, mother: mother.cow, mothers_weight }
}

// What's decided about other calves neither raises a doubt nor ends one.
pub proof fn doubt_goes_by_own_mother(one: Marking, other: Marking, calf: CalfNumber) {
  require identical(one.logbook, other.logbook)
  require one.decisions.mothers.get(calf) == other.decisions.mothers.get(calf)

  claim is_in_doubt(one, calf) == is_in_doubt(other, calf)
}
