// Settled calves that later notes contradict, or whose mothers have lost their sightings. A doubt
// is worked out afresh, and changes nothing.
import ./candidates { weigh }
import ./decisions { Confirmation }
import ./marking { Marking }
import ./names { CalfNumber, CowTag }
import ./sightings { Logbook }

pub data OtherCow { cow: CowTag, weight: Int }

// With no other cow, no sighting of the calf counts at all.
pub data Doubt { other: OtherCow?, mother: CowTag, mothers_weight: Int }

// The cow outweighs the calf's mother, and has a sighting with it that the herders haven't
// overruled.
pub spec fn casts_doubt(marking: Marking, calf: CalfNumber, cow: CowTag) -> Bool {
  marking.decisions.mothers.get(calf) is some(mother)
    and weigh(marking.logbook, calf, cow) > weigh(marking.logbook, calf, mother.cow)
    and any id, it in marking.logbook.entries {
      it.calf == calf and it.cow == cow and not it.is_struck_out and not mother.overruled.has(id)
    }
}

spec fn is_contradicted(marking: Marking, calf: CalfNumber) -> Bool {
  any cow: CowTag { casts_doubt(marking, calf, cow) }
}

// The mother weighs less than when the herders decided, and now weighs nothing or is outweighed.
pub spec fn has_lost_support(marking: Marking, calf: CalfNumber) -> Bool {
  mother = marking.decisions.mothers.get(calf) else return false
  hers = weigh(marking.logbook, calf, mother.cow)
  hers < mother.weight
    and (hers == 0 or any cow: CowTag { weigh(marking.logbook, calf, cow) > hers })
}

pub spec fn is_in_doubt(marking: Marking, calf: CalfNumber) -> Bool {
  opaque

  has_lost_support(marking, calf) or is_contradicted(marking, calf)
}

fn others_seen_since(logbook: Logbook, calf: CalfNumber, mother: Confirmation) -> List<CowTag> {
  claim every cow: CowTag {
    result.has(cow)
      == (cow != mother.cow and any id, it in logbook.entries {
        it.calf == calf and it.cow == cow and not it.is_struck_out and not mother.overruled.has(id)
      })
  }

  var cows = List<CowTag>()
  for id, sighting in logbook.entries {
    if sighting.calf != calf or sighting.cow == mother.cow or sighting.is_struck_out { continue }
    if not mother.overruled.has(id) { cows.push(sighting.cow) }
  }

  cows
}

// Of the cows that cast doubt, it gives the first among the calf's candidates.
fn heaviest_to_cast_doubt(marking: Marking, calf: CalfNumber) -> OtherCow? {
  claim (result is not none) == any cow: CowTag { casts_doubt(marking, calf, cow) }
  claim if result is some(other) {
    casts_doubt(marking, calf, other.cow)
      and other.weight == weigh(marking.logbook, calf, other.cow)
  }

  claim if result is some(other) {
    every cow: CowTag {
      if casts_doubt(marking, calf, cow) { weigh(marking.logbook, calf, cow) <= other.weight }
    }
  }

  mother = try marking.decisions.mothers.get(calf)
  later = others_seen_since(marking.logbook, calf, mother)
  if later.is_empty() { return none }
  all = candidates.candidates_for(calf, marking.logbook, marking.decisions)
  heaviest = try all.first_where(it => later.has(it.cow))
  if heaviest.weight <= weigh(marking.logbook, calf, mother.cow) { return none }
  OtherCow { cow: heaviest.cow, weight: heaviest.weight }
}

fn heaviest_of_all(marking: Marking, calf: CalfNumber) -> OtherCow? {
  claim every cow: CowTag { weigh(marking.logbook, calf, cow) <= (result?.weight else 0) }
  claim if result is some(it) {
    it.weight == weigh(marking.logbook, calf, it.cow) and it.weight > 0
  }

  heaviest = try candidates.candidates_for(calf, marking.logbook, marking.decisions).first()
  OtherCow { cow: heaviest.cow, weight: heaviest.weight }
}

pub fn doubt_about(marking: Marking, calf: CalfNumber) -> Doubt? {
  claim (result is not none) == is_in_doubt(marking, calf)
  claim if result is some(doubt) {
    marking.decisions.mothers.get(calf)?.cow == doubt.mother
      and doubt.mothers_weight == weigh(marking.logbook, calf, doubt.mother)
  }

  // It names the heaviest cow that casts doubt, or else the heaviest of all.
  claim if result is some(doubt) and doubt.other is some(other) {
    other.weight == weigh(marking.logbook, calf, other.cow)
      and other.weight > doubt.mothers_weight
      and casts_doubt(marking, calf, other.cow) == is_contradicted(marking, calf)
      and every cow: CowTag {
        if casts_doubt(marking, calf, cow) or not is_contradicted(marking, calf) {
          weigh(marking.logbook, calf, cow) <= other.weight
        }
      }
  }

  claim if result is some(doubt) and doubt.other is none {
    every cow: CowTag { weigh(marking.logbook, calf, cow) == 0 }
  }

  mother = try marking.decisions.mothers.get(calf)
  mothers_weight = weigh(marking.logbook, calf, mother.cow)
  if heaviest_to_cast_doubt(marking, calf) is some(other) {
    return Doubt { other, mother: mother.cow, mothers_weight }
  }

  if mothers_weight >= mother.weight { return none }

  // She has lost weight. With no sighting left, that's a doubt even if no other cow was seen.
  heaviest = heaviest_of_all(marking, calf)
  is_outweighed = heaviest is some(it) and it.weight > mothers_weight
  if mothers_weight > 0 and not is_outweighed { return none }
  Doubt { other: heaviest, mother: mother.cow, mothers_weight }
}

// What's decided about other calves neither raises a doubt nor ends one.
pub proof fn doubt_goes_by_own_mother(one: Marking, other: Marking, calf: CalfNumber) {
  require identical(one.logbook, other.logbook)
  require one.decisions.mothers.get(calf) == other.decisions.mothers.get(calf)

  claim is_in_doubt(one, calf) == is_in_doubt(other, calf)
}
