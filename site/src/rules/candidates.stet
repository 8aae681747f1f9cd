// The cows that a calf may belong to. They're worked out afresh from the sightings and the
// decisions, and never stored, so an undo has nothing to put back.
import ./decisions { Decisions, Exception }
import ./marking { Marking }
import ./names { CalfNumber, CowTag }
import ./sightings { Logbook, Sighting }

// A cow that a calf was seen with. She's ruled out while she's the mother of another calf.
pub data Candidate { key cow: CowTag, weight: Int, is_ruled_out: Bool }

// What one sighting adds to a cow's weight, as README.md has it. The claims go by this, so it
// mustn't share `supports` or the table of signs with the code.
spec fn worth(sighting: Sighting, calf: CalfNumber, cow: Str) -> Int {
  if sighting.is_struck_out or sighting.calf != calf or sighting.cow != cow { return 0 }
  match sighting.sign {
    :suckling => 3
    :following => 2
    :near => 1
  }
}

fn supports(sighting: Sighting, calf: CalfNumber, cow: Str) -> Bool {
  sighting.calf == calf and sighting.cow == cow and not sighting.is_struck_out
}

pub fn weigh(logbook: Logbook, calf: CalfNumber, cow: Str) -> Int {
  claim result == logbook.entries.values().sum(it => worth(it, calf, cow))
  claim result >= 0
  claim (result > 0) == any _, sighting in logbook.entries { worth(sighting, calf, cow) > 0 }

  var weight = 0
  for _, sighting in logbook.entries {
    if supports(sighting, calf, cow) { weight += sighting.sign.weight }
  }

  weight
}

fn cows_seen_with(logbook: Logbook, calf: CalfNumber) -> List<CowTag> {
  claim every cow: CowTag {
    result.has(cow) == any _, sighting in logbook.entries { worth(sighting, calf, cow) > 0 }
  }

  claim result.all_distinct(cow => cow)

  var cows = List<CowTag>()
  for _, sighting in logbook.entries {
    if sighting.calf == calf and not sighting.is_struck_out and not cows.has(sighting.cow) {
      cows.push(sighting.cow)
    }
  }

  cows
}

// The heaviest comes first. A tie goes by the cows' tags, and not by whose notes came in first.
pub fn candidates_for(calf: CalfNumber, logbook: Logbook, decisions: Decisions) -> List<Candidate> {
  // No sighting is hidden, and no cow is suggested without one.
  claim every _, sighting in logbook.entries {
    if sighting.calf == calf and not sighting.is_struck_out {
      any candidate in result { candidate.cow == sighting.cow }
    }
  }

  claim every candidate in result {
    any _, sighting in logbook.entries { worth(sighting, calf, candidate.cow) > 0 }
  }

  // Each cow is here once, with each of her sightings counted once.
  claim result.all_distinct(candidate => candidate.cow)
  claim every candidate in result {
    candidate.weight == logbook.entries.values().sum(it => worth(it, calf, candidate.cow))
  }

  claim every candidate in result {
    candidate.is_ruled_out
      == any other, mother in decisions.mothers { other != calf and mother.cow == candidate.cow }
  }

  claim every candidate in result { candidate.weight > 0 }
  claim every i in 1..result.size { result[i - 1].weight >= result[i].weight }

  cows = cows_seen_with(logbook, calf)
  var found = cows.map(cow => Candidate {
    cow,
    weight: weigh(logbook, calf, cow),
    is_ruled_out: decisions.has_other_calf(cow, calf),
  })

  found.sort_by(candidate => (-candidate.weight, candidate.cow[..]))

  prove every _, it in logbook.entries {
    if supports(it, calf, it.cow) { cows.has(it.cow) }
  }

  found
}

// Undoing a confirmation gives every calf the candidates that it had before. It brings back the
// whole marking, and so the queue and the lists too. The page never calls this, which is here to be
// proved.
pub fn undo_restores_candidates(
  before: Marking,
  calf: CalfNumber,
  cow: CowTag,
  exception: Exception?,
  any_calf: CalfNumber,
) -> Bool {
  claim result

  proof maps_go_by_entries()
  var after = copy before
  after.confirm(calf, cow, exception) catch _ { return true }
  after.undo(calf, before.spell(cow))
  prove identical(after, before)
  after == before
    and candidates_for(any_calf, after.logbook, after.decisions)
      == candidates_for(any_calf, before.logbook, before.decisions)
}
