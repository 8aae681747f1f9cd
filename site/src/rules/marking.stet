// One calf marking, which is all that the page saves.
import json { Json }
import ./decisions { Confirmation, Decisions, Exception }
import ./herd { Herd }
import ./names { CalfNumber, CowTag }
import ./ranges
import ./sightings { Logbook, Sighting, SightingId }

// The herders' request for another look at a calf, and the sightings that they had when they asked.
pub data Request { known: List<SightingId> }

pub type Marking {
  pub title: Text,
  pub is_example: Bool = false,
  // The numbers that were put on calves.
  pub handed_out: Set<CalfNumber> = Set(),
  pub herd: Herd,
  pub readonly logbook: Logbook,
  pub readonly decisions: Decisions,
  pub readonly requests: Map<CalfNumber, Request> = Map(),
}
  // No other method makes or unmakes a decision, including any that's added later.
  claim every method except [confirm, undo] { identical(@decisions, old @decisions) }
  // Nor does any other method touch what the watchers saw.
  claim every method except [add_sightings, set_struck_out, remove_sightings] {
    identical(@logbook, old @logbook)
  }

pub Marking is Json

pub fn Marking.new(title: Str) -> Marking {
  claim result.decisions.mothers.is_empty()

  Marking { title, herd: Herd(), logbook: Logbook(), decisions: Decisions() }
}

// Returns how many of the sightings were new.
pub fn Marking.add_sightings(edit self, seen: [Sighting]) -> Int {
  // However well the sightings agree, they settle nothing.
  claim identical(self, Marking { ..old self, logbook: @logbook })
  claim every sighting in seen { @logbook.entries.has(sighting.id()) }
  claim @logbook.entries.size == old @logbook.entries.size + result

  // A copy never rewords a sighting or lifts its strike, and nothing is added that wasn't seen.
  claim every id, sighting in old @logbook.entries { @logbook.entries.get(id) == sighting }
  claim every id, sighting in @logbook.entries {
    (old @logbook.entries).has(id) or seen.has(sighting)
  }

  // Notes that are sent again change nothing.
  claim if every sighting in seen { (old @logbook.entries).has(sighting.id()) } {
    identical(self, old self)
  }

  var added = 0
  for sighting in seen {
    if @logbook.add(sighting) { added += 1 }
  }

  added
}

pub fn Marking.set_struck_out(edit self, id: SightingId, is_struck_out: Bool) {
  spec before = old @logbook.entries

  claim if before.get(id) is some(sighting) {
    @logbook.entries.get(id) == Sighting { ..sighting, is_struck_out }
  } else {
    identical(self, old self)
  }

  claim every other: SightingId {
    other == id or @logbook.entries.get(other) == before.get(other)
  }

  claim identical(self, Marking { ..old self, logbook: @logbook })

  @logbook.set_struck_out(id, is_struck_out)
}

pub fn Marking.remove_sightings(edit self, ids: [SightingId]) {
  claim every id: SightingId {
    @logbook.entries.get(id) == if ids.has(id) { none } else { (old @logbook.entries).get(id) }
  }

  claim identical(self, Marking { ..old self, logbook: @logbook })

  for id in ids { @logbook.remove(id) }
}

pub fn Marking.confirm(edit self, calf: CalfNumber, cow: CowTag, exception: Exception?) {
  spec before = old @decisions.mothers
  spec has_calf = any _, mother in before { mother.cow == cow }

  // Only a second mother is refused, or a second calf that has no exception.
  claim succeeds == (not before.has(calf) and (not has_calf or exception is not none))
  claim if fails { identical(self, old self) }

  // The only exception that's ever recorded is the one that the herders gave, where it's needed.
  claim if succeeds {
    @decisions.mothers.get(calf)
      == Confirmation { cow, exception: if has_calf { exception } else { none } }
  }

  claim every other: CalfNumber {
    other == calf or @decisions.mothers.get(other) == before.get(other)
  }

  claim identical(self, Marking { ..old self, decisions: @decisions })

  @decisions.confirm(calf, cow, exception)
}

pub fn Marking.undo(edit self, calf: CalfNumber, cow: Str) {
  spec before = old @decisions.mothers

  claim if before.get(calf)?.cow == cow {
    not @decisions.mothers.has(calf)
  } else {
    identical(self, old self)
  }

  // No other calf loses its mother, not even this one's twin.
  claim every other: CalfNumber {
    other == calf or @decisions.mothers.get(other) == before.get(other)
  }

  claim identical(self, Marking { ..old self, decisions: @decisions })

  @decisions.undo(calf, cow)
}

pub fn Marking.ask_for_look(edit self, calf: CalfNumber) {
  claim identical(self, Marking { ..old self, requests: @requests })

  @requests[calf] = Request { known: @logbook.of_calf(calf).map(sighting => sighting.id()) }
}

pub fn Marking.withdraw_request(edit self, calf: CalfNumber) {
  claim identical(self, Marking { ..old self, requests: @requests })

  _ = @requests.swap_remove(calf)
}

// Whether a sighting counts, and came in after the herders asked for another look at its calf.
pub fn Marking.answers_request(self, sighting: Sighting) -> Bool {
  request = @requests.get(sighting.calf) else return false
  not sighting.is_struck_out and not request.known.has(sighting.id())
}

pub fn Marking.awaits_look(self, calf: CalfNumber) -> Bool {
  @requests.has(calf) and not @logbook.of_calf(calf).any(sighting => @answers_request(sighting))
}

// Every number that was handed out, seen or decided on, in order.
pub fn Marking.calves(self) -> List<CalfNumber> {
  var calves = copy @handed_out
  for _, sighting in @logbook.entries { calves.add(sighting.calf) }
  for calf, _ in @decisions.mothers { calves.add(calf) }
  for calf, _ in @requests { calves.add(calf) }
  calves.keys().sorted()
}

// Every cow that's registered, or was seen or confirmed.
pub fn Marking.cows(self) -> List<CowTag> {
  var cows = Set.of(@herd.cows.keys())
  for _, sighting in @logbook.entries { cows.add(sighting.cow) }
  for _, mother in @decisions.mothers { cows.add(mother.cow) }
  cows.keys().sorted_by(cow => ranges.tag_order(cow))
}
