// One calf marking, as the page saves it.
import json { Json }
import ./candidates { weigh }
import ./decisions { Decisions, Evidence, Exception }
import ./doubts
import ./earmarking { Answer, Record }
import ./herd { Family, FamilyId, Herd }
import ./names { CalfNumber, CowTag, Name }
import ./ranges
import ./sightings { Logbook, Note, Sighting, SightingId, Sign }
import ./spelling

// Each subject's methods are in a part. The claims on `Marking` below cover those of every part.
part marking/herd
part marking/sightings
part marking/decisions
part marking/requests
part marking/records
part marking/spelling

// The herders' request for another look at a calf, and the sightings that they had when they asked.
pub data Request { known: List<SightingId> }

// A record as it's saved. A mark has just its family's id, so it follows a change of name.
pub type SavedRecord = earmarked(FamilyId) | let_go

pub type Marking {
  pub title: Text,
  pub is_example: Bool = false,
  // The numbers that were put on calves.
  pub handed_out: Set<CalfNumber> = Set(),
  pub readonly herd: Herd,
  pub readonly logbook: Logbook,
  pub readonly decisions: Decisions,
  pub readonly requests: Map<CalfNumber, Request> = Map(),
  // The calves whose numbers are off. Each is a key, so it can't be both earmarked and let go.
  pub readonly records: Map<CalfNumber, SavedRecord> = Map(),
}
  // A mark's family is always one that's listed.
  claim every _, record in @records {
    if record is :earmarked(id) { @herd.families.has(id) }
  }
  // No other method makes a record, and one that's made stays as it is until it's taken back.
  claim every method except [earmark, let_go, take_back] { identical(@records, old @records) }
  claim every method except [take_back] {
    every calf, record in old @records { @records.get(calf) == record }
  }
  // No other method makes or unmakes a decision, including any that's added later.
  claim every method except [confirm, undo] { @decisions.settles_like(old @decisions) }
  // Only these change which sightings count as later than a decision.
  claim every method except [confirm, undo, keep_mother, remove_sightings, correct_sighting] {
    identical(@decisions, old @decisions)
  }
  // What a mother weighed at the decision stays on record, whatever becomes of her sightings.
  claim every method except [confirm, undo, keep_mother] {
    every calf, mother in @decisions.mothers {
      mother.weight == (old @decisions.mothers)[calf].weight
    }
  }
  // No other method touches what the watchers saw.
  claim every method except [add_sightings, set_struck_out, remove_sightings, correct_sighting] {
    identical(@logbook, old @logbook)
  }
  // A request for another look stands until the herders withdraw it.
  claim every method except [ask_for_look, withdraw_request] { identical(@requests, old @requests) }
  // A cow's family settles her calf's, so no other method may give her one or take it away.
  claim every method except [save_family, remove_family, set_family, remove_cow] {
    identical(@herd.families, old @herd.families)
      and every cow: CowTag { @herd.owner_of(cow) == (old @herd).owner_of(cow) }
  }
  // No method gives a cow a second spelling, or changes the one that she has. Only a marking that
  // was saved with two can have them.
  claim every method {
    every cow: CowTag {
      if is_named(cow, @herd, @logbook, @decisions)
          and not is_named(cow, old @herd, old @logbook, old @decisions) {
        every other: CowTag {
          if is_named(other, @herd, @logbook, @decisions)
              or is_named(other, old @herd, old @logbook, old @decisions) {
            other == cow or names.cow_key(other) != names.cow_key(cow)
          }
        }
      }
    }
  }

pub Marking is Json

// Numbers are used again for other calves, so a new marking mustn't know anything about one.
spec fn Marking.is_fresh(self) -> Bool {
  not @is_example
    and @handed_out.is_empty()
    and @logbook.entries.is_empty()
    and @decisions.mothers.is_empty()
    and @requests.is_empty()
    and @records.is_empty()
}

pub fn Marking.new(title: Str) -> Marking {
  claim result.is_fresh() and result.herd.families.is_empty() and result.herd.cows.is_empty()

  Marking { title, herd: Herd(), logbook: Logbook(), decisions: Decisions() }
}

// A new marking that begins with this one's families and cows.
pub fn Marking.with_same_herd(self, title: Str) -> Marking {
  claim result.is_fresh() and identical(result.herd, @herd)

  Marking { ..Marking(title), herd: @herd }
}

// Whether a number was handed out, seen, decided on, asked about or recorded. A sighting that's
// struck out still shows that there's such a calf.
pub spec fn Marking.knows_of(self, calf: CalfNumber) -> Bool {
  @handed_out.has(calf)
    or (any _, sighting in @logbook.entries { sighting.calf == calf })
    or @decisions.mothers.has(calf)
    or @requests.has(calf)
    or @records.has(calf)
}

// Every number that the marking knows of, in order.
pub fn Marking.calves(self) -> List<CalfNumber> {
  claim every calf: CalfNumber { result.has(calf) == @knows_of(calf) }
  claim every later in 0..result.size {
    every earlier in 0..later { result[earlier] < result[later] }
  }

  seen = @logbook.entries.map((_, sighting) => sighting.calf)
  named = @handed_out.keys() + seen + @decisions.mothers.keys() + @requests.keys() + @records.keys()
  Set.of(named).keys().sorted()
}
