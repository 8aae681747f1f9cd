// One calf marking, as the page saves it.
import json { Json }
import ./candidates { weigh }
import ./decisions { Decisions, Exception }
import ./doubts
import ./earmarking { Answer, Record }
import ./herd { Family, FamilyId, Herd }
import ./names { CalfNumber, CowTag, Name }
import ./ranges
import ./sightings { Logbook, Note, Sighting, SightingId, Sign }
import ./spelling

// The herders' request for another look at a calf, and the sightings that they had when they asked.
pub data Request { known: List<SightingId> }

// A record as it's saved. A mark has just its family's id, so it follows a change of name.
pub type SavedRecord = earmarked(FamilyId) | let_go

// The page showed something that's no longer so, as when another tab has changed the marking.
pub data OutOfDate {}

pub data FamilyHasMarks {}

pub data NumberIsOff {}

pub type Marking {
  pub title: Text,
  pub is_example: Bool = false,
  // The numbers that were put on calves.
  pub handed_out: Set<CalfNumber> = Set(),
  pub readonly herd: Herd,
  pub readonly logbook: Logbook,
  pub readonly decisions: Decisions,
  pub readonly requests: Map<CalfNumber, Request> = Map(),
  // The calves whose numbers are off. Each is a key, so it can't be both earmarked and let go.
  pub readonly records: Map<CalfNumber, SavedRecord> = Map(),
}
  // A mark's family is always one that's listed.
  claim every _, record in @records {
    if record is :earmarked(id) { @herd.families.has(id) }
  }
  // No other method makes a record, and one that's made stays as it is until it's taken back.
  claim every method except [earmark, let_go, take_back] { identical(@records, old @records) }
  claim every method except [take_back] {
    every calf, record in old @records { @records.get(calf) == record }
  }
  // No other method makes or unmakes a decision, including any that's added later.
  claim every method except [confirm, undo] { @decisions.settles_like(old @decisions) }
  // Only these change which sightings count as later than a decision.
  claim every method except [confirm, undo, keep_mother, remove_sightings, correct_sighting] {
    identical(@decisions, old @decisions)
  }
  // What a mother weighed at the decision stays on record, whatever becomes of her sightings.
  claim every method except [confirm, undo, keep_mother] {
    every calf, mother in @decisions.mothers {
      mother.weight == (old @decisions.mothers)[calf].weight
    }
  }
  // No other method touches what the watchers saw.
  claim every method except [add_sightings, set_struck_out, remove_sightings, correct_sighting] {
    identical(@logbook, old @logbook)
  }
  // A request for another look stands until the herders withdraw it.
  claim every method except [ask_for_look, withdraw_request] { identical(@requests, old @requests) }
  // A cow's family settles her calf's, so no other method may give her one or take it away.
  claim every method except [save_family, remove_family, set_family, remove_cow] {
    identical(@herd.families, old @herd.families)
      and every cow: CowTag { @herd.owner_of(cow) == (old @herd).owner_of(cow) }
  }
  // No method gives a cow a second spelling, or changes the one that she has. Only a marking that
  // was saved with two can have them.
  claim every method {
    every cow: CowTag {
      if is_named(cow, @herd, @logbook, @decisions)
          and not is_named(cow, old @herd, old @logbook, old @decisions) {
        every other: CowTag {
          if is_named(other, @herd, @logbook, @decisions)
              or is_named(other, old @herd, old @logbook, old @decisions) {
            other == cow or names.cow_key(other) != names.cow_key(cow)
          }
        }
      }
    }
  }

pub Marking is Json

spec fn is_named(cow: CowTag, herd: Herd, logbook: Logbook, decisions: Decisions) -> Bool {
  herd.cows.has(cow)
    or (any _, sighting in logbook.entries { sighting.cow == cow })
    or (any _, mother in decisions.mothers { mother.cow == cow })
}

// Numbers are used again for other calves, so a new marking mustn't know anything about one.
spec fn Marking.is_fresh(self) -> Bool {
  not @is_example
    and @handed_out.is_empty()
    and @logbook.entries.is_empty()
    and @decisions.mothers.is_empty()
    and @requests.is_empty()
    and @records.is_empty()
}

pub fn Marking.new(title: Str) -> Marking {
  claim result.is_fresh() and result.herd.families.is_empty() and result.herd.cows.is_empty()

  Marking { title, herd: Herd(), logbook: Logbook(), decisions: Decisions() }
}

// A new marking that begins with this one's families and cows.
pub fn Marking.with_same_herd(self, title: Str) -> Marking {
  claim result.is_fresh() and identical(result.herd, @herd)

  Marking { ..Marking(title), herd: @herd }
}

// With no id, it adds the family. Returns the family's id.
pub fn Marking.save_family(edit self, id: FamilyId?, name: Name, cows: [CowTag]) -> FamilyId {
  spec before = old @herd
  spec is_name_free = every other, taken in before.families { other == id or taken.key != name.key }
  spec is_gone = id is some(known) and not before.families.has(known)
  spec listed = (old self).spell_all(cows)
  spec are_cows_free = every cow in listed {
    before.owner_of(cow) is none or before.owner_of(cow) == id
  }

  claim succeeds == (not name.text.is_empty() and is_name_free and not is_gone and are_cows_free)
  claim if fails { identical(self, old self) }
  claim if succeeds {
    @herd.families.get(result) == name
      and if id is none { not before.families.has(result) } else { result == id }
  }

  // The family gets the cows that were listed, and no others.
  claim if succeeds {
    every cow: CowTag {
      @herd.owner_of(cow) == if listed.has(cow) { result } else { before.owner_of(cow) }
    }
  }

  // No other family loses its name or a cow this way.
  claim every other, taken in before.families { other == id or @herd.families.get(other) == taken }
  claim every cow: CowTag {
    if before.owner_of(cow) is some(owner) { @herd.owner_of(cow) == owner }
  }

  claim identical(self, Marking { ..old self, herd: @herd })

  var changed = copy @herd
  family = id else changed.add_family(name)
  changed.rename_family(family, name)
  changed.add_cows(@spell_all(cows), family)
  @herd = changed
  family
}

pub fn Marking.has_marks_for(self, family: FamilyId) -> Bool {
  @records.any((_, record) => record == :earmarked(family))
}

pub fn Marking.remove_family(edit self, id: FamilyId) {
  spec before = old @herd

  claim fails == any _, record in old @records { record == :earmarked(id) }
  claim if fails { identical(self, old self) }
  claim if succeeds {
    every other: FamilyId {
      @herd.families.get(other) == if other == id { none } else { before.families.get(other) }
    }
  }

  // Its cows pass to nobody, and every other family keeps its own.
  claim if succeeds {
    every cow: CowTag {
      @herd.owner_of(cow) == if before.owner_of(cow) == id { none } else { before.owner_of(cow) }
    }
  }

  claim identical(self, Marking { ..old self, herd: @herd })

  if @has_marks_for(id) { fail FamilyHasMarks {} }
  @herd.remove_family(id)
}

pub fn Marking.set_family(edit self, tag: CowTag, family: FamilyId?) {
  spec cow = (old self).spell(tag)

  claim fails == (family is some(id) and not (old @herd.families).has(id))
  claim if succeeds { @herd.owner_of(cow) == family } else { identical(self, old self) }
  claim every other: CowTag {
    other == cow or @herd.owner_of(other) == (old @herd).owner_of(other)
  }

  claim identical(self, Marking { ..old self, herd: @herd })

  @herd.set_family(@spell(tag), family)
}

pub fn Marking.set_looks(edit self, tag: CowTag, looks: Str) {
  spec cow = (old self).spell(tag)

  claim @herd.cows.get(cow)?.looks == looks
  claim every other: CowTag {
    other == cow or @herd.cows.get(other) == (old @herd.cows).get(other)
  }

  @herd.set_looks(@spell(tag), looks)
}

// A cow stays while a sighting or a confirmation names her, as one from another tab may by now.
pub fn Marking.remove_cow(edit self, cow: Str) {
  spec is_mother = any _, mother in old @decisions.mothers { mother.cow == cow }
  spec was_seen = any _, sighting in old @logbook.entries { sighting.cow == cow }

  claim if is_mother or was_seen { identical(self, old self) } else { not @herd.cows.has(cow) }
  claim every other: CowTag {
    other == cow or @herd.owner_of(other) == (old @herd).owner_of(other)
  }

  claim identical(self, Marking { ..old self, herd: @herd })

  // No confirmed calf loses its family this way.
  claim every _, mother in @decisions.mothers {
    @herd.owner_of(mother.cow) == (old @herd).owner_of(mother.cow)
  }

  if @decisions.mothers.any((_, mother) => mother.cow == cow) { return }
  if @logbook.entries.any((_, sighting) => sighting.cow == cow) { return }
  @herd.remove_cow(cow)
}

// Returns how many of the sightings were new.
pub fn Marking.add_sightings(edit self, notes: [Note]) -> Int {
  spec batch = (old self).respelled(notes)
  spec before = old @logbook

  // However well the sightings agree, they settle nothing.
  claim identical(self, Marking { ..old self, logbook: @logbook })
  claim every note in batch { @logbook.has(note, batch) }
  claim @logbook.entries.size == before.entries.size + result

  // A copy never rewords a sighting or lifts its strike, even if it was corrected elsewhere.
  claim @logbook.has_all_of(before)

  // What's added is just as it was sent, and wasn't here in any wording.
  claim every id, _ in @logbook.entries {
    before.entries.has(id) or any note in batch {
      @logbook.note_for(id) == note and not before.has(note, batch)
    }
  }

  // Notes that are sent again change nothing.
  claim if every note in batch { before.has(note, batch) } { identical(self, old self) }

  var added = 0
  respelled = @respelled(notes)
  for at, note in respelled {
    invariant @logbook.has_all_of(before)
    invariant every i in 0..at { @logbook.has(batch[i], batch) }
    invariant every id, _ in @logbook.entries {
      before.entries.has(id)
        or any it in batch { @logbook.note_for(id) == it and not before.has(it, batch) }
    }

    invariant added == 0 or any it in batch { not before.has(it, batch) }
    invariant added > 0 or identical(@logbook, before)

    spec so_far = @logbook
    proof sightings.copies_stay_copies(before, so_far, note, batch)
    if @logbook.add(note, respelled) { added += 1 }
    prove every i in 0..at { @logbook.has(batch[i], batch) } by {
      sightings.copies_stay_copies(so_far, @logbook, batch[i], batch)
    }
  }

  added
}

pub fn Marking.set_struck_out(edit self, id: SightingId, is_struck_out: Bool) {
  spec before = old @logbook.entries

  claim if before.get(id) is some(sighting) {
    @logbook.entries.get(id) == Sighting { ..sighting, is_struck_out }
  } else {
    identical(self, old self)
  }

  claim every other: SightingId {
    other == id or @logbook.entries.get(other) == before.get(other)
  }

  claim identical(self, Marking { ..old self, logbook: @logbook })

  @logbook.set_struck_out(id, is_struck_out)
}

pub fn Marking.remove_sightings(edit self, ids: [SightingId]) {
  claim every id: SightingId {
    @logbook.entries.get(id) == if ids.has(id) { none } else { (old @logbook.entries).get(id) }
  }

  // A sighting that's added again has come in anew.
  claim every calf, mother in @decisions.mothers {
    every id: SightingId {
      mother.overruled.has(id)
        == ((old @decisions.mothers)[calf].overruled.has(id) and not ids.has(id))
    }
  }

  claim identical(self, Marking { ..old self, logbook: @logbook, decisions: @decisions })

  for id in ids { @logbook.remove(id) }
  @decisions.forget_sightings(ids)
}

// For doubts and requests, this is like removing the sighting and adding it again.
pub fn Marking.correct_sighting(
  edit self,
  shown: Sighting,
  calf: CalfNumber,
  tag: CowTag,
  sign: Sign,
) {
  spec before = old @logbook.entries
  spec corrected = Sighting { ..shown, calf, cow: (old self).spell(tag), sign }
  spec from = shown.id()
  spec to = corrected.id()
  spec is_made = succeeds and corrected != shown

  claim succeeds
    == (before.get(from) == shown
      and not shown.is_struck_out
      and (to == from or not before.has(to)))
  claim if not is_made { identical(self, old self) }

  // It takes the place of the sighting that was shown, and no other changes.
  claim if is_made {
    every id: SightingId {
      @logbook.entries.get(id)
        == if id == to { corrected } else if id == from { none } else { before.get(id) }
    }
  }

  claim if is_made {
    every id: SightingId {
      @logbook.is_corrected(id) == (id == to or (id != from and (old @logbook).is_corrected(id)))
    }
  }

  // It has come in anew.
  claim if is_made {
    every settled, mother in @decisions.mothers {
      every id: SightingId {
        mother.overruled.has(id)
          == ((old @decisions.mothers)[settled].overruled.has(id) and id != from)
      }
    }
  }

  // A note that was a copy still is, so sending the same notes again can't undo a correction.
  claim every id: SightingId {
    if before.has(id) or (old @logbook).was_corrected_from(id) {
      @logbook.entries.has(id) or @logbook.was_corrected_from(id)
    }
  }

  // No other note becomes one.
  claim every id: SightingId {
    if @logbook.was_corrected_from(id) and not (old @logbook).was_corrected_from(id) {
      (id.watcher_key, id.minute, id.calf) == (shown.watcher.key, shown.minute, shown.calf)
        and names.cow_key(id.cow) == names.cow_key(shown.cow)
    }
  }

  // No watcher gains or loses a sighting, and none moves to another time.
  claim @logbook.entries.size == before.size
  claim every _, now in @logbook.entries {
    any _, then in before { then.watcher == now.watcher and then.minute == now.minute }
  }

  claim identical(self, Marking { ..old self, logbook: @logbook, decisions: @decisions })

  cow = @spell(tag)
  @logbook.correct(shown, calf, cow, sign)
  if (calf, cow, sign) != (shown.calf, shown.cow, shown.sign) {
    @decisions.forget_sightings([shown.id()])
  }
}

// No sighting that has come in counts as later than the calf's confirmation, and any other will.
// From now on, its mother's weight is compared with what it is now.
spec fn Marking.is_decided_on_what_is_in(self, calf: CalfNumber) -> Bool {
  @decisions.mothers.get(calf) is some(mother)
    and mother.weight == weigh(@logbook, calf, mother.cow)
    and every id: SightingId {
      mother.overruled.has(id)
        == (id.calf == calf and id.cow != mother.cow and @logbook.entries.has(id))
    }
}

pub fn Marking.confirm(edit self, calf: CalfNumber, tag: CowTag, exception: Exception?) {
  spec cow = (old self).spell(tag)
  spec before = old @decisions.mothers
  spec has_calf = any _, mother in before { mother.cow == cow }

  // Only a second mother is refused, or a second calf that has no exception.
  claim succeeds == (not before.has(calf) and (not has_calf or exception is not none))
  claim if fails { identical(self, old self) } else { @is_decided_on_what_is_in(calf) }

  // No way of writing her zeros gets round that, unless the marking already had two spellings.
  claim if succeeds and exception is none {
    every _, mother in before {
      names.cow_key(mother.cow) != names.cow_key(tag)
        or (mother.cow != cow and is_named(cow, old @herd, old @logbook, old @decisions))
    }
  }

  // The only exception that's ever recorded is the one that the herders gave, where it's needed.
  claim if succeeds {
    @decisions.mothers.get(calf) is some(given)
      and given.cow == cow
      and given.exception == (if has_calf { exception } else { none })
      and every _, mother in before { mother.cow != cow or mother.turn < given.turn }
  }

  claim every other: CalfNumber {
    other == calf or @decisions.mothers.get(other) == before.get(other)
  }

  claim identical(self, Marking { ..old self, decisions: @decisions })

  chosen = @spell(tag)
  @decisions.confirm(
    calf,
    chosen,
    exception,
    overruled: @logbook.with_other_cows(calf, chosen),
    weight: weigh(@logbook, calf, chosen),
  )
}

// The herders stand by a calf's mother, against the sightings that have come in so far.
pub fn Marking.keep_mother(edit self, calf: CalfNumber, cow: Str) {
  spec before = old @decisions.mothers

  claim if before.get(calf)?.cow == cow {
    @is_decided_on_what_is_in(calf)
  } else {
    identical(self, old self)
  }

  claim every other: CalfNumber {
    other == calf or @decisions.mothers.get(other) == before.get(other)
  }

  claim identical(self, Marking { ..old self, decisions: @decisions })

  @decisions.overrule(calf, cow, @logbook.with_other_cows(calf, cow), weigh(@logbook, calf, cow))
}

pub fn Marking.undo(edit self, calf: CalfNumber, cow: Str) {
  spec before = old @decisions.mothers

  claim if before.get(calf)?.cow == cow {
    not @decisions.mothers.has(calf)
  } else {
    identical(self, old self)
  }

  // No other calf loses its mother, not even this one's twin.
  claim every other: CalfNumber {
    other == calf or @decisions.mothers.get(other) == before.get(other)
  }

  claim identical(self, Marking { ..old self, decisions: @decisions })

  @decisions.undo(calf, cow)
}

pub fn Marking.ask_for_look(edit self, calf: CalfNumber) {
  claim fails == (old @records).has(calf)
  claim if fails { identical(self, old self) }

  // The sightings that the herders already have are no answer.
  claim if succeeds { @awaits_look(calf) }
  claim if succeeds {
    every id: SightingId {
      @requests[calf].known.has(id) == (id.calf == calf and @logbook.entries.has(id))
    }
  }

  claim every other: CalfNumber {
    other == calf or @requests.get(other) == (old @requests).get(other)
  }

  claim identical(self, Marking { ..old self, requests: @requests })

  if @records.has(calf) { fail NumberIsOff {} }
  @requests[calf] = Request { known: @logbook.of_calf(calf).map(sighting => sighting.id()) }
}

pub fn Marking.withdraw_request(edit self, calf: CalfNumber) {
  claim not @requests.has(calf)
  claim every other: CalfNumber {
    other == calf or @requests.get(other) == (old @requests).get(other)
  }

  claim identical(self, Marking { ..old self, requests: @requests })

  _ = @requests.swap_remove(calf)
}

// Whether a sighting counts, and came in after the herders asked for another look at its calf.
pub fn Marking.answers_request(self, sighting: Sighting) -> Bool {
  request = @requests.get(sighting.calf) else return false
  not sighting.is_struck_out and not request.known.has(sighting.id())
}

pub fn Marking.awaits_look(self, calf: CalfNumber) -> Bool {
  claim result
    == (@requests.has(calf) and every id, sighting in @logbook.entries {
      sighting.calf != calf or sighting.is_struck_out or @requests[calf].known.has(id)
    })

  @requests.has(calf) and not @logbook.of_calf(calf).any(sighting => @answers_request(sighting))
}

// The family of a calf's confirmed mother.
pub fn Marking.family_of(self, calf: CalfNumber) -> Family? {
  claim result?.id
    == if @decisions.mothers.get(calf) is some(mother) { @herd.owner_of(mother.cow) } else { none }
  claim if result is some(family) { @herd.families.get(family.id) == family.name }

  @herd.family_of((try @decisions.mothers.get(calf)).cow)
}

pub fn Marking.record_of(self, calf: CalfNumber) -> Record? {
  claim match result {
    some(:earmarked(family)) => @records.get(calf) == SavedRecord.earmarked(family.id)
      and @herd.families.get(family.id) == family.name
    some(:let_go) => @records.get(calf) == SavedRecord.let_go
    none => not @records.has(calf)
  }

  match try @records.get(calf) {
    :earmarked(id) => Record.earmarked(Family { id, name: @herd.families[id] })
    :let_go => Record.let_go
  }
}

// Only this calf's record has changed, and so no mother, exception, family or weight has.
spec fn Marking.differs_just_in_record(self, before: Marking, calf: CalfNumber) -> Bool {
  identical(self, Marking { ..before, records: @records }) and every other: CalfNumber {
    other == calf or @records.get(other) == before.records.get(other)
  }
}

// The family and the mother are those that the herders were shown.
pub fn Marking.earmark(edit self, calf: CalfNumber, family: Family, mother: CowTag) {
  claim succeeds
    == (not (old @records).has(calf)
      and (old @decisions.mothers).get(calf)?.cow == mother
      and (old @herd).owner_of(mother) == family.id
      and (old @herd.families).get(family.id) == family.name
      and not doubts.is_in_doubt(old self, calf))
  claim if fails { identical(self, old self) }
  claim if succeeds { @records.get(calf) == SavedRecord.earmarked(family.id) }
  claim @differs_just_in_record(old self, calf)

  // No mark is cut on the strength of sightings that have all gone.
  claim if succeeds and (old @decisions.mothers)[calf].weight > 0 {
    weigh(old @logbook, calf, mother) > 0
  }

  if earmarking.look_up(self, calf) != :mark(family, mother) { fail OutOfDate {} }
  @records[calf] = :earmarked(family.id)
}

pub fn Marking.let_go(edit self, calf: CalfNumber, shown: Answer) {
  claim succeeds
    == ((old self).knows_of(calf)
      and not (old @records).has(calf)
      and earmarking.look_up(old self, calf) == shown)
  claim if fails { identical(self, old self) } else { @records.get(calf) == SavedRecord.let_go }
  claim @differs_just_in_record(old self, calf)

  answer = earmarking.look_up(self, calf)
  if answer != shown or answer is :recorded(_) | :unknown { fail OutOfDate {} }
  @records[calf] = :let_go
}

pub fn Marking.take_back(edit self, calf: CalfNumber, shown: Record) {
  claim succeeds == ((old self).record_of(calf) == shown)
  claim if fails { identical(self, old self) } else { not @records.has(calf) }
  claim @differs_just_in_record(old self, calf)

  if @record_of(calf) != shown { fail OutOfDate {} }
  _ = @records.swap_remove(calf)
}

// Whether a number was handed out, seen, decided on, asked about or recorded. A sighting that's
// struck out still shows that there's such a calf.
pub spec fn Marking.knows_of(self, calf: CalfNumber) -> Bool {
  @handed_out.has(calf)
    or (any _, sighting in @logbook.entries { sighting.calf == calf })
    or @decisions.mothers.has(calf)
    or @requests.has(calf)
    or @records.has(calf)
}

// Every number that the marking knows of, in order.
pub fn Marking.calves(self) -> List<CalfNumber> {
  claim every calf: CalfNumber { result.has(calf) == @knows_of(calf) }
  claim every later in 0..result.size {
    every earlier in 0..later { result[earlier] < result[later] }
  }

  var calves = copy @handed_out
  for _, sighting in @logbook.entries { calves.add(sighting.calf) }
  prove every calf: CalfNumber {
    calves.has(calf)
      == (@handed_out.has(calf) or any _, sighting in @logbook.entries { sighting.calf == calf })
  }

  spec seen = calves
  for calf, _ in @decisions.mothers { calves.add(calf) }
  prove every calf: CalfNumber {
    calves.has(calf) == (seen.has(calf) or @decisions.mothers.has(calf))
  }

  spec decided = calves
  for calf, _ in @requests { calves.add(calf) }
  prove every calf: CalfNumber {
    calves.has(calf) == (decided.has(calf) or @requests.has(calf))
  }

  spec asked_about = calves
  for calf, _ in @records { calves.add(calf) }
  prove every calf: CalfNumber {
    calves.has(calf) == (asked_about.has(calf) or @records.has(calf))
  }

  prove every calf: CalfNumber { calves.has(calf) == @knows_of(calf) }
  calves.keys().sorted()
}

// Every cow that's registered, or was seen or confirmed.
fn Marking.named_cows(self) -> Set<CowTag> {
  claim every cow: CowTag {
    result.has(cow) == is_named(cow, @herd, @logbook, @decisions)
  }

  var cows = Set.of(@herd.cows.keys())
  for _, sighting in @logbook.entries { cows.add(sighting.cow) }
  for _, mother in @decisions.mothers { cows.add(mother.cow) }
  cows
}

pub fn Marking.cows(self) -> List<CowTag> {
  @named_cows().keys().sorted_by(cow => ranges.tag_order(cow))
}

// A tag's zeros are all that may change, and not even those if the marking has it as it's typed.
spec fn Marking.is_same_cow(self, typed: CowTag, spelled: CowTag) -> Bool {
  names.cow_key(spelled) == names.cow_key(typed)
    and if is_named(typed, @herd, @logbook, @decisions) { spelled == typed }
}

// The tags as this marking spells their cows. This reads the whole marking, so ask for many at
// once.
pub fn Marking.spell_all(self, tags: [CowTag]) -> List<CowTag> {
  claim result.size == tags.size
  claim every i, tag in tags { @is_same_cow(tag, result[i]) }

  spelling.respell(tags, @named_cows())
}

// The same spellings, each filed under the tag that was typed.
pub fn Marking.spellings(self, tags: [CowTag]) -> Map<CowTag, CowTag> {
  var spellings = Map<CowTag, CowTag>()
  for i, cow in @spell_all(tags) { spellings[tags[i]] = cow }
  spellings
}

pub fn Marking.spell(self, tag: CowTag) -> CowTag {
  claim @is_same_cow(tag, result)

  // A cow that the marking has is never taken for a new one.
  claim every cow: CowTag {
    if is_named(cow, @herd, @logbook, @decisions) and names.cow_key(cow) == names.cow_key(tag) {
      is_named(result, @herd, @logbook, @decisions)
    }
  }

  @spell_all([tag])[0]
}

// The notes as this marking would file them. An earlier wording names no cow in it.
pub fn Marking.respelled(self, notes: [Note]) -> List<Note> {
  claim result.size == notes.size
  claim every i, note in notes {
    cow = @spell_all(notes.map(it => it.sighting.cow))[i]
    result[i] == Note { ..note, sighting: Sighting { ..note.sighting, cow } }
  }

  cows = @spell_all(notes.map(it => it.sighting.cow))
  List.filled_by(notes.size, i => notes[i].with_cow(cows[i]))
}
