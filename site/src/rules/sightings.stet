// What the watchers saw. Nothing here says whose calf is whose.
import json { Json }
import ./names { CalfNumber, CowTag, Name }
import ./wordings { Noted, Wording, is_same_note }

// What a calf was doing with a cow, and how much that says about her being its mother.
pub table Sign | weight: Int | label: Str {
  suckling     | 3           | "Suckling"
  following    | 2           | "Following"
  near         | 1           | "Near"
}

pub fn read_sign(word: Str) -> Sign? {
  match word.lower_ascii() {
    "suckling" | "suckles" | "suckled" => :suckling
    "following" | "follows" | "followed" => :following
    "near" | "nearby" => :near
    else => none
  }
}

pub const minutes_a_day = 24 * 60

// A time of day, in minutes since midnight.
pub type Minute = Int where 0 <= it < minutes_a_day

pub fn clock_text(minute: Minute) -> Text {
  "{(minute / 60).zero_pad(2)}:{(minute % 60).zero_pad(2)}"
}

// Calves are marked through the cool of the night, so times are ordered from noon to noon.
pub fn since_noon(minute: Minute) -> Int {
  claim result == if minute >= 12 * 60 { minute - 12 * 60 } else { minute + 12 * 60 }

  (minute + minutes_a_day / 2) % minutes_a_day
}

// Notes with the same id are copies of one sighting.
pub data SightingId { watcher_key: Text, minute: Minute, calf: CalfNumber, cow: CowTag }

pub data Sighting {
  watcher: Name,
  minute: Minute,
  calf: CalfNumber,
  cow: CowTag,
  sign: Sign,
  is_struck_out: Bool = false,
}

pub fn Sighting.id(self) -> SightingId {
  SightingId { watcher_key: @watcher.key, minute: @minute, calf: @calf, cow: @cow }
}

// Why a correction isn't made.
pub type Uncorrected = out_of_date | would_be_copy

// A sighting that's struck out stays in the logbook, so that a copy of it can't count again.
pub type Logbook {
  pub readonly entries: Map<SightingId, Sighting> = Map(),
  // For each sighting that has been corrected, what it was before each correction.
  pub readonly corrections: Map<SightingId, List<Wording>> = Map(),
}
  // A sighting can only be filed under its own id, so there's no room for a copy beside it.
  claim every id, sighting in @entries { sighting.id() == id }
  // Its corrections go when it does.
  claim every id, _ in @corrections { @entries.has(id) }

pub Logbook is Json

pub fn Logbook.new() -> Logbook { Logbook {} }

// Whether some sighting here was noted that way before a correction.
pub spec fn Logbook.was_corrected_from(self, id: SightingId) -> Bool {
  any _, earlier in @corrections {
    any it in earlier {
      it.watcher_key == id.watcher_key
        and it.minute == id.minute
        and it.calf == id.calf
        and names.cow_key(it.cow) == names.cow_key(id.cow)
    }
  }
}

// The sighting that a note with this id is a copy of, as it stands or before it was corrected.
pub fn Logbook.original_of(self, id: SightingId) -> SightingId? {
  claim (result is not none) == (@entries.has(id) or @was_corrected_from(id))
  claim if result is some(original) { @entries.has(original) }

  if @entries.has(id) { return id }
  for corrected, earlier in @corrections {
    if earlier.any(it => is_same_note(it, id)) { return corrected }
  }

  none
}

// The sighting that's filed under this id, with its earlier wordings.
pub fn Logbook.noted(self, id: SightingId) -> Noted {
  require @entries.has(id)

  Noted { sighting: @entries[id], earlier: @corrections.get(id) else [] }
}

// Whether a sighting is already here, in any wording. `sent` is all the notes that it came with.
pub spec fn Logbook.has(self, noted: Noted, sent: [Noted]) -> Bool {
  opaque

  id = noted.sighting.id()
  if not noted.is_corrected() { return @entries.has(id) or @was_corrected_from(id) }
  @entries.has(id) or any other, _ in @entries {
    other.watcher_key == id.watcher_key
      and other.minute == id.minute
      and wordings.is_note_of(@noted(other), noted, sent)
  }
}

// Every sighting of the earlier logbook is here, just as it was.
pub spec fn Logbook.keeps(self, before: Logbook) -> Bool {
  every id, sighting in before.entries {
    @entries.get(id) == sighting and @corrections.get(id) == before.corrections.get(id)
  }
}

pub proof fn copies_stay_copies(before: Logbook, after: Logbook, noted: Noted, sent: [Noted]) {
  require after.keeps(before)

  claim if before.has(noted, sent) { after.has(noted, sent) }

  prove every id, _ in before.entries { identical(after.noted(id), before.noted(id)) }
}

// The sighting here that a note is of. One that began as the note did comes before any other.
pub fn Logbook.find(self, noted: Noted, sent: [Noted]) -> SightingId? {
  claim (result is not none) == @has(noted, sent)
  claim if result is some(found) { @entries.has(found) }

  id = noted.sighting.id()
  if not noted.is_corrected() { return @original_of(id) }

  var alike: List<SightingId> = if @entries.has(id) { [id] } else { [] }
  for other, _ in @entries {
    invariant alike.is_empty() or @has(noted, sent)
    invariant if alike.is_empty() {
      not @entries.has(id) and every done, _ in @entries {
        _rest.has(done)
          or done.watcher_key != id.watcher_key
          or done.minute != id.minute
          or not wordings.is_note_of(@noted(done), noted, sent)
      }
    }

    if other.minute != id.minute or other.watcher_key != id.watcher_key { continue }
    if wordings.is_note_of(@noted(other), noted, sent) { alike.push(other) }
  }

  alike.first_where(it => @noted(it).begins_like(noted)) else try alike.first()
}

// Returns false for a sighting that's already here.
pub fn Logbook.add(edit self, noted: Noted, sent: [Noted] = []) -> Bool {
  spec sighting = noted.sighting
  spec is_copy = any _, other in old @entries {
    other.watcher.key == sighting.watcher.key
      and other.minute == sighting.minute
      and other.calf == sighting.calf
      and other.cow == sighting.cow
  }

  claim result == not (is_copy or (old self).has(noted, sent))
  claim if not result { identical(self, old self) }
  claim if result {
    @entries.has(sighting.id())
      and @noted(sighting.id()) == noted
      and @entries.size == old @entries.size + 1
  }

  claim @keeps(old self) and @has(noted, sent)

  if @find(noted, sent) is not none { return false }
  id = noted.sighting.id()
  @entries[id] = noted.sighting
  if noted.is_corrected() { @corrections[id] = noted.earlier }
  true
}

pub fn Logbook.set_struck_out(edit self, id: SightingId, is_struck_out: Bool) {
  // Only the strike changes, and only on that sighting.
  claim if (old @entries).get(id) is some(sighting) {
    @entries.get(id) == Sighting { ..sighting, is_struck_out }
  } else {
    identical(self, old self)
  }

  claim every other: SightingId {
    other == id or @entries.get(other) == (old @entries).get(other)
  }

  claim identical(@corrections, old @corrections)

  if edit @entries.get(id) is some(sighting) { sighting.is_struck_out = is_struck_out }
}

pub fn Logbook.remove(edit self, id: SightingId) {
  claim not @entries.has(id)
  claim every other: SightingId {
    other == id or @entries.get(other) == (old @entries).get(other)
  }

  claim every other: SightingId {
    @corrections.get(other) == if other == id { none } else { (old @corrections).get(other) }
  }

  _ = @entries.swap_remove(id)
  _ = @corrections.swap_remove(id)
}

pub fn Logbook.is_corrected(self, id: SightingId) -> Bool { @corrections.has(id) }

// `shown` is the sighting as the herders saw it, which another tab may have changed since.
pub fn Logbook.correct(edit self, shown: Sighting, calf: CalfNumber, cow: CowTag, sign: Sign) {
  (from, corrected) = (shown.id(), Sighting { ..shown, calf, cow, sign })
  if shown.is_struck_out or @entries.get(from) != shown { fail Uncorrected.out_of_date }
  if corrected == shown { return }
  to = corrected.id()
  if to != from and @entries.has(to) { fail Uncorrected.would_be_copy }

  var earlier: List<Wording> = @corrections.get(from) else []
  earlier.push(wordings.of(shown))
  @remove(from)
  @entries[to] = corrected
  @corrections[to] = earlier
}

// Every sighting of a calf, the earliest first, including those that are struck out.
pub fn Logbook.of_calf(self, calf: CalfNumber) -> List<Sighting> {
  claim is_permutation(result, @entries.values().filter(sighting => sighting.calf == calf))
  claim every i in 1..result.size {
    since_noon(result[i - 1].minute) <= since_noon(result[i].minute)
  }

  var found = List<Sighting>()
  for _, sighting in @entries {
    if sighting.calf == calf { found.push(sighting) }
  }

  found.sort_by(sighting => since_noon(sighting.minute))
  found
}

// A calf's sightings with every cow but this one, including those that are struck out.
pub fn Logbook.with_other_cows(self, calf: CalfNumber, cow: Str) -> List<SightingId> {
  claim every id: SightingId {
    result.has(id) == (id.calf == calf and id.cow != cow and @entries.has(id))
  }

  @entries.keys().filter(id => id.calf == calf and id.cow != cow)
}
