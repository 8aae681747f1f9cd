// What the watchers saw. Nothing here says whose calf is whose.
import json { Json }
import ./names { CalfNumber, CowTag, Name }

// Adding a note to the logbook, unless it's already here.
part copies

// What a calf was doing with a cow, and how much that says about her being its mother.
pub table Sign | weight: Int | label: Str {
  suckling     | 3           | "Suckling"
  following    | 2           | "Following"
  near         | 1           | "Near"
}

pub fn read_sign(word: Str) -> Sign? {
  match word.lower_ascii() {
    "suckling" | "suckles" | "suckled" => :suckling
    "following" | "follows" | "followed" => :following
    "near" | "nearby" => :near
    else => none
  }
}

pub const minutes_a_day = 24 * 60

// A time of day, in minutes since midnight.
pub type Minute = Int where 0 <= it < minutes_a_day

pub fn clock_text(minute: Minute) -> Text {
  "{(minute / 60).zero_pad(2)}:{(minute % 60).zero_pad(2)}"
}

// Calves are marked through the cool of the night, so times are ordered from noon to noon.
pub fn since_noon(minute: Minute) -> Int {
  claim result == if minute >= 12 * 60 { minute - 12 * 60 } else { minute + 12 * 60 }

  (minute + minutes_a_day / 2) % minutes_a_day
}

// Four types describe what a watcher saw. This is each one's share of Máret's note
// `22:30 4 L4 suckling (was 44 L4 near)`:
//
//     Sighting     Máret, 22:30, 4, L4, suckling    what it says now, which is what's weighed
//     SightingId   máret, 22:30, 4, L4              what it's filed under, and so what a copy shares
//     Wording      máret, 22:30, 44, L4, near       what it said before a correction
//     Note         the sighting and that wording    what's typed, pasted or sent
pub data Sighting {
  watcher: Name,
  minute: Minute,
  calf: CalfNumber,
  cow: CowTag,
  sign: Sign,
  is_struck_out: Bool = false,
}

pub data SightingId { watcher_key: Text, minute: Minute, calf: CalfNumber, cow: CowTag }

pub data Wording {
  watcher_key: Text,
  minute: Minute,
  calf: CalfNumber,
  cow: CowTag,
  // The page didn't always save the sign.
  sign: Sign? = none,
}

// `earlier` has a wording for each correction, from the first on.
pub data Note { sighting: Sighting, earlier: List<Wording> = [] }

pub fn Sighting.id(self) -> SightingId {
  SightingId { watcher_key: @watcher.key, minute: @minute, calf: @calf, cow: @cow }
}

pub fn Sighting.wording(self) -> Wording {
  Wording { watcher_key: @watcher.key, minute: @minute, calf: @calf, cow: @cow, sign: @sign }
}

pub fn Note.is_corrected(self) -> Bool { not @earlier.is_empty() }

pub fn Note.with_cow(self, cow: CowTag) -> Note {
  Note { ..self, sighting: Sighting { ..@sighting, cow } }
}

// Why a correction isn't made.
pub type Uncorrected = out_of_date | would_be_copy

// A sighting that's struck out stays in the logbook, so that a copy of it can't count again.
pub type Logbook {
  pub readonly entries: Map<SightingId, Sighting> = Map(),
  // For each sighting that has been corrected, what it was before each correction.
  pub readonly corrections: Map<SightingId, List<Wording>> = Map(),
}
  // A sighting can only be filed under its own id, so there's no room for a copy beside it.
  claim every id, sighting in @entries { sighting.id() == id }
  // Its corrections go when it does.
  claim every id, _ in @corrections { @entries.has(id) }

pub Logbook is Json

pub fn Logbook.new() -> Logbook { Logbook {} }

// The sighting that's filed under this id, with its earlier wordings.
pub fn Logbook.note_for(self, id: SightingId) -> Note {
  require @entries.has(id)

  Note { sighting: @entries[id], earlier: @corrections.get(id) else [] }
}

pub fn Logbook.set_struck_out(edit self, id: SightingId, is_struck_out: Bool) {
  // Only the strike changes, and only on that sighting.
  claim if (old @entries).get(id) is some(sighting) {
    @entries.get(id) == Sighting { ..sighting, is_struck_out }
  } else {
    identical(self, old self)
  }

  claim every other: SightingId {
    other == id or @entries.get(other) == (old @entries).get(other)
  }

  claim identical(@corrections, old @corrections)

  if edit @entries.get(id) is some(sighting) { sighting.is_struck_out = is_struck_out }
}

pub fn Logbook.remove(edit self, id: SightingId) {
  claim not @entries.has(id)
  claim every other: SightingId {
    other == id or @entries.get(other) == (old @entries).get(other)
  }

  claim every other: SightingId {
    @corrections.get(other) == if other == id { none } else { (old @corrections).get(other) }
  }

  _ = @entries.swap_remove(id)
  _ = @corrections.swap_remove(id)
}

pub fn Logbook.is_corrected(self, id: SightingId) -> Bool { @corrections.has(id) }

// `shown` is the sighting as the herders saw it, which another tab may have changed since.
pub fn Logbook.correct(edit self, shown: Sighting, calf: CalfNumber, cow: CowTag, sign: Sign) {
  (from, corrected) = (shown.id(), Sighting { ..shown, calf, cow, sign })
  if shown.is_struck_out or @entries.get(from) != shown { fail Uncorrected.out_of_date }
  if corrected == shown { return }
  to = corrected.id()
  if to != from and @entries.has(to) { fail Uncorrected.would_be_copy }

  var earlier: List<Wording> = @corrections.get(from) else []
  earlier.push(shown.wording())
  @remove(from)
  @entries[to] = corrected
  @corrections[to] = earlier
}

// Every sighting of a calf, the earliest first, including those that are struck out.
pub fn Logbook.of_calf(self, calf: CalfNumber) -> List<Sighting> {
  claim is_permutation(result, @entries.values().filter(sighting => sighting.calf == calf))
  claim every i in 1..result.size {
    since_noon(result[i - 1].minute) <= since_noon(result[i].minute)
  }

  var found = List<Sighting>()
  for _, sighting in @entries {
    if sighting.calf == calf { found.push(sighting) }
  }

  found.sort_by(sighting => since_noon(sighting.minute))
  found
}

// A calf's sightings with every cow but this one, including those that are struck out.
pub fn Logbook.with_other_cows(self, calf: CalfNumber, cow: Str) -> List<SightingId> {
  claim every id: SightingId {
    result.has(id) == (id.calf == calf and id.cow != cow and @entries.has(id))
  }

  @entries.keys().filter(id => id.calf == calf and id.cow != cow)
}
