import ./decisions { Evidence }
import ./earmarking
import ./marking { Marking }
import ./names { CalfNumber, Name }
import ./notes
import ./ranges
import ./sightings { Logbook, Note, Sighting }

pub const no_evidence = Evidence { overruled: [], weight: 0 }

// Adds a sighting in a batch of its own, and returns false for a copy.
pub fn add_alone(edit logbook: Logbook, sighting: Sighting) -> Bool {
  note = Note { sighting }
  logbook.add(note, [note])
}

// Adds notes that were all taken by one watcher.
pub fn add_notes(edit marking: Marking, text: Str) -> Int {
  marking.add_sightings(notes.readable(notes.read("Nils:\n{text}")))
}

pub fn marking_with(text: Str) -> Marking {
  var marking = Marking("Test")
  expect add_notes(edit marking, text) == text.lines().size
  marking
}

pub fn three_families(numbers: Str, saras_cows: Str = "S1-S9") -> Marking {
  var marking = Marking("Test")
  marking.handed_out = ranges.read_calves(numbers)
  for (name, cows) in [("Sara", saras_cows), ("Utsi", "U1-U9"), ("Labba", "L1-L9")] {
    _ = marking.save_family(none, Name(name), ranges.read_cows(cows))
  }

  marking
}

// Calf 1 is Utsi's, 2 is Sara's, 3 has no family, 4 is ready to decide, and 5 to 8 are unseen.
pub fn before_second_catch() -> Marking {
  var marking = three_families("1-8")
  seen = notes.read("Máret:\n22:10 1 U1 near\n22:20 4 L4 suckling\n22:30 4 L4 suckling")
  expect marking.add_sightings(notes.readable(seen)) == 3
  for (calf, cow) in [(1, "U1"), (2, "S2"), (3, "X9")] { marking.confirm(calf, cow, none) }
  marking
}

pub const misread_notes = """
  Máret:
  22:10 1 U1 following
  22:20 4 L4 suckling
  22:30 44 L4 suckling
  22:40 2 S3 near
  22:50 2 S2 following
  """

pub fn with_misread_number() -> Marking {
  var marking = three_families("1-6")
  expect marking.add_sightings(notes.readable(notes.read(misread_notes))) == 5
  marking.confirm(1, "U1", none)
  marking
}

pub fn earmark(edit marking: Marking, calf: CalfNumber) {
  :mark(family, mother) = earmarking.look_up(marking, calf) else panic("it can't be marked")
  marking.earmark(calf, family, mother)
}

pub fn let_go(edit marking: Marking, calf: CalfNumber) {
  marking.let_go(calf, earmarking.look_up(marking, calf))
}
