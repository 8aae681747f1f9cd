import ./marking { Marking }
import ./notes

// Adds notes that were all taken by one watcher.
pub fn add_notes(edit marking: Marking, text: Str) -> Int {
  marking.add_sightings(notes.sightings_in(notes.read("Nils:\n{text}")))
}

pub fn marking_with(text: Str) -> Marking {
  var marking = Marking("Test")
  expect add_notes(edit marking, text) == text.lines().size
  marking
}
