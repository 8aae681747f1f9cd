// A made-up night at the corral, for a first visit. Nothing in it is confirmed.
//
// Calves 1, 7 and 12 are a chain in which each confirmation clears up the next, 15 and 16 look
// like twins, and 20 follows a cow whose family nobody has entered.
import ./marking { Marking }
import ./names { Name }
import ./notes
import ./ranges
import ./sightings { Logbook }

const families = [("Sara", "S1-S7"), ("Gaup", "G1-G6"), ("Utsi", "U1-U6"), ("Labba", "L1-L5")]

const looks = [
  ("S1", "white muzzle"),
  ("S2", "wears a bell"),
  ("S4", "very dark coat"),
  ("S6", "one antler"),
  ("G1", "pale flanks"),
  ("G4", "tall, with a blue collar"),
  ("G5", "white hind feet"),
  ("U2", "white blaze"),
  ("U4", "light grey"),
  ("L1", "all white"),
  ("L3", "spotted"),
]

const nights_notes = """
  Máret:
  22:04 1 S1 suckling
  22:11 2 G2 following
  22:16 7 S1 following
  22:25 4 L1 suckling
  22:38 15 G4 suckling
  22:47 9 S4 following
  23:02 12 L3 following
  23:15 6 S2 suckling
  23:31 13 G5 following
  23:44 10 U4 suckling
  00:08 20 R9 following
  00:26 17 S6 following

  Ánte:
  22:09 3 U1 suckling
  22:21 1 G1 near
  22:33 7 U2 suckling
  22:52 16 G4 following
  23:06 5 G3 following
  23:19 1 S1 following
  23:27 12 U2 following
  23:48 8 L2 suckling
  00:02 13 U5 following
  00:19 11 S3 suckling
  00:41 18 L4 following

  Inga:
  22:14 2 G2 suckling
  22:29 4 L1 following
  22:44 7 S1 following
  22:58 15 G4 following
  23:12 9 S4 suckling
  23:36 3 U1 following
  23:53 16 G4 suckling
  00:13 12 L3 following
  00:22 14 U3 following
  00:37 20 R9 suckling
  00:55 17 G6 following

  Niillas:
  22:41 5 G3 suckling
  23:09 6 S2 following
  23:23 10 U4 following
  23:40 1 S1 suckling
  23:57 7 U2 suckling
  00:05 8 L2 following
  00:17 12 U2 near
  00:30 11 S3 following
  00:34 9 S5 near
  00:48 14 U3 following
  01:03 19 S7 near
  """

// Notes to try adding, with a copy among them and a line that can't be read.
pub const later_notes = """
  Inga:
  00:55 17 G6 following
  01:12 17 G6 suckling
  01:20 18 L4 suckling
  01:26 21 U6

  Ánte:
  01:31 21 U6 suckling
  01:35 22 suckling
  """

fn fill(edit marking: Marking) {
  marking.handed_out = ranges.read_calves("1-22")
  for (name, cows) in families {
    _ = marking.save_family(none, Name(name), ranges.read_cows(cows))
  }

  for (cow, description) in looks { marking.set_looks(cow, description) }
  _ = marking.add_sightings(notes.readable(notes.read(nights_notes)))
}

pub fn new() -> Marking {
  var marking = Marking("An example night at the corral")
  marking.is_example = true
  fill(edit marking) catch _ { panic("the example has a mistake in it") }
  marking
}

// The logbook without the made-up sightings, which mustn't reach a real marking even as corrected.
pub fn real_sightings(marking: Marking) -> Logbook {
  var logbook = copy marking.logbook
  if marking.is_example {
    made_up = notes.readable(notes.read("{nights_notes}\n{later_notes}"))
    for note in marking.respelled(made_up) {
      while logbook.find(note, made_up) is some(original) { logbook.remove(original) }
    }
  }

  logbook
}

expect new().logbook.entries.size == 45 and new().decisions.mothers.is_empty()

test "a made-up sighting is left out even if it's corrected, and another is put in its place" {
  var marking = new()
  made_up = copy marking.logbook.of_calf(19)[0]
  marking.correct_sighting(made_up, 21, "X1", :near)
  expect real_sightings(marking).entries.is_empty()
  expect marking.add_sightings(notes.readable(notes.read("Niillas: 01:03 22 X2"))) == 1
  expect real_sightings(marking).entries.size == 1
  marking.correct_sighting(copy marking.logbook.of_calf(22)[0], 19, "S7", :near)
  expect real_sightings(marking).entries.is_empty()
}

test "a made-up sighting is left out even if its cow has another spelling" {
  var marking = new()
  marking.remove_cow("U6")
  marking.set_looks("U06", "lame")
  expect marking.add_sightings(notes.readable(notes.read(later_notes))) == 4
  expect real_sightings(marking).entries.is_empty()
}
