import ./helpers { marking_with }
import ./names { Name }
import ./sightings { SightingId, Sign }

type Few = Int where 1 <= it <= 4
type Pair = Int where 1 <= it <= 2

// Every note has the same watcher and minute, so that their wordings often meet. A sighting is
// chosen by its place, and a Bool chooses the device.
type Step =
  | see(Bool, Few, Pair)
  | correct(Bool, u8, Few, Pair, Sign)
  | strike(Bool, u8)
  | send(Bool)

// Beside its marking, a device has each sighting's ids from first to last, as the test saw them.
data Device {
  marking: Marking = Marking("Test"),
  stories: Map<SightingId, List<SightingId>> = Map(),
}

fn Device.chosen(self, place: u8) -> Sighting? {
  all = @marking.logbook.entries.values()
  if all.is_empty() { none } else { all[Int(place) % all.size] }
}

fn Device.paste(edit self, text: Str) -> Int {
  @marking.add_sightings(notes.readable(notes.read(text)))
}

fn Device.see(edit self, calf: Int, cow: Str) -> Bool {
  id = SightingId { watcher_key: Name("Nils").key, minute: 60, calf, cow }
  is_new = @paste("Nils: 1:00 {calf} {cow}") == 1
  if is_new { @stories[id] = [id] }
  is_new
}

fn Device.receive(edit self, sender: Device) {
  before = copy self
  lines = notes.read(notes.write(sender.marking.logbook))
  receipt = add(edit @marking, lines)
  expect receipt.added + receipt.copies + receipt.corrected == lines.size
  expect notes.readable(notes.read(receipt.left_over)).size == receipt.corrected
  for id, sighting in before.marking.logbook.entries {
    expect @marking.logbook.entries.get(id) == sighting
  }

  for id, sighting in @marking.logbook.entries {
    if before.stories.has(id) { continue }
    expect sender.marking.logbook.entries.get(id) == sighting and not sighting.is_struck_out
    @stories[id] = sender.stories[id]
  }

  // A correction leaves the box only if the sighting agrees with it here, or is struck out.
  held = notes.readable(notes.read(receipt.left_over)).map(it => it.sighting)
  for id, story in sender.stories {
    there = sender.marking.logbook.entries[id]
    if there.is_struck_out or not sender.marking.logbook.is_corrected(id) { continue }
    for own_id, own_story in @stories {
      here = @marking.logbook.entries[own_id]
      if own_story[0] == story[0] {
        expect held.has(there) == (here != there and not here.is_struck_out)
      }
    }
  }

  // Whatever is unlike anything that the device had is added.
  known = before.stories.values().flat_map(story => story)
  for id, story in sender.stories {
    is_sent = not sender.marking.logbook.entries[id].is_struck_out
    if is_sent and not story.any(it => known.has(it)) { expect @stories.get(id) == story }
  }
}

fn take_steps(steps: [Step]) -> List<Device> {
  var devices: List<Device> = [Device {}, Device {}]
  for edit device in devices { expect device.see(1, "C1") and device.see(2, "C1") }
  for step in steps {
    match step {
      :see(which, calf, cow) => _ = devices[Int(which)].see(calf, "C{cow}")
      :correct(which, place, calf, cow, sign) => {
        edit device = devices[Int(which)]
        was = device.chosen(place) else continue
        now = Sighting { ..was, calf, cow: "C{cow}", sign }
        device.marking.correct_sighting(was, calf, now.cow, sign) catch _ { continue }
        story = device.stories.swap_remove(was.id()) else panic("it has no story")
        device.stories[now.id()] = story + [now.id()]
      }
      :strike(which, place) => {
        edit device = devices[Int(which)]
        sighting = device.chosen(place) else continue
        device.marking.set_struck_out(sighting.id(), not sighting.is_struck_out)
      }
      :send(which) => devices[Int(not which)].receive(copy devices[Int(which)])
    }
  }

  devices
}

test "no note counts twice, whatever two devices correct and send" (steps: List<Step>) {
  for device in take_steps(steps + [:send(false), :send(true)]) {
    expect Set.of(device.stories.values().map(story => story[0])).size == device.stories.size
  }
}

test "an empty marking gets all that's sent, and no wording of it comes in again" (
  steps: List<Step>,
) {
  for sender in take_steps(steps) {
    var device = Device {}
    device.receive(sender)
    expect device.stories.size
      == sender.marking.logbook.entries.count((_, it) => not it.is_struck_out)
    expect device.paste(notes.write(sender.marking.logbook)) == 0
    for id in device.stories.values().flat_map(story => story) {
      expect not device.see(id.calf, id.cow)
    }
  }
}

test "each of two numbers that were mixed up is compared with the sighting that it began as" {
  marking = marking_with("1:00 44 A\n1:00 45 A")
  lines = notes.read("Nils:\n1:00 4 A (was 44 A)\n1:00 44 A (was 45 A)")
  expect preview(marking, lines).map(entry => match entry.outcome {
    :corrected_elsewhere(here, there) => (here.calf, there.calf)
    else => panic("it isn't pointed out")
  }) == [(44, 4), (45, 44)]
}

test "a sighting that was corrected in two ways is pointed out, under its own watcher" {
  var marking = marking_with("1:00 44 A")
  marking.correct_sighting(marking.logbook.of_calf(44)[0], 5, "A", :following)
  pasted = "Inga:\n1:00 1\n1:01 1 B\nNils: 1:00 4 A (was 44 A)\n1:00 44 A"
  expect add(edit marking, notes.read(pasted)) == Receipt {
    added: 1,
    copies: 1,
    corrected: 1,
    unreadable: 1,
    left_over: "Inga:\n1:00 1\nNils:\n1:00 4 A (was 44 A)\n",
  }
}

test "a preview spells each cow as adding will, whatever unreadable lines come between" {
  var marking = marking_with("1:00 1 A04")
  lines = notes.read("Inga:\n1:00 2\n1:00 2 07B\n1:00 3\n1:00 3 A4\n1:00 4 7B")
  fresh = preview(marking, lines)
    .filter_map(entry => if entry.outcome is :fresh(seen, _) { seen } else { none })
  expect fresh.map(it => "{it.calf} {it.cow}") == ["2 07B", "3 A04", "4 07B"]
  expect add(edit marking, lines).added == 3 and marking.logbook.entries.values()[1..] == fresh
}
