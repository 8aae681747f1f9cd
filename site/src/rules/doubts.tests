import json
import ./earmarking
import ./helpers { add_notes, marking_with }
import ./names { Name }
import ./older
import ./phrases
import ./sightings { Note, Sighting, Sign }

test "the doubt names the heaviest cow that was seen later, and in a tie the first candidate" {
  var marking = marking_with("1:00 1 B suckling")
  marking.confirm(1, "A", none)
  _ = add_notes(edit marking, "1:01 1 D\n1:02 1 C")
  expect doubt_about(marking, 1)
    == Doubt { other: OtherCow { cow: "C", weight: 2 }, mother: "A", mothers_weight: 0 }
}

test "a sighting that's counted again isn't later, but one that's removed and added again is" {
  var marking = marking_with("1:00 1 B")
  id = marking.logbook.of_calf(1)[0].id()
  marking.set_struck_out(id, true)
  marking.confirm(1, "A", none)
  marking.set_struck_out(id, false)
  expect doubt_about(marking, 1) is none
  marking.remove_sightings([id])
  _ = add_notes(edit marking, "1:00 1 B")
  expect doubt_about(marking, 1)?.other?.cow == "B"
}

test "every sighting is later than a confirmation that was saved before there were doubts" {
  var marking = json.decode<Marking>(older.before_doubts)
  expect doubt_about(marking, 1)?.other?.cow == "B"
  marking.keep_mother(1, "A")
  expect doubt_about(json.decode<Marking>(json.encode(marking)), 1) is none
}

test "a cow that was seen later is named before a heavier one that wasn't" {
  var marking = marking_with("1:00 1 A near\n1:01 1 B suckling")
  marking.confirm(1, "A", none)
  marking.remove_sightings([marking.logbook.of_calf(1)[0].id()])
  expect doubt_about(marking, 1)?.other == OtherCow { cow: "B", weight: 3 }
  _ = add_notes(edit marking, "1:02 1 C near")
  expect doubt_about(marking, 1)?.other == OtherCow { cow: "C", weight: 1 }
}

test "a confirmation that was saved without its weight goes by that only once its mother is kept" {
  var marking = marking_with("1:00 1 A")
  marking.confirm(1, "A", none)
  marking = json.decode<Marking>(json.encode(marking).replace(`,"weight":2`, ""))
  id = marking.logbook.of_calf(1)[0].id()
  marking.set_struck_out(id, true)
  expect doubt_about(marking, 1) is none
  marking.set_struck_out(id, false)
  marking.keep_mother(1, "A")
  marking.set_struck_out(id, true)
  expect doubt_about(marking, 1) == Doubt { other: none, mother: "A", mothers_weight: 0 }
}

type Pair = Int where 1 <= it <= 2
type Few = Int where 1 <= it <= 3

data Seen { minute: Pair, calf: Pair, cow: Few }

// A note is struck out, removed or corrected by its place among those that have come in.
type Step =
  | see(Seen, Sign)
  | strike(u8, Bool)
  | remove(u8)
  | correct(u8, Pair, Few, Sign)
  | confirm(Pair, Few)
  | keep(Pair, Few)
  | undo(Pair, Few)

data Logged {
  seen: Seen,
  sign: Sign,
  came_in: Int,
  is_struck_out: Bool = false,
  earlier: List<Seen> = [],
}

fn Logged.sighting(self) -> Sighting {
  Sighting {
    watcher: Name("Nils"),
    minute: @seen.minute,
    calf: @seen.calf,
    cow: "C{@seen.cow}",
    sign: @sign,
  }
}

// A mother, the step at which she was confirmed or last kept, and the notes as they stood then.
data Decided { cow: Few, step: Int, notes: List<Logged> }

fn counted(notes: [Logged], calf: Pair, cow: Few) -> List<Logged> {
  notes.filter(it => it.seen.calf == calf and it.seen.cow == cow and not it.is_struck_out)
}

fn weight_of(notes: [Logged], calf: Pair, cow: Few) -> Int {
  counted(notes, calf, cow).sum(it => 3 - Int(it.sign))
}

// Being contradicted, and then losing support, going by the step at which each thing happened.
fn expected_reason(notes: [Logged], calf: Pair, mother: Decided) -> Text? {
  hers = weight_of(notes, calf, mother.cow)
  has_fallen = hers < weight_of(mother.notes, calf, mother.cow)
  for must_be_later in [true, false] {
    var most = hers, reason: Text? = none
    for cow in 1..=3 {
      is_later = counted(notes, calf, cow).any(it => it.came_in > mother.step)
      if weight_of(notes, calf, cow) > most
          and (if must_be_later { is_later } else { has_fallen }) {
        most = weight_of(notes, calf, cow)
        reason = "In doubt: C{cow} weighs {most}, and its mother C{mother.cow} weighs {hers}"
      }
    }

    if reason is not none { return reason }
  }

  if not has_fallen or hers > 0 { return none }
  "In doubt: no sighting puts it with its mother C{mother.cow}"
}

test "the doubts match a plain model after any steps" (steps: List<Step>) {
  var marking = Marking("Test"), notes = List<Logged>(), mothers = Map<Pair, Decided>()

  // The second time round, the same notes come in again.
  for now, step in steps + steps {
    match step {
      :see(seen, sign) => {
        note = Logged { seen, sign, came_in: now }
        _ = marking.add_sightings([Note { sighting: note.sighting() }])
        if notes.all(it => it.seen != seen and not it.earlier.has(seen)) { notes.push(note) }
      }
      :strike(_, _) | :remove(_) | :correct(_, _, _, _) if notes.is_empty() => {}
      :strike(place, is_struck_out) => {
        edit note = notes[Int(place) % notes.size]
        note.is_struck_out = is_struck_out
        marking.set_struck_out(note.sighting().id(), is_struck_out)
      }
      :remove(place) =>
        marking.remove_sightings([notes.remove(Int(place) % notes.size).sighting().id()])
      :correct(place, calf, cow, sign) => {
        at = Int(place) % notes.size
        (was, seen) = (copy notes[at], Seen { ..notes[at].seen, calf, cow })
        marking.correct_sighting(was.sighting(), calf, "C{cow}", sign) catch _ {}
        is_change = if seen == was.seen {
          sign != was.sign
        } else {
          notes.all(it => it.seen != seen)
        }

        if is_change and not was.is_struck_out {
          notes[at] = Logged { seen, sign, came_in: now, earlier: was.earlier + [was.seen] }
        }
      }
      :confirm(calf, cow) => if not mothers.has(calf) {
        marking.confirm(calf, "C{cow}", :twins)
        mothers[calf] = Decided { cow, step: now, notes }
      }
      :keep(calf, cow) => {
        marking.keep_mother(calf, "C{cow}")
        if mothers.get(calf)?.cow == cow { mothers[calf] = Decided { cow, step: now, notes } }
      }
      :undo(calf, cow) => {
        marking.undo(calf, "C{cow}")
        if mothers.get(calf)?.cow == cow { _ = mothers.swap_remove(calf) }
      }
    }

    expect marking.logbook.entries.size == notes.size
    for calf in 1..=2 {
      expect doubt_about(marking, calf).map(phrases.doubt_reason)
        == if mothers.get(calf) is some(mother) {
          expected_reason(notes, calf, mother)
        } else {
          none
        }
    }
  }
}

test "no mark is offered for a mother whose sightings have all gone, however they went" {
  var marking = marking_with("1:00 1 A near\n1:01 1 A suckling{each("", "\n1:02 1 B near")}")
  _ = marking.save_family(none, Name("Sara"), ["A"])
  marking.confirm(1, "A", none)
  if each(false, true) { marking.keep_mother(1, "A") }
  for sighting in copy marking.logbook.of_calf(1)[..2] {
    match each("strike", "remove", "calf", "cow") {
      "strike" => marking.set_struck_out(sighting.id(), true)
      "remove" => marking.remove_sightings([sighting.id()])
      "calf" => marking.correct_sighting(sighting, 2, "A", sighting.sign)
      else => marking.correct_sighting(sighting, 1, "C", sighting.sign)
    }
  }

  expect earmarking.look_up(marking, 1) == :dont_mark(:in_doubt)
}
