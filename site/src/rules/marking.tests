import ./helpers { add_notes, marking_with }

test "only a new sighting of the calf answers a request for another look" {
  var marking = marking_with("1:00 7 A")
  marking.ask_for_look(7)
  expect add_notes(edit marking, "1:00 7 A\n1:05 8 A\n1:05 8 A") == 1
  expect marking.awaits_look(7)
  _ = add_notes(edit marking, "1:10 7 B")
  expect not marking.awaits_look(7)

  marking.set_struck_out(marking.logbook.of_calf(7)[1].id(), true)
  expect marking.awaits_look(7)
  marking.withdraw_request(7)
  expect not marking.awaits_look(7)
}

test "a sighting that the herders had doesn't answer their request by being added again" {
  var marking = marking_with("1:00 7 A")
  marking.ask_for_look(7)
  marking.remove_sightings([marking.logbook.of_calf(7)[0].id()])
  expect add_notes(edit marking, "1:00 7 A") == 1 and marking.awaits_look(7)
}

test "a correction answers a request only if it makes a sighting that the herders didn't have" {
  var marking = marking_with("1:00 7 A")
  marking.ask_for_look(7)
  marking.correct_sighting(marking.logbook.of_calf(7)[0], 7, "A", :near)
  expect marking.awaits_look(7)
  marking.correct_sighting(marking.logbook.of_calf(7)[0], 7, "B", :near)
  expect not marking.awaits_look(7)
  marking.correct_sighting(marking.logbook.of_calf(7)[0], 8, "B", :near)
  expect marking.awaits_look(7) and marking.calves() == [7, 8]
}

test "a cow's zeros are no correction, even if nothing else names her" {
  var marking = marking_with("1:00 7 A04")
  before = copy marking
  marking.correct_sighting(marking.logbook.of_calf(7)[0], 7, "A4", :following)
  expect marking == before
  marking.correct_sighting(marking.logbook.of_calf(7)[0], 8, "A4", :following)
  expect marking.cows() == ["A04"] and marking.calves() == [8]
}

test "a note of a sighting as it was before any correction is a copy, until that's removed" {
  var marking = marking_with("1:00 44 A04")
  marking.correct_sighting(marking.logbook.of_calf(44)[0], 14, "B", :near)
  marking.correct_sighting(marking.logbook.of_calf(14)[0], 4, "B", :near)
  expect add_notes(edit marking, "2:00 9 A4") == 1 and marking.cows() == ["A4", "B"]
  again = "1:00 44 A04\n1:00 14 B\n1:00 4 B"
  expect add_notes(edit marking, again) == 0
  expect add_notes(edit marking, "1:01 44 A4\n1:00 44 B\n1:00 14 A4\nInga: 1:00 44 A4") == 4
  marking.remove_sightings([marking.logbook.of_calf(4)[0].id()])
  expect add_notes(edit marking, again) == 3
}

test "two numbers that a watcher mixed up can each be corrected" {
  var marking = marking_with("1:00 4 A\n1:00 44 A")
  marking.correct_sighting(marking.logbook.of_calf(4)[0], 5, "A", :following)
  marking.correct_sighting(marking.logbook.of_calf(44)[0], 4, "A", :following)
  expect add_notes(edit marking, "1:00 4 A\n1:00 44 A") == 0 and marking.calves() == [4, 5]
}

test "a corrected note isn't added beside any wording of it, however its cow is spelled" {
  var marking = marking_with("1:00 {each("44 A04", "5 B", "4 B")}")
  if each(false, true) {
    marking.correct_sighting(marking.logbook.entries.values()[0], 9, "C", :near)
  }

  before = copy marking
  expect add_notes(edit marking, "1:00 4 B near (was 44 A4 near, then 5 B)") == 0
  expect marking == before
}

test "an earlier wording doesn't name a cow, or choose her spelling" {
  var marking = marking_with("1:00 4 B (was 44 A04)\n1:01 5 A4")
  expect marking.cows() == ["A4", "B"] and marking.calves() == [4, 5]
}

test "a sighting that was corrected into what another used to be is added, in either order" {
  (one, other) = ("1:00 4 A (was 44 A)", "1:00 44 A (was 45 A)")
  var marking = marking_with(each(one, other))
  expect add_notes(edit marking, each("{one}\n{other}", "{other}\n{one}")) == 1
  expect marking.calves() == [4, 44]
}

test "a note that's pasted twice in different wordings counts once" {
  stages = ["1:00 44 A", "1:00 5 A (was 44 A)", "1:00 4 A (was 44 A, then 5 A)"]
  var marking = Marking("Test")
  expect add_notes(edit marking, "{stages[each(0..3)]}\n{stages[each(0..3)]}") == 1
}

test "a calf or a cow is listed wherever it was first mentioned" {
  var marking = marking_with("1:00 7 A10")
  marking.handed_out = Set.of([9, 7])
  marking.set_looks("A9", "lame")
  marking.confirm(2, "B", none)
  expect marking.calves() == [2, 7, 9]
  expect marking.cows() == ["A9", "A10", "B"]
}

test "a marking reads back from its file" {
  var marking = marking_with("1:00 7 A\n1:05 8 A")
  _ = marking.save_family(none, Name("Sara"), ["A"])
  marking.confirm(7, "A", none)
  marking.confirm(8, "A", :twins)
  marking.ask_for_look(9)
  marking.correct_sighting(marking.logbook.of_calf(8)[0], 8, "B", :near)
  expect json.try_decode<Marking>(json.encode(marking)) == marking
  expect json.try_decode<Marking>(`{"title":"Some other file"}`) is none
}

test "a family that's edited gains cows, unless one of them is another family's" {
  var marking = Marking("Test")
  sara = marking.save_family(none, Name("Sara"), ["S1"])
  gaup = marking.save_family(none, Name("Gaup"), ["G1"])
  expect marking.save_family(sara, Name("Sárá"), ["S1", "S2"]) == sara
  expect marking.save_family(sara, Name("Eira"), ["S3", "G1"]) fails :cow_has_family("G1")
  expect marking.herd.all_families().map(family => family.name.text) == ["Sárá", "Gaup"]
  expect ["S1", "S2", "S3", "G1"].map(cow => marking.herd.owner_of(cow)) == [sara, sara, none, gaup]

  marking.remove_family(sara)
  expect marking.save_family(sara, Name("Sara"), []) fails :family_is_gone
}

type Zeros = Int where 0 <= it <= 2
type Which = Int where 0 <= it <= 4

// One of five cows, and how many zeros someone puts in front of her numbers.
data Typed { which: Which, zeros: Zeros }

fn Typed.tag(self) -> CowTag {
  front = "0".repeat(@zeros)
  ["S{front}4", "S{front}40", "{front}7B", "S{front}0", "A{front}1B{front}2"][@which]
}

type Mention =
  | see(Typed, Typed)
  | list(Typed, Typed)
  | confirm(Typed)
  | describe(Typed)
  | give(Typed)

test "a cow keeps her first spelling and has one calf, however she's written" (
  steps: List<Mention>,
) {
  var marking = Marking("Test"), first = Map<Int, CowTag>(), mothers = Set<Int>()
  sara = marking.save_family(none, Name("Sara"), [])
  for i, step in steps {
    calf: CalfNumber = i + 1
    mentioned: List<Typed> = match step {
      :see(one, other) | :list(one, other) => [one, other]
      :confirm(cow) | :describe(cow) | :give(cow) => [cow]
    }

    tags = mentioned.map(cow => cow.tag())
    match step {
      :see(one, other) => {
        seen =
          tags.map(cow => Sighting { watcher: Name("Nils"), minute: 0, calf, cow, sign: :near })
        expect marking.add_sightings(seen.map(sighting => Note { sighting }))
          == if one.which == other.which { 1 } else { 2 }
      }
      :list(_, _) => _ = marking.save_family(sara, Name("Sara"), tags)
      :confirm(cow) => {
        marking.confirm(calf, tags[0], none) catch _ {}
        expect marking.decisions.is_settled(calf) == not mothers.has(cow.which)
        mothers.add(cow.which)
      }
      :describe(_) => marking.set_looks(tags[0], "lame")
      :give(_) => marking.set_family(tags[0], sara)
    }

    for cow in mentioned { _ = first.get_or_insert(cow.which, cow.tag()) }
    expect marking.cows().sorted() == first.values().sorted()
  }
}
