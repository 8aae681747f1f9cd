import ./helpers { add_notes, marking_with }

test "only a new sighting of the calf answers a request for another look" {
  var marking = marking_with("1:00 7 A")
  marking.ask_for_look(7)
  expect add_notes(edit marking, "1:00 7 A\n1:05 8 A\n1:05 8 A") == 1
  expect marking.awaits_look(7)
  _ = add_notes(edit marking, "1:10 7 B")
  expect not marking.awaits_look(7)

  marking.set_struck_out(marking.logbook.of_calf(7)[1].id(), true)
  expect marking.awaits_look(7)
  marking.withdraw_request(7)
  expect not marking.awaits_look(7)
}

test "a calf or a cow is listed wherever it was first mentioned" {
  var marking = marking_with("1:00 7 A10")
  marking.handed_out = Set.of([9, 7])
  marking.set_looks("A9", "lame")
  marking.confirm(2, "B", none)
  expect marking.calves() == [2, 7, 9]
  expect marking.cows() == ["A9", "A10", "B"]
}

test "a marking reads back from its file" {
  var marking = marking_with("1:00 7 A\n1:05 8 A")
  _ = marking.save_family(none, Name("Sara"), ["A"])
  marking.confirm(7, "A", none)
  marking.confirm(8, "A", :twins)
  marking.ask_for_look(9)
  expect json.try_decode<Marking>(json.encode(marking)) == marking
  expect json.try_decode<Marking>(`{"title":"Some other file"}`) is none
}

test "a family that's edited gains cows, unless one of them is another family's" {
  var marking = Marking("Test")
  sara = marking.save_family(none, Name("Sara"), ["S1"])
  gaup = marking.save_family(none, Name("Gaup"), ["G1"])
  expect marking.save_family(sara, Name("Sárá"), ["S1", "S2"]) == sara
  expect marking.save_family(sara, Name("Eira"), ["S3", "G1"]) fails :cow_has_family("G1")
  expect marking.herd.all_families().map(family => family.name.text) == ["Sárá", "Gaup"]
  expect ["S1", "S2", "S3", "G1"].map(cow => marking.herd.owner_of(cow)) == [sara, sara, none, gaup]

  marking.remove_family(sara)
  expect marking.save_family(sara, Name("Sara"), []) fails :family_is_gone
}
