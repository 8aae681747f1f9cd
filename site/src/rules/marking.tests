import ./helpers { add_notes, marking_with }

test "only a new sighting of the calf answers a request for another look" {
  var marking = marking_with("1:00 7 A")
  marking.ask_for_look(7)
  expect add_notes(edit marking, "1:00 7 A\n1:05 8 A\n1:05 8 A") == 1
  expect marking.awaits_look(7)
  _ = add_notes(edit marking, "1:10 7 B")
  expect not marking.awaits_look(7)

  marking.set_struck_out(marking.logbook.of_calf(7)[1].id(), true)
  expect marking.awaits_look(7)
  marking.withdraw_request(7)
  expect not marking.awaits_look(7)
}

test "a calf or a cow is listed wherever it was first mentioned" {
  var marking = marking_with("1:00 7 A10")
  marking.handed_out = Set.of([9, 7])
  marking.herd.set_looks("A9", "lame")
  marking.confirm(2, "B", none)
  expect marking.calves() == [2, 7, 9]
  expect marking.cows() == ["A9", "A10", "B"]
}

test "a marking reads back from its file" {
  var marking = marking_with("1:00 7 A\n1:05 8 A")
  marking.herd.add_cows(["A"], marking.herd.add_family(names.Name("Sara")))
  marking.confirm(7, "A", none)
  marking.confirm(8, "A", :twins)
  marking.ask_for_look(9)
  expect json.try_decode<Marking>(json.encode(marking)) == marking
  expect json.try_decode<Marking>(`{"title":"Some other file"}`) is none
}
