import ./helpers { add_notes, before_second_catch, earmark, let_go }
import ./phrases

fn reasons(marking: Marking) -> List<Text> {
  to_check(marking).map(it => "{it.mark.calf} {phrases.check_reason(it)}")
}

test "marks are checked by number, for the first reason that applies" {
  var marking = before_second_catch()
  for calf in [2, 1] { earmark(edit marking, calf) }
  let_go(edit marking, 3)
  expect reasons(marking) == []

  _ = add_notes(edit marking, "23:00 1 L1\n23:00 2 L2\n23:00 3 L3")
  expect reasons(marking) == [
    "1 In doubt: L1 weighs 2, and its mother U1 weighs 1",
    "2 In doubt: L2 weighs 2, and its mother S2 weighs 0",
  ]

  marking.set_family("U1", none)
  marking.set_family("S2", 2)
  expect reasons(marking)
    == ["1 Earmarked for Utsi, now has no family", "2 Earmarked for Sara, now belongs to Labba"]
}
