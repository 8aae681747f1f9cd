import json
import ./helpers { add_notes, before_second_catch, earmark, let_go }
import ./marking { FamilyHasMarks, OutOfDate }
import ./names { Name }

fn utsi() -> Family { Family { id: 1, name: Name("Utsi") } }

test "a calf that mustn't be marked is given the first reason that applies" {
  var marking = before_second_catch()
  expect look_up(marking, 1) == :mark(utsi(), "U1")
  expect look_up(marking, 3) == :dont_mark(:no_family)
  expect look_up(marking, 4) == :dont_mark(:not_settled)
  expect look_up(marking, 99) == :unknown
  _ = add_notes(edit marking, "23:00 3 L3 near")
  expect look_up(marking, 3) == :dont_mark(:in_doubt)
}

test "nothing is recorded for an answer that has changed" {
  var marking = before_second_catch()
  shown = look_up(marking, 1)
  match each("undone", "other mother", "other family", "renamed", "doubt", "marked", "let go") {
    "undone" => marking.undo(1, "U1")
    "other mother" => {
      marking.undo(1, "U1")
      marking.confirm(1, "U2", none)
    }
    "other family" => marking.set_family("U1", 2)
    "renamed" => _ = marking.save_family(1, Name("Eira"), [])
    "doubt" => _ = add_notes(edit marking, "23:00 1 L1")
    "marked" => earmark(edit marking, 1)
    else => let_go(edit marking, 1)
  }

  before = copy marking
  expect marking.earmark(1, utsi(), "U1") fails OutOfDate {}
  expect marking.let_go(1, shown) fails OutOfDate {}
  expect marking == before
}

test "an unknown number can't be let go, and nor can a calf that has a record" {
  var marking = before_second_catch()
  earmark(edit marking, 1)
  expect let_go(edit marking, each(1, 99)) fails OutOfDate {}
}

test "taking back removes just the record that was shown" {
  var marking = before_second_catch()
  earmark(edit marking, 1)
  expect marking.take_back(1, :let_go) fails OutOfDate {}
  marking.take_back(1, :earmarked(utsi()))
  expect marking == before_second_catch()
}

test "a mark stays with its family, which can be renamed and can't be removed" {
  var marking = before_second_catch()
  earmark(edit marking, 1)
  marking.set_family("U1", 2)
  expect marking.remove_family(1) fails FamilyHasMarks {}
  _ = marking.save_family(1, Name("Uhci"), [])
  marking.remove_family(2)
  expect look_up(marking, 1) == :recorded(:earmarked(Family { id: 1, name: Name("Uhci") }))
}

test "records read back from a file, unless a mark's family isn't listed" {
  var marking = before_second_catch()
  earmark(edit marking, 1)
  let_go(edit marking, 8)
  saved = json.encode(marking)
  expect json.try_decode<Marking>(saved) == marking
  expect json.try_decode<Marking>(saved.replace(`"earmarked":1`, `"earmarked":3`)) is none
}
