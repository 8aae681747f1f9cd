import csv
import json
import ./handouts
import ./helpers { before_second_catch, earmark, marking_with }
import ./names { Name }
import ./older
import ./phrases

fn summary(marking: Marking) -> List<Text> {
  family_lists(marking).map(
    list => "{phrases.family_name(list.family)}: {list.rows.map(row => "{row.calf}").join(" ")}"
  )
}

test "a calf is listed only once it's confirmed, under its mother's family" {
  var marking = marking_with("1:00 1 S1 suckling\n1:05 1 S1 suckling")
  sara = marking.save_family(none, Name("Sara"), ["S1", "S2"])
  gaup = marking.save_family(none, Name("Gaup"), [])
  expect summary(marking) == ["Sara: ", "Gaup: "]

  marking.confirm(10, "S2", none)
  marking.confirm(1, "S1", none)
  marking.confirm(5, "S3", none)
  expect summary(marking) == ["Sara: 1 10", "Gaup: ", "Family not entered: 5"]

  marking.set_family("S3", gaup)
  marking.remove_family(sara)
  expect summary(marking) == ["Gaup: 5", "Family not entered: 1 10"]
}

test "a calf is listed as a twin only while its mother has another" {
  var marking = Marking("Test")
  marking.confirm(1, "A", none)
  marking.confirm(2, "A", :twins)
  expect rows_for(marking, none).map(row => row.exception) == [none, :twins]
  marking.undo(1, "A")
  expect rows_for(marking, none)
    == [Row { calf: 2, cow: "A", exception: none, is_in_doubt: false, record: none }]
}

test "a calf whose twin was undone isn't called a twin again when its mother fosters another" {
  var marking = Marking("Test")
  marking.confirm(1, "A", none)
  marking.confirm(2, "A", :twins)
  marking.undo(1, "A")
  marking.confirm(3, "A", :fostered)
  expect rows_for(marking, none).map(row => row.exception) == [none, :fostered]
}

test "twins that were saved without turns are still listed as twins" {
  marking = json.decode<Marking>(older.before_turns)
  expect rows_for(marking, none).map(row => row.exception) == [none, :twins]
}

test "a mark is named on any list but its own family's" {
  var marking = before_second_catch()
  earmark(edit marking, 2)
  (family, said) =
    each((some(0), "Earmarked"), (some(2), "Earmarked for Sara"), (none, "Earmarked for Sara"))
  marking.set_family("S2", family)
  list = family_lists(marking).first_where(it => it.family?.id == family) else panic("no list")
  expect handouts.family_text("", list).lines()[2] == "Calf 2, mother S2. {said}"
}

test "any tag is in the spreadsheet just as it's spelled" (typed: Text, number: u64) {
  cow = names.read_cow(each(typed, "{number}", "0{number}", "{number}E5", "MAR{number}"))
    else return
  var marking = Marking("Test")
  marking.confirm(1, cow, none)
  expect csv.rows(handouts.spreadsheet(family_lists(marking)), ',')[1][2] == cow
}
