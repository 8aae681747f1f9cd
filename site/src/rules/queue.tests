import ./helpers { marking_with }
import ./names { Name }
import ./sightings { Note, Sighting, Sign }

fn standings(marking: Marking) -> List<Standing> { cases_of(marking).map(case => case.standing) }

test "one sighting is never enough, and two that weigh four are" {
  expect standings(marking_with("1:00 1 A suckling")) == [:thin]
  expect standings(marking_with("1:00 1 A suckling\n1:05 1 A near")) == [:agreed]
}

test "a cow leads with twice the weight of all the others together" {
  four_to_two = "1:00 1 A\n1:01 1 A\n1:02 1 B"
  expect standings(marking_with(four_to_two)) == [:leaning]
  expect standings(marking_with("{four_to_two}\n1:03 1 C near")) == [:split]
}

test "a cow that two calves follow is in conflict, unless one clearly leads" {
  expect standings(marking_with("1:00 1 A\n1:01 1 A\n1:02 2 A suckling")) == [:shared, :shared]
  expect standings(marking_with("1:00 1 A\n1:01 1 A\n1:02 2 A")) == [:agreed, :shared]
}

test "each confirmation narrows the next case, and an undo widens it again" {
  var marking = marking_with("1:00 1 A\n1:01 2 A\n1:02 2 A\n1:03 2 B\n1:04 2 B\n1:05 3 B")
  expect standings(marking) == [:shared, :split, :shared]
  marking.confirm(1, "A", none)
  expect standings(marking) == [:settled, :one_left, :shared]
  marking.confirm(2, "B", none)
  expect standings(marking) == [:settled, :settled, :no_cow_left]
  marking.undo(1, "A")
  expect standings(marking) == [:thin, :settled, :no_cow_left]
}

// 1 is unseen, 2 was asked for, 3 is in conflict, 4 is settled and 5 is ready.
fn one_of_each() -> Marking {
  var marking = marking_with("1:00 2 A\n1:01 2 A\n1:02 3 B\n1:03 3 C\n1:04 5 D\n1:05 5 D")
  marking.handed_out = Set.of([1])
  marking.ask_for_look(2)
  marking.ask_for_look(4)
  marking.confirm(4, "E", none)
  marking
}

test "the watch list leaves out what's settled or ready, and begins with what was asked for" {
  expect still_to_watch(cases_of(one_of_each())).map(case => case.calf) == [2, 1, 3]
}

test "the queue runs from the easiest, and starts again after a calf that's dealt with" {
  cases = cases_of(one_of_each())
  expect waiting(cases).map(case => case.calf) == [5, 3, 1, 2]
  expect next_after(cases, 5) == 3 and next_after(cases, 1) == 2
  expect next_after(cases, 2) == 5 and next_after(cases, 4) == 5
  expect next_after(cases_of(marking_with("1:00 1 A")), 1) is none
}

type Few = Int where 1 <= it <= 3

test "no cow is the ready answer for two calves" (seen: List<(Few, Few, Sign)>) {
  var marking = Marking("Test")
  for i, (calf, cow, sign) in seen {
    sighting = Sighting { watcher: Name("W{i}"), minute: 0, calf, cow: "C{cow}", sign }
    _ = marking.add_sightings([Note { sighting }])
  }

  ready = cases_of(marking).filter(case => case.standing.group == :ready)
  expect Set.of(ready.map(case => case.open_candidates()[0].cow)).size == ready.size
}
