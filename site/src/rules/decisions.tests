import ./helpers { no_evidence }

test "a calf can't get a second mother, even by an exception" {
  var decisions = Decisions()
  decisions.confirm(1, "A", none, no_evidence)
  expect decisions.confirm(1, "B", none, no_evidence) fails :calf_is_settled
  expect decisions.confirm(1, "B", :twins, no_evidence) fails :calf_is_settled
}

test "every calf after a cow's first needs an exception of its own" {
  var decisions = Decisions()
  decisions.confirm(2, "A", none, no_evidence)
  expect decisions.confirm(1, "A", none, no_evidence) fails :cow_needs_exception
  decisions.confirm(1, "A", :twins, no_evidence)
  expect decisions.confirm(3, "A", none, no_evidence) fails :cow_needs_exception
  expect decisions.calves_of("A") == [1, 2]

  // The exception that calf 1 holds doesn't let another calf in.
  decisions.undo(2, "A")
  expect decisions.confirm(3, "A", none, no_evidence) fails :cow_needs_exception
}

test "an undo that names another cow does nothing" {
  var decisions = Decisions()
  decisions.confirm(1, "A", none, no_evidence)
  decisions.undo(1, "B")
  expect decisions.is_settled(1)
}

test "saved decisions that give a cow two calves with no exception aren't loaded" {
  expect json.try_decode<Decisions>(`{"mothers":[[1,{"cow":"A"}],[2,{"cow":"B"}]]}`) is not none
  expect json.try_decode<Decisions>(`{"mothers":[[1,{"cow":"A"}],[2,{"cow":"A"}]]}`) is none
}

test "saved decisions that give a calf two mothers aren't loaded" {
  expect json.try_decode<Decisions>(`{"mothers":[[1,{"cow":"A"}],[1,{"cow":"B"}]]}`) is none
}
