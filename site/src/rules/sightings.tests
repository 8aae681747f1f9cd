import ./helpers { add_alone }

const first = Sighting {
  watcher: Name("Máret"),
  minute: 23 * 60 + 50,
  calf: 7,
  cow: "S4",
  sign: :near,
}

test "a copy counts once, however its watcher or its sign is written" {
  var logbook = Logbook()
  expect add_alone(edit logbook, first)
  expect not add_alone(edit logbook, first)
  expect not add_alone(edit logbook, Sighting {
    ..first,
    watcher: Name(" MÁRET "),
    sign: :suckling,
  })

  expect logbook.of_calf(7) == [first]
}

test "another watcher, minute, calf or cow makes another sighting" {
  var logbook = Logbook()
  expect add_alone(edit logbook, first)
  expect add_alone(edit logbook, Sighting { ..first, watcher: Name("Ánte") })
  expect add_alone(edit logbook, Sighting { ..first, minute: first.minute + 1 })
  expect add_alone(edit logbook, Sighting { ..first, calf: 8 })
  expect add_alone(edit logbook, Sighting { ..first, cow: "S5" })
}

test "a copy doesn't bring back a sighting that's struck out, unless that was removed" {
  var logbook = Logbook()
  _ = add_alone(edit logbook, first)
  logbook.set_struck_out(first.id(), true)
  expect not add_alone(edit logbook, first)
  expect logbook.of_calf(7)[0].is_struck_out
  logbook.remove(first.id())
  expect add_alone(edit logbook, first)
}

test "a corrected sighting is marked as that until it's removed" {
  var logbook = Logbook()
  _ = add_alone(edit logbook, first)
  logbook.correct(first, 8, "S5", :suckling)
  second = Sighting { ..first, calf: 8, cow: "S5", sign: :suckling }
  expect logbook.entries.values() == [second] and logbook.is_corrected(second.id())
  logbook.correct(second, 7, "S4", :near)
  expect logbook.entries.values() == [first] and logbook.is_corrected(first.id())
  expect logbook.corrections[first.id()].map(it => (it.calf, it.cow, it.sign))
    == [(7, "S4", some(:near)), (8, "S5", some(:suckling))]
  logbook.remove(first.id())
  expect logbook == Logbook()
}

test "a correction is refused if it's out of date, or would make a copy" {
  var logbook = Logbook()
  struck_out = Sighting { ..first, calf: 8, is_struck_out: true }
  expect add_alone(edit logbook, first) and add_alone(edit logbook, struck_out)
  before = copy logbook
  expect logbook.correct(first, 8, "S4", :suckling) fails :would_be_copy
  for shown in [
    struck_out,
    Sighting { ..struck_out, is_struck_out: false },
    Sighting { ..first, sign: :following },
    Sighting { ..first, calf: 9 },
  ] {
    expect logbook.correct(shown, 1, "S4", :near) fails :out_of_date
  }

  expect logbook == before
}

test "a sighting after midnight comes after one before it" {
  var logbook = Logbook()
  _ = add_alone(edit logbook, Sighting { ..first, minute: 5 })
  _ = add_alone(edit logbook, first)
  expect logbook.of_calf(7).map(it => clock_text(it.minute)) == ["23:50", "00:05"]
}

test "a saved logbook that hides a copy under another id isn't loaded" {
  var logbook = Logbook()
  _ = add_alone(edit logbook, first)
  _ = add_alone(edit logbook, Sighting { ..first, watcher: Name("Nils") })
  saved = json.encode(logbook)
  expect json.try_decode<Logbook>(saved) == logbook
  expect json.try_decode<Logbook>(saved.replace("Nils", "Máret")) is none
}

test "a logbook that was saved with a mark in a watcher's name still loads" {
  var logbook = Logbook()
  _ = add_alone(edit logbook, first)
  saved = json.encode(logbook).replace("ret", "ret\u{200e}")
  expect json.encode(json.decode<Logbook>(saved)) == saved
}
