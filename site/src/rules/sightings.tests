const first = Sighting {
  watcher: Name("Máret"),
  minute: 23 * 60 + 50,
  calf: 7,
  cow: "S4",
  sign: :near,
}

test "a copy counts once, however its watcher or its sign is written" {
  var logbook = Logbook()
  expect logbook.add(first)
  expect not logbook.add(first)
  expect not logbook.add(Sighting { ..first, watcher: Name(" MÁRET "), sign: :suckling })
  expect logbook.of_calf(7) == [first]
}

test "another watcher, minute, calf or cow makes another sighting" {
  var logbook = Logbook()
  expect logbook.add(first)
  expect logbook.add(Sighting { ..first, watcher: Name("Ánte") })
  expect logbook.add(Sighting { ..first, minute: first.minute + 1 })
  expect logbook.add(Sighting { ..first, calf: 8 })
  expect logbook.add(Sighting { ..first, cow: "S5" })
}

test "a copy doesn't bring back a sighting that's struck out, unless that was removed" {
  var logbook = Logbook()
  _ = logbook.add(first)
  logbook.set_struck_out(first.id(), true)
  expect not logbook.add(first)
  expect logbook.of_calf(7)[0].is_struck_out
  logbook.remove(first.id())
  expect logbook.add(first)
}

test "a sighting after midnight comes after one before it" {
  var logbook = Logbook()
  _ = logbook.add(Sighting { ..first, minute: 5 })
  _ = logbook.add(first)
  expect logbook.of_calf(7).map(it => clock_text(it.minute)) == ["23:50", "00:05"]
}

test "a saved logbook that hides a copy under another id isn't loaded" {
  var logbook = Logbook()
  _ = logbook.add(first)
  _ = logbook.add(Sighting { ..first, watcher: Name("Nils") })
  saved = json.encode(logbook)
  expect json.try_decode<Logbook>(saved) == logbook
  expect json.try_decode<Logbook>(saved.replace("Nils", "Máret")) is none
}

test "a logbook that was saved with a mark in a watcher's name still loads" {
  var logbook = Logbook()
  _ = logbook.add(first)
  saved = json.encode(logbook).replace("ret", "ret\u{200e}")
  expect json.encode(json.decode<Logbook>(saved)) == saved
}
