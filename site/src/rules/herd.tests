test "two families can't share a name, but one can be respelled" {
  var herd = Herd()
  sara = herd.add_family(Name("sara"))
  gaup = herd.add_family(Name("Gaup"))
  expect herd.add_family(Name(" SARA")) fails :name_is_taken
  expect herd.add_family(Name("  ")) fails :name_is_blank
  expect herd.rename_family(gaup, Name("Sara")) fails :name_is_taken
  herd.rename_family(sara, Name("Sara"))
  expect herd.all_families().map(family => family.name.text) == ["Sara", "Gaup"]
}

test "a list with another family's cow in it adds none of its cows" {
  var herd = Herd()
  sara = herd.add_family(Name("Sara"))
  gaup = herd.add_family(Name("Gaup"))
  herd.add_cows(["S1"], sara)
  expect herd.add_cows(["G1", "S1"], gaup) fails :cow_has_family("S1")
  expect herd.owner_of("S1") == sara and herd.owner_of("G1") is none
}

test "a removed family's cows don't pass to the next family" {
  var herd = Herd()
  sara = herd.add_family(Name("Sara"))
  herd.add_cows(["S1"], sara)
  herd.set_looks("S1", "white muzzle")
  herd.remove_family(sara)
  _ = herd.add_family(Name("Gaup"))
  expect herd.family_of("S1") is none and herd.looks_of("S1") == "white muzzle"
  expect herd.set_family("S1", sara) fails :family_is_gone
}

test "a saved herd that gives a cow to a family that isn't listed isn't loaded" {
  var herd = Herd()
  herd.add_cows(["S1"], herd.add_family(Name("Sara")))
  saved = json.encode(herd)
  expect json.try_decode<Herd>(saved) == herd
  expect json.try_decode<Herd>(saved.replace(`"family":0`, `"family":1`)) is none
}

test "a mark that can't be seen makes neither a second family nor a second cow" {
  var herd = Herd()
  _ = herd.add_family(Name("Sara"))
  expect herd.add_family(Name("Sara\u{200e}")) fails :name_is_taken
  expect herd.add_family(Name("\u{200b}")) fails :name_is_blank
  expect names.read_cow("S\u{3164}4") == "S4"
}
