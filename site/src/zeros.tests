// Tags that differ only in zeros at the front of a number are one cow.
import test_tabs { css, wait }
import ./helpers {
  confirm, confirm_typed, miss, open_fresh, open_saved, paste, saved_elsewhere, type_mother,
}
import ./rules/older

with test_tabs

test "two calves that follow S04 and S4 are in conflict, and the second takes an exception" {
  tab = open_fresh()
  tab.click("Notes")
  tab.type(
    "Notes to add",
    "Máret:\n22:10 1 S04 suckling\n22:20 1 S04 suckling\n22:30 2 S4 suckling\n22:40 2 s004 suckling",
  )
  expect tab.texts(css("li .warning")) == []
  tab.click("Add these notes")
  for calf in [1, 2] {
    tab.visit("/?calf={calf}")
    expect tab.texts(css(".candidate h2, .candidate .weight")) == ["S04", "Weight 6"]
  }

  expect tab.texts(css("#queue-conflict a")) == ["1", "2"]

  confirm(tab, 1, "S04")
  type_mother(tab, 2, "S4")
  expect tab.is_disabled("Confirm") and tab.texts(css(".cow-field small")) == ["Sara family"]
  tab.click("Twins")
  tab.click("Confirm")
  tab.click("Lists")
  tab.click("Copy the list for Sara")
  expect tab.copied() == "Test\nSara: 2 calves\nCalf 1, mother S04\nCalf 2, mother S04 (twins)\n"
}

test "a note without the zero is a copy, and S40 is another cow" {
  tab = open_fresh()
  tab.click("Notes")
  tab.type("Notes to add", "Máret:\n22:10 1 S04\n22:10 1 S4\n22:10 1 S40")
  expect tab.texts(css("li .badge")) == ["New", "Copy", "New"]
  tab.click("Add these notes")
  expect tab.texts(css("#report")) == ["Added 2 sightings. Left out 1 copy."]
  tab.visit("/?calf=1")
  expect tab.texts(css(".candidate h2, .candidate .weight"))
    == ["S04", "Weight 2", "S40", "Weight 2"]
}

test "a family can't take another's cow by writing her zeros differently" {
  tab = open_fresh()
  tab.click("Herd")
  tab.click("Edit Utsi")
  tab.type("Cows to add", each("S04", "S4", "S004-S006"))
  tab.click("Save family")
  expect tab.has_text(css("dialog [role=alert]"), "S04 belongs to another family.")
  expect tab.texts(css("#families li span")) == ["20 cows", "9 cows", "9 cows"]
}

test "a marking that was saved with two spellings still has two cows" {
  tab = open_saved(older.with_two_spellings)
  expect tab.texts(css(".family h2, .family li a")) == ["Sara", "1", "Family not entered", "2"]
  paste(tab, "Máret:\n22:50 2 S4\n22:50 1 S04")
  for (calf, cow) in [(1, "S04"), (2, "S4")] {
    tab.visit("/?calf={calf}")
    expect tab.texts(css(".candidate h2, .candidate .weight")) == [cow, "Weight 2"]
  }
}

test "the form for one sighting suggests a cow and reports her by her own spelling" {
  tab = open_fresh()
  paste(tab, "Inga: 22:00 1 007B")
  tab.type("Cow’s tag", "7")
  expect tab.texts(css("[role=option] .cow")) == ["007B"]
  tab.type("Cow’s tag", "s4")
  tab.type("Watcher’s name", "Máret")
  tab.type("Time seen", "22:10")
  tab.type("Calf’s number", "1")
  tab.click("Add sighting")
  expect tab.texts(css("#sighting-report p")) == ["Added 1 following S04 at 22:10."]
}

test "two tabs that spell a new cow differently can't give her two calves" {
  tab = open_fresh()
  with_calf = saved_elsewhere(tab, () => confirm_typed(tab, 1, "007B"))
  type_mother(tab, 2, "7B")
  miss(tab, with_calf)
  tab.click("Confirm")
  expect tab.is_visible("7B has just been confirmed for another calf.")
  expect tab.texts(css("#queue-settled a")) == ["1"]
}

test "a search of either table finds a cow however her zeros are written" {
  tab = open_fresh()
  paste(tab, "Inga:\n22:00 1 S04\n22:00 2 S05")
  tab.click(each("Notes", "Herd"))
  tab.type("Search", each("S04", "s4", "S004"))
  wait(1s)
  expect tab.texts(css("tbody .cow")) == ["S04"]
}
