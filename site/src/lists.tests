// The families' lists and the watch list, on the screen, in print, copied and downloaded.
import json
import test_tabs { css, open_tab }
import ./helpers {
  confirm_typed, open_midway, open_misread, open_saved, open_second_catch, paste, record,
  spreadsheet,
}
import ./rules/marking { Marking }
import ./rules/names { Name }
import ./rules/ranges

with test_tabs

test "no family has a calf until the herders confirm one" {
  tab = open_tab("/?screen=lists")
  expect tab.texts(css(".family h2")) == ["Sara", "Gaup", "Utsi", "Labba"]
  expect tab.count(css(".family li")) == 0
  expect tab.texts(css("#watch a")).join(" ") == "7 12 13 15 16 17 18 19 21 22"
}

test "each family's list has its confirmed calves, on the screen, copied and in a spreadsheet" {
  tab = open_midway()
  tab.click("Lists")
  expect tab.texts(css(".family h2")) == ["Sara", "Gaup", "Utsi", "Labba", "Family not entered"]
  expect tab.texts(css(".family .count"))
    == ["1 calf", "3 calves", "0 calves", "0 calves", "1 calf"]
  expect tab.texts(css(".family li a")) == ["1", "2", "15", "16", "20"]
  expect tab.texts(css(".family .cow")) == ["S1", "G2", "G4", "G4", "R9"]
  expect tab.texts(css(".family li:has(.badge) a")) == ["16"]

  tab.click("Copy the list for Gaup")
  expect (tab.copied() else "").lines() == [
    "An example night at the corral",
    "Gaup: 3 calves",
    "Calf 2, mother G2",
    "Calf 15, mother G4",
    "Calf 16, mother G4 (twins)",
  ]

  tab.click("Spreadsheet")
  expect tab.downloads()[0].text().split_text("\r\n").list() == [
    "\u{feff}Family,Calf,Mother,Exception,Remark,Earmark",
    "Sara,1,S1,,,",
    "Gaup,2,G2,,,",
    "Gaup,15,G4,,,",
    "Gaup,16,G4,Twins,,",
    "Family not entered,20,R9,,,",
    "",
  ]
}

test "the watch list shrinks with each confirmation, and begins with what was asked for" {
  tab = open_midway()
  tab.visit("/?calf=14")
  tab.click("Ask for another look")
  tab.click("Lists")
  expect tab.texts(css("#watch a")).join(" ") == "14 12 13 17 18 19 21 22"
  expect tab.texts(css("#watch span"))[..2]
    == ["Another look asked: U3", "Sightings conflict: L3 or U2"]

  tab.click("Copy the watch list")
  copied = (tab.copied() else "").lines().map(line => "{line}")
  expect copied[1] == "Still to watch: 14, 12, 13, 17, 18, 19, 21, 22"
  expect copied[9] == "Calf 22. Not seen yet"
}

test "a row shows its calf's record on the screen, in print, copied and in the spreadsheet" {
  set_time_limit(120s)
  tab = open_second_catch()
  record(tab, 1, "Earmarked for Utsi")
  expect spreadsheet(tab) == ["Sara,2,S2,,,", "Utsi,1,U1,,,Utsi", "Family not entered,3,X9,,,"]

  record(tab, 5, "Let go unmarked")
  confirm_typed(tab, 5, "L5")
  paste(tab, "Inga: 23:30 1 L1 suckling")
  expect spreadsheet(tab)[1..3] == ["Utsi,1,U1,,In doubt,Utsi", "Labba,5,L5,,,Let go unmarked"]
  expect tab.texts(css(".family .badge")) == ["Earmarked", "In doubt", "Let go unmarked"]
  tab.click("Copy the list for Utsi")
  expect (tab.copied() else "").lines()[2] == "Calf 1, mother U1. Earmarked. In doubt"
  tab.click("Copy the list for Labba")
  expect (tab.copied() else "").lines()[2] == "Calf 5, mother L5. Let go unmarked"
  tab.set_printing(true)
  expect tab.is_visible("Earmarked") and tab.is_visible("Let go unmarked")
}

// A sheet can end after any row, and a browser doesn't say where, so each row has to tell.
test "two long lists name their families all the way down in print" {
  set_time_limit(120s)
  var marking = Marking("Test")
  for (name, cows) in [("Sara", "S1-S160"), ("Utsi", "U1-U160")] {
    _ = marking.save_family(none, Name(name), ranges.read_cows(cows))
  }

  for calf in 1..=160 { marking.confirm(calf, "{["S", "U"][calf % 2]}{calf}", none) }
  tab = open_saved(json.encode(marking))
  expect tab.count(css(".family li")) == 160 and tab.count(css("li"), showing: "Sara") == 0
  tab.set_printing(true)
  expect tab.texts(css("li a")).size == 160
  expect tab.count(css(".family:first-child li"), showing: "Sara") == 80
  expect tab.count(css(".family:last-child li"), showing: "Utsi") == 80
}

test "in print, every row of a settled calf names its family, whichever list it's on" {
  set_time_limit(120s)
  tab = open_second_catch()
  if each(false, true) { record(tab, 1, "Earmarked for Utsi") }
  if each(false, true) { paste(tab, "Inga:\n23:30 1 L1\n23:31 2 L2\n23:32 3 L3") }
  tab.click("Lists")
  tab.set_printing(true)
  for (calf, family) in [(1, "Utsi"), (2, "Sara"), (3, "Family not entered")] {
    rows = css("li:has(a[href='?calf={calf}'])")
    expect tab.count(rows, showing: family) == tab.count(rows) > 0
  }
}

test "a tag that looks like a number gets no apostrophe in the spreadsheet" {
  set_time_limit(120s)
  tab = open_misread()
  for (calf, cow) in [(2, "007"), (3, "0412"), (4, "1E5")] { confirm_typed(tab, calf, cow) }
  expect spreadsheet(tab).map(row => "{row.split(',').list()[2]}") == ["U1", "007", "0412", "1E5"]
}

test "a family's name that could run as a formula gets an apostrophe in the spreadsheet" {
  set_time_limit(120s)
  tab = open_misread()
  tab.click("Herd")
  tab.click("Edit Utsi")
  tab.type("Family’s name", "=1+1")
  tab.click("Save family")
  record(tab, 1, "Earmarked for =1+1")
  expect spreadsheet(tab) == [`"'=1+1","1","U1","","","'=1+1"`]
}
