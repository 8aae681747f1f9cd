// The numbers, the families and their cows.
import test_tabs { css, open_tab }
import ./helpers {
  confirm, confirm_typed, miss, open_midway, paste, saved_elsewhere, saved_marking,
}

with test_tabs

test "numbers that are handed out join the watch list, and a sighted one never leaves the queue" {
  tab = open_tab("/?screen=herd")
  expect tab.value("Numbers handed out") == "1–22"
  tab.type("Numbers handed out", "21-23, 3o")
  tab.click("Save")
  expect tab.has_text(css("form [role=alert]"), "“3o” isn’t a number")
  tab.type("Numbers handed out", "1-22")
  expect tab.is_visible("Not saved yet")
  tab.click("Save")
  expect not tab.is_visible("Not saved yet")

  tab.type("Numbers handed out", "22-23, 30")
  tab.click("Save")
  expect tab.texts(css("#progress")) == ["0 of 23 calves settled"]
  tab.click("Lists")
  expect tab.texts(css("#watch a")).join(" ") == "7 12 13 15 16 17 18 19 22 23 30"
}

test "a family is added with all of its cows, or not at all" {
  tab = open_tab("/?screen=herd")
  tab.click("Add a family")
  tab.click("Save family")
  expect tab.is_visible("Enter the family’s name.")
  tab.type("Family’s name", "Eira")
  tab.type("Cows to add", "E1-E3 S2")
  tab.click("Save family")
  expect tab.has_text(css("dialog [role=alert]"), "S2 belongs to another family.")
  expect tab.count(css("#families li")) == 4

  tab.type("Cows to add", "E1-E3 r9")
  tab.click("Save family")
  expect tab.texts(css("#families li strong")) == ["Sara", "Gaup", "Utsi", "Labba", "Eira"]
  expect tab.texts(css("#families li span")) == ["7 cows", "6 cows", "6 cows", "5 cows", "4 cows"]
}

test "a cow's family can be entered as her calf is confirmed" {
  tab = open_tab("/")
  confirm(tab, 20, "R9")
  expect tab.texts(css("#verdict h2")) == ["Family not entered"]
  tab.type("Family of R9", "Utsi")
  expect tab.texts(css("#verdict h2")) == ["Utsi family"]
  expect tab.is_visible("R9 takes calf 20 with her.")
}

test "a calf stays with its mother when her family is renamed or removed" {
  tab = open_tab("/")
  confirm(tab, 1, "S1")
  tab.click("Herd")
  tab.click("Edit Sara")
  tab.type("Family’s name", "Sárá")
  tab.click("Save family")
  tab.click("Lists")
  expect tab.texts(css(".family:has(li) h2")) == ["Sárá"]

  tab.click("Herd")
  tab.click("Remove Sárá")
  tab.click(css("dialog .danger"))
  tab.click("Lists")
  expect tab.texts(css(".family:has(li) h2")) == ["Family not entered"]
}

test "a cow can be described, and removed only while nothing refers to her" {
  tab = open_tab("/?screen=herd")
  expect tab.is_visible("25 cows") and not tab.is_visible("Remove G2")
  tab.click("Remove L5")
  expect tab.is_visible("24 cows")
  tab.type("How to know G2", "short tail")
  tab.press("enter")
  tab.visit("/?calf=2")
  expect tab.texts(css(".owner .muted")) == ["short tail"]
}

test "the table of cows has each one's family and confirmed calves" {
  tab = open_midway()
  tab.click("Herd")
  expect tab.texts(css("tbody .cow"))[..4] == ["G1", "G2", "G3", "G4"]
  expect tab.texts(css("tbody td:nth-child(4)"))[..4] == ["", "2", "", "15, 16"]
  expect tab.value("Family of G4") == "1" and tab.value("Family of R9") == ""
}

test "choosing a cow's family moves her calves and no others, and a tag is never taken as a hint" {
  tab = open_midway()
  paste(tab, "Inga: 1:00 22 S8 suckling")
  confirm(tab, 22, "S8")
  tab.click("Herd")
  tab.type("Family of G4", "Labba")
  tab.type("Family of G2", "Not entered")
  tab.click("Lists")
  expect tab.texts(css(".family li a")) == ["1", "15", "16", "2", "20", "22"]
  expect tab.texts(css(".family .count"))
    == ["1 calf", "0 calves", "0 calves", "2 calves", "3 calves"]
}

test "a family that another tab has just removed gets no cows" {
  tab = open_tab("/?screen=herd")
  tab.type("Family of G1", "Utsi")
  without_sara = saved_elsewhere(tab, () => {
    tab.click("Remove Sara")
    tab.click(css("dialog .danger"))
  })

  miss(tab, without_sara)
  tab.type("Family of G2", "Sara")
  expect tab.is_visible("That family has been removed in another tab.")
  expect tab.value("Family of G2") == "1" and saved_marking(tab) == without_sara
}

test "a button that's out of date doesn't remove a cow who has just been given a calf" {
  tab = open_tab("/")
  with_calf = saved_elsewhere(tab, () => confirm_typed(tab, 22, "L5"))
  tab.click("Herd")
  miss(tab, with_calf)
  tab.click("Remove L5")
  tab.click("Lists")
  expect tab.texts(css(".family:has(li) h2")) == ["Labba"]
}
