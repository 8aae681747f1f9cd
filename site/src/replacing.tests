// Putting another marking in place of this one, and what becomes of the notes in the box.
import test_tabs { BrowserTab, css, open_tab }
import ./helpers { confirm, open_backup, open_misread, pick, record, saved_marking }
import ./rules/older

with test_tabs

const waiting = "Inga: 23:00 1 L1 suckling"

fn box(tab: BrowserTab) -> Text {
  tab.click("Notes")
  tab.value("Notes to add")
}

test "starting again asks first, and can keep the herd" {
  tab = open_tab("/")
  confirm(tab, 1, "S1")
  pick(tab, "Start again with the same herd…")
  expect tab.has_text(css("dialog"), "with its 45 sightings and 1 confirmation.")
  tab.click("Cancel")
  expect tab.texts(css("#progress")) == ["1 of 22 calves settled"]

  pick(tab, "Start again with the same herd…")
  tab.click("Start")
  expect tab.texts(css("#progress")) == ["0 of 0 calves settled"] and tab.is_visible("24 cows")
}

test "the question before replacing a marking counts its records too" {
  tab = open_misread()
  record(tab, 1, "Earmarked for Utsi")
  pick(tab, "Start an empty marking…")
  expect tab.has_text(css("dialog"), "its 5 sightings, 1 confirmation and 1 record of earmarking.")
  tab.click("Cancel")
  record(tab, 2, "Let go unmarked")
  pick(tab, "Open the example…")
  expect tab.has_text(css("dialog"), "its 5 sightings, 1 confirmation and 2 records of earmarking.")
}

test "the example's notes don't wait in the box of a real marking" {
  tab = open_tab("/?screen=notes")
  tab.click("Try some example notes")
  tab.click("Start your own marking")
  tab.click("Start")
  tab.click("Notes")
  expect tab.value("Notes to add") == ""
}

test "the example's unreadable note doesn't pass into a marking of one's own" {
  tab = open_tab("/?screen=notes")
  tab.click("Try some example notes")
  tab.click("Add these notes")
  tab.click("Start your own marking")
  tab.click("Start")
  expect box(tab) == ""
}

fn ask_to_replace(tab: BrowserTab, way: Str) {
  if way == "backup" { open_backup(tab, older.before_weights_and_signs) } else { pick(tab, way) }
}

test "however a marking is replaced, the question names the notes, and only a yes deletes them" {
  set_time_limit(120s)
  way = each(
    "Start again with the same herd…",
    "Start an empty marking…",
    "Open the example…",
    "backup",
  )
  (tab, other) = (open_misread(), open_tab("/?screen=notes"))
  ask_to_replace(tab, way)
  expect tab.has_text(css("dialog"), "This replaces") and not tab.has_text(css("dialog"), "box")
  tab.click("Cancel")

  other.type("Notes to add", waiting)
  ask_to_replace(tab, way)
  expect tab.has_text(css("dialog"), "It also deletes the notes in the box")
  tab.click("Cancel")
  expect box(tab) == waiting

  ask_to_replace(tab, way)
  tab.click(css("dialog .danger"))
  expect box(tab) == "" and box(other) == ""
  tab.reload()
  expect box(tab) == ""
}

test "a yes doesn't delete notes that another tab has typed since the question" {
  (tab, other) = (open_misread(), open_tab("/?screen=notes"))
  saved = saved_marking(tab)
  pick(tab, "Start an empty marking…")
  other.type("Notes to add", waiting)
  tab.click("Start")
  expect tab.has_text(css("body"), "Another tab has changed the notes in the box")
  expect box(tab) == waiting and saved_marking(tab) == saved
}

test "notes that couldn't be saved are named and deleted too" {
  tab = open_misread()
  tab.click("Notes")
  tab.set_storage_full(true)
  tab.type("Notes to add", waiting)
  tab.set_storage_full(false)
  pick(tab, "Start an empty marking…")
  expect tab.has_text(css("dialog"), "It also deletes the notes in the box")
  tab.click("Start")
  expect box(tab) == ""
}

test "the box is emptied for good even if the storage is full" {
  tab = open_misread()
  tab.click("Notes")
  tab.type("Notes to add", waiting)
  tab.set_storage_full(true)
  pick(tab, "Start an empty marking…")
  tab.click("Start")
  expect box(tab) == "" and tab.stored(:unsent, "draft") is none
}

test "a box with only spaces in it isn't mentioned, and is emptied all the same" {
  tab = open_misread()
  tab.click("Notes")
  tab.type("Notes to add", "  \n ")
  pick(tab, "Start an empty marking…")
  expect tab.has_text(css("dialog"), "This replaces") and not tab.has_text(css("dialog"), "box")
  tab.click("Start")
  expect box(tab) == ""
}
