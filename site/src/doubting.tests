// Settled calves that come into doubt, and keeping their mothers.
import test_tabs { BrowserTab, css, open_tab }
import ./helpers {
  confirm, confirm_typed, correct, correct_sign, look_up, miss, open_backup, open_fresh,
  open_midway, open_misread, open_saved, paste, pick, record, remove_sighting, saved_marking,
  spreadsheet, watched,
}
import ./rules/older

with test_tabs

// Each calf that the watch list has in doubt, with the reason. The families' lists have to mark
// just those.
fn watched_doubts(tab: BrowserTab) -> List<Text> {
  tab.click("Lists")
  (calves, reasons) = (tab.texts(css("#watch li a")), tab.texts(css("#watch li span")))
  count = reasons.count(reason => reason.starts_with("In doubt"))
  expect tab.texts(css(".family li:has(.badge.danger) a")).sorted() == calves[..count].sorted()
  List.filled_by(count, i => "{calves[i]} {reasons[i]}")
}

const four_to_one = "1 In doubt: L1 weighs 4, and its mother U1 weighs 1"

fn open_with_calf_1_in_doubt() -> BrowserTab {
  tab = open_fresh()
  paste(tab, "Máret: 22:10 1 U1 near")
  confirm(tab, 1, "U1")
  paste(tab, "Inga: 23:10 1 L1 near")
  expect watched_doubts(tab) == []
  paste(tab, "Inga: 23:30 1 L1 suckling")
  tab
}

test "later notes that go against a confirmation are pointed out, and don't overturn it" {
  tab = open_tab("/?calf=2")
  tab.click("Confirm G2 as mother")
  expect tab.count(css("#doubt")) == 0
  tab.click("Notes")
  tab.type("Notes to add", "Inga:\n1:00 2 L5 suckling\n1:30 2 L5 suckling")
  expect tab.texts(css("li .warning"))[0] == "Calf 2 is already settled, with G2 as its mother."
  tab.click("Add these notes")
  tab.click("Queue")
  tab.type("Go to number", "2")
  tab.press("enter")
  expect tab.texts(css("#doubt p")) == ["In doubt: L5 weighs 6, and its mother G2 weighs 5"]
  expect tab.texts(css("#verdict h2")) == ["Gaup family"]
}

test "a calf is in doubt, and still settled, while later notes outweigh its mother" {
  set_time_limit(120s)
  tab = open_with_calf_1_in_doubt()
  expect watched_doubts(tab) == [four_to_one]
  expect tab.texts(css(".family:has(li) h2")) == ["Utsi"]
  expect tab.texts(css("#progress")) == ["1 of 30 calves settled"]
  tab.click("Copy the watch list")
  expect (tab.copied() else "").lines()[2]
    == "Calf 1. In doubt: L1 weighs 4, and its mother U1 weighs 1"

  tab.click(css(".family a"))
  tab.click("Strike out Inga’s sighting with L1 at 23:30")
  expect watched_doubts(tab) == []
  tab.click(css(".family a"))
  tab.click("Count Inga’s sighting with L1 at 23:30")
  expect watched_doubts(tab) == [four_to_one]
}

test "a row says that it's in doubt beside its exception, in every form of the list" {
  set_time_limit(120s)
  tab = open_midway()
  paste(tab, "Inga:\n1:00 16 L5 suckling\n1:10 16 L5 suckling")
  tab.click("Lists")
  expect tab.texts(css(".family .badge")) == ["Twins", "In doubt"]
  tab.click("Copy the list for Gaup")
  expect (tab.copied() else "").lines()[2..]
    == ["Calf 2, mother G2", "Calf 15, mother G4", "Calf 16, mother G4 (twins). In doubt"]
  tab.click("Spreadsheet")
  expect tab.downloads()[0].text().lines()[3..5] == ["Gaup,15,G4,,,", "Gaup,16,G4,Twins,In doubt,"]
  tab.set_printing(true)
  expect tab.is_visible("In doubt") and not tab.is_visible("Spreadsheet")
}

test "keeping the mother ends the doubt, until a new sighting comes in" {
  set_time_limit(120s)
  tab = open_with_calf_1_in_doubt()
  tab.visit("/?calf=1")
  tab.double_click("Keep U1 as mother")
  tab.reload()
  expect tab.count(css("#doubt")) == 0 and tab.texts(css("#verdict h2")) == ["Utsi family"]
  expect watched_doubts(tab) == [] and not tab.texts(css("#watch a")).has("1")

  saved = saved_marking(tab)
  paste(tab, "Inga:\n23:10 1 L1 near\n23:30 1 L1 suckling")
  expect saved_marking(tab) == saved
  paste(tab, "Ánte: 23:40 1 L1 near")
  expect watched_doubts(tab) == ["1 In doubt: L1 weighs 5, and its mother U1 weighs 1"]
}

test "a heavier cow that the herders passed over raises a doubt only with a new note of her" {
  set_time_limit(120s)
  tab = open_fresh()
  paste(tab, "Máret:\n22:10 3 L2 suckling\n22:20 3 U2 following")
  confirm(tab, 3, "U2")
  expect tab.texts(css("#heavier-cow")) == ["The sightings weigh 3 for L2, and 2 for U2."]
  expect tab.count(css("#doubt")) == 0 and watched_doubts(tab) == []
  paste(tab, "Inga: 22:50 3 L3 near")
  expect watched_doubts(tab) == []
  paste(tab, "Inga: 21:00 3 L2 near")
  expect watched_doubts(tab) == ["3 In doubt: L2 weighs 4, and its mother U2 weighs 2"]
}

test "calves in doubt are watched first, and their mothers stay ruled out for others" {
  set_time_limit(120s)
  tab = open_fresh()
  confirm_typed(tab, 4, "U4")
  confirm_typed(tab, 5, "L5")
  tab.visit("/?calf=2")
  tab.click("Ask for another look")
  paste(tab, "Inga:\n23:00 4 L5 suckling\n23:05 5 U4 suckling")
  expect watched_doubts(tab) == [
    "4 In doubt: L5 weighs 3, and its mother U4 weighs 0",
    "5 In doubt: U4 weighs 3, and its mother L5 weighs 0",
  ]
  expect tab.texts(css("#watch a"))[..6].join(" ") == "4 5 2 1 3 6"

  tab.visit("/?calf=4")
  tab.click("Undo confirmation")
  expect tab.texts(css("#standing")) == ["No cow left"]
  expect tab.texts(css("#queue-conflict a")) == ["4"]
  expect tab.texts(css("#watch a"))[..6].join(" ") == "5 2 1 3 4 6"
}

test "a Keep button that's out of date doesn't keep another tab's choice of mother" {
  set_time_limit(120s)
  tab = open_with_calf_1_in_doubt()
  tab.visit("/?calf=1")
  miss(tab, saved_marking(tab)?.replace(`"U1","turn"`, `"U2","turn"`))
  tab.click("Keep U1 as mother")
  expect tab.texts(css("#doubt p")) == ["In doubt: L1 weighs 4, and its mother U2 weighs 0"]
}

test "in the queue, a calf's number stands out for as long as it's in doubt" {
  set_time_limit(120s)
  tab = open_with_calf_1_in_doubt()
  confirm_typed(tab, 2, "U2")
  expect tab.texts(css("#queue-settled a")) == ["1", "2"]
  expect tab.texts(css(".board .in-doubt")) == ["1"]
  tab.click(css(".board [aria-label='Calf 1, in doubt']"))
  tab.click("Keep U1 as mother")
  expect tab.count(css(".in-doubt")) == 0
}

test "the queue's watch list has room for a question mark on its top row" {
  set_time_limit(120s)
  tab = open_with_calf_1_in_doubt()
  tab.click("Queue")
  (list, plate) = (tab.bounding_box(css("#watch ul")), tab.bounding_box(css("#watch .in-doubt")))

  // The mark sticks out of its plate by 4 pixels.
  expect plate.y - list.y >= 4.0
}

fn expect_3_to_be_in_doubt(tab: BrowserTab) {
  expect watched_doubts(tab) == ["3 In doubt: L3 weighs 3, and its mother U3 weighs 0"]
  expect watched(tab) == "3 2 4 5 6 44"
  look_up(tab, 3)
  expect tab.texts(css("#answer h2")) == ["Don't mark"]
}

test "a calf isn't offered for earmarking once its mother's sighting is gone, until she's kept" {
  set_time_limit(120s)
  tab = open_misread()
  paste(tab, "Inga:\n23:00 3 L3 suckling\n23:05 3 U3 suckling")
  confirm(tab, 3, "U3")
  expect watched_doubts(tab) == []
  tab.visit("/?calf=3")
  tab.click("Strike out Inga’s sighting with U3 at 23:05")
  expect_3_to_be_in_doubt(tab)
  tab.reload()
  expect_3_to_be_in_doubt(tab)

  pick(tab, "Download a backup")
  phone = open_tab("/", browser: "phone")
  open_backup(phone, tab.downloads()[0].text())
  phone.click("Open")
  expect_3_to_be_in_doubt(phone)

  tab.visit("/?calf=3")
  tab.click("Count Inga’s sighting with U3 at 23:05")
  expect watched_doubts(tab) == []
  remove_sighting(tab, "23:05")
  expect_3_to_be_in_doubt(tab)
  tab.visit("/?calf=3")
  tab.click("Keep U3 as mother")
  look_up(tab, 3)
  expect tab.is_visible("Earmarked for Utsi")
}

test "a calf that never was is in doubt, but not one that was confirmed without a sighting" {
  set_time_limit(120s)
  tab = open_misread()
  confirm(tab, 44, "L4")
  correct(tab, 44, "22:30", "Calf’s number", "4")
  expect watched_doubts(tab) == ["44 In doubt: no sighting puts it with its mother L4"]
  expect watched(tab) == "44 2 3 4 5 6"
  expect tab.texts(css(".family:has(.badge) :is(h2, .badge)")) == ["Labba", "In doubt"]

  tab.visit("/?calf=44")
  tab.click("Undo confirmation")
  expect tab.texts(css("#queue-ready a")) == ["4"] and watched(tab) == "2 3 5 6"
  confirm_typed(tab, 6, "S6")
  expect watched_doubts(tab) == []
}

test "an earmark is to be checked once its calf's mother is outweighed, and not in a tie" {
  set_time_limit(120s)
  tab = open_misread()
  confirm(tab, 2, "S2")
  record(tab, 2, "Earmarked for Sara")
  correct_sign(tab, 2, "22:50", "Near")
  tab.click("Lists")
  expect tab.is_visible("No earmark needs checking.")
  correct(tab, 2, "22:50", "Calf’s number", "5")
  tab.click("Lists")
  expect tab.texts(css("#marks li > *"))
    == ["2", "In doubt: S3 weighs 1, and its mother S2 weighs 0"]
  expect watched(tab) == "3 4 5 6 44"
}

test "a confirmation that was saved without its weight opens with no doubt" {
  tab = open_saved(older.before_weights_and_signs)
  expect tab.texts(css(".family li a")) == ["2"] and watched_doubts(tab) == []
  expect tab.is_visible("No earmark needs checking.")
}

test "a twin whose sighting is struck out is in doubt alone, and no longer once its mother is kept" {
  set_time_limit(120s)
  tab = open_misread()
  confirm(tab, 4, "L4")
  tab.visit("/?calf=44")
  tab.click("Make an exception for L4")
  tab.click("Twins")
  tab.click("Confirm")
  tab.click("Strike out Máret’s sighting with L4 at 22:30")
  expect tab.texts(css("#doubt p")) == ["In doubt: no sighting puts it with its mother L4"]
  expect watched(tab) == "44 2 3 5 6"
  look_up(tab, 4)
  expect tab.is_visible("Earmarked for Labba")
  look_up(tab, 44)
  expect tab.texts(css("#answer h2")) == ["Don't mark"]
  expect spreadsheet(tab) == ["Utsi,1,U1,,,", "Labba,4,L4,,,", "Labba,44,L4,Twins,In doubt,"]

  tab.visit("/?calf=44")
  tab.click("Keep L4 as mother")
  tab.click("Count Máret’s sighting with L4 at 22:30")
  tab.click("Strike out Máret’s sighting with L4 at 22:30")
  expect tab.texts(css("#struck-out .time")) == ["22:30"] and watched_doubts(tab) == []
}
