// The steps that the page tests share.
import json
import test_tabs { BrowserTab, css, in_row, open_tab }
import ./rules/helpers { before_second_catch, three_families, with_misread_number }

pub fn saved_marking(tab: BrowserTab) -> Text? { tab.stored(:unsent, "marking") }

// Has a tab hear of what another has saved.
pub fn hear(tab: BrowserTab, saved: Text?) { tab.store(:unsent, "marking", saved) }

// Has a tab miss what another has saved, so that its buttons are out of date.
pub fn miss(tab: BrowserTab, saved: Text?) { tab.store(:unsent, "marking", saved, is_heard: false) }

// What another tab would save by these steps, for this one to hear or miss. They're taken here, and
// then the marking is put back.
pub fn saved_elsewhere(tab: BrowserTab, steps: fn()) -> Text? {
  before = saved_marking(tab)
  steps()
  newer = saved_marking(tab)
  expect newer != before
  hear(tab, before)
  newer
}

pub fn open_saved(saved: Text) -> BrowserTab {
  tab = open_tab("/?screen=lists")
  hear(tab, saved)
  tab
}

// Thirty numbers and three families, with nothing seen yet. Sara's first nine tags have a zero.
pub fn open_fresh() -> BrowserTab {
  open_saved(json.encode(three_families("1-30", saras_cows: "S01-S20")))
}

// Calf 1 is Utsi's, 2 is Sara's, 3 has no family, 4 is ready to decide, and 5 to 8 are unseen.
pub fn open_second_catch() -> BrowserTab { open_saved(json.encode(before_second_catch())) }

// Calf 1 is Utsi's, 2 was seen with two cows, and the 44 that was seen with L4 was really 4.
pub fn open_misread() -> BrowserTab { open_saved(json.encode(with_misread_number())) }

// The example, with a calf for Sara, twins and one more for Gaup, and one whose cow has no family.
pub fn open_midway() -> BrowserTab {
  tab = open_tab("/")
  for (calf, cow) in [(1, "S1"), (15, "G4"), (20, "R9"), (2, "G2")] { confirm(tab, calf, cow) }
  tab.visit("/?calf=16")
  tab.click("Make an exception for G4")
  tab.click("Twins")
  tab.click("Confirm")
  tab
}

pub fn paste(tab: BrowserTab, notes: Str) {
  tab.click("Notes")
  tab.type("Notes to add", notes)
  tab.click("Add these notes")
}

// Fills in "Add one sighting", and returns what the form then says.
pub fn add_one(tab: BrowserTab, watcher: Str, time: Str, calf: Str, cow: Str) -> List<Text> {
  tab.click("Notes")
  tab.type("Watcher’s name", watcher)
  tab.type("Time seen", time)
  tab.type("Calf’s number", calf)
  tab.type("Cow’s tag", cow)
  tab.click("Add sighting")
  tab.texts(css("#sighting-report p"))
}

// Types a mother's tag in the dialog, and leaves that open.
pub fn type_mother(tab: BrowserTab, calf: Int, cow: Str) {
  tab.visit("/?calf={calf}")
  tab.click("Confirm another cow…")
  tab.type("Mother’s tag", cow)
}

pub fn confirm_typed(tab: BrowserTab, calf: Int, cow: Str) {
  type_mother(tab, calf, cow)
  tab.click("Confirm")
}

pub fn confirm(tab: BrowserTab, calf: Int, cow: Str) {
  tab.visit("/?calf={calf}")
  tab.click("Confirm {cow} as mother")
}

pub fn pick(tab: BrowserTab, item: Str) {
  tab.click("Marking")
  tab.click(item)
}

pub fn open_backup(tab: BrowserTab, contents: Str) {
  pick(tab, "Open a backup…")
  tab.add_file("backup.json", "application/json", contents.bytes)
  tab.drop_files(css(".drop-zone"), ["backup.json"])
}

// Opens the dialog for the calf's sighting at that time.
pub fn begin_correction(tab: BrowserTab, calf: Int, time: Str) {
  tab.visit("/?calf={calf}")
  tab.click(css("[aria-label^='Correct'][aria-label$='{time}']"))
}

pub fn correct(tab: BrowserTab, calf: Int, time: Str, field: Str, text: Str) {
  begin_correction(tab, calf, time)
  tab.type(field, text)
  tab.click("Save correction")
}

pub fn correct_sign(tab: BrowserTab, calf: Int, time: Str, sign: Str) {
  begin_correction(tab, calf, time)
  tab.click(css("dialog label", showing: sign))
  tab.click("Save correction")
}

pub fn remove_sighting(tab: BrowserTab, time: Str) {
  tab.click("Notes")
  tab.click(in_row(time, css("input")))
  tab.click("Remove selected")
  tab.click(css("dialog .danger"))
}

// The cows on the calf's screen, each with her weight.
pub fn weights(tab: BrowserTab) -> Text {
  tab.texts(css(".candidate h2, .weight strong")).join(" ")
}

pub fn watched(tab: BrowserTab) -> Text { tab.texts(css("#watch a")).join(" ") }

pub fn look_up(tab: BrowserTab, calf: Int) {
  tab.click("Earmarking")
  tab.type("Number on the collar", "{calf}")
  tab.press("enter")
}

pub fn record(tab: BrowserTab, calf: Int, button: Str) {
  look_up(tab, calf)
  tab.click(button)
}

pub fn take_back(tab: BrowserTab, calf: Int) {
  record(tab, calf, "Take back")
  tab.click(css("dialog .danger"))
}

pub fn count(tab: BrowserTab) -> Text {
  tab.click("Earmarking")
  tab.texts(css("#count"))[0]
}

// Its rows, without the headings.
pub fn spreadsheet(tab: BrowserTab) -> List<Text> {
  tab.click("Lists")
  tab.click("Spreadsheet")
  (tab.downloads().last()?.text() else "").lines()[1..].map(line => "{line}")
}
