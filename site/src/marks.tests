// Earmarked calves that may be parted from their marks' families.
import test_tabs { BrowserTab, css }
import ./helpers {
  confirm, confirm_typed, correct, look_up, miss, open_misread, open_second_catch, paste, record,
  saved_elsewhere, saved_marking, spreadsheet, take_back,
}

with test_tabs

fn to_check(tab: BrowserTab) -> List<Text> {
  tab.click("Lists")
  tab.texts(css("#marks li > *"))
}

fn printed_to_check(tab: BrowserTab) -> List<Text> {
  tab.click("Lists")
  tab.set_printing(true)
  printed = tab.texts(css("#marks li > *"))
  tab.set_printing(false)
  printed
}

fn open_with_marked_calf_in_doubt() -> BrowserTab {
  tab = open_second_catch()
  record(tab, 1, "Earmarked for Utsi")
  paste(tab, "Inga: 23:30 1 L1 suckling")
  tab
}

test "an earmarked calf is to be checked while it's in doubt, on a list to copy or print" {
  set_time_limit(120s)
  reason = "In doubt: L1 weighs 3, and its mother U1 weighs 1"
  tab = open_with_marked_calf_in_doubt()
  expect to_check(tab) == ["1", reason]
  tab.click(css("#marks a"))
  tab.click("Strike out Inga’s sighting with L1 at 23:30")
  expect to_check(tab) == [] and tab.is_visible("No earmark needs checking.")
  tab.visit("/?calf=1")
  tab.click("Count Inga’s sighting with L1 at 23:30")
  expect to_check(tab) == ["1", reason]

  tab.click("Copy the marks to check")
  expect tab.copied() == "Test\nMarks to check: 1\nCalf 1. {reason}\n"
  tab.set_printing(true)
  expect tab.is_visible("Marks to check") and tab.is_visible(reason)
}

test "a correction leaves an earmark alone, and the marks to check come first once they have a calf" {
  set_time_limit(120s)
  tab = open_misread()
  record(tab, 1, "Earmarked for Utsi")
  expect to_check(tab) == []
  expect tab.texts(css("#marks h2, #watch h2")) == ["Still to watch", "Marks to check"]

  correct(tab, 1, "22:10", "Cow’s tag", "L1")
  expect tab.texts(css("#record, #verdict h2, #verdict .cow"))
    == ["Earmarked for Utsi", "Utsi family", "U1"]
  expect to_check(tab) == ["1", "In doubt: L1 weighs 2, and its mother U1 weighs 0"]
  expect tab.texts(css("#marks h2, #watch h2")) == ["Marks to check", "Still to watch"]
}

// Answers the question that's open, which has to name the mark.
fn reply(tab: BrowserTab, mark: Str, is_yes: Bool) {
  expect tab.has_text(css("dialog.confirm"), mark)
  tab.click(
    css(if is_yes { "dialog.confirm .danger" } else { "dialog.confirm button:not(.danger)" })
  )
}

fn undo_calf_1(tab: BrowserTab, is_yes: Bool) {
  tab.visit("/?calf=1")
  tab.click("Undo confirmation")
  reply(tab, "Utsi’s earmark is on calf 1.", is_yes)
}

test "undoing an earmarked calf asks first, and the mark stays with its family" {
  set_time_limit(120s)
  tab = open_with_marked_calf_in_doubt()
  saved = saved_marking(tab)
  undo_calf_1(tab, false)
  expect saved_marking(tab) == saved
  undo_calf_1(tab, true)
  expect tab.texts(css("#queue-number_off a")) == ["1"]
  expect to_check(tab) == ["1", "Earmarked for Utsi, now has no family"]
  expect tab.texts(css(".family li a")) == ["2", "3"]
  confirm_typed(tab, 5, "U1")
  tab.click("Undo confirmation")

  confirm(tab, 1, "L1")
  expect to_check(tab) == ["1", "Earmarked for Utsi, now belongs to Labba"]
  expect tab.texts(css(".family:has(.badge) h2, .badge")) == ["Labba", "Earmarked for Utsi"]
  expect spreadsheet(tab)[1] == "Labba,1,L1,,,Utsi"

  undo_calf_1(tab, true)
  confirm_typed(tab, 1, "U2")
  expect to_check(tab) == []
  expect tab.texts(css(".family:has(.badge) h2, .badge")) == ["Utsi", "Earmarked"]
}

test "changing the mother's family asks first, and the mark's family can be renamed but not removed" {
  set_time_limit(120s)
  tab = open_second_catch()
  record(tab, 2, "Earmarked for Sara")
  tab.click("Herd")
  for (is_yes, shown) in [(false, "0"), (true, "2")] {
    tab.type("Family of S2", "Labba")
    reply(tab, "Sara’s earmark is on calf 2.", is_yes)
    expect tab.value("Family of S2") == shown
    expect tab.is_visible("S2 takes calf 2 with her.") == is_yes
  }

  tab.click("Remove Sara")
  expect tab.is_visible("The Sara family can’t be removed, since a calf has its earmark.")
  expect tab.count(css("dialog")) == 0
  tab.click("Edit Sara")
  tab.type("Family’s name", "Sárá")
  tab.click("Save family")
  expect to_check(tab) == ["2", "Earmarked for Sárá, now belongs to Labba"]

  take_back(tab, 2)
  look_up(tab, 2)
  expect tab.is_visible("Earmarked for Labba") and to_check(tab) == []
  tab.click("Herd")
  tab.click("Remove Sárá")
  tab.click(css("dialog .danger"))
  expect tab.texts(css("#families li strong")) == ["Utsi", "Labba"]
}

test "removing the mother's family, or adding her in a family's dialog, names the mark too" {
  set_time_limit(120s)
  tab = open_second_catch()
  record(tab, 1, "Earmarked for Utsi")
  undo_calf_1(tab, true)
  confirm_typed(tab, 1, "L1")
  tab.click("Herd")
  tab.click("Remove Labba")
  reply(tab, "Utsi’s earmark is on calf 1.", true)

  saved = saved_marking(tab)
  tab.click(each("Edit Sara", "Add a family"))
  tab.type("Family’s name", "Eira")
  tab.type("Cows to add", "L01")
  tab.click("Save family")
  reply(tab, "Utsi’s earmark is on calf 1.", false)
  expect saved_marking(tab) == saved and tab.value("Cows to add") == "L01"
  tab.click("Save family")
  reply(tab, "Utsi’s earmark is on calf 1.", true)
  expect to_check(tab) == ["1", "Earmarked for Utsi, now belongs to Eira"]
}

test "a tab that hasn't heard of a mark still asks, and doesn't remove its family" {
  set_time_limit(120s)
  tab = open_second_catch()
  newer = saved_elsewhere(tab, () => record(tab, 2, "Earmarked for Sara"))
  step = each("undo", "move", "remove")
  tab.visit(if step == "undo" { "/?calf=2" } else { "/?screen=herd" })
  miss(tab, newer)
  match step {
    "undo" => tab.click("Undo confirmation")
    "move" => tab.type("Family of S2", "Labba")
    else => {
      tab.click("Remove Sara")
      tab.click(css("dialog .danger"))
      expect tab.is_visible("The Sara family can’t be removed, since a calf has its earmark.")
    }
  }

  expect saved_marking(tab) == newer
  if step == "remove" { return }
  reply(tab, "Sara’s earmark is on calf 2.", true)
  expect to_check(tab)[0] == "2"
}

test "in print, a mark to check names the family that its calf has now, if it has one" {
  set_time_limit(120s)
  tab = open_misread()
  record(tab, 1, "Earmarked for Utsi")
  tab.click("Herd")
  tab.type("Family of U1", "Sara")
  reply(tab, "Utsi’s earmark is on calf 1.", true)
  expect printed_to_check(tab) == ["1", "Sara", "Earmarked for Utsi, now belongs to Sara"]
  undo_calf_1(tab, true)
  expect printed_to_check(tab) == ["1", "Earmarked for Utsi, now has no family"]
}
