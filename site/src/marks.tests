import test_tabs { BrowserTab, css }
import ./helpers { open_second_catch, paste, record }

with test_tabs

fn to_check(tab: BrowserTab) -> List<Text> {
  tab.click("Lists")
  tab.texts(css("#marks li > *"))
}

fn open_with_marked_calf_in_doubt() -> BrowserTab {
  tab = open_second_catch()
  record(tab, 1, "Earmarked for Utsi")
  paste(tab, "Inga: 23:30 1 L1 suckling")
  tab
}

test "an earmarked calf is to be checked while it's in doubt, on a list to copy or print" {
  set_time_limit(120s)
  reason = "In doubt: L1 weighs 3, and its mother U1 weighs 1"
  tab = open_with_marked_calf_in_doubt()
  expect to_check(tab) == ["1", reason]
  tab.click(css("#marks a"))
  tab.click("Strike out Inga’s sighting with L1 at 23:30")
  expect to_check(tab) == [] and tab.is_visible("No earmark needs checking.")
  tab.visit("/?calf=1")
  tab.click("Count Inga’s sighting with L1 at 23:30")
  expect to_check(tab) == ["1", reason]

  tab.click("Copy the marks to check")
  expect tab.copied() == "Test\nMarks to check: 1\nCalf 1. {reason}\n"
  tab.set_printing(true)
  expect tab.is_visible("Marks to check") and tab.is_visible(reason)
}
