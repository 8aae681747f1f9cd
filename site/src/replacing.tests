// What becomes of the notes in the box when a marking is replaced.
import test_tabs { BrowserTab, open_tab }
import ./helpers { open_misread, pick }

with test_tabs

const waiting = "Inga: 23:00 1 L1 suckling"

fn box(tab: BrowserTab) -> Text {
  tab.click("Notes")
  tab.value("Notes to add")
}

test "notes that weren't added don't pass into a marking with the same herd" {
  tab = open_misread()
  tab.click("Notes")
  tab.type("Notes to add", waiting)
  pick(tab, "Start again with the same herd…")
  tab.click("Start")
  expect box(tab) == ""
}

test "the example's unreadable note doesn't pass into a marking of one's own" {
  tab = open_tab("/?screen=notes")
  tab.click("Try some example notes")
  tab.click("Add these notes")
  tab.click("Start your own marking")
  tab.click("Start")
  expect box(tab) == ""
}
