import test_tabs { BrowserTab, open_tab }

pub fn confirm(tab: BrowserTab, calf: Int, cow: Str) {
  tab.visit("/?calf={calf}")
  tab.click("Confirm {cow} as mother")
}

// The example, with a calf for Sara, twins and one more for Gaup, and one whose cow has no family.
pub fn open_midway() -> BrowserTab {
  tab = open_tab("/")
  for (calf, cow) in [(1, "S1"), (15, "G4"), (20, "R9"), (2, "G2")] { confirm(tab, calf, cow) }
  tab.visit("/?calf=16")
  tab.click("Make an exception for G4")
  tab.click("Twins")
  tab.click("Confirm")
  tab
}

// Has a tab miss what another has saved, so that its buttons are out of date.
pub fn miss(tab: BrowserTab, saved: Text?) { tab.store(:unsent, "marking", saved, is_heard: false) }
