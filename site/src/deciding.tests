// Confirming a mother, undoing that, asking for another look and striking a sighting out.
import test_tabs { css, open_tab }
import ./helpers { miss, open_midway, saved_elsewhere, type_mother }

with test_tabs

test "a confirmation narrows the next case, and undoing it brings the cow back" {
  tab = open_tab("/")
  expect tab.is_visible("Confirming rules her out for calf 7.")
  tab.click("Confirm S1 as mother")
  expect tab.texts(css("#verdict h2")) == ["Sara family"]
  expect tab.texts(css(".narrowed span")) == ["S1 is ruled out for calf 7. One cow left."]
  expect tab.texts(css("#progress")) == ["1 of 22 calves settled"]
  expect not tab.is_visible("Confirm G1 as mother")

  tab.visit("/?calf=7")
  expect tab.texts(css(".ruled-out footer p")) == ["Ruled out, as the mother of calf 1."]
  expect not tab.is_visible("Confirm S1 as mother")

  tab.click(css("#queue-settled a"))
  tab.click("Undo confirmation")
  expect tab.is_visible("Confirm G1 as mother")
  tab.click(css("#queue-conflict a", text: "7"))
  expect tab.count(css(".ruled-out")) == 0 and tab.is_visible("Confirm S1 as mother")
}

test "the herders can confirm the lighter cow, and it's still so after a reload" {
  tab = open_tab("/")
  tab.click("Confirm G1 as mother")
  tab.reload()
  expect tab.texts(css("#verdict h2")) == ["Gaup family"]
  tab.click("Next calf")
  expect tab.texts(css("h1")) == ["Calf 2"]
}

test "a second calf takes an exception, which nobody has ticked in advance" {
  tab = open_tab("/?calf=15")
  tab.click("Confirm G4 as mother")
  tab.visit("/?calf=16")
  expect tab.texts(css("#standing")) == ["No cow left"]
  tab.click("Make an exception for G4")
  expect tab.is_disabled("Confirm")
  tab.press_in("Mother’s tag", "enter")
  tab.click("Twins")
  tab.click("Cancel")
  expect tab.texts(css("#progress")) == ["1 of 22 calves settled"]

  tab.click("Make an exception for G4")
  expect tab.is_disabled("Confirm")
  tab.click("Twins")
  tab.click("Confirm")
  expect tab.texts(css("#siblings")) == ["By an exception, she’s also the mother of calf 15."]
  expect tab.count(css(".ruled-out")) == 0
  tab.click("Undo confirmation")
  expect tab.count(css("dialog")) == 0
}

test "an exception for one cow doesn't carry over to another" {
  tab = open_tab("/")
  tab.click("Confirm S1 as mother")
  tab.click("Next calf")
  tab.click("Confirm G2 as mother")
  type_mother(tab, 22, "s1")
  tab.click("Fostered")
  tab.type("Mother’s tag", "g2")
  expect tab.is_disabled("Confirm")
  tab.type("Mother’s tag", "l5")
  tab.click("Confirm")
  expect tab.texts(css("#verdict h2")) == ["Labba family"]
}

test "a double click makes one decision, wherever its second click lands" {
  tab = open_tab("/")
  tab.double_click("Confirm S1 as mother")
  expect tab.texts(css("#queue-settled a")) == ["1"]
  tab.double_click("Undo confirmation")
  expect tab.texts(css("#progress")) == ["0 of 22 calves settled"]

  // The next sighting's button moves up into this one's place.
  tab.double_click("Strike out Máret’s sighting with S1 at 22:04")
  expect tab.texts(css("#struck-out .time")) == ["22:04"]
}

test "two tabs can't give one cow two calves, even before they hear from each other" {
  first = open_tab("/?calf=15")
  with_calf_15 = saved_elsewhere(first, () => first.click("Confirm G4 as mother"))
  second = open_tab("/?calf=16")
  miss(second, with_calf_15)
  second.click("Confirm G4 as mother")
  expect second.is_visible("G4 has just been confirmed for another calf.")
  expect second.texts(css("#queue-settled a")) == ["15"]
}

test "a dialog is forgotten when another tab settles its calf" {
  (first, second) = (open_tab("/"), open_tab("/"))
  first.click("Confirm another cow…")
  second.click("Confirm S1 as mother")
  expect first.texts(css("#verdict h2")) == ["Sara family"]
  first.click("Undo confirmation")
  expect first.count(css("dialog")) == 0
}

test "a calf that needs another look waits at the end of the queue, until that's withdrawn" {
  tab = open_tab("/")
  tab.click("Ask for another look")
  expect tab.texts(css("#queue-asked a")) == ["1"]
  expect tab.texts(css("#progress")) == ["0 of 22 calves settled"]
  tab.click("Withdraw the request")
  expect tab.texts(css("#standing")) == ["One cow leads"]
}

test "a sighting that's struck out stops counting, and can be counted again" {
  tab = open_tab("/?calf=12")
  tab.click("Strike out Ánte’s sighting with U2 at 23:27")
  expect tab.texts(css(".candidate .weight")) == ["Weight 4", "Weight 1"]
  expect tab.texts(css("#standing")) == ["One cow leads"]
  expect tab.texts(css("#struck-out .seen")) == ["Ánte saw it following U2"]
  tab.click("Count Ánte’s sighting with U2 at 23:27")
  expect tab.texts(css(".candidate .weight")) == ["Weight 4", "Weight 3"]
}

test "a button that's out of date neither gives a calf a second mother nor undoes the new one" {
  tab = open_tab("/")
  with_g1 = saved_elsewhere(tab, () => tab.click("Confirm G1 as mother"))
  tab.click("Confirm S1 as mother")
  miss(tab, with_g1)
  tab.click("Undo confirmation")
  expect tab.texts(css("#verdict .cow")) == ["G1"]

  tab.click("Undo confirmation")
  miss(tab, with_g1)
  tab.click("Confirm S1 as mother")
  expect tab.is_visible("Calf 1 already has a confirmed mother.")
  expect tab.texts(css("#verdict .cow")) == ["G1"]
}

test "undoing one twin leaves every other calf with its mother" {
  tab = open_midway()
  tab.visit("/?calf=15")
  tab.click("Undo confirmation")
  expect tab.texts(css("#queue-settled a")) == ["1", "2", "16", "20"]
  expect tab.texts(css(".ruled-out footer p")) == ["Ruled out, as the mother of calf 16."]
}
