import test_tabs { BrowserTab, css, wait }
import ./helpers { begin_correction, confirm, correct, open_misread }

with test_tabs

// The cows on the calf's screen, each with her weight.
fn weights(tab: BrowserTab) -> Text { tab.texts(css(".candidate h2, .weight strong")).join(" ") }

fn corrected_times(tab: BrowserTab) -> List<Text> {
  tab.texts(css("article li:has(.badge:not(.primary)) .time"))
}

fn watched(tab: BrowserTab) -> Text { tab.texts(css("#watch a")).join(" ") }

fn correct_sign(tab: BrowserTab, calf: Int, time: Str, sign: Str) {
  begin_correction(tab, calf, time)
  tab.click(css("dialog label", showing: sign))
  tab.click("Save correction")
}

fn expect_44_to_be_4(tab: BrowserTab) {
  expect tab.texts(css("h1")) == ["Calf 4"] and tab.texts(css("#queue-ready a")) == ["4"]
  expect weights(tab) == "L4 6" and corrected_times(tab) == ["22:30"]
  expect tab.texts(css("article li .badge")) == ["Corrected"]
  expect tab.texts(css(".seen")) == ["Máret saw it suckling L4", "Máret saw it suckling L4"]
  expect watched(tab) == "2 3 5 6" and tab.texts(css("#progress")) == ["1 of 6 calves settled"]
}

test "a misread number is corrected, and the calf that never was leaves the queue" {
  set_time_limit(120s)
  tab = open_misread()
  begin_correction(tab, 44, "22:30")
  expect watched(tab) == "2 3 4 5 6 44"
  expect tab.value("Calf’s number") == "44" and tab.value("Cow’s tag") == "L4"
  expect tab.is_checked("Suckling (weight 3)")
  tab.type("Calf’s number", "4")
  tab.click("Save correction")
  expect tab.count(css("dialog")) == 0 and tab.is_focused(css("#case"))
  expect_44_to_be_4(tab)
  tab.reload()
  expect_44_to_be_4(tab)
  tab.click("Notes")
  expect tab.is_visible("5 sightings so far")
}

test "a corrected tag is read like any other, and the sighting can then be struck out" {
  set_time_limit(120s)
  tab = open_misread()
  begin_correction(tab, 2, "22:40")
  tab.type("Cow’s tag", "s02")
  tab.click("Suckling (weight 3)")
  tab.click("Save correction")
  expect weights(tab) == "S2 5" and tab.texts(css("#queue-ready a")) == ["2"]
  expect tab.is_visible("Correct Máret’s sighting with S2 at 22:40")
  tab.click("Strike out Máret’s sighting with S2 at 22:40")
  expect weights(tab) == "S2 2" and corrected_times(tab) == ["22:40"]
  expect not tab.is_visible("Correct Máret’s sighting with S2 at 22:40")
}

test "a correction can put a settled calf in doubt, and another can end that" {
  set_time_limit(120s)
  tab = open_misread()
  correct(tab, 4, "22:20", "Calf’s number", "1")
  expect tab.texts(css("#verdict h2, #verdict .cow")) == ["Utsi family", "U1"]
  expect tab.texts(css("#doubt p")) == ["In doubt: L4 weighs 3, and its mother U1 weighs 2"]
  correct_sign(tab, 1, "22:20", "Near")
  expect weights(tab) == "U1 2 L4 1" and tab.count(css("#doubt")) == 0
}

test "saving with nothing changed does nothing, but a new sign comes in anew" {
  set_time_limit(120s)
  tab = open_misread()
  confirm(tab, 2, "S2")
  saved = tab.stored(:unsent, "marking")
  correct(tab, 2, "22:40", "Cow’s tag", each("S3", "s03"))
  expect tab.count(css("dialog")) == 0 and corrected_times(tab) == []
  expect tab.stored(:unsent, "marking") == saved
  correct_sign(tab, 2, "22:40", "Suckling")
  expect tab.texts(css("#doubt p")) == ["In doubt: S3 weighs 3, and its mother S2 weighs 2"]
}

test "a corrected number answers a request for another look, and a corrected sign doesn't" {
  set_time_limit(120s)
  tab = open_misread()
  for calf in [2, 5] {
    tab.visit("/?calf={calf}")
    tab.click("Ask for another look")
  }

  correct_sign(tab, 2, "22:40", "Following")
  expect weights(tab) == "S2 2 S3 2" and tab.texts(css("#queue-asked a")) == ["2", "5"]
  correct(tab, 44, "22:30", "Calf’s number", "5")
  expect tab.texts(css("#queue-asked a")) == ["2"]
  expect tab.texts(css("#queue-conflict a")) == ["4", "5"] and watched(tab) == "2 3 4 5 6"
}

test "a row that's both new and corrected fits a phone" {
  tab = open_misread()
  tab.resize(360, 740)
  tab.visit("/?calf=4")
  tab.click("Ask for another look")
  correct(tab, 44, "22:30", "Calf’s number", "4")
  expect tab.texts(css("article li .badge")) == ["New", "Corrected"]
  expect not tab.overflows_horizontally(css(".candidate"))
  expect tab.bounding_boxes(css("article li")).all(box => box.height < 100.0)
}

test "a bad number or tag gets advice, and only a press of Save correction saves anything" {
  set_time_limit(120s)
  tab = open_misread()
  saved = tab.stored(:unsent, "marking")
  for (field, text, advice) in [
    ("Calf’s number", "0", "Enter the calf’s number, from 1 to 9999."),
    ("Calf’s number", "10000", "Enter the calf’s number, from 1 to 9999."),
    ("Cow’s tag", "", "Enter the cow’s tag, in letters and digits."),
    ("Cow’s tag", "near", "Enter the cow’s tag, in letters and digits."),
  ] {
    correct(tab, 44, "22:30", field, text)
    expect tab.texts(css("dialog [role=alert]")) == [advice]
  }

  for is_escape in [false, true] {
    begin_correction(tab, 44, "22:30")
    tab.type("Calf’s number", "4")
    tab.press("enter")
    wait(1m)
    if is_escape { tab.press("escape") } else { tab.click("Cancel") }
    expect tab.count(css("dialog")) == 0
  }

  tab.click("Correct Máret’s sighting with L4 at 22:30")
  expect tab.value("Calf’s number") == "44" and tab.stored(:unsent, "marking") == saved
}
