// Correcting a sighting that was misread.
import test_tabs { BrowserTab, css, open_tab, wait }
import ./helpers {
  add_one, begin_correction, confirm, correct, correct_sign, hear, miss, open_backup, open_misread,
  paste, pick, remove_sighting, saved_elsewhere, saved_marking, watched, weights,
}
import ./rules/older

with test_tabs

fn corrected_times(tab: BrowserTab) -> List<Text> {
  tab.texts(css("article li:has(.badge:not(.primary)) .time"))
}

fn expect_44_to_be_4(tab: BrowserTab) {
  expect tab.texts(css("h1")) == ["Calf 4"] and tab.texts(css("#queue-ready a")) == ["4"]
  expect weights(tab) == "L4 6" and corrected_times(tab) == ["22:30"]
  expect tab.texts(css("article li .badge")) == ["Corrected"]
  expect tab.texts(css(".seen")) == ["Máret saw it suckling L4", "Máret saw it suckling L4"]
  expect watched(tab) == "2 3 5 6" and tab.texts(css("#progress")) == ["1 of 6 calves settled"]
}

test "a misread number is corrected, and the calf that never was leaves the queue" {
  set_time_limit(120s)
  tab = open_misread()
  begin_correction(tab, 44, "22:30")
  expect watched(tab) == "2 3 4 5 6 44"
  expect tab.value("Calf’s number") == "44" and tab.value("Cow’s tag") == "L4"
  expect tab.is_checked("Suckling (weight 3)")
  tab.type("Calf’s number", "4")
  tab.click("Save correction")
  expect tab.count(css("dialog")) == 0 and tab.is_focused(css("#case"))
  expect_44_to_be_4(tab)
  tab.reload()
  expect_44_to_be_4(tab)
  tab.click("Notes")
  expect tab.is_visible("5 sightings so far")
}

test "a corrected tag is read like any other, and the sighting can then be struck out" {
  set_time_limit(120s)
  tab = open_misread()
  begin_correction(tab, 2, "22:40")
  tab.type("Cow’s tag", "s02")
  tab.click("Suckling (weight 3)")
  tab.click("Save correction")
  expect weights(tab) == "S2 5" and tab.texts(css("#queue-ready a")) == ["2"]
  expect tab.is_visible("Correct Máret’s sighting with S2 at 22:40")
  tab.click("Strike out Máret’s sighting with S2 at 22:40")
  expect weights(tab) == "S2 2" and corrected_times(tab) == ["22:40"]
  expect not tab.is_visible("Correct Máret’s sighting with S2 at 22:40")
}

test "a correction can put a settled calf in doubt, and another can end that" {
  set_time_limit(120s)
  tab = open_misread()
  correct(tab, 4, "22:20", "Calf’s number", "1")
  expect tab.texts(css("#verdict h2, #verdict .cow")) == ["Utsi family", "U1"]
  expect tab.texts(css("#doubt p")) == ["In doubt: L4 weighs 3, and its mother U1 weighs 2"]
  correct_sign(tab, 1, "22:20", "Near")
  expect weights(tab) == "U1 2 L4 1" and tab.count(css("#doubt")) == 0
}

test "saving with nothing changed does nothing, but a new sign comes in anew" {
  set_time_limit(120s)
  tab = open_misread()
  confirm(tab, 2, "S2")
  saved = saved_marking(tab)
  correct(tab, 2, "22:40", "Cow’s tag", each("S3", "s03"))
  expect tab.count(css("dialog")) == 0 and corrected_times(tab) == []
  expect saved_marking(tab) == saved
  correct_sign(tab, 2, "22:40", "Suckling")
  expect tab.texts(css("#doubt p")) == ["In doubt: S3 weighs 3, and its mother S2 weighs 2"]
}

test "a corrected number answers a request for another look, and a corrected sign doesn't" {
  set_time_limit(120s)
  tab = open_misread()
  for calf in [2, 5] {
    tab.visit("/?calf={calf}")
    tab.click("Ask for another look")
  }

  correct_sign(tab, 2, "22:40", "Following")
  expect weights(tab) == "S2 2 S3 2" and tab.texts(css("#queue-asked a")) == ["2", "5"]
  correct(tab, 44, "22:30", "Calf’s number", "5")
  expect tab.texts(css("#queue-asked a")) == ["2"]
  expect tab.texts(css("#queue-conflict a")) == ["4", "5"] and watched(tab) == "2 3 4 5 6"
}

test "a row that's both new and corrected fits a phone" {
  set_time_limit(120s)
  tab = open_misread()
  tab.resize(360, 740)
  tab.visit("/?calf=4")
  tab.click("Ask for another look")
  correct(tab, 44, "22:30", "Calf’s number", "4")
  expect tab.texts(css("article li .badge")) == ["New", "Corrected"]
  expect not tab.overflows_horizontally(css(".candidate"))
  expect tab.bounding_boxes(css("article li")).all(box => box.height < 100.0)
}

test "a bad number or tag gets advice, and only a press of Save correction saves anything" {
  set_time_limit(120s)
  tab = open_misread()
  saved = saved_marking(tab)
  for (field, text, advice) in [
    ("Calf’s number", "0", "Enter the calf’s number, from 1 to 9999."),
    ("Calf’s number", "10000", "Enter the calf’s number, from 1 to 9999."),
    ("Cow’s tag", "", "Enter the cow’s tag, in letters and digits."),
    ("Cow’s tag", "near", "Enter the cow’s tag, in letters and digits."),
  ] {
    correct(tab, 44, "22:30", field, text)
    expect tab.texts(css("dialog [role=alert]")) == [advice]
  }

  for is_escape in [false, true] {
    begin_correction(tab, 44, "22:30")
    tab.type("Calf’s number", "4")
    tab.press("enter")
    wait(1m)
    if is_escape { tab.press("escape") } else { tab.click("Cancel") }
    expect tab.count(css("dialog")) == 0
  }

  tab.click("Correct Máret’s sighting with L4 at 22:30")
  expect tab.value("Calf’s number") == "44" and saved_marking(tab) == saved
}

test "a correction goes in a backup, and the misread note is still a copy there" {
  set_time_limit(120s)
  tab = open_misread()
  correct(tab, 44, "22:30", "Calf’s number", "4")
  pick(tab, "Download a backup")
  phone = open_tab("/", browser: "phone")
  open_backup(phone, tab.downloads()[0].text())
  phone.click("Open")
  phone.visit("/?calf=4")
  expect_44_to_be_4(phone)
  paste(phone, "Máret: 22:30 44 L4 suckling")
  expect phone.is_visible("5 sightings so far")
}

test "a backup from before there were corrections opens, and can be corrected" {
  set_time_limit(120s)
  tab = open_misread()
  open_backup(tab, older.before_corrections)
  tab.click("Open")
  expect weights(tab) == "B 1" and corrected_times(tab) == []
  correct(tab, 44, "01:00", "Calf’s number", "4")
  expect tab.texts(css(".board a")) == ["4"] and corrected_times(tab) == ["01:00"]
}

test "a misread note that's sent again is a copy, and the page says that it was corrected" {
  set_time_limit(120s)
  tab = open_misread()
  correct(tab, 44, "22:30", "Calf’s number", "4")
  tab.click("Notes")
  tab.type("Notes to add", "Máret:\n22:20 4 L4 suckling\n22:30 44 L4 suckling")
  expect tab.texts(css("form li .badge, form li small")) == [
    "Copy",
    "It counts once, as Máret’s “suckling”.",
    "Copy",
    "It counts once, as corrected to 4 suckling L4.",
  ]
  tab.click("Add these notes")
  expect tab.texts(css("#report")) == ["Added 0 sightings. Left out 2 copies."]

  expect add_one(tab, "máret", "22:30", "44", "L4") == [
    "That’s a copy of a sighting that has since been corrected, so nothing was added.",
    "Number 44 wasn’t handed out.",
  ]
  tab.visit("/?calf=4")
  expect_44_to_be_4(tab)
}

test "a correction that would make a copy of another sighting is refused" {
  set_time_limit(120s)
  tab = open_misread()
  paste(tab, "Máret: 22:30 4 L4 near")
  saved = saved_marking(tab)
  correct(tab, 44, "22:30", "Calf’s number", "4")
  expect tab.has_text(css("dialog [role=alert]"), "already noted that calf and cow at this minute")
  expect saved_marking(tab) == saved
}

const out_of_date = "Another tab has changed or removed this sighting, so nothing was saved."

test "nothing is saved if another tab has removed the sighting, and its calf with it" {
  set_time_limit(120s)
  (first, second) = (open_misread(), open_tab("/"))
  begin_correction(first, 44, "22:30")
  first.type("Calf’s number", "4")
  remove_sighting(second, "22:30")
  first.click("Save correction")
  expect first.has_text(css("dialog [role=alert]"), out_of_date)
  first.click("Cancel")
  first.visit("/?calf=4")
  expect weights(first) == "L4 3" and second.is_visible("4 sightings so far")
}

test "nothing is saved if another tab has changed the sighting, whether or not this one has heard" {
  set_time_limit(120s)
  tab = open_misread()
  tab.visit("/?calf=44")
  newer = saved_elsewhere(tab, () => match each("strike", "sign", "number") {
    "strike" => tab.click("Strike out Máret’s sighting with L4 at 22:30")
    "sign" => correct_sign(tab, 44, "22:30", "Near")
    else => correct(tab, 44, "22:30", "Calf’s number", "5")
  })

  begin_correction(tab, 44, "22:30")
  tab.type("Calf’s number", "4")
  if each(false, true) { miss(tab, newer) } else { hear(tab, newer) }
  tab.click("Save correction")
  expect tab.has_text(css("dialog [role=alert]"), out_of_date)
  expect saved_marking(tab) == newer
}

test "two tabs can correct two sightings at once, and a corrected one can be removed" {
  set_time_limit(120s)
  (first, second) = (open_misread(), open_tab("/"))
  begin_correction(first, 44, "22:30")
  first.type("Calf’s number", "4")
  correct(second, 2, "22:40", "Cow’s tag", "S2")
  first.click("Save correction")
  expect_44_to_be_4(first)
  expect weights(second) == "S2 3"
  remove_sighting(second, "22:30")
  expect weights(first) == "L4 3" and corrected_times(first) == []
}

test "a note with the sign that a sighting used to have is a copy, in the box and in the form" {
  set_time_limit(120s)
  tab = open_misread()
  correct_sign(tab, 2, "22:40", "Suckling")
  tab.click("Notes")
  tab.type("Notes to add", "Máret: 22:40 2 S3 near")
  expect tab.texts(css("form li .badge, form li small"))
    == ["Copy", "It counts once, as corrected to 2 suckling S3."]
  expect add_one(tab, "Máret", "22:40", "2", "S3")
    == ["That’s a copy of a sighting that’s already here, so nothing was added."]
  tab.visit("/?calf=2")
  expect weights(tab) == "S3 3 S2 2"
}
