// Copying notes for another device, and pasting them there.
import json
import test_tabs { BrowserTab, css, open_tab }
import ./helpers {
  correct, correct_sign, hear, miss, open_misread, open_saved, open_second_catch, paste, pick,
  record, saved_elsewhere, saved_marking, watched, weights,
}
import ./rules/helpers as markings { misread_notes, with_misread_number }
import ./rules/older

with test_tabs

fn open_phone() -> BrowserTab {
  phone = open_tab("/", browser: "phone")
  hear(phone, json.encode(with_misread_number()))
  phone
}

fn copy_of(tab: BrowserTab) -> Text {
  tab.click("Notes")
  tab.click("Copy for another device")
  tab.copied() else ""
}

fn preview(tab: BrowserTab, notes: Str) -> List<Text> {
  tab.click("Notes")
  tab.type("Notes to add", notes)
  tab.texts(css("form li .badge"))
}

fn weights_for(tab: BrowserTab, calf: Int) -> Text {
  tab.visit("/?calf={calf}")
  weights(tab)
}

fn correct_calf_and_cow(tab: BrowserTab) {
  correct(tab, 44, "22:30", "Calf’s number", "4")
  correct(tab, 2, "22:40", "Cow’s tag", "S2")
}

test "notes that are copied to another device add only what it lacks" {
  set_time_limit(120s)
  phone = open_tab("/?screen=notes", browser: "phone")
  paste(phone, "Risten: 1:10 22 L5\n1:20 22 L5")

  laptop = open_tab("/?screen=notes")
  paste(laptop, "Risten: 1:10 22 L5")
  paste(laptop, copy_of(phone))
  expect laptop.texts(css("#report")) == ["Added 1 sighting. Left out 1 copy."]
}

test "a watcher who uses the page as it first opens sends none of the made-up night" {
  phone = open_tab("/?screen=notes", browser: "phone")
  phone.click("Copy for another device")
  expect phone.copied() is none and phone.has_text(css("body"), "There’s nothing to send.")
  paste(phone, "Risten: 1:10 22 L5")
  expect copy_of(phone) == "Risten:\n01:10 22 L5 following\n"
}

test "what's sent to another device is just what people entered" {
  set_time_limit(120s)
  (tries_example_notes, starts_own) = (each(false, true), each(false, true))
  phone = open_tab("/?screen=notes", browser: "phone")
  if tries_example_notes {
    phone.click("Try some example notes")
    phone.click("Add these notes")
  }

  if starts_own {
    phone.click("Start your own marking")
    phone.click("Start")
  }

  // In a real marking, a note counts even if the example has one like it.
  entered = "Inga:\n{if starts_own { "22:14" } else { "22:15" }} 2 G2 suckling\n"
  paste(phone, entered)
  expect copy_of(phone) == entered
}

test "decisions and records aren't sent with the notes" {
  set_time_limit(120s)
  tab = open_second_catch()
  record(tab, 1, "Earmarked for Utsi")
  record(tab, 8, "Let go unmarked")
  expect copy_of(tab) == "Máret:\n22:10 1 U1 near\n22:20 4 L4 suckling\n22:30 4 L4 suckling\n"
}

test "the notes for another device are as corrected" {
  set_time_limit(120s)
  (tab, phone) = (open_misread(), open_phone())
  correct(tab, 44, "22:30", "Calf’s number", "4")
  pick(phone, "Start an empty marking…")
  phone.click("Start")
  paste(phone, copy_of(tab))
  expect phone.is_visible("5 sightings so far")
  expect weights_for(phone, 4) == "L4 6"
  expect phone.texts(css(".board a")).sorted() == ["1", "2", "4"]
}

test "a sighting that was corrected on another device waits in the box until it's corrected here" {
  set_time_limit(120s)
  (tab, phone) = (open_misread(), open_phone())
  correct_calf_and_cow(phone)
  saved = saved_marking(tab)
  expect preview(tab, copy_of(phone)) == ["Copy", "Copy", "Differs", "Differs", "Copy"]
  expect tab.count(css("form li strong", text: "Corrected on the other device")) == 2
  expect tab.texts(css("form li:has(strong) small")) == [
    "Máret’s sighting at 22:30 is 4 suckling L4 there, and 44 suckling L4 here.",
    "Máret’s sighting at 22:40 is 2 near S2 there, and 2 near S3 here.",
  ]

  tab.click("Add these notes")
  expect tab.texts(css("#report")) == [
    "Added 0 sightings. Left out 3 copies. What was corrected on the other device is still in the box.",
  ]
  expect tab.value("Notes to add")
    == "Máret:\n22:30 4 L4 suckling (was 44 L4 suckling)\n22:40 2 S2 near (was 2 S3 near)\n"
  expect saved_marking(tab) == saved
  tab.click("Go to calf 44")
  expect tab.texts(css("h1")) == ["Calf 44"] and weights(tab) == "L4 3"
  expect weights_for(tab, 4) == "L4 3" and weights_for(tab, 2) == "S2 2 S3 1"

  correct_calf_and_cow(tab)
  expect watched(tab) == "2 3 5 6"
  tab.click("Notes")
  expect tab.texts(css("form li .badge")) == ["Copy", "Copy"]
  tab.click("Add these notes")
  expect tab.texts(css("#report")) == ["Added 0 sightings. Left out 2 copies."]
  expect tab.value("Notes to add") == ""
}

test "a corrected sign is pointed out, and a sighting that's struck out here stays as it is" {
  set_time_limit(120s)
  (tab, phone) = (open_misread(), open_phone())
  correct_sign(phone, 2, "22:40", "Suckling")
  correct(phone, 44, "22:30", "Calf’s number", "5")
  correct(phone, 5, "22:30", "Calf’s number", "4")
  tab.visit("/?calf=44")
  tab.click("Strike out Máret’s sighting with L4 at 22:30")
  sent = copy_of(phone)
  expect sent.lines()[3..5] == [
    "22:30 4 L4 suckling (was 44 L4 suckling, then 5 L4 suckling)",
    "22:40 2 S3 suckling (was 2 S3 near)",
  ]
  expect preview(tab, sent) == ["Copy", "Copy", "Copy", "Differs", "Copy"]
  tab.click("Add these notes")
  expect tab.is_visible("5 sightings so far") and weights_for(tab, 2) == "S2 2 S3 1"
  expect weights_for(tab, 44) == "" and tab.texts(css("#struck-out .time")) == ["22:30"]
}

test "an empty marking gets every corrected sighting, and then takes the first notes for copies" {
  set_time_limit(120s)
  (tab, phone) = (open_misread(), open_phone())
  paste(phone, "Máret: 22:30 45 L4 suckling")
  correct(phone, 44, "22:30", "Calf’s number", "4")
  correct(phone, 45, "22:30", "Calf’s number", "44")
  pick(tab, "Start an empty marking…")
  tab.click("Start")
  paste(tab, copy_of(phone))
  expect tab.texts(css("#report")) == ["Added 6 sightings."]
  expect weights_for(tab, 4) == "L4 6" and weights_for(tab, 44) == "L4 3"
  paste(tab, "{misread_notes}\n22:30 45 L4 suckling")
  expect tab.texts(css("#report")) == ["Added 0 sightings. Left out 6 copies."]
}

test "a correction that was saved without the earlier sign is sent, and counts once" {
  set_time_limit(120s)
  sent = copy_of(open_saved(older.before_weights_and_signs))
  expect sent == "Máret:\n22:40 2 S3 near\n22:50 5 S2 near (was 2 S2, then 2 S2)\n"
  expect preview(open_phone(), sent) == ["Copy", "Differs"]
}

test "a correction stays in the box if another tab has just added the misread note" {
  set_time_limit(120s)
  tab = open_misread()
  newer = saved_elsewhere(tab, () => paste(tab, "Inga: 23:00 66 S6"))
  sent = "Inga:\n23:00 6 S6 following (was 66 S6 following)\n"
  expect preview(tab, sent) == ["New"]
  miss(tab, newer)
  tab.click("Add these notes")
  expect tab.value("Notes to add") == sent and saved_marking(tab) == newer
}

test "a note that comes in corrected answers a request, and is sent on with its cow's own spelling" {
  set_time_limit(120s)
  tab = open_misread()
  tab.visit("/?calf=5")
  tab.click("Ask for another look")
  paste(tab, "Inga: 23:00 5 S05 suckling (was 55 S5 near)")
  expect weights_for(tab, 5) == "S5 3" and tab.texts(css("#standing")) == ["Needs another sighting"]
  expect tab.texts(css("article li .badge")) == ["New", "Corrected"]
  expect preview(tab, "Inga: 23:00 55 S005") == ["Copy"]
  expect tab.texts(css("form li small")) == ["It counts once, as corrected to 5 suckling S5."]
  expect copy_of(tab).lines()[..2] == ["Inga:", "23:00 5 S5 suckling (was 55 S5 near)"]
}

test "a sighting that two devices corrected differently waits in the box until it's struck out" {
  set_time_limit(120s)
  (tab, phone) = (open_misread(), open_phone())
  correct(phone, 44, "22:30", "Calf’s number", "5")
  correct(tab, 44, "22:30", "Calf’s number", "4")
  expect preview(tab, copy_of(phone)) == ["Copy", "Copy", "Differs", "Copy", "Copy"]
  expect tab.texts(css("form li:has(strong) :is(small, a)"))
    == ["Máret’s sighting at 22:30 is 5 suckling L4 there, and 4 suckling L4 here.", "Go to calf 4"]
  tab.click("Add these notes")
  expect tab.has_text(css("#report"), "Added 0 sightings. Left out 4 copies.")
  expect tab.value("Notes to add") == "Máret:\n22:30 5 L4 suckling (was 44 L4 suckling)\n"

  tab.click("Go to calf 4")
  tab.click("Strike out Máret’s sighting with L4 at 22:30")
  tab.click("Notes")
  expect tab.texts(css("form li .badge, form li small"))
    == ["Copy", "It was struck out, and stays so."]
  tab.click("Add these notes")
  expect tab.value("Notes to add") == ""
}
