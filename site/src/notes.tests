// Adding sightings, from the box or one at a time, and removing them.
import test_tabs { css, in_row, open_blank_tab, open_tab }
import ./helpers { add_one, open_misread, paste }

with test_tabs

test "notes are previewed, the new ones are added, and what's unreadable stays" {
  tab = open_tab("/?screen=notes")
  expect tab.is_disabled("Add these notes")
  tab.click("Try some example notes")
  expect tab.texts(css("li .badge")) == ["Copy", "New", "New", "New", "New", "Line 9"]
  expect tab.is_visible("Inga saw 21 following U6 at 01:26")
  tab.click("Add these notes")
  expect tab.texts(css("#report"))
    == ["Added 4 sightings. Left out 1 copy. What couldn’t be read is still in the box."]
  expect tab.value("Notes to add") == "Ánte:\n01:35 22 suckling\n"

  tab.visit("/?calf=17")
  expect tab.texts(css(".candidate .weight")) == ["Weight 5", "Weight 2"]
  expect tab.texts(css("#progress")) == ["0 of 22 calves settled"]
}

test "the same note pasted three times weighs as one" {
  tab = open_tab("/?screen=notes")
  tab.type("Notes to add", "Risten:\n1:10 22 L5 suckling\n01.10 #22 l5")
  expect tab.texts(css("li .badge")) == ["New", "Copy"]
  tab.click("Add these notes")
  paste(tab, "RISTEN: 01:10, 22, L5, suckling")
  expect tab.texts(css("#report")) == ["Added 0 sightings. Left out 1 copy."]
  tab.visit("/?calf=22")
  expect tab.texts(css(".candidate .weight")) == ["Weight 3"]
}

test "likely slips are pointed out" {
  tab = open_tab("/?screen=notes")
  tab.type("Notes to add", "Maret:\n22:04 1 S1\n22:05 71 S1\n22:06 1 S11\n22:07 1 S1")
  expect tab.texts(css("li .warning")) == [
    "Máret noted the same at that minute. Is it the same watcher?",
    "Number 71 wasn’t handed out.",
    "S11 isn’t among the families’ cows.",
  ]
}

test "a new sighting answers a request for another look, and is marked as new" {
  tab = open_tab("/?calf=13")
  tab.click("Ask for another look")
  paste(tab, "Inga: 1:30 13 U5 suckling")
  tab.visit("/?calf=13")
  expect tab.is_visible("A new sighting has come in since you asked for another look.")
  expect tab.texts(css("li:has(.badge) .time")) == ["01:30"]
  expect tab.texts(css("#standing")) == ["One cow leads"]
}

test "one sighting is added at the local time, and the form is ready for the next" {
  tab = open_blank_tab()
  tab.set_time_zone("Europe/Oslo")
  tab.visit("/?screen=notes")
  tab.type("Watcher’s name", "Risten")
  tab.type("Calf’s number", "22")
  tab.click("Suckling (weight 3)")
  tab.click("Add sighting")
  expect tab.texts(css("#sighting-report p")) == ["Enter the cow’s tag, in letters and digits."]

  tab.type("Cow’s tag", "l5")
  tab.double_click("Add sighting")
  expect tab.texts(css("#sighting-report p")) == ["Added 22 suckling L5 at 10:00."]
  expect tab.value("Watcher’s name") == "Risten" and tab.value("Calf’s number") == ""
  expect tab.is_checked("Following (weight 2)")

  tab.type("Calf’s number", "22")
  tab.type("Cow’s tag", "L5")
  tab.type("Time seen", "10.00")
  tab.click("Add sighting")
  expect tab.has_text(css("#sighting-report"), "That’s a copy")
  expect tab.is_visible("46 sightings so far")
}

test "the table begins with the latest sighting, and selected ones can be removed" {
  tab = open_tab("/?screen=notes")
  expect tab.texts(css("tbody tr:first-child td"))[1..] == ["01:03", "Niillas", "19", "S7", "Near"]
  tab.click(in_row("01:03", css("input")))
  tab.click("Remove selected")
  tab.click("Cancel")
  expect tab.is_visible("45 sightings so far")
  tab.click("Remove selected")
  tab.click("Remove")
  expect tab.is_visible("44 sightings so far")
  tab.visit("/?calf=19")
  expect tab.texts(css("#standing")) == ["Not seen yet"]
}

test "removing sightings takes just the selected ones, though others differ from them in one thing" {
  tab = open_tab("/?screen=notes")
  paste(tab, "Inga:\n2:00 22 L5\n2:01 22 L5\n2:00 21 L5\n2:00 22 L4\nNils: 2:00 22 L5")
  expect tab.texts(css("tbody tr:nth-child(2) td"))[1..5] == ["02:00", "Inga", "22", "L5"]
  tab.click(css("tbody tr:nth-child(2) input"))
  tab.click(in_row("01:03", css("input")))
  tab.click("Remove selected")
  tab.click("Remove")
  expect tab.is_visible("48 sightings so far")
  tab.visit("/?calf=22")
  expect tab.texts(css(".candidate .time")) == ["02:00", "02:01", "02:00"]
  expect tab.texts(css(".candidate .seen"))
    == ["Nils saw it following L5", "Inga saw it following L5", "Inga saw it following L4"]
}

test "a correction that's cut short gets advice and stays in the box, and the next line is added" {
  tab = open_misread()
  tab.click("Notes")
  tab.type("Notes to add", "Inga:\n23:00 5 S5 near (was 55\n23:03 6 S6")
  expect tab.texts(css("form li .danger")) == [
    "Line 2",
    "Write what a sighting was before its corrections as in (was 44 L4 near, then 5 L4 near).",
  ]
  tab.click("Add these notes")
  expect tab.has_text(css("#report"), "Added 1 sighting.")
  expect tab.value("Notes to add") == "Inga:\n23:00 5 S5 near (was 55\n"
}

test "a bad time or name in the form for one sighting gets advice, and what was typed stays" {
  tab = open_misread()
  expect add_one(tab, "Máret", "25:00", "05", "S5")
    == ["Write the time as 22:14, or leave it blank for now."]
  expect add_one(tab, "2 Máret", "23:00", "05", "S5")
    == ["Enter the watcher’s name, beginning with a letter and with no colon."]
  expect tab.value("Calf’s number") == "05" and tab.is_visible("5 sightings so far")
}
