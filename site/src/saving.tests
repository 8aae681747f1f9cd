import json
import test_tabs { BrowserTab, css, in_row, open_tab, wait }
import ./helpers {
  confirm_typed, count, hear, open_backup, open_fresh, open_midway, open_second_catch, paste, pick,
  record, saved_elsewhere, saved_marking,
}
import ./rules/example
import ./rules/older

with test_tabs

test "a marking of one's own goes from nothing to a family's list" {
  tab = open_tab("/")
  tab.click("Start your own marking")
  tab.click("Start")
  expect not tab.is_visible("Start your own marking")
  tab.click("Queue")
  expect tab.is_visible("No calves yet")

  tab.click("Enter the numbers, the families and their cows.")
  tab.click("Add a family")
  tab.type("Family’s name", "Eira")
  tab.type("Cows to add", "E1")
  tab.click("Save family")
  paste(tab, "Risten:\n1:00 5 E1\n1:20 5 E1")
  tab.click("Queue")
  tab.click("Confirm E1 as mother")
  tab.click("All settled: see the lists")
  expect tab.texts(css(".family li a")) == ["5"] and tab.is_visible("No number needs watching.")
}

test "a backup opens on another device, unless it breaks the rules" {
  tab = open_midway()
  pick(tab, "Download a backup")
  backup = tab.downloads()[0].text()

  phone = open_tab("/", browser: "phone")
  open_backup(phone, backup.replace(`,"exception":"twins"`, ""))
  expect phone.is_visible("That file isn’t a backup that this page can read. Nothing was changed.")
  open_backup(phone, backup)
  phone.click("Open")
  expect phone.texts(css("#queue-settled a")) == ["1", "2", "15", "16", "20"]
}

fn hand_out(tab: BrowserTab, numbers: Str) {
  tab.click("Herd")
  tab.type("Numbers handed out", numbers)
  tab.click("Save")
}

test "records go in a backup, and not to a new marking" {
  set_time_limit(120s)
  tab = open_second_catch()
  record(tab, 1, "Earmarked for Utsi")
  record(tab, 8, "Let go unmarked")
  hand_out(tab, "1-7")
  expect count(tab) == "1 earmarked, 1 let go, 6 still numbered"

  pick(tab, "Download a backup")
  backup = tab.downloads()[0].text()
  pick(tab, "Start again with the same herd…")
  tab.click("Start")
  hand_out(tab, "1-8")
  expect count(tab) == "0 earmarked, 0 let go, 8 still numbered"

  open_backup(tab, backup.replace(`"earmarked":1`, `"earmarked":3`))
  expect tab.is_visible("That file isn’t a backup that this page can read. Nothing was changed.")
  open_backup(tab, backup)
  tab.click("Open")
  expect count(tab) == "1 earmarked, 1 let go, 6 still numbered"
}

test "a backup from before there were records opens with every calf still numbered" {
  tab = open_second_catch()
  record(tab, 1, "Earmarked for Utsi")
  open_backup(tab, older.before_records)
  tab.click("Open")
  expect count(tab) == "0 earmarked, 0 let go, 2 still numbered"
  expect tab.texts(css("#numbered h3, #numbered a")) == ["Utsi", "1", "No family yet", "2"]
}

test "a saved marking that can't be read is reported, and can be rescued" {
  tab = open_tab("/")
  hear(tab, "half a marking")
  tab.reload()
  tab.click("Download what was saved")
  expect tab.downloads()[0].text() == "half a marking"
}

test "a marking that can't be read can still be rescued, whatever is done next" {
  set_time_limit(120s)
  tab = open_tab("/")
  tab.click("Marking")
  expect not tab.is_visible("Download the marking that couldn’t be read")
  hear(tab, "half a marking")
  tab.reload()
  match each("confirm", "start again", "another tab", "nothing") {
    "confirm" => tab.click("Confirm S1 as mother")
    "start again" => {
      pick(tab, "Start an empty marking…")
      tab.click("Start")
    }
    "another tab" => open_tab("/").click("Ask for another look")
    else => {}
  }

  if each(false, true) { tab.reload() }
  pick(tab, "Download the marking that couldn’t be read")
  expect tab.downloads()[0].text() == "half a marking"
}

test "when the browser's storage is full, the page says so and a backup has the change" {
  tab = open_tab("/")
  tab.set_storage_full(true)
  tab.click("Confirm S1 as mother")
  expect tab.has_text(css(".notices"), "This browser couldn’t save the last change.")
  pick(tab, "Download a backup")
  expect tab.downloads()[0]
    .text()
    .contains(
      `"mothers":[[1,{"cow":"S1","turn":0,`
        + `"overruled":[{"watcher_key":"ánte","minute":1341,"calf":1,"cow":"G1"}],"weight":8}]]`
    )
  tab.click("Back up")
  expect tab.downloads()[1] == tab.downloads()[0]
}

test "on a phone, a save that fails is reported where the herder is looking, until one works" {
  set_time_limit(120s)
  (address, button) = each(
    ("/?calf=12", "Confirm U2 as mother"),
    ("/?calf=12", "Ask for another look"),
    ("/?screen=herd", "Remove U6"),
  )

  warning = css("p, .toast", showing: "This browser couldn’t save")
  tab = open_tab(address)
  tab.resize(360, 740)
  tab.set_storage_full(true)
  tab.click(button)
  wait(1m)
  expect tab.bounding_boxes(warning).any(box => box.y >= 0.0 and box.y + box.height <= 740.0)

  tab.set_storage_full(false)
  tab.click("Herd")
  tab.type("Family of G1", "Utsi")
  wait(1s)
  expect tab.count(warning) == 0
}

test "what's typed in the notes or about the herd is kept, or else the page asks before it goes" {
  set_time_limit(120s)
  (screen, field) = each(
    ("Notes", "Notes to add"),
    ("Herd", "Name of the marking"),
    ("Herd", "Numbers handed out"),
    ("Herd", "How to know G2"),
  )

  tab = open_tab("/?screen=lists")
  tab.set_allowed(:dialogs, true)
  tab.click(screen)
  tab.type(field, "12")
  match each("reload", "back", "link") {
    "reload" => tab.reload()
    "back" => tab.back()
    else => tab.click("Lists")
  }

  tab.click(screen)
  expect (tab.value(field) == "12") == tab.browser_messages().is_empty()
}

test "words in the notes box are kept, and do nothing to the marking" {
  tab = open_fresh()
  confirm_typed(tab, 1, "U1")
  saved = saved_marking(tab)
  tab.click("Notes")
  tab.type("Notes to add", "Start again")
  tab.reload()
  expect tab.value("Notes to add") == "Start again" and saved_marking(tab) == saved
  expect tab.texts(css("#progress")) == ["1 of 30 calves settled"]
}

test "notes that can't be saved stay in the box with a warning, until they can be" {
  (tab, other) = (open_tab("/?screen=notes"), open_tab("/?screen=notes"))
  tab.type("Notes to add", "Inga:")
  tab.set_storage_full(true)
  tab.type("Notes to add", "Inga: 1:00")
  wait(1m)
  expect tab.value("Notes to add") == "Inga: 1:00" and other.value("Notes to add") == "Inga:"
  expect tab.screen().contains("be saved on this device.")

  tab.set_storage_full(false)
  other.type("Notes to add", "Nils:")
  expect tab.value("Notes to add") == "Inga: 1:00"
  tab.type("Notes to add", "Inga: 1:00 22")
  wait(1s)
  expect [tab, other].all(it => it.value("Notes to add") == "Inga: 1:00 22")
  expect not tab.screen().contains("be saved on this device.")
}

test "saving the notes in the box can be tried again" {
  tab = open_tab("/?screen=notes")
  tab.set_storage_full(true)
  tab.type("Notes to add", "Inga:")
  for is_full in [true, false] {
    tab.set_storage_full(is_full)
    tab.click("Try again")
    wait(1s)
    expect tab.is_visible("Try again") == is_full
  }

  tab.reload()
  expect tab.value("Notes to add") == "Inga:"
}

// The claims in app.stet let a few views decide things, and can't say that they wait for a press.
test "opening every case and dialog, and waiting, settles nothing and gives no cow a family" {
  set_time_limit(120s)
  tab = open_midway()
  saved = saved_marking(tab)
  expect saved is not none
  for calf in 1..=22 {
    tab.visit("/?calf={calf}")
    wait(1m)
  }

  tab.click("Confirm another cow…")
  tab.type("Mother’s tag", "L5")
  wait(1m)
  tab.click("Cancel")
  for screen in ["Notes", "Lists", "Herd"] {
    tab.click(screen)
    wait(1m)
  }

  tab.click("Edit Sara")
  tab.type("Cows to add", "R9")
  wait(1m)
  tab.click("Cancel")
  tab.click("Remove Sara")
  tab.click("Cancel")
  expect saved_marking(tab) == saved
}

// Puts a marking with one family, Eira, in place of the example.
fn start_with_eira(tab: BrowserTab) {
  tab.click("Start your own marking")
  tab.click("Start")
  tab.click("Add a family")
  tab.type("Family’s name", "Eira")
  tab.click("Save family")
}

test "a question that was left open does nothing to a marking that another tab has started" {
  set_time_limit(120s)
  (first, second) = (open_tab("/?screen=herd"), open_tab("/?screen=herd"))
  first.click(each("Start your own marking", "Remove Sara"))
  start_with_eira(second)
  first.click(css("dialog .danger"))
  expect second.texts(css("#families li strong")) == ["Eira"]
}

test "no yes changes a marking that's no longer the one that was asked about" {
  set_time_limit(120s)
  tab = open_tab("/?screen=notes")
  hear(tab, json.encode(example.new()))
  newer = saved_elsewhere(tab, () => paste(tab, "Risten: 1:10 22 L5"))
  match each("same herd", "empty", "example", "backup", "family", "sightings") {
    "same herd" => pick(tab, "Start again with the same herd…")
    "empty" => pick(tab, "Start an empty marking…")
    "example" => pick(tab, "Open the example…")
    "backup" => open_backup(tab, json.encode(example.new()))
    "family" => {
      tab.click("Herd")
      tab.click("Remove Sara")
    }
    else => {
      tab.click(in_row("01:03", css("input")))
      tab.click("Remove selected")
    }
  }

  hear(tab, newer)
  tab.click(css("dialog .danger"))
  expect saved_marking(tab) == newer
}

test "a family's dialog that was left open doesn't change a family in another marking" {
  (first, second) = (open_tab("/?screen=herd"), open_tab("/?screen=herd"))
  first.click("Edit Sara")
  start_with_eira(second)
  first.click("Save family")
  expect second.texts(css("#families li strong")) == ["Eira"]
}
