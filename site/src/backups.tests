// Keeping a whole marking in a file, and opening it again.
import test_tabs { BrowserTab, css, open_tab }
import ./helpers { count, open_backup, open_midway, open_second_catch, pick, record }
import ./rules/older

with test_tabs

test "a backup opens on another device, unless it breaks the rules" {
  tab = open_midway()
  pick(tab, "Download a backup")
  backup = tab.downloads()[0].text()

  phone = open_tab("/", browser: "phone")
  open_backup(phone, backup.replace(`,"exception":"twins"`, ""))
  expect phone.is_visible("That file isn’t a backup that this page can read. Nothing was changed.")
  open_backup(phone, backup)
  phone.click("Open")
  expect phone.texts(css("#queue-settled a")) == ["1", "2", "15", "16", "20"]
}

fn hand_out(tab: BrowserTab, numbers: Str) {
  tab.click("Herd")
  tab.type("Numbers handed out", numbers)
  tab.click("Save")
}

test "records go in a backup, and not to a new marking" {
  set_time_limit(120s)
  tab = open_second_catch()
  record(tab, 1, "Earmarked for Utsi")
  record(tab, 8, "Let go unmarked")
  hand_out(tab, "1-7")
  expect count(tab) == "1 earmarked, 1 let go, 6 still numbered"

  pick(tab, "Download a backup")
  backup = tab.downloads()[0].text()
  pick(tab, "Start again with the same herd…")
  tab.click("Start")
  hand_out(tab, "1-8")
  expect count(tab) == "0 earmarked, 0 let go, 8 still numbered"

  open_backup(tab, backup.replace(`"earmarked":1`, `"earmarked":3`))
  expect tab.is_visible("That file isn’t a backup that this page can read. Nothing was changed.")
  open_backup(tab, backup)
  tab.click("Open")
  expect count(tab) == "1 earmarked, 1 let go, 6 still numbered"
}

test "a backup from before there were records opens with every calf still numbered" {
  tab = open_second_catch()
  record(tab, 1, "Earmarked for Utsi")
  open_backup(tab, older.before_records)
  tab.click("Open")
  expect count(tab) == "0 earmarked, 0 let go, 2 still numbered"
  expect tab.texts(css("#numbered h3, #numbered a")) == ["Utsi", "1", "No family yet", "2"]
}
