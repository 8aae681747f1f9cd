// Keeping what has been typed, and isn't in the marking yet.
import test_tabs { css, open_tab, wait }
import ./helpers { confirm_typed, open_fresh, saved_marking }

with test_tabs

test "half-typed notes outlast a look at the queue" {
  tab = open_tab("/?screen=notes")
  tab.type("Notes to add", "Inga:\n22:")
  tab.click("Queue")
  tab.click("Notes")
  expect tab.value("Notes to add") == "Inga:\n22:"
}

test "notes that haven't been added outlast a reload" {
  tab = open_tab("/?screen=notes")
  tab.type("Notes to add", "Inga:\n1:00 22 L5\n1:05 22")
  tab.reload()
  expect tab.value("Notes to add") == "Inga:\n1:00 22 L5\n1:05 22"
  tab.click("Add these notes")
  tab.reload()
  expect tab.value("Notes to add") == "Inga:\n1:05 22\n"
}

test "what's typed in the notes or about the herd is kept, or else the page asks before it goes" {
  set_time_limit(120s)
  (screen, field) = each(
    ("Notes", "Notes to add"),
    ("Herd", "Name of the marking"),
    ("Herd", "Numbers handed out"),
    ("Herd", "How to know G2"),
  )

  tab = open_tab("/?screen=lists")
  tab.set_allowed(:dialogs, true)
  tab.click(screen)
  tab.type(field, "12")
  match each("reload", "back", "link") {
    "reload" => tab.reload()
    "back" => tab.back()
    else => tab.click("Lists")
  }

  tab.click(screen)
  expect (tab.value(field) == "12") == tab.browser_messages().is_empty()
}

test "words in the notes box are kept, and do nothing to the marking" {
  tab = open_fresh()
  confirm_typed(tab, 1, "U1")
  saved = saved_marking(tab)
  tab.click("Notes")
  tab.type("Notes to add", "Start again")
  tab.reload()
  expect tab.value("Notes to add") == "Start again" and saved_marking(tab) == saved
  expect tab.texts(css("#progress")) == ["1 of 30 calves settled"]
}

test "notes that can't be saved stay in the box with a warning, until they can be" {
  (tab, other) = (open_tab("/?screen=notes"), open_tab("/?screen=notes"))
  tab.type("Notes to add", "Inga:")
  tab.set_storage_full(true)
  tab.type("Notes to add", "Inga: 1:00")
  wait(1m)
  expect tab.value("Notes to add") == "Inga: 1:00" and other.value("Notes to add") == "Inga:"
  expect tab.screen().contains("be saved on this device.")

  tab.set_storage_full(false)
  other.type("Notes to add", "Nils:")
  expect tab.value("Notes to add") == "Inga: 1:00"
  tab.type("Notes to add", "Inga: 1:00 22")
  wait(1s)
  expect [tab, other].all(it => it.value("Notes to add") == "Inga: 1:00 22")
  expect not tab.screen().contains("be saved on this device.")
}

test "saving the notes in the box can be tried again" {
  tab = open_tab("/?screen=notes")
  tab.set_storage_full(true)
  tab.type("Notes to add", "Inga:")
  for is_full in [true, false] {
    tab.set_storage_full(is_full)
    tab.click("Try again")
    wait(1s)
    expect tab.is_visible("Try again") == is_full
  }

  tab.reload()
  expect tab.value("Notes to add") == "Inga:"
}
