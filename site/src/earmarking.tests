// Looking a calf up at the second catch, and recording what's done with it.
import test_tabs { BrowserTab, css, open_tab, wait }
import ./helpers {
  confirm_typed, count, hear, look_up, miss, open_second_catch, paste, record, saved_marking,
}

with test_tabs

const field = "Number on the collar"

fn card(tab: BrowserTab) -> List<Text> { tab.texts(css("#answer > *")) }

fn offered(tab: BrowserTab) -> List<Text> { tab.texts(css("#outcome button")) }

test "looking a calf up records nothing, and a press records its earmark" {
  tab = open_second_catch()
  saved = saved_marking(tab)
  look_up(tab, 1)
  tab.press("enter")
  wait(1m)
  expect card(tab) == ["Calf 1", "Utsi", "Mother U1"] and saved_marking(tab) == saved
  expect offered(tab) == ["Earmarked for Utsi", "Let go unmarked"]

  tab.click("Earmarked for Utsi")
  expect tab.value(field) == "" and tab.is_focused(field) and card(tab) == []
  expect tab.texts(css("#report")) == ["Calf 1 was earmarked for Utsi."]
  expect count(tab) == "1 earmarked, 0 let go, 7 still numbered"
  tab.reload()
  expect count(tab) == "1 earmarked, 0 let go, 7 still numbered"
  expect tab.texts(css("#numbered h3, #numbered a")).join(" ") == "Sara 2 No family yet 3 4 5 6 7 8"
  look_up(tab, 1)
  expect card(tab) == ["Calf 1", "Earmarked for Utsi"] and offered(tab) == ["Take back"]
}

test "a calf that mustn't be marked can only be let go, and an unknown number can't" {
  set_time_limit(120s)
  tab = open_second_catch()
  look_up(tab, 3)
  expect card(tab) == ["Calf 3", "Don't mark", "No family"]
  look_up(tab, 4)
  expect card(tab) == ["Calf 4", "Don't mark", "Not settled"]
  expect offered(tab) == ["Let go unmarked"]
  for unknown in [99, 10000] {
    look_up(tab, unknown)
    expect card(tab) == ["Unknown number", "This marking has no calf {unknown}."]
    expect offered(tab) == []
  }

  paste(tab, "Inga: 23:00 2 L2 near")
  look_up(tab, 2)
  expect card(tab) == ["Calf 2", "Don't mark", "In doubt"] and offered(tab) == ["Let go unmarked"]
  tab.click(css("#answer a"))
  tab.click("Keep S2 as mother")
  look_up(tab, 2)
  expect offered(tab) == ["Earmarked for Sara", "Let go unmarked"]
}

test "an answer goes as soon as another number is begun" {
  tab = open_second_catch()
  look_up(tab, 1)
  expect tab.value(field) == "" and tab.is_focused(field)
  tab.press("2")
  expect card(tab) == [] and offered(tab) == []
  tab.click("Look up")
  expect card(tab) == ["Calf 2", "Sara", "Mother S2"]
}

test "taking a record back asks first" {
  tab = open_second_catch()
  record(tab, 1, "Let go unmarked")
  expect tab.is_focused(field) and count(tab) == "0 earmarked, 1 let go, 7 still numbered"
  record(tab, 1, "Take back")
  tab.click("Cancel")
  expect card(tab) == ["Calf 1", "Let go unmarked"] and offered(tab) == ["Take back"]
  tab.click("Take back")
  tab.click(css("dialog .danger"))
  expect card(tab) == ["Calf 1", "Utsi", "Mother U1"] and tab.is_focused(field)
  expect count(tab) == "0 earmarked, 0 let go, 8 still numbered"
}

test "a press that's out of date records nothing, even if it's a double one, and says so" {
  set_time_limit(120s)
  (tab, other) = (open_second_catch(), open_tab("/?calf=1", browser: "other"))
  hear(other, saved_marking(tab))
  other.click("Undo confirmation")
  confirm_typed(other, 1, "L1")
  newer = saved_marking(other)

  look_up(tab, 1)
  miss(tab, newer)
  tab.double_click(each("Earmarked for Utsi", "Let go unmarked"))
  expect saved_marking(tab) == newer
  expect tab.has_text(css("#refusal"), "nothing was recorded")
  expect card(tab) == ["Calf 1", "Labba", "Mother L1"]
}

test "a yes that's out of date doesn't take back another tab's record" {
  tab = open_second_catch()
  record(tab, 1, "Earmarked for Utsi")
  newer = saved_marking(tab)
  hear(tab, newer?.replace(`{"earmarked":1}`, `"let_go"`))
  record(tab, 1, "Take back")
  miss(tab, newer)
  tab.click(css("dialog .danger"))
  expect saved_marking(tab) == newer
  expect tab.is_visible("Another tab has changed the marking, so nothing was done. Look again.")
}

test "two tabs that hold the same calf record it once, and each keeps the other's records" {
  (first, second) = (open_second_catch(), open_tab("/"))
  for tab in [first, second] { look_up(tab, 1) }
  first.click("Earmarked for Utsi")
  expect offered(second) == ["Take back"]

  look_up(first, 2)
  look_up(second, 5)
  second.click("Let go unmarked")
  first.click("Earmarked for Sara")
  expect [first, second].all(tab => count(tab) == "2 earmarked, 1 let go, 5 still numbered")
}
