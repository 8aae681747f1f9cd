// What becomes of a calf in the queue once its number is off.
import test_tabs { BrowserTab, css }
import ./helpers {
  confirm, confirm_typed, count, miss, open_second_catch, paste, record, saved_elsewhere,
  saved_marking, take_back,
}

with test_tabs

fn numbers(tab: BrowserTab, id: Str) -> Text {
  tab.visit("/")
  tab.texts(css("#{id} a")).join(" ")
}

test "a calf that's let go is neither watched nor next, and its sightings weigh as before" {
  set_time_limit(120s)
  tab = open_second_catch()
  expect numbers(tab, "queue-ready") == "4" and numbers(tab, "watch") == "5 6 7 8"
  tab.visit("/?calf=6")
  tab.click("Ask for another look")
  for calf in [5, 6] { record(tab, calf, "Let go unmarked") }
  expect numbers(tab, "watch") == "7 8" and numbers(tab, "queue-number_off") == "5 6"

  paste(tab, "Inga:\n23:00 5 L4 suckling\n23:10 5 L4 near")
  expect numbers(tab, "queue-conflict") == "4" and numbers(tab, "queue-number_off") == "5 6"
  expect numbers(tab, "watch") == "4 7 8"
  for next in [7, 8, 4] {
    tab.click("Next calf")
    expect tab.texts(css("h1")) == ["Calf {next}"]
  }

  take_back(tab, 6)
  expect numbers(tab, "watch") == "6 4 7 8"
  confirm_typed(tab, 5, "L5")
  expect tab.texts(css("#record")) == ["Let go unmarked"] and numbers(tab, "queue-number_off") == ""
  expect count(tab) == "0 earmarked, 1 let go, 7 still numbered"
}

test "another look can't be asked for once the number is off, even from a tab that's out of date" {
  tab = open_second_catch()
  newer = saved_elsewhere(tab, () => {
    record(tab, 5, "Let go unmarked")
    tab.visit("/?calf=5")
    expect tab.texts(css("#standing, #record")) == ["Number off", "Let go unmarked"]
    expect tab.texts(css("article > footer button")) == ["Confirm another cow…"]
  })

  miss(tab, newer)
  tab.click("Ask for another look")
  expect tab.is_visible("Calf 5 has just had its number taken off.")
  expect saved_marking(tab) == newer
}

test "an earmarked calf in doubt isn't watched, and its mother can be kept" {
  tab = open_second_catch()
  record(tab, 1, "Earmarked for Utsi")
  paste(tab, "Inga: 23:30 1 L1 suckling")
  expect numbers(tab, "watch") == "5 6 7 8"
  tab.visit("/?calf=1")
  tab.click("Keep U1 as mother")
  expect tab.texts(css("#record")) == ["Earmarked for Utsi"] and tab.count(css("#doubt")) == 0
}

test "the page doesn't say that all are settled while one whose number is off isn't" {
  set_time_limit(120s)
  tab = open_second_catch()
  for calf in 5..=8 { record(tab, calf, "Let go unmarked") }
  confirm(tab, 4, "L4")
  expect tab.texts(css("#next")) == ["See the lists"]
}
