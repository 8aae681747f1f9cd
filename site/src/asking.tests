// Questions and dialogs that are left open while another tab changes the marking.
import json
import test_tabs { BrowserTab, css, in_row, open_tab }
import ./helpers { hear, open_backup, paste, pick, saved_elsewhere, saved_marking }
import ./rules/example

with test_tabs

// Puts a marking with one family, Eira, in place of the example.
fn start_with_eira(tab: BrowserTab) {
  tab.click("Start your own marking")
  tab.click("Start")
  tab.click("Add a family")
  tab.type("Family’s name", "Eira")
  tab.click("Save family")
}

test "a question that was left open does nothing to a marking that another tab has started" {
  set_time_limit(120s)
  (first, second) = (open_tab("/?screen=herd"), open_tab("/?screen=herd"))
  first.click(each("Start your own marking", "Remove Sara"))
  start_with_eira(second)
  first.click(css("dialog .danger"))
  expect second.texts(css("#families li strong")) == ["Eira"]
}

test "no yes changes a marking that's no longer the one that was asked about" {
  set_time_limit(120s)
  tab = open_tab("/?screen=notes")
  hear(tab, json.encode(example.new()))
  newer = saved_elsewhere(tab, () => paste(tab, "Risten: 1:10 22 L5"))
  match each("same herd", "empty", "example", "backup", "family", "sightings") {
    "same herd" => pick(tab, "Start again with the same herd…")
    "empty" => pick(tab, "Start an empty marking…")
    "example" => pick(tab, "Open the example…")
    "backup" => open_backup(tab, json.encode(example.new()))
    "family" => {
      tab.click("Herd")
      tab.click("Remove Sara")
    }
    else => {
      tab.click(in_row("01:03", css("input")))
      tab.click("Remove selected")
    }
  }

  hear(tab, newer)
  tab.click(css("dialog .danger"))
  expect saved_marking(tab) == newer
}

test "a family's dialog that was left open doesn't change a family in another marking" {
  (first, second) = (open_tab("/?screen=herd"), open_tab("/?screen=herd"))
  first.click("Edit Sara")
  start_with_eira(second)
  first.click("Save family")
  expect second.texts(css("#families li strong")) == ["Eira"]
}
