// A saved marking that can't be read, and a change that can't be saved.
import test_tabs { css, open_tab, wait }
import ./helpers { hear, pick }

with test_tabs

test "a saved marking that can't be read is reported, and can be rescued" {
  tab = open_tab("/")
  hear(tab, "half a marking")
  tab.reload()
  tab.click("Download what was saved")
  expect tab.downloads()[0].text() == "half a marking"
}

test "a marking that can't be read can still be rescued, whatever is done next" {
  set_time_limit(120s)
  tab = open_tab("/")
  tab.click("Marking")
  expect not tab.is_visible("Download the marking that couldn’t be read")
  hear(tab, "half a marking")
  tab.reload()
  match each("confirm", "start again", "another tab", "nothing") {
    "confirm" => tab.click("Confirm S1 as mother")
    "start again" => {
      pick(tab, "Start an empty marking…")
      tab.click("Start")
    }
    "another tab" => open_tab("/").click("Ask for another look")
    else => {}
  }

  if each(false, true) { tab.reload() }
  pick(tab, "Download the marking that couldn’t be read")
  expect tab.downloads()[0].text() == "half a marking"
}

test "when the browser's storage is full, the page says so and a backup has the change" {
  tab = open_tab("/")
  tab.set_storage_full(true)
  tab.click("Confirm S1 as mother")
  expect tab.has_text(css(".notices"), "This browser couldn’t save the last change.")
  pick(tab, "Download a backup")
  expect tab.downloads()[0]
    .text()
    .contains(
      `"mothers":[[1,{"cow":"S1","turn":0,`
        + `"overruled":[{"watcher_key":"ánte","minute":1341,"calf":1,"cow":"G1"}],"weight":8}]]`
    )
  tab.click("Back up")
  expect tab.downloads()[1] == tab.downloads()[0]
}

test "on a phone, a save that fails is reported where the herder is looking, until one works" {
  set_time_limit(120s)
  (address, button) = each(
    ("/?calf=12", "Confirm U2 as mother"),
    ("/?calf=12", "Ask for another look"),
    ("/?screen=herd", "Remove U6"),
  )

  warning = css("p, .toast", showing: "This browser couldn’t save")
  tab = open_tab(address)
  tab.resize(360, 740)
  tab.set_storage_full(true)
  tab.click(button)
  wait(1m)
  expect tab.bounding_boxes(warning).any(box => box.y >= 0.0 and box.y + box.height <= 740.0)

  tab.set_storage_full(false)
  tab.click("Herd")
  tab.type("Family of G1", "Utsi")
  wait(1s)
  expect tab.count(warning) == 0
}
