import test_tabs { BrowserTab, css, open_tab }

with test_tabs

fn thread(tab: BrowserTab, label: Str, attribute: Str) -> Text? {
  tab.attribute(css(".thread[aria-label='{label}'] path"), attribute)
}

test "the diagram joins each calf to the cows that it was seen with, by their weights" {
  tab = open_tab("/?calf=7")
  expect tab.texts(css("figure .cow")) == ["U2", "S1"]
  expect tab.texts(css("figure .calf")) == ["7", "12", "1"]
  expect tab.texts(css(".thread")) == ["6", "4", "3", "8"]
  expect thread(tab, "Calf 7 and U2: weight 6, open", "d") == "M26 46C123 46 123 23 220 23"
  expect thread(tab, "Calf 7 and S1: weight 4, open", "stroke-width") == "5"
  expect thread(tab, "Calf 1 and S1: weight 8, open", "d") == "M414 69C317 69 317 69 220 69"
}

test "a confirmation cuts the threads that it rules out" {
  tab = open_tab("/?calf=7")
  tab.click("Go to calf 1")
  tab.click("Confirm S1 as mother")
  expect tab.texts(css(".tie-confirmed")) == ["8"]
  expect tab.texts(css(".tie-ruled_out")) == ["1", "4"]
  tab.click("Go to calf 7")
  expect tab.texts(css(".tie-open")) == ["6", "3"]
  expect tab.texts(css(".tie-confirmed")) == ["8"]
}
