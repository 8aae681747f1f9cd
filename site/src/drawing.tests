// The diagram of a calf's cows, and the map of the corral.
import test_tabs { BrowserTab, css, open_tab }
import ./helpers { open_midway }

with test_tabs

fn thread(tab: BrowserTab, label: Str, attribute: Str) -> Text? {
  tab.attribute(css(".thread[aria-label='{label}'] path"), attribute)
}

test "the diagram joins each calf to the cows that it was seen with, by their weights" {
  tab = open_tab("/?calf=7")
  expect tab.texts(css("figure .cow")) == ["U2", "S1"]
  expect tab.texts(css("figure .calf")) == ["7", "12", "1"]
  expect tab.texts(css(".thread")) == ["6", "4", "3", "8"]
  expect thread(tab, "Calf 7 and U2: weight 6, open", "d") == "M26 46C123 46 123 23 220 23"
  expect thread(tab, "Calf 7 and S1: weight 4, open", "stroke-width") == "5"
  expect thread(tab, "Calf 1 and S1: weight 8, open", "d") == "M414 69C317 69 317 69 220 69"
}

test "a confirmation cuts the threads that it rules out" {
  tab = open_tab("/?calf=7")
  tab.click("Go to calf 1")
  tab.click("Confirm S1 as mother")
  expect tab.texts(css(".tie-confirmed")) == ["8"]
  expect tab.texts(css(".tie-ruled_out")) == ["1", "4"]
  tab.click("Go to calf 7")
  expect tab.texts(css(".tie-open")) == ["6", "3"]
  expect tab.texts(css(".tie-confirmed")) == ["8"]
}

fn stands_in(tab: BrowserTab, calf: Int, fence: Str) -> Bool {
  (spot, pen) =
    (tab.bounding_box(css("#corral .calf", text: "{calf}")), tab.bounding_box(css(fence)))
  pen.x < spot.x
    and spot.x + spot.width < pen.x + pen.width
    and pen.y < spot.y
    and spot.y + spot.height < pen.y + pen.height
}

test "the corral has each settled calf in its family's pen, and the rest in the yard" {
  tab = open_midway()
  tab.set_reduced_motion(true)
  tab.reload()
  expect tab.texts(css("#corral .name")) == ["Sara", "Gaup", "Utsi", "Labba", "Not entered"]
  expect tab.name_of(css("#corral svg"))
    == "Unsettled 17, Sara 1, Gaup 3, Utsi 0, Labba 0, Family not entered 1"
  expect stands_in(tab, 1, ".pen.family-0") and stands_in(tab, 16, ".pen.family-1")
  expect stands_in(tab, 20, ".pen.family-none") and stands_in(tab, 7, ".yard")
  tab.click("Undo confirmation")
  expect stands_in(tab, 16, ".yard") and not stands_in(tab, 16, ".pen.family-1")
}
