// The page as a whole: what it opens on, the way to a family's list, and a phone's screen.
import test_tabs { css, open_tab }
import ./helpers { paste, weights }

with test_tabs

test "the example opens on its first calf, with nothing settled" {
  tab = open_tab("/")
  expect tab.texts(css("h1")) == ["Calf 1"]
  expect tab.texts(css("#progress")) == ["0 of 22 calves settled"]
  expect tab.texts(css("#queue-ready a")).join(" ") == "1 2 3 4 5 6 8 9 10 11 14 20"
  expect tab.texts(css("#queue-conflict a")).join(" ") == "7 12 13 15 16 17"
  expect tab.texts(css("#queue-too_little a")).join(" ") == "18 19 21 22"
  expect tab.texts(css(".board h2 small")) == ["12", "6", "4"]
}

test "a calf's sightings are shown under each cow, with the heaviest cow first" {
  tab = open_tab("/")
  tab.click(css("#queue-conflict a", text: "12"))
  expect tab.texts(css("#summary")) == ["It was seen with L3 and U2, and no cow clearly leads."]
  expect tab.texts(css(".candidate h2")) == ["L3", "U2"]
  expect tab.texts(css(".candidate .owner strong")) == ["Labba family", "Utsi family"]
  expect tab.texts(css(".candidate .weight")) == ["Weight 4", "Weight 3"]
  expect tab.texts(css(".candidate .time")) == ["23:02", "00:13", "23:27", "00:17"]
  expect tab.texts(css(".candidate .seen")) == [
    "Máret saw it following L3",
    "Inga saw it following L3",
    "Ánte saw it following U2",
    "Niillas saw it near U2",
  ]
  expect tab.count(css(".pips i")) == 7
}

test "each case is summed up, and a cow stands out only if the sightings are clear" {
  tab = open_tab("/")
  cases: List<(Int, Text, List<Text>)> = [
    (1, "S1 has at least twice the weight of the other cows left.", ["Confirm S1 as mother"]),
    (2, "Every sighting puts it with G2.", ["Confirm G2 as mother"]),
    (7, "It was seen with U2 and S1, and no cow clearly leads.", []),
    (15, "G4 was also seen with calf 16.", []),
    (18, "There’s too little to go on for L4.", []),
    (21, "No sighting of this calf counts so far.", []),
  ]

  for (calf, summary, favored) in cases {
    tab.click(css(".board a", text: "{calf}"))
    expect tab.texts(css("#summary")) == [summary]
    expect tab.texts(css(".candidate .primary")) == favored
  }
}

test "a marking of one's own goes from nothing to a family's list" {
  tab = open_tab("/")
  tab.click("Start your own marking")
  tab.click("Start")
  expect not tab.is_visible("Start your own marking")
  tab.click("Queue")
  expect tab.is_visible("No calves yet")

  tab.click("Enter the numbers, the families and their cows.")
  tab.click("Add a family")
  tab.type("Family’s name", "Eira")
  tab.type("Cows to add", "E1")
  tab.click("Save family")
  paste(tab, "Risten:\n1:00 5 E1\n1:20 5 E1")
  tab.click("Queue")
  tab.click("Confirm E1 as mother")
  tab.click("All settled: see the lists")
  expect tab.texts(css(".family li a")) == ["5"] and tab.is_visible("No number needs watching.")
}

test "the example in README.md runs as it's shown there" {
  set_time_limit(120s)
  tab = open_tab("/")
  tab.click("Start your own marking")
  tab.click("Start")
  tab.type("Numbers handed out", "1-2")
  tab.click("Save")
  tab.click("Add a family")
  tab.type("Family’s name", "Sara")
  tab.type("Cows to add", "S1-S9")
  tab.click("Save family")
  paste(tab, "Máret:\n22:10 1 S4 suckling\n22:25 1 S4 following\n22:30 2 S7 near")
  expect tab.texts(css("#report")) == ["Added 3 sightings."]

  tab.click("Queue")
  expect tab.texts(css("h1, #standing")) == ["Calf 1", "Sightings agree"] and weights(tab) == "S4 5"
  tab.click("Confirm S4 as mother")
  expect tab.texts(css("#verdict h2")) == ["Sara family"]

  tab.click("Lists")
  expect tab.texts(css("#watch li > *")) == ["2", "Needs another sighting: S7"]
  tab.click("Copy the list for Sara")
  expect tab.copied() == "Calf marking\nSara: 1 calf\nCalf 1, mother S4\n"
}

test "an address may name a calf that isn't there" {
  expect open_tab("/?calf=99").is_visible("There’s no calf 99")
  expect open_tab("/?calf=x").texts(css("h1")) == ["Calf 1"]
}

test "every screen fits a phone" {
  tab = open_tab("/?calf=7")
  tab.resize(360, 740)
  for screen in ["Queue", "Notes", "Lists", "Herd", "Earmarking"] {
    tab.click(screen)
    expect not tab.overflows_horizontally(css("html"))
  }
}

test "on a phone, choosing a calf from the queue brings its case into view" {
  tab = open_tab("/")
  tab.resize(360, 740)
  tab.click(css("#queue-too_little a", text: "22"))
  expect 0.0 < tab.bounding_box(css("h1")).y < 600.0
}

test "clicking and typing at random breaks nothing" {
  set_time_limit(120s)
  open_tab("/?screen={each("queue", "notes", "herd", "earmarking")}").run_random_steps(40)
}
