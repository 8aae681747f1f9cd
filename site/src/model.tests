// The proofs stop at store.stet. These tests cover the rest of the way, from a press to the lists.
import json
import random
import test_tabs { BrowserTab, css, open_tab, wait }
import ./helpers { confirm_typed, open_midway, open_saved, saved_marking, spreadsheet, type_mother }
import ./rules/marking { Marking }
import ./rules/names { Name }
import ./rules/sightings { Note, Sighting }

with test_tabs

// Three of the example's cows.
table Cow | tag: Str {
  g4      | "G4"
  s1      | "S1"
  r9      | "R9"
}

table Owner | label: Str {
  sara      | "Sara"
  gaup      | "Gaup"
  nobody    | "Not entered"
}

table Reason | label: Str {
  twins      | "Twins"
  fostered   | "Fostered"
}

type Calf = Int where 14 <= it <= 16

// To decide on a calf that's settled is to undo that.
type Step = decide(Calf, Cow, Reason) | give(Cow, Owner)

data Pair { calf: Calf, cow: Cow, reason: Reason? }

data Model { pairs: List<Pair> = [], owners: List<Owner> = [:gaup, :sara, :nobody] }

fn Model.take_step(edit self, tab: BrowserTab, step: Step) {
  match step {
    :decide(calf, _, _) if @pairs.any(pair => pair.calf == calf) => {
      tab.visit("/?calf={calf}")
      tab.click("Undo confirmation")
      @pairs.retain(pair => pair.calf != calf)
    }
    :decide(calf, cow, reason) => {
      has_calf = @pairs.any(pair => pair.cow == cow)
      type_mother(tab, calf, cow.tag)
      expect tab.is_disabled("Confirm") == has_calf
      if has_calf { tab.click(reason.label) }
      tab.click("Confirm")
      @pairs.push(Pair { calf, cow, reason: if has_calf { reason } else { none } })
    }
    :give(cow, owner) => {
      tab.visit("/?screen=herd")
      tab.type("Family of {cow.tag}", owner.label)
      @owners[Int(cow)] = owner
    }
  }
}

fn Model.spreadsheet(self) -> List<Text> {
  @pairs.sorted_by(pair => (Int(@owners[Int(pair.cow)]), pair.calf)).map(pair => {
    owner = @owners[Int(pair.cow)]
    family = if owner == :nobody { "Family not entered" } else { owner.label }
    is_first = @pairs.first_where(other => other.cow == pair.cow) == pair
    "{family},{pair.calf},{pair.cow.tag},{if is_first { "" } else { pair.reason?.label else "" }},,"
  })
}

// Each step is taken in one of two tabs.
fn expect_lists_to_match(steps: [(Bool, Step)]) {
  tabs = [open_tab("/"), open_tab("/")]
  var model = Model {}
  for (is_second, step) in steps {
    model.take_step(tabs[Int(is_second)], step)
    expect_lists(tabs[Int(not is_second)], model.spreadsheet())
  }
}

fn expect_lists(tab: BrowserTab, rows: List<Text>) {
  expect spreadsheet(tab) == rows
  expect tab.texts(css(".family li a")) == rows.map(row => "{row.split(',').list()[1]}")
}

// A run in Chromium takes seconds, so this has a few long ones in place of hundreds of short ones.
test "the lists match a plain model, whatever two tabs confirm, undo and give away" {
  set_time_limit(120s)
  var dice = random.new(each(1, 2, 3, 4)), steps = List<(Bool, Step)>()
  for _ in 0..14 {
    cow = Cow.all[dice.below(3)]
    step: Step = if dice.below(4) == 0 {
      :give(cow, Owner.all[dice.below(3)])
    } else {
      :decide(14 + dice.below(3), cow, Reason.all[dice.below(2)])
    }

    steps.push((dice.below(2) == 0, step))
  }

  expect_lists_to_match(steps)
}

test "a cow's three calves keep their own exceptions, and go with her to another family" {
  expect_lists_to_match([
    (false, :decide(16, :g4, :twins)),
    (true, :decide(14, :g4, :fostered)),
    (false, :decide(15, :g4, :twins)),
    (true, :give(:g4, :sara)),
  ])
}

test "a marking of 600 calves has each in the queue once, and on the watch list until it's settled" {
  set_time_limit(120s)
  var big = Marking("A large herd")
  big.handed_out = Set.of(List.filled_by(600, i => i + 1))

  // The first 500 calves are each seen five times with a cow of their own.
  _ = big.add_sightings(List.filled_by(2500, i => Note {
    sighting: Sighting {
      watcher: Name("Inga"),
      minute: i / 500,
      calf: i % 500 + 1,
      cow: "S{i % 500 + 1}",
      sign: :near,
    },
  }))

  tab = open_saved(json.encode(big))
  confirm_typed(tab, 600, "S1")
  expect tab.texts(css(".board a")).sorted_by(it => it.to_int() else 0)
    == List.filled_by(600, i => "{i + 1}")
  expect tab.texts(css("#watch a")) == ["1"] + List.filled_by(99, i => "{i + 501}")
}

// The claims in app.stet let a few views decide things, and can't say that they wait for a press.
test "opening every case and dialog, and waiting, settles nothing and gives no cow a family" {
  set_time_limit(120s)
  tab = open_midway()
  saved = saved_marking(tab)
  expect saved is not none
  for calf in 1..=22 {
    tab.visit("/?calf={calf}")
    wait(1m)
  }

  tab.click("Confirm another cow…")
  tab.type("Mother’s tag", "L5")
  wait(1m)
  tab.click("Cancel")
  for screen in ["Notes", "Lists", "Herd"] {
    tab.click(screen)
    wait(1m)
  }

  tab.click("Edit Sara")
  tab.type("Cows to add", "R9")
  wait(1m)
  tab.click("Cancel")
  tab.click("Remove Sara")
  tab.click("Cancel")
  expect saved_marking(tab) == saved
}
