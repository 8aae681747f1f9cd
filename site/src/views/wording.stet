// Calves, cows and cases, put into words.
import ../rules/herd { Family }
import ../rules/marking { Marking }
import ../rules/marks { Mark }
import ../rules/names { CalfNumber }
import ../rules/queue { Case }

pub fn listed(items: [Text]) -> Text {
  match items {
    [] => ""
    [only] => only
    else => "{items[..items.size - 1].join(", ")} and {items[items.size - 1]}"
  }
}

// Gives "calf 3", or "calves 3 and 8".
pub fn calves(numbers: [CalfNumber]) -> Text {
  "{if numbers.size == 1 { "calf" } else { "calves" }} {listed(numbers.map(calf => "{calf}"))}"
}

pub fn family_text(family: Family?) -> Text {
  if family is some(known) { "{known.name.text} family" } else { "Family not entered" }
}

pub fn about_cow(marking: Marking, cow: Str) -> Text {
  (family, looks) = (family_text(marking.herd.family_of(cow)), marking.herd.looks_of(cow))
  if looks.is_empty() { family } else { "{family}, {looks}" }
}

pub fn about_marks(marks: [Mark]) -> Text {
  var by_family = Map<Text, List<CalfNumber>>()
  for mark in marks {
    by_family.get_or_insert(mark.family.name.text, []).push(mark.calf)
  }

  cut = by_family.map((family, numbers) => "{family}’s earmark is on {calves(numbers)}.")
  "{cut.join(" ")} An earmark is for life, and stays with the family that it was cut for."
}

pub fn summary(case: Case, cases: [Case]) -> Text {
  open = case.open_candidates()
  leader = open.first()?.cow else ""
  rivals = queue.rivals(cases, case.calf, leader).map(rival => rival.calf)
  match case.standing {
    :agreed => "Every sighting puts it with {leader}."
    :one_left => "Only {leader} remains, now that the other cows have their calves."
    :leaning => "{leader} has at least twice the weight of the other cows left."
    :split => "It was seen with {listed(open.map(it => it.cow))}, and no cow clearly leads."
    :shared => "{leader} was also seen with {calves(rivals)}."
    :no_cow_left => "Each cow that it was seen with is the mother of another calf."
    :thin => "There’s too little to go on for {leader}."
    :unseen => "No sighting of this calf counts so far."
    :asked => "It stays on the watch list until a new sighting comes in."
    :number_off => "It can no longer be watched, but its mother can still be confirmed."
    :settled => "The herders have confirmed its mother."
  }
}

// A settled calf that isn't in doubt still says if the sightings favor a cow that's free.
pub fn heavier_cow(case: Case, mother: Str) -> Text? {
  hers = case.candidates.first_where(it => it.cow == mother)?.weight else 0
  heavier = try case.open_candidates().first_where(it => it.weight > hers)
  "The sightings weigh {heavier.weight} for {heavier.cow}, and {hers} for {mother}."
}
