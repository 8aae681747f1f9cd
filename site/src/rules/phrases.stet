// Calves, cows, sightings and cases, put into words for the screens and the handouts alike.
import ./doubts { Doubt }
import ./earmarking { Record }
import ./herd { Family }
import ./lists { FamilyList }
import ./marking { Marking }
import ./marks { Mark, ToCheck }
import ./names { CalfNumber }
import ./queue { Case }
import ./sightings { Sighting }

const no_family = "Family not entered"

pub fn listed(items: [Text]) -> Text {
  match items {
    [] => ""
    [only] => only
    else => "{items[..items.size - 1].join(", ")} and {items[items.size - 1]}"
  }
}

// Gives "calf 3", or "calves 3 and 8".
pub fn calves(numbers: [CalfNumber]) -> Text {
  "{if numbers.size == 1 { "calf" } else { "calves" }} {listed(numbers.map(calf => "{calf}"))}"
}

// Gives "4 suckling L4".
pub fn sighting_text(it: Sighting) -> Text { "{it.calf} {it.sign.name} {it.cow}" }

pub fn family_name(family: Family?) -> Text { family?.name.text else no_family }

pub fn family_text(family: Family?) -> Text {
  if family is some(known) { "{known.name.text} family" } else { no_family }
}

pub fn about_cow(marking: Marking, cow: Str) -> Text {
  (family, looks) = (family_text(marking.herd.family_of(cow)), marking.herd.looks_of(cow))
  if looks.is_empty() { family } else { "{family}, {looks}" }
}

pub fn about_marks(marks: [Mark]) -> Text {
  var by_family = Map<Text, List<CalfNumber>>()
  for mark in marks {
    by_family.get_or_insert(mark.family.name.text, []).push(mark.calf)
  }

  cut = by_family.map((family, numbers) => "{family}’s earmark is on {calves(numbers)}.")
  "{cut.join(" ")} An earmark is for life, and stays with the family that it was cut for."
}

// What would be lost with this marking.
pub fn about_replacing(marking: Marking, in_box: Str) -> Text {
  var lost: List<Text> = [
    marking.logbook.entries.size.with_noun("sighting", "sightings"),
    marking.decisions.mothers.size.with_noun("confirmation", "confirmations"),
  ]
  records = marking.records.size
  if records > 0 {
    lost.push("{records.with_noun("record", "records")} of earmarking")
  }

  var text = "This replaces “{marking.title}”, with its {listed(lost)}. To keep those, download a backup first."
  if not in_box.is_blank() {
    text += " It also deletes the notes in the box, which haven’t been added and aren’t in a backup."
  }

  text
}

pub fn summary(case: Case, cases: [Case]) -> Text {
  open = case.open_candidates()
  leader = open.first()?.cow else ""
  rivals = queue.rivals(cases, case.calf, leader).map(rival => rival.calf)
  match case.standing {
    :agreed => "Every sighting puts it with {leader}."
    :one_left => "Only {leader} remains, now that the other cows have their calves."
    :leaning => "{leader} has at least twice the weight of the other cows left."
    :split => "It was seen with {listed(open.map(it => it.cow))}, and no cow clearly leads."
    :shared => "{leader} was also seen with {calves(rivals)}."
    :no_cow_left => "Each cow that it was seen with is the mother of another calf."
    :thin => "There’s too little to go on for {leader}."
    :unseen => "No sighting of this calf counts so far."
    :asked => "It stays on the watch list until a new sighting comes in."
    :number_off => "It can no longer be watched, but its mother can still be confirmed."
    :settled => "The herders have confirmed its mother."
  }
}

// A settled calf that isn't in doubt still says if the sightings favor a cow that's free.
pub fn heavier_cow(case: Case, mother: Str) -> Text? {
  hers = case.candidates.first_where(it => it.cow == mother)?.weight else 0
  heavier = try case.open_candidates().first_where(it => it.weight > hers)
  "The sightings weigh {heavier.weight} for {heavier.cow}, and {hers} for {mother}."
}

pub fn doubt_reason(doubt: Doubt) -> Text {
  other = doubt.other else return "In doubt: no sighting puts it with its mother {doubt.mother}"
  "In doubt: {other.cow} weighs {other.weight}, and its mother {doubt.mother} weighs {doubt.mothers_weight}"
}

// Why a calf is still watched, and the cows that it may belong to.
pub fn watch_reason(case: Case) -> Text {
  if case.doubt is some(doubt) { return doubt_reason(doubt) }
  cows = case.open_candidates().map(candidate => candidate.cow)
  if cows.is_empty() { case.standing.label } else { "{case.standing.label}: {cows.join(" or ")}" }
}

pub fn check_reason(check: ToCheck) -> Text {
  earmarked = record_text(:earmarked(check.mark.family))
  match check.concern {
    :no_family => "{earmarked}, now has no family"
    :other_family(family) => "{earmarked}, now belongs to {family.name.text}"
    :in_doubt(doubt) => doubt_reason(doubt)
  }
}

pub fn record_text(record: Record) -> Text {
  match record {
    :earmarked(family) => "Earmarked for {family.name.text}"
    :let_go => "Let go unmarked"
  }
}

// On its own family's list, a mark needs no name.
pub fn record_on_list(record: Record, list: FamilyList) -> Text {
  if record is :earmarked(family) and family.id == list.family?.id { return "Earmarked" }
  record_text(record)
}
