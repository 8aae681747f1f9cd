// A calf's case, put into a sentence.
import ../rules/queue { Case }

pub fn listed(items: [Text]) -> Text {
  match items {
    [] => ""
    [only] => only
    else => "{items[..items.size - 1].join(", ")} and {items[items.size - 1]}"
  }
}

// Gives "calf 3", or "calves 3 and 8".
pub fn calves(numbers: [Int]) -> Text {
  "{if numbers.size == 1 { "calf" } else { "calves" }} {listed(numbers.map(calf => "{calf}"))}"
}

pub fn summary(case: Case, cases: [Case]) -> Text {
  open = case.open_candidates()
  leader = open.first()?.cow else ""
  rivals = queue.rivals(cases, case.calf, leader).map(rival => Int(rival.calf))
  match case.standing {
    :agreed => "Every sighting puts it with {leader}."
    :one_left => "Only {leader} remains, now that the other cows have their calves."
    :leaning => "{leader} has at least twice the weight of the other cows left."
    :split => "It was seen with {listed(open.map(it => it.cow))}, and no cow clearly leads."
    :shared => "{leader} was also seen with {calves(rivals)}."
    :no_cow_left => "Each cow that it was seen with is the mother of another calf."
    :thin => "There’s too little to go on for {leader}."
    :unseen => "No sighting of this calf counts so far."
    :asked => "It stays on the watch list until a new sighting comes in."
    :settled => "The herders have confirmed its mother."
  }
}
