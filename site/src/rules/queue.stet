// How each calf's case stands, and the order in which the herders meet them. This is only advice,
// since any cow can be confirmed for any calf.
import ./candidates { Candidate }
import ./doubts { Doubt }
import ./marking { Marking }
import ./names { CalfNumber }

// No single sighting weighs this much.
const enough_weight = 4

// A lead is clear if it's at least this many times what speaks against it.
const clear_lead = 2

pub table Group | label: Str           | needs_watching: Bool {
  ready         | "Ready to decide"    | false
  conflict      | "In conflict"        | true
  too_little    | "Too little seen"    | true
  asked         | "Another look asked" | true
  number_off    | "Number off"         | false
  settled       | "Settled"            | false
}

pub table Standing | group: Group | label: Str {
  agreed           | :ready       | "Sightings agree"
  one_left         | :ready       | "One cow left"
  leaning          | :ready       | "One cow leads"
  split            | :conflict    | "Sightings conflict"
  shared           | :conflict    | "Another calf follows her too"
  no_cow_left      | :conflict    | "No cow left"
  thin             | :too_little  | "Needs another sighting"
  unseen           | :too_little  | "Not seen yet"
  asked            | :asked       | "Another look asked"
  number_off       | :number_off  | "Number off"
  settled          | :settled     | "Settled"
}

pub data Case {
  key calf: CalfNumber,
  standing: Standing,
  candidates: List<Candidate>,
  doubt: Doubt?,
  is_number_off: Bool,
}

// An unsettled calf that was seen with some cow, and the weight of those sightings.
pub data Follower { key calf: CalfNumber, weight: Int }

pub fn Case.open_candidates(self) -> List<Candidate> {
  @candidates.filter(it => not it.is_ruled_out)
}

// No other unsettled calf has more than half this weight for the cow.
spec fn outweighs_rivals(weight: Int, cow: Str, calf: CalfNumber, cases: [Case]) -> Bool {
  every other in cases {
    every it in other.candidates {
      other.calf == calf or other.standing == :settled or it.cow != cow or weight >= 2 * it.weight
    }
  }
}

// The rule for "ready to decide", with the numbers that README.md gives.
spec fn clearly_leads(leader: Candidate, case: Case, cases: [Case]) -> Bool {
  free_weight = case.candidates.filter(it => not it.is_ruled_out).sum(it => it.weight)
  not leader.is_ruled_out
    and leader.weight >= 4
    and leader.weight >= 2 * (free_weight - leader.weight)
    and outweighs_rivals(leader.weight, leader.cow, case.calf, cases)
}

// A ready calf's first free cow clearly leads, and she's the one that the page suggests. No cow
// does for a calf that isn't ready.
spec fn is_fair_standing(standing: Standing, case: Case, cases: [Case]) -> Bool {
  if standing.group == :ready {
    case.candidates.filter(it => not it.is_ruled_out).first() is some(leader)
      and clearly_leads(leader, case, cases)
  } else {
    every leader in case.candidates { not clearly_leads(leader, case, cases) }
  }
}

// The other unsettled calves that were seen with a cow. Confirming her rules her out for these.
pub fn rivals(cases: [Case], calf: CalfNumber, cow: Str) -> List<Follower> {
  claim every rival in result {
    any case in cases {
      case.calf == rival.calf
        and case.calf != calf
        and case.standing != :settled
        and any it in case.candidates { it.cow == cow and it.weight == rival.weight }
    }
  }

  claim every case in cases {
    if case.calf != calf
        and case.standing != :settled
        and case.candidates.all_distinct(it => it.cow) {
      every it in case.candidates {
        it.cow != cow or result.has(Follower { calf: case.calf, weight: it.weight })
      }
    }
  }

  claim every rival in result { rival.weight <= result[0].weight }

  var found = List<Follower>()
  for case in cases {
    if case.calf == calf or case.standing == :settled { continue }
    candidate = case.candidates.first_where(it => it.cow == cow) else continue
    found.push(Follower { calf: case.calf, weight: candidate.weight })
  }

  found.sorted_by(follower => (-follower.weight, follower.calf))
}

// What the sightings say of a calf that's still numbered, and neither settled nor waiting for
// another look.
fn judge(case: Case, cases: [Case]) -> Standing {
  proved require every other in cases { other.candidates.all_distinct(it => it.cow) }
  proved require every it in case.candidates { it.weight > 0 }
  proved require every later in 0..case.candidates.size {
    every earlier in 0..later {
      case.candidates[earlier].weight >= case.candidates[later].weight
    }
  }

  claim is_fair_standing(result, case, cases)
  claim result != :settled and result != :number_off and result != :asked
  claim (result == :unseen) == case.candidates.is_empty()

  if case.candidates.is_empty() { return :unseen }
  open = case.open_candidates()
  leader = open.first() else return :no_cow_left
  against = open[1..].sum(it => it.weight)
  if leader.weight < clear_lead * against { return :split }
  strongest_rival = rivals(cases, case.calf, leader.cow).first()?.weight else 0
  if leader.weight < clear_lead * strongest_rival { return :shared }
  if leader.weight < enough_weight { return :thin }
  if open.size > 1 { return :leaning }
  if case.candidates.size > 1 { :one_left } else { :agreed }
}

// A calf's case before its sightings are judged, since that takes the other calves' cases too.
fn open_case(marking: Marking, calf: CalfNumber) -> Case {
  is_number_off = marking.records.has(calf)
  standing: Standing = if marking.decisions.is_settled(calf) {
    :settled
  } else if is_number_off {
    :number_off
  } else if marking.awaits_look(calf) {
    :asked
  } else {
    :unseen
  }

  Case {
    calf,
    standing,
    candidates: candidates.candidates_for(calf, marking.logbook, marking.decisions),
    doubt: doubts.doubt_about(marking, calf),
    is_number_off,
  }
}

// A case for each calf, in the order of their numbers.
pub fn cases_of(marking: Marking) -> List<Case> {
  // No number drops out of the queue, none is there twice, and none is made up.
  claim every calf: CalfNumber {
    (any case in result { case.calf == calf }) == marking.knows_of(calf)
  }

  claim every later in 0..result.size {
    every earlier in 0..later { result[earlier].calf < result[later].calf }
  }

  claim every case in result {
    case.candidates == candidates.candidates_for(case.calf, marking.logbook, marking.decisions)
  }

  claim every case in result { case.doubt == doubts.doubt_about(marking, case.calf) }

  // Only the herders' confirmation makes a calf settled.
  claim every case in result {
    (case.standing == :settled) == marking.decisions.mothers.has(case.calf)
  }

  // Only a record takes a calf's number off, and then it has its own group until it's settled.
  claim every case in result {
    case.is_number_off == marking.records.has(case.calf)
      and (case.standing == :number_off) == (case.is_number_off and case.standing != :settled)
  }

  // However clear its sightings are, a numbered calf waits for the look that the herders asked for.
  claim every case in result {
    (case.standing == :asked)
      == (case.standing != :settled and not case.is_number_off and marking.awaits_look(case.calf))
  }

  // A calf leaves the watch list as ready only if one cow clearly leads, and always does then.
  claim every case in result {
    case.standing == :settled
      or case.standing == :number_off
      or case.standing == :asked
      or is_fair_standing(case.standing, case, result)
  }

  opened = marking.calves().map(calf => open_case(marking, calf))
  judged = opened.map(case => if case.standing == :unseen {
    Case { ..case, standing: judge(case, opened) }
  } else {
    case
  })

  proof judging_keeps_leaders(opened, judged)
  judged
}

// Judging a case changes nothing that another is judged by.
proof fn judging_keeps_leaders(opened: [Case], judged: [Case]) {
  require opened.size == judged.size
  require every i, case in opened {
    judged[i].calf == case.calf
      and identical(judged[i].candidates, case.candidates)
      and (judged[i].standing == :settled) == (case.standing == :settled)
  }

  require every i, case in opened {
    judged[i].standing == :settled
      or judged[i].standing == :number_off
      or judged[i].standing == :asked
      or is_fair_standing(judged[i].standing, case, opened)
  }

  claim every case in judged {
    case.standing == :settled
      or case.standing == :number_off
      or case.standing == :asked
      or is_fair_standing(case.standing, case, judged)
  }
}

// The numbers that the watchers should keep an eye on. Those in doubt come first, and then those
// that were asked for.
pub fn still_to_watch(cases: [Case]) -> List<Case> {
  claim is_permutation(
    result,
    cases.filter(
      case => not case.is_number_off
        and (case.doubt is not none
          or (case.standing.group != :ready and case.standing is not :settled | :number_off))
    ),
  )

  claim if cases.all_distinct(case => case.calf) { result.all_distinct(case => case.calf) }
  claim every case in cases {
    if case.standing == :asked and not case.is_number_off { result.has(case) }
  }

  var wanted = cases.filter(
    case => not case.is_number_off
      and (case.doubt is not none or case.standing.group.needs_watching)
  )
  wanted.sort_by(case => (case.doubt is none, case.standing != :asked, case.calf))
  wanted
}

// The unsettled calves that are still numbered. The easiest come first, since each confirmation
// narrows the harder ones.
pub fn waiting(cases: [Case]) -> List<Case> {
  claim is_permutation(result, cases.filter(case => case.standing is not :settled | :number_off))

  cases
    .filter(case => case.standing is not :settled | :number_off)
    .sorted_by(case => (Int(case.standing.group), case.calf))
}

// Where the herders go from a calf. Once they've dealt with it, that's the head of the queue.
pub fn next_after(cases: [Case], calf: CalfNumber) -> CalfNumber? {
  claim if result is some(next) {
    any case in cases {
      case.calf == next and case.standing is not :settled | :number_off
    }
  }

  line = waiting(cases)
  place = line.find_where(case => case.calf == calf) else return line.first()?.calf
  if line[place].standing == :asked and line[0].standing != :asked { return line[0].calf }
  if line.size == 1 { none } else { line[(place + 1) % line.size].calf }
}

// Nobody's calf is forgotten. Until a calf is settled or its number is off, it waits in the queue,
// and unless it's ready to decide, it's on the watch list too.
pub proof fn no_calf_is_forgotten(marking: Marking, calf: CalfNumber) {
  require marking.knows_of(calf), not marking.decisions.mothers.has(calf)
  require not marking.records.has(calf)

  claim any case in waiting(cases_of(marking)) {
    case.calf == calf
      and (case.standing.group == :ready or still_to_watch(cases_of(marking)).has(case))
  }

  claim waiting(cases_of(marking)).all_distinct(case => case.calf)
  claim still_to_watch(cases_of(marking)).all_distinct(case => case.calf)
}

// A numbered calf in doubt is on the watch list once, and no other settled calf is there.
pub proof fn doubts_are_watched(marking: Marking, calf: CalfNumber) {
  require marking.decisions.mothers.has(calf)

  spec watched = still_to_watch(cases_of(marking))

  claim (any case in watched { case.calf == calf })
    == (doubts.is_in_doubt(marking, calf) and not marking.records.has(calf))
  claim watched.all_distinct(case => case.calf)
}

// No watcher is sent to look for a number that's off, and "Next calf" never leads to one.
pub proof fn numbers_off_are_left_out(marking: Marking, from: CalfNumber) {
  claim every case in still_to_watch(cases_of(marking)) { not marking.records.has(case.calf) }
  claim if next_after(cases_of(marking), from) is some(next) { not marking.records.has(next) }
}

// The herders are never led to give one cow two calves, by taking both of the page's suggestions.
pub proof fn no_cow_is_suggested_twice(marking: Marking, one: Case, other: Case) {
  require cases_of(marking).has(one), cases_of(marking).has(other), one.calf != other.calf
  require one.standing.group == :ready, other.standing.group == :ready

  claim one.open_candidates()[0].cow != other.open_candidates()[0].cow
}
