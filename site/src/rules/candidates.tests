import ./helpers { add_alone, no_evidence }
import ./names { Name }
import ./sightings { Sign }

type Few = Int where 1 <= it <= 3

data Seen { watcher: Few, minute: Few, calf: Few, cow: Few, sign: Sign }

type Step = see(Seen) | strike_out(Seen) | confirm(Few, Few, Exception?) | undo(Few, Few)

fn Seen.sighting(self) -> Sighting {
  Sighting {
    watcher: Name("W{@watcher}"),
    minute: @minute,
    calf: @calf,
    cow: "C{@cow}",
    sign: @sign,
  }
}

fn Seen.is_copy_of(self, other: Seen) -> Bool { Seen { ..self, sign: other.sign } == other }

// The same rules, on plain lists.
data Model { seen: List<Seen> = [], struck: List<Seen> = [], pairs: List<(Few, Few)> = [] }

fn Model.apply(edit self, step: Step) {
  match step {
    :see(seen) => if not @seen.any(it => it.is_copy_of(seen)) { @seen.push(seen) }
    :strike_out(seen) => if @seen.any(it => it.is_copy_of(seen)) { @struck.push(seen) }
    :confirm(calf, cow, exception) => {
      is_allowed = exception is not none or @pairs.all(pair => pair.1 != cow)
      if is_allowed and @pairs.all(pair => pair.0 != calf) { @pairs.push((calf, cow)) }
    }
    :undo(calf, cow) => @pairs.retain(pair => pair != (calf, cow))
  }
}

fn Model.candidates(self, calf: Few) -> List<Candidate> {
  counted = @seen.filter(it => it.calf == calf and not @struck.any(struck => struck.is_copy_of(it)))
  var found = List<Candidate>()
  for cow in 1..=3 {
    weight = counted.filter(it => it.cow == cow).sum(it => 3 - Int(it.sign))
    is_ruled_out = @pairs.any(pair => pair.1 == cow and pair.0 != calf)
    if weight > 0 {
      found.push(Candidate { cow: "C{cow}", weight, is_ruled_out })
    }
  }

  found.sorted_by(candidate => -candidate.weight)
}

test "the candidates match a plain model after any steps, undone in any order" (steps: List<Step>) {
  var logbook = Logbook(), decisions = Decisions(), model = Model {}
  for step in steps {
    model.apply(step)
    match step {
      :see(seen) => _ = add_alone(edit logbook, seen.sighting())
      :strike_out(seen) => logbook.set_struck_out(seen.sighting().id(), true)
      :confirm(calf, cow, exception) => decisions.confirm(
        calf,
        "C{cow}",
        exception,
        no_evidence,
      ) catch _ {}
      :undo(calf, cow) => decisions.undo(calf, "C{cow}")
    }

    for calf in 1..=3 {
      expect candidates_for(calf, logbook, decisions) == model.candidates(calf)
    }
  }
}

test "a cow with twins stays ruled out until both confirmations are undone" {
  var logbook = Logbook(), decisions = Decisions()
  _ = add_alone(
    edit logbook,
    Seen { watcher: 1, minute: 1, calf: 3, cow: 1, sign: :following }.sighting(),
  )

  decisions.confirm(1, "C1", none, no_evidence)
  decisions.confirm(2, "C1", :twins, no_evidence)
  decisions.undo(1, "C1")
  expect candidates_for(3, logbook, decisions)
    == [Candidate { cow: "C1", weight: 2, is_ruled_out: true }]
  decisions.undo(2, "C1")
  expect candidates_for(3, logbook, decisions)
    == [Candidate { cow: "C1", weight: 2, is_ruled_out: false }]
}
