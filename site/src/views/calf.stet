// One calf's case: the cows that it was seen with, and the sightings for each.
import ../rules/candidates { Candidate }
import ../rules/queue { Case }
import ../rules/sightings { Sighting }
import ../store
import ./tags { CowTag }
import ./wording

pub view CalfCase(case: Case) {
  <article class="panel">
    <header>
      <h1>
        <span class="sr-only">"Calf "</span>
        <span class="plate group-{case.standing.group.name} {tags.family_class(tags.family_of_calf(case.calf))}">
          "{case.calf}"
        </span>
      </h1>
      <div>
        <p id="standing">{case.standing.label}</p>
        <p id="summary" class="muted">{wording.summary(case, store.cases)}</p>
      </div>
    </header>
    for candidate in case.candidates { <CandidateCard case={case} candidate={candidate}/> }
  </article>
}

view CandidateCard(case: Case, candidate: Candidate) {
  live cow = candidate.cow
  live family = store.current.herd.family_of(@cow)
  live seen =
    store.current.logbook.of_calf(case.calf).filter(it => it.cow == @cow and not it.is_struck_out)

  <section class="candidate {tags.family_class(@family)}" class.ruled-out={candidate.is_ruled_out}>
    <header>
      <h2><CowTag cow={@cow}/></h2>
      <p class="owner">
        <strong>{tags.family_text(@family)}</strong>
        <span class="muted">{store.current.herd.looks_of(@cow)}</span>
      </p>
      <p class="weight">"Weight " <strong>"{candidate.weight}"</strong></p>
    </header>
    <ul>
      for sighting in @seen key sighting.id() { <SightingRow sighting={sighting}/> }
    </ul>
  </section>
}

view SightingRow(sighting: Sighting) {
  <li>
    <span class="time">{sightings.clock_text(sighting.minute)}</span>
    <span class="seen">"{sighting.watcher.text} saw it {sighting.sign.name}"</span>
    <span class="pips" role="img" aria-label="Weight {sighting.sign.weight}">
      for _ in 0..sighting.sign.weight { <i></i> }
    </span>
  </li>
}
