// One calf's case: the cows that it was seen with, and the sightings for each.
import icons { Icon }
import widgets/toasts
import ../rules/candidates { Candidate }
import ../rules/names
import ../rules/phrases
import ../rules/queue { Case }
import ../rules/sightings { Sighting, Sign }
import ../store
import ./deciding { CowDialog, DoubtNotice, Verdict }
import ./diagram { ThreadDiagram }
import ./sighting_list { SightingList }
import ./tags { CowTag }

pub view CalfCase(case: Case, on.correct: Sighting) {
  // The tag that the dialog opens with, while it's open.
  var proposed: Text? = none

  live mother = store.current.decisions.mothers.get(case.calf)
  live seen = store.current.logbook.of_calf(case.calf)
  live struck_out = @seen.filter(sighting => sighting.is_struck_out)
  live is_answered = @seen.any(sighting => store.current.answers_request(sighting))

  // Another tab may settle the calf while the dialog is open.
  task close_dialog {
    run while @mother is not none

    @proposed = none
  }

  <article id="case" class="panel" tabindex="-1">
    <header>
      <h1>
        <span class="sr-only">"Calf "</span>
        <span class="plate {tags.calf_colors(case)}">"{case.calf}"</span>
      </h1>
      <div>
        <p id="standing">{case.standing.label}</p>
        <p id="summary" class="muted">{phrases.summary(case, store.cases)}</p>
      </div>
      <NextLink case={case}/>
    </header>
    if store.current.record_of(case.calf) is some(record) {
      <p id="record" class="alert"><strong>{phrases.record_text(record)}</strong></p>
    }
    if @mother is some(confirmed) {
      <Verdict key={confirmed.cow} calf={case.calf} cow={confirmed.cow}/>
      if case.doubt is some(doubt) {
        <DoubtNotice calf={case.calf} doubt={doubt}/>
      } else if phrases.heavier_cow(case, confirmed.cow) is some(remark) {
        <p id="heavier-cow" class="alert warning">{remark}</p>
      }
    }
    if @mother is none and @is_answered {
      <p class="alert primary">"A new sighting has come in since you asked for another look."</p>
    }
    <ThreadDiagram case={case}/>
    for candidate in case.candidates {
      <CandidateCard
        case={case}
        candidate={candidate}
        on.exception={@proposed = candidate.cow}
        on.correct={on.correct(value)}
      />
    }
    if not @struck_out.is_empty() {
      <section id="struck-out" class="family-none">
        <h2>"Struck out, and not counted"</h2>
        <SightingList seen={@struck_out}/>
      </section>
    }
    if @mother is none {
      <footer class="row">
        if not case.is_number_off { <LookButton case={case}/> }
        <button on.click={@proposed = ""}>"Confirm another cow…"</button>
      </footer>
      if @proposed is some(tag) {
        <CowDialog calf={case.calf} tag={tag} on.close={@proposed = none}/>
      }
    }
    <p class="key">
      "Each sighting weighs: {Sign.all.map(sign => "{sign.name} {sign.weight}").join(", ")}."
    </p>
  </article>
}

view NextLink(case: Case) {
  if queue.next_after(store.cases, case.calf) is some(next) {
    <a id="next" class="button" class.primary={case.standing == :settled} href="?calf={next}">
      "Next calf" <Icon name={icons.arrow_right}/>
    </a>
  } else if case.standing == :settled {
    <a id="next" class="button primary" href="?screen=lists">
      if store.cases.all(it => it.standing == :settled) {
        "All settled: see the lists"
      } else {
        "See the lists"
      }
    </a>
  }
}

view LookButton(case: Case) {
  fn ask() {
    store.ask_for_look(case.calf) catch _ {
      toasts.show("Calf {case.calf} has just had its number taken off.", kind: :warning)
    }
  }

  if case.standing == :asked {
    <button on.click={store.withdraw_request(case.calf)}>
      <Icon name={icons.eye_off}/>"Withdraw the request"
    </button>
  } else {
    <button on.click={ask()}>
      <Icon name={icons.binoculars}/>"Ask for another look"
    </button>
  }
}

view CandidateCard(case: Case, candidate: Candidate, on.exception, on.correct: Sighting) {
  live cow = candidate.cow
  live family = store.current.herd.family_of(@cow)
  live is_mother = store.current.decisions.mothers.get(case.calf)?.cow == @cow
  live is_ruled_out = candidate.is_ruled_out and not @is_mother
  live seen =
    store.current.logbook.of_calf(case.calf).filter(it => it.cow == @cow and not it.is_struck_out)

  <section class="candidate {tags.family_class(@family)}" class.ruled-out={@is_ruled_out}>
    <header>
      <h2><CowTag cow={@cow}/></h2>
      <p class="owner">
        <strong>{phrases.family_text(@family)}</strong>
        <span class="muted">{store.current.herd.looks_of(@cow)}</span>
      </p>
      <p class="weight">"Weight " <strong>"{candidate.weight}"</strong></p>
    </header>
    <SightingList seen={@seen} on.correct={on.correct(value)}/>
    if @is_ruled_out {
      <footer>
        <p>
          "Ruled out, as the mother of {phrases.calves(store.current.decisions.calves_of(@cow))}."
        </p>
        if case.standing != :settled {
          <button aria-label="Make an exception for {@cow}" on.click={on.exception()}>
            "Make an exception…"
          </button>
        }
      </footer>
    } else if case.standing != :settled {
      <ConfirmFooter case={case} cow={@cow}/>
    }
  </section>
}

view ConfirmFooter(case: Case, cow: names.CowTag) {
  live rivals = queue.rivals(store.cases, case.calf, cow).map(rival => rival.calf)
  live is_favored = case.standing.group == :ready and case.open_candidates().first()?.cow == cow

  <footer>
    <p>
      if not @rivals.is_empty() { "Confirming rules her out for {phrases.calves(@rivals)}." }
    </p>
    <button class.primary={@is_favored} on.click={deciding.confirm(case.calf, cow, none)}>
      <Icon name={icons.check}/>"Confirm {cow} as mother"
    </button>
  </footer>
}
