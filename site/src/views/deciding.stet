// The herders' decisions: confirming a mother, making an exception, and undoing either.
import icons { Icon }
import widgets/dialog
import widgets/toasts
import ../rules/decisions { Exception }
import ../rules/doubts { Doubt }
import ../rules/names { CalfNumber }
import ../rules/phrases
import ../rules/queue
import ../store
import ./asking
import ./cows { FamilyChoice }
import ./sighting_fields { CowField }
import ./tags { CalfPlate, CowTag }

// The page only offers what's allowed, so a refusal means that another tab got there first.
pub fn confirm(calf: CalfNumber, cow: names.CowTag, exception: Exception?) {
  store.confirm(calf, cow, exception) catch refusal {
    reason = match refusal {
      :calf_is_settled => "Calf {calf} already has a confirmed mother."
      :cow_needs_exception => "{cow} has just been confirmed for another calf."
    }

    toasts.show(reason, kind: :warning)
  }

  Window.focus("verdict")
}

// A settled calf's mother and family, and the cases that this has narrowed.
pub view Verdict(calf: CalfNumber, cow: names.CowTag) {
  // The question stays once it's answered, so that a slip can be put right.
  var asks_family = store.current.herd.owner_of(cow) is none

  live family = store.current.herd.family_of(cow)
  live siblings = store.current.decisions.calves_of(cow).filter(other => other != calf)
  live narrowed = queue.rivals(store.cases, calf, cow).map(rival => rival.calf)

  action undo() {
    skip if running

    question = "Undo the confirmation of calf {calf}?"
    _ = await asking.minding_marks(question, "Undo", agreed => store.undo(calf, cow, agreed))
  }

  <section id="verdict" class={tags.family_class(@family)} tabindex="-1" aria-label="Decision">
    <header>
      <div>
        <h2>{phrases.family_text(@family)}</h2>
        <p>"The mother of calf {calf} is " <CowTag cow={cow}/></p>
      </div>
      <button on.click={undo()}>
        <Icon name={icons.undo_2}/>"Undo confirmation"
      </button>
    </header>
    if @asks_family {
      <div class="row">
        "Whose cow is {cow}?" <FamilyChoice cow={cow}/> <a href="?screen=herd">"Add a family"</a>
      </div>
    }
    if not @siblings.is_empty() {
      <p id="siblings">"By an exception, she’s also the mother of {phrases.calves(@siblings)}."</p>
    }
    for case in store.cases if @narrowed.has(case.calf) {
      <p class="narrowed">
        <CalfPlate case={case}/>
        <span>
          "{cow} is ruled out for calf {case.calf}. " <strong>"{case.standing.label}."</strong>
        </span>
      </p>
    }
  </section>
}

pub view DoubtNotice(calf: CalfNumber, doubt: Doubt) {
  fn keep() {
    store.keep_mother(calf, doubt.mother)
    Window.focus("verdict")
  }

  <div id="doubt" class="alert warning">
    <p>{phrases.doubt_reason(doubt)}</p>
    <button on.click={keep()}>"Keep {doubt.mother} as mother"</button>
  </div>
}

// Confirms any cow, including one that no watcher saw with the calf, or one that has a calf.
pub view CowDialog(calf: CalfNumber, tag: Str, on.close) {
  var typed: Text = tag
  var exception: Exception? = none

  live cow = names.read_cow(@typed).map(it => store.current.spell(it))
  live her_calves = store.current.decisions.calves_of(@cow else "")
  live can_confirm = @cow is not none and (@her_calves.is_empty() or @exception is not none)

  // An exception is given for one cow, and doesn't carry over to the next that's typed.
  fn choose(text: Str) { (@typed, @exception) = (text, none) }

  fn submit() {
    chosen = copy (@cow else return)
    reason = @exception
    on.close()
    confirm(calf, chosen, reason)
  }

  <dialog.Dialog aria-labelledby="cow-dialog" on.close={on.close()}>
    <form on.submit={submit()}>
      <h2 id="cow-dialog">"Confirm the mother of calf {calf}"</h2>
      <CowField label="Mother’s tag" text={@typed} on.change={choose(value)}/>
      if not @her_calves.is_empty() {
        <fieldset>
          <legend>
            "She’s already the mother of {phrases.calves(@her_calves)}. What’s the exception?"
          </legend>
          for choice in Exception.all {
            <label>
              <input
                type="radio"
                name="exception"
                checked={@exception == choice}
                on.change={@exception = choice}
              />
              {choice.label}
            </label>
          }
        </fieldset>
      }
      <footer>
        <button type="button" on.click={on.close()}>"Cancel"</button>
        <button class="primary" disabled={not @can_confirm}>"Confirm"</button>
      </footer>
    </form>
  </dialog.Dialog>
}
