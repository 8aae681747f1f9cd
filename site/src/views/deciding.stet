// The herders' decisions: confirming a mother, making an exception, and undoing either.
import icons { Icon }
import widgets/combobox { Combobox }
import widgets/dialog
import widgets/toasts
import ../rules/decisions { Exception }
import ../rules/doubts { Doubt }
import ../rules/handouts
import ../rules/names { CalfNumber }
import ../rules/queue
import ../store
import ./asking
import ./cows { FamilyChoice }
import ./tags { CalfPlate, CowTag }
import ./wording

const most_suggestions = 8

// The page only offers what's allowed, so a refusal means that another tab got there first.
pub fn confirm(calf: CalfNumber, cow: names.CowTag, exception: Exception?) {
  store.confirm(calf, cow, exception) catch refusal {
    reason = match refusal {
      :calf_is_settled => "Calf {calf} already has a confirmed mother."
      :cow_needs_exception => "{cow} has just been confirmed for another calf."
    }

    toasts.show(reason, kind: :warning)
  }

  Window.focus("verdict")
}

// A settled calf's mother and family, and the cases that this has narrowed.
pub view Verdict(calf: CalfNumber, cow: names.CowTag) {
  // The question stays once it's answered, so that a slip can be put right.
  var asks_family = store.current.herd.owner_of(cow) is none

  live family = store.current.herd.family_of(cow)
  live siblings = store.current.decisions.calves_of(cow).filter(other => other != calf)
  live narrowed = queue.rivals(store.cases, calf, cow).map(rival => rival.calf)

  action undo() {
    skip if running

    question = "Undo the confirmation of calf {calf}?"
    _ = await asking.minding_marks(question, "Undo", agreed => store.undo(calf, cow, agreed))
  }

  <section id="verdict" class={tags.family_class(@family)} tabindex="-1" aria-label="Decision">
    <header>
      <div>
        <h2>{wording.family_text(@family)}</h2>
        <p>"The mother of calf {calf} is " <CowTag cow={cow}/></p>
      </div>
      <button on.click={undo()}>
        <Icon name={icons.undo_2}/>"Undo confirmation"
      </button>
    </header>
    if @asks_family {
      <div class="row">
        "Whose cow is {cow}?" <FamilyChoice cow={cow}/> <a href="?screen=herd">"Add a family"</a>
      </div>
    }
    if not @siblings.is_empty() {
      <p id="siblings">"By an exception, she’s also the mother of {wording.calves(@siblings)}."</p>
    }
    for case in store.cases if @narrowed.has(case.calf) {
      <p class="narrowed">
        <CalfPlate case={case}/>
        <span>
          "{cow} is ruled out for calf {case.calf}. " <strong>"{case.standing.label}."</strong>
        </span>
      </p>
    }
  </section>
}

pub view DoubtNotice(calf: CalfNumber, doubt: Doubt) {
  fn keep() {
    store.keep_mother(calf, doubt.mother)
    Window.focus("verdict")
  }

  <div id="doubt" class="alert warning">
    <p>{handouts.doubt_reason(doubt)}</p>
    <button on.click={keep()}>"Keep {doubt.mother} as mother"</button>
  </div>
}

// Confirms any cow, including one that no watcher saw with the calf, or one that has a calf.
pub view CowDialog(calf: CalfNumber, tag: Str, on.close) {
  var typed: Text = tag
  var exception: Exception? = none

  live cow = names.read_cow(@typed).map(it => store.current.spell(it))
  live her_calves = store.current.decisions.calves_of(@cow else "")
  live can_confirm = @cow is not none and (@her_calves.is_empty() or @exception is not none)

  // An exception is given for one cow, and doesn't carry over to the next that's typed.
  fn choose(text: Str) { (@typed, @exception) = (text, none) }

  fn submit() {
    chosen = copy (@cow else return)
    reason = @exception
    on.close()
    confirm(calf, chosen, reason)
  }

  <dialog.Dialog aria-labelledby="cow-dialog" on.close={on.close()}>
    <form on.submit={submit()}>
      <h2 id="cow-dialog">"Confirm the mother of calf {calf}"</h2>
      <CowField label="Mother’s tag" text={@typed} on.change={choose(value)}/>
      if not @her_calves.is_empty() {
        <fieldset>
          <legend>
            "She’s already the mother of {wording.calves(@her_calves)}. What’s the exception?"
          </legend>
          for choice in Exception.all {
            <label>
              <input
                type="radio"
                name="exception"
                checked={@exception == choice}
                on.change={@exception = choice}
              />
              {choice.label}
            </label>
          }
        </fieldset>
      }
      <footer>
        <button type="button" on.click={on.close()}>"Cancel"</button>
        <button class="primary" disabled={not @can_confirm}>"Confirm"</button>
      </footer>
    </form>
  </dialog.Dialog>
}

fn may_begin(tag: Str, start: Str) -> Bool {
  tag.starts_with(start) or names.cow_key(tag).starts_with(names.cow_key(start))
}

// A field for a cow's tag, which suggests the known cows and says whose she is.
pub view CowField(label: Str, text: Str, on.change: Text) {
  live known = store.current.cows()
  live cow = names.read_cow(text).map(it => store.current.spell(it))
  live matches = @known.filter(tag => @cow is some(start) and may_begin(tag, start))
  live is_known = @cow is some(tag) and @known.has(tag)
  live offered = if @is_known { [] } else { @matches[..min(@matches.size, most_suggestions)] }

  <div class="cow-field">
    <label>
      {label}
      <Combobox
        text={text}
        options={@offered}
        no_options=""
        autocapitalize="characters"
        on.input={on.change(value)}
        on.pick={on.change(value)}
      >
        view row(tag) {
          <CowTag cow={tag}/> " {wording.about_cow(store.current, tag)}"
        }
      </Combobox>
    </label>
    <small class="muted">
      if @cow is some(tag) {
        if @is_known {
          {wording.about_cow(store.current, tag)}
        } else {
          "A cow that’s new to this marking"
        }
      } else if text.is_blank() {
        "Letters and digits, such as S4"
      } else {
        "A tag has up to {names.longest_tag} letters and digits, and isn’t a word such as “near”."
      }
    </small>
  </div>
}
