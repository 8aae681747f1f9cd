// The families, and the dialog that adds one or changes it.
import icons { Icon }
import widgets/dialog
import widgets/toasts
import ../rules/herd { Family }
import ../rules/marking { FamilyHasMarks }
import ../rules/marks { Unasked }
import ../rules/names { Name }
import ../rules/phrases
import ../rules/ranges
import ../store
import ./asking
import ./tags

type Editing = nobody | new_family | existing(Family)

fn explain(refusal: herd.Refusal) -> Text {
  match refusal {
    :name_is_blank => "Enter the family’s name."
    :name_is_taken => "There’s already a family with that name."
    :family_is_gone => "This family has been removed or renamed in another tab."
    :cow_has_family(cow) =>
      "{cow} belongs to another family. If that’s wrong, change it in the table of cows."
  }
}

fn refuse_removal(family: Family) {
  toasts.show(
    "The {family.name.text} family can’t be removed, since a calf has its earmark.",
    kind: :warning,
  )
}

action ask_to_remove(family: Family) {
  skip if running

  if store.current.has_marks_for(family.id) { return refuse_removal(family) }
  moved = marks.marks_of(store.current).filter(it => store.current.family_of(it.calf) == family)
  var detail = "Its cows and their confirmed calves stay, with no family until you enter one."
  if not moved.is_empty() { detail.add(" {phrases.about_marks(moved)}") }
  if await asking.is_agreed("Remove the {family.name.text} family?", detail, "Remove") {
    store.remove_family(family.id, moved) catch refusal {
      match refusal {
        FamilyHasMarks(_) => refuse_removal(family)
        Unasked(_) => asking.warn_of_other_tab()
      }
    }
  }
}

pub view Families() {
  var editing = Editing.nobody

  live all = store.current.herd.all_families()

  <section id="families" class="panel stack">
    <header class="row">
      <h2>"Families"</h2>
      <button class="end" on.click={@editing = :new_family}>
        <Icon name={icons.plus}/>"Add a family"
      </button>
    </header>
    if @all.is_empty() {
      <p class="muted">"Add each family that has cows in the corral, with the cows’ tags."</p>
    }
    <ul>
      for family in @all {
        cows = store.current.herd.cows.count((_, cow) => cow.family == family.id)
        <li class={tags.family_class(family)}>
          <strong>{family.name.text}</strong>
          <span class="muted">{cows.with_noun("cow", "cows")}</span>
          <button
            class="ghost small"
            aria-label="Edit {family.name.text}"
            on.click={@editing = :existing(family)}
          >
            "Edit"
          </button>
          <button
            class="ghost small"
            aria-label="Remove {family.name.text}"
            on.click={ask_to_remove(family)}
          >
            "Remove"
          </button>
        </li>
      }
    </ul>
  </section>
  match @editing {
    :nobody => {}
    :new_family => <FamilyDialog key="new" family={none} on.close={@editing = :nobody}/>
    :existing(family) => <FamilyDialog
      key={family.id}
      family={family}
      on.close={@editing = :nobody}
    />
  }
}

view FamilyDialog(family: Family?, on.close) {
  var name: Text = family?.name.text else ""
  var cows = ""
  var problem = ""

  action save() {
    skip if running

    added = ranges.read_cows(@cows) catch unreadable {
      @problem = "“{unreadable.word}” isn’t a tag such as S4, or a range such as S1-S12."
      return
    }

    // Another tab may have opened a marking in which this id is another family's.
    if store.current.herd.family(family?.id) != family {
      @problem = explain(:family_is_gone)
      return
    }

    typed = Name(@name)
    is_saved = await asking.minding_marks(
      "Give these cows to {typed.text}?",
      "Give",
      agreed => store.save_family(family?.id, typed, added, agreed),
    ) catch refusal {
      @problem = explain(refusal)
      return
    }

    if is_saved { await on.close() }
  }

  <dialog.Dialog aria-labelledby="family-dialog" on.close={on.close()}>
    <form on.submit={save()}>
      <h2 id="family-dialog">
        if family is none { "A new family" } else { "Edit the family" }
      </h2>
      <label>"Family’s name" <input autocomplete="off" value={edit @name}/></label>
      <label>
        "Cows to add"
        <textarea
          aria-label="Cows to add"
          aria-describedby="cows-hint"
          placeholder="S1-S12, S20"
          spellcheck="false"
          value={edit @cows}
        ></textarea>
        <small id="cows-hint">"The tags that the watchers will write in their notes."</small>
      </label>
      if not @problem.is_empty() { <p class="danger" role="alert">{@problem}</p> }
      <footer>
        <button type="button" on.click={on.close()}>"Cancel"</button>
        <button class="primary">"Save family"</button>
      </footer>
    </form>
  </dialog.Dialog>
}
