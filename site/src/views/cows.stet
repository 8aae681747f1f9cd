// Every cow that has been entered or seen, with her family and what she looks like.
import fields
import icons { Icon }
import extra/data_table { DataTable }
import widgets/toasts
import ../rules/herd { FamilyId }
import ../rules/names
import ../rules/phrases
import ../rules/spelling
import ../store
import ./asking
import ./tags { CowTag }

// `sought_as` lets a search for S4 find S04.
data Row { tag: Text, sought_as: Text, family: Text, looks: Text, calves: Text }
Row is fields.Fields

fn row_for(cow: Str, sought_as: Str) -> Row {
  Row {
    tag: cow,
    sought_as,
    family: store.current.herd.family_of(cow)?.name.text else "Not entered",
    looks: store.current.herd.looks_of(cow),
    calves: store.current.decisions.calves_of(cow).map(calf => "{calf}").join(", "),
  }
}

pub view CowTable() {
  var query = data_table.Query {}

  live cows = store.current.cows()
  live sought = spelling.other_spellings(@query.search, Set.of(@cows))
  live rows = @cows.map(cow => row_for(cow, @sought.get(cow) else ""))
  live seen = Set.of(store.current.logbook.entries.map((_, sighting) => sighting.cow))
  live columns = [
    data_table.column("tag", "Cow", also_shows: ["sought_as"]),
    data_table.column("family", "Family", filter: true),
    data_table.column("looks", "How to know her"),
    data_table.column("calves", "Confirmed calf", sortable: false),
    data_table.actions_column("Remove"),
  ]
  live table = data_table.table(@rows, row => row.tag, @columns, @query, on.query: @query = value)

  <section class="panel stack">
    <h2>{@cows.size.with_noun("cow", "cows")}</h2>
    <DataTable
      table={@table}
      label="Cows"
      empty="Cows are listed here once they’re given to a family or named in the notes."
    >
      view cell(row, field) {
        match field {
          "tag" => <CowTag cow={row.tag}/>
          "family" => <FamilyChoice cow={row.tag}/>
          "looks" => <LooksField cow={row.tag} looks={row.looks}/>
          "calves" => "{row.calves}"
          else => if row.calves.is_empty() and not @seen.has(row.tag) {
            <button
              class="ghost icon"
              aria-label="Remove {row.tag}"
              on.click={store.remove_cow(row.tag)}
            >
              <Icon name={icons.trash_2}/>
            </button>
          }
        }
      }
    </DataTable>
  </section>
}

// This waits for Enter or for the focus to leave, since saving may sort or search the row away.
view LooksField(cow: names.CowTag, looks: Text) {
  var typed: Text? = none

  task keep_typing {
    run while @typed is not none

    await asking.before_leaving()
  }

  fn save(text: Str) {
    store.set_looks(cow, text.trim())
    @typed = none
  }

  <input
    aria-label="How to know {cow}"
    value={@typed else looks}
    on.input={@typed = if value == looks { none } else { value }}
    on.change={save(value)}
  />
}

pub view FamilyChoice(cow: names.CowTag) {
  action choose(family: FamilyId?) {
    skip if running

    is_moved = await asking.minding_marks(
      "Change the family of {cow}?",
      "Change",
      agreed => store.set_family(cow, family, agreed),
    ) catch _ {
      return toasts.show("That family has been removed in another tab.", kind: :warning)
    }

    calves = store.current.decisions.calves_of(cow)
    if is_moved and not calves.is_empty() {
      toasts.show("{cow} takes {phrases.calves(calves)} with her.")
    }
  }

  <select
    aria-label="Family of {cow}"
    value={store.current.herd.owner_of(cow)}
    on.change={choose(value)}
  >
    <option value="">"Not entered"</option>
    for family in store.current.herd.all_families() {
      <option value="{family.id}">{family.name.text}</option>
    }
  </select>
}
