// Every sighting so far, to search, to remove by the handful or to pass to another device.
import fields
import icons { Icon }
import extra/data_table { DataTable }
import widgets/toasts
import ../rules/example
import ../rules/notes
import ../rules/sightings { Sighting }
import ../rules/spelling
import ../store
import ./asking
import ./sharing
import ./tags { CowTag }

// `night` is what the times are sorted by, and `sought_as` lets a search for S4 find S04.
data Row {
  id: Text,
  night: Int,
  time: Text,
  watcher: Text,
  calf: Int,
  cow: Text,
  sought_as: Text,
  sign: Text,
}

Row is fields.Fields

fn row_id(sighting: Sighting) -> Text {
  "{sighting.watcher.key} {sightings.clock_text(sighting.minute)} {sighting.calf} {sighting.cow}"
}

fn row_for(sighting: Sighting, sought_as: Str) -> Row {
  Row {
    id: row_id(sighting),
    night: sightings.since_noon(sighting.minute),
    time: sightings.clock_text(sighting.minute),
    watcher: sighting.watcher.text,
    calf: sighting.calf,
    cow: sighting.cow,
    sought_as,
    sign: if sighting.is_struck_out { "Struck out" } else { sighting.sign.label },
  }
}

fn copy_notes() {
  text = notes.write(example.real_sightings(store.current))
  if text.is_empty() {
    return toasts.show("There’s nothing to send. Made-up and struck-out sightings stay here.")
  }

  sharing.copy_text(text, notice: "Copied. Paste them into Notes on the other device.")
}

pub view LogbookTable() {
  var query = data_table.Query {}

  live cows = Set.of(store.current.cows())
  live sought = spelling.other_spellings(@query.search, @cows)
  live rows = store.current.logbook.entries.map((_, it) => row_for(it, @sought.get(it.cow) else ""))
  live columns = [
    data_table.column("night", "Time", searchable: false, also_shows: ["time"]),
    data_table.column("watcher", "Watcher", filter: true),
    data_table.column("calf", "Calf"),
    data_table.column("cow", "Cow", also_shows: ["sought_as"]),
    data_table.column("sign", "Seen", filter: true),
  ]
  live table = data_table.table(
    @rows,
    row => row.id,
    @columns,
    @query,
    default_sort: "-night",
    selectable: true,
    on.query: @query = value,
  )

  action remove_selected() {
    skip if running

    chosen = Set.of(@table.selected_rows().map(row => row.id))
    question = "Remove {chosen.size.with_noun("sighting", "sightings")}?"
    detail = "Confirmed mothers stay as they are. To keep a doubtful sighting from coming back with a copy of the notes, strike it out instead."
    if not await asking.is_agreed(question, detail, "Remove") { return }

    store.remove_sightings(
      store.current.logbook.entries.values().filter(it => chosen.has(row_id(it))).map(it => it.id())
    )
    @table.clear_selection()
  }

  <section class="panel stack">
    <header class="row">
      <h2>"{@rows.size.with_noun("sighting", "sightings")} so far"</h2>
      <button class="end" disabled={@rows.is_empty()} on.click={copy_notes()}>
        <Icon name={icons.copy_icon}/>"Copy for another device"
      </button>
    </header>
    <DataTable
      table={@table}
      label="Sightings"
      empty="Sightings will be listed here as they come in."
      cards={false}
    >
      view cell(row, field) {
        match field {
          "night" => "{row.time}"
          "calf" => <a href="?calf={row.calf}">"{row.calf}"</a>
          "cow" => <CowTag cow={row.cow}/>
          else => "{@table.cell_text(row, field)}"
        }
      }
      view buttons() {
        if not @table.selected.is_empty() {
          <button class="danger" on.click={remove_selected()}>"Remove selected"</button>
        }
      }
    </DataTable>
  </section>
}
