// Where the watchers' notes come in.
import ./logbook { LogbookTable }
import ./one_sighting { OneSighting }
import ./paste_notes { PasteNotes }

pub view NotesScreen() {
  <div class="screen stack">
    <h1 class="sr-only">"Watchers’ notes"</h1>
    <div class="columns">
      <PasteNotes/>
      <OneSighting/>
    </div>
    <LogbookTable/>
  </div>
}
