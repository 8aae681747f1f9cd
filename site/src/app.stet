import site
import widgets/dialog
import widgets/toasts
import ./address
import ./rules/decisions
import ./rules/example
import ./rules/herd
import ./rules/marking
import ./rules/sightings
import ./store
import ./views/asking
import ./views/calf
import ./views/correcting
import ./views/cows
import ./views/deciding
import ./views/earmarking_screen { EarmarkingScreen }
import ./views/families
import ./views/frame { Frame }
import ./views/herd_screen { HerdScreen }
import ./views/lists_screen { ListsScreen }
import ./views/notes_screen { NotesScreen }
import ./views/notices
import ./views/paste_notes
import ./views/queue_screen { QueueScreen }

// A corral seldom has a signal, so the page keeps a copy of itself.
const config = site.Config { base: "./", offline: site.Offline { files: ["icon.svg"] } }

// Only the views that have a Confirm or an Undo button change a calf's mother.
claim never uses decisions.Decisions.confirm except [deciding.confirm]
claim never uses deciding.confirm except [calf.ConfirmFooter, deciding.CowDialog]
claim never uses decisions.Decisions.undo except [deciding.Verdict]

// A mother is kept against later sightings only from the view that has the Keep button.
claim never uses decisions.Decisions.keep_mother except [deciding.DoubtNotice]

// A cow's family settles her calf's, so only the views where people choose it may set it. The
// example brings its own herd.
claim never uses marking.Marking.set_family except [cows.FamilyChoice]
claim never uses marking.Marking.save_family except [families.FamilyDialog, example.new]
claim never uses herd.Herd.set_family except [cows.FamilyChoice, families.FamilyDialog, example.new]
claim never uses marking.Marking.remove_cow except [cows.CowTable]

// A record is made only from the view that has its button.
claim never uses marking.Marking.earmark except [earmarking_screen.EarmarkButton]
claim never uses marking.Marking.let_go except [earmarking_screen.LetGoButton]

// A sighting is corrected only from the dialog that has the Save correction button.
claim never uses sightings.Logbook.correct except [correcting.CorrectionDialog]

// A marking is never replaced without asking, and nor is a family, a sighting or a record removed.
claim before store.replace_with(_) { dialog.confirm returned true }
claim before marking.Marking.remove_family(_, _) { dialog.confirm returned true }
claim before marking.Marking.remove_sightings(_, _) { dialog.confirm returned true }
claim before marking.Marking.take_back(_, _, _) { dialog.confirm returned true }

// Every question goes through the one function that looks at the marking again after a yes.
claim never uses dialog.confirm except [asking.is_agreed]

// Only the box itself, another try at saving it and a new marking can change what's in the box.
claim never uses store.set_draft except [
  paste_notes.PasteNotes,
  notices.Notices,
  store.replace_with,
]

// Nothing goes round those rules by writing to the browser's storage itself. `set_draft` has claims
// of its own, which keep it away from the marking.
claim never uses Storage.set except [store.replace_with, store.change, store.set_draft]

view Page() {
  <Frame>
    match address.screen {
      :queue => <QueueScreen/>
      :notes => <NotesScreen/>
      :lists => <ListsScreen/>
      :herd => <HerdScreen/>
      :earmarking => <EarmarkingScreen/>
    }
  </Frame>
  <dialog.ConfirmDialog/>
  <toasts.ToastList/>
}
