// Putting right a sighting that a watcher misread.
import router
import widgets/dialog
import ../address
import ../rules/names { CalfNumber }
import ../rules/sightings { Sighting, Sign, Uncorrected }
import ../store
import ./sighting_fields { CowField, SignChoice, advice }

table explain(refusal: Uncorrected) -> Str {
  :out_of_date   => "Another tab has changed or removed this sighting, so nothing was saved. Cancel, and look again."
  :would_be_copy => "This watcher already noted that calf and cow at this minute, so nothing was saved. A copy counts once, so strike this sighting out, or remove it in Notes."
}

// `shown` is the sighting as it was when the dialog opened. This isn't a form, so that Enter in a
// field can't save a correction that's half made.
pub view CorrectionDialog(shown: Sighting, on.close) {
  var calf = "{shown.calf}"
  var cow: Text = shown.cow
  var sign = shown.sign
  var warning = ""

  fn warn(text: Str) { @warning = text }

  fn save() {
    number = names.read_calf(@calf) else return warn(advice(:no_calf))
    tag = names.read_cow(@cow) else return warn(advice(:no_cow))
    store.correct_sighting(shown, number, tag, @sign) catch refusal {
      return warn(explain(refusal))
    }

    on.close()
    if address.calf != number {
      router.push("?calf={number}")
      Window.focus("case")
    }
  }

  <dialog.Dialog aria-labelledby="correction-dialog" on.close={on.close()}>
    <div class="stack">
      <h2 id="correction-dialog">
        "Correct {shown.watcher.text}’s sighting at {sightings.clock_text(shown.minute)}"
      </h2>
      <label>
        "Calf’s number" <input inputmode="numeric" autocomplete="off" value={edit @calf}/>
      </label>
      <CowField label="Cow’s tag" text={@cow} on.change={@cow = value}/>
      <SignChoice sign={edit @sign}/>
      if not @warning.is_empty() { <p class="warning" role="alert">{@warning}</p> }
    </div>
    <footer>
      <button on.click={on.close()}>"Cancel"</button>
      <button class="primary" on.click={save()}>"Save correction"</button>
    </footer>
  </dialog.Dialog>
}
