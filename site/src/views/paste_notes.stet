// A box for many notes at once, which shows how each line is read before anything is added.
import ../rules/example
import ../rules/intake { Entry }
import ../rules/notes
import ../rules/phrases
import ../rules/sightings
import ../store

pub view PasteNotes() {
  var report = ""

  live lines = notes.read(store.draft)
  live entries = intake.preview(store.current, @lines)
  live readable = notes.readable(@lines)

  fn write(text: Text) {
    store.set_draft(text)
    @report = ""
  }

  fn add() {
    receipt = store.add_notes(@lines)
    @report = "Added {receipt.added.with_noun("sighting", "sightings")}."
    if receipt.copies > 0 {
      @report += " Left out {receipt.copies.with_noun("copy", "copies")}."
    }

    if receipt.corrected > 0 {
      @report += " What was corrected on the other device is still in the box."
    }

    if receipt.unreadable > 0 { @report += " What couldn’t be read is still in the box." }
    store.set_draft(receipt.left_over)
  }

  <form class="panel stack wide" on.submit={add()}>
    <h2>"Paste or type notes"</h2>
    <p id="notes-help" class="muted">
      "Write a watcher’s name and a colon. Below it, give each sighting a line with the time, the "
      "calf, the cow, and suckling, following or near. With no word, it means following."
    </p>
    <textarea
      aria-label="Notes to add"
      aria-describedby="notes-help"
      spellcheck="false"
      placeholder={"Máret:\n22:14 17 S4 suckling\n22:20 8 G2"}
      value={store.draft}
      on.input={write(value)}
    ></textarea>
    <div class="row">
      <button class="primary" disabled={@readable.is_empty()}>"Add these notes"</button>
      if store.current.is_example and store.draft.is_empty() {
        <button type="button" on.click={write(example.later_notes)}>
          "Try some example notes"
        </button>
      }
      <p id="report" role="status">{@report}</p>
    </div>
    if not @entries.is_empty() {
      <ul aria-label="How the notes are read">
        for entry in @entries key entry.line.number { <PreviewRow entry={entry}/> }
      </ul>
    }
  </form>
}

view PreviewRow(entry: Entry) {
  <li>
    match entry.outcome {
      :fresh(seen, cautions) => {
        <span class="badge success">"New"</span>
        <p>
          "{seen.watcher.text} saw {phrases.sighting_text(seen)} at {sightings.clock_text(seen.minute)}"
          for i, caution in cautions key i { <small class="warning">{caution}</small> }
        </p>
      }
      :repeat(first, is_corrected) => {
        <span class="badge">"Copy"</span>
        <p>
          {entry.line.text}
          <small class="muted">
            if first.is_struck_out {
              "It was struck out, and stays so."
            } else if is_corrected {
              "It counts once, as corrected to {phrases.sighting_text(first)}."
            } else {
              "It counts once, as {first.watcher.text}’s “{first.sign.name}”."
            }
          </small>
        </p>
      }
      :corrected_elsewhere(here, there) => {
        <span class="badge warning">"Differs"</span>
        <p>
          <strong>"Corrected on the other device"</strong>
          <small>
            "{here.watcher.text}’s sighting at {sightings.clock_text(here.minute)} is "
            "{phrases.sighting_text(there)} there, and {phrases.sighting_text(here)} here."
          </small>
          <a href="?calf={here.calf}">"Go to calf {here.calf}"</a>
        </p>
      }
      :unreadable(problem) => {
        <span class="badge danger">"Line {entry.line.number}"</span>
        <p>{entry.line.text} <small class="danger">{problem.advice}</small></p>
      }
    }
  </li>
}
