// What adding some notes would do, so that people can check them first.
import ./marking { Marking }
import ./notes { Line }
import ./sightings { Logbook, Note, Sighting }

// A copy comes with the sighting that it repeats. Cautions don't stop a sighting from being added.
pub type Outcome =
  | fresh(Sighting, cautions: List<Text>)
  | repeat(first: Sighting, is_corrected: Bool)
  | corrected_elsewhere(here: Sighting, there: Sighting)
  | unreadable(notes.Problem)

pub data Entry { line: Line, outcome: Outcome }

// Reasons to look twice, such as a slip of the pen, or a copy under another spelling of a name.
// `logbook` has the marking's sightings, and any that would be added before this one.
pub fn cautions(marking: Marking, logbook: Logbook, sighting: Sighting) -> List<Text> {
  var found = List<Text>()
  if not marking.handed_out.is_empty() and not marking.handed_out.has(sighting.calf) {
    found.push("Number {sighting.calf} wasn’t handed out.")
  }

  if not marking.herd.cows.is_empty() and not marking.herd.cows.has(sighting.cow) {
    found.push("{sighting.cow} isn’t among the families’ cows.")
  }

  if marking.decisions.mothers.get(sighting.calf) is some(mother) and mother.cow != sighting.cow {
    found.push("Calf {sighting.calf} is already settled, with {mother.cow} as its mother.")
  }

  for other in logbook.of_calf(sighting.calf) {
    if other.minute == sighting.minute
        and other.cow == sighting.cow
        and other.id() != sighting.id() {
      found.push("{other.watcher.text} noted the same at that minute. Is it the same watcher?")
    }
  }

  found
}

// Only a person may correct a sighting, so a correction from another device is just pointed out.
fn compare(here: Note, there: Note) -> Outcome {
  (own, sent) = (here.sighting, there.sighting)
  differs = (own.calf, own.cow, own.sign) != (sent.calf, sent.cow, sent.sign)
  if there.is_corrected() and differs and not own.is_struck_out {
    :corrected_elsewhere(own, sent)
  } else {
    :repeat(own, here.is_corrected())
  }
}

// `trial` has the marking's sightings, and those of the batch that come before this note.
fn try_adding(marking: Marking, edit trial: Logbook, note: Note, batch: [Note]) -> Outcome {
  if trial.find(note, batch) is some(here) { return compare(trial.note_for(here), note) }
  _ = trial.add(note, batch)
  :fresh(note.sighting, cautions(marking, trial, note.sighting))
}

pub fn preview(marking: Marking, lines: [Line]) -> List<Entry> {
  batch = notes.readable(lines)
  spellings = marking.spellings(batch.map(it => it.sighting.cow))
  var trial = copy marking.logbook, entries = List<Entry>()
  for line in lines {
    outcome: Outcome = match line.reading {
      :problem(problem) => :unreadable(problem)
      :note(typed) =>
        try_adding(marking, edit trial, typed.with_cow(spellings[typed.sighting.cow]), batch)
    }

    entries.push(Entry { line, outcome })
  }

  entries
}

// What became of the lines. `left_over` has those that were neither added nor copies.
pub data Receipt { added: Int, copies: Int, corrected: Int, unreadable: Int, left_over: Text }

// The notes are gone through twice. Only `add_sightings` may add to a marking's logbook, so that
// its claims cover all that comes in, but it knows nothing of lines. The preview says what becomes
// of each line, and has to come first, or it would take every note for a copy.
pub fn add(edit marking: Marking, lines: [Line]) -> Receipt {
  entries = preview(marking, lines)
  held = entries.filter(it => it.outcome is :corrected_elsewhere(_, _)).map(it => it.line.number)
  Receipt {
    added: marking.add_sightings(notes.readable(lines)),
    copies: entries.count(it => it.outcome is :repeat(_, _)),
    corrected: held.size,
    unreadable: entries.count(it => it.outcome is :unreadable(_)),
    left_over: notes.left_over(lines, held: Set.of(held)),
  }
}
