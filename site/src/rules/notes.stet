// Watchers' notes as text. A name and a colon say whose notes follow, and each note is a line:
//
//     Máret:
//     22:14 17 S4 suckling
//     22:30 4 L4 suckling (was 44 L4 suckling, then 5 L4 near)
import unicode
import ./names { Name }
import ./sightings { Logbook, Minute, Note, Sighting, Wording }

pub table Problem | advice: Str {
  no_watcher      | "Whose note is this? Put a name and a colon above it, as in “Máret:”."
  no_time         | "Begin a note with its time, as in 22:14. A watcher’s name ends with a colon."
  no_calf         | "After the time comes the calf’s number, from 1 to 9999."
  no_cow          | "After the calf comes the cow’s tag, in letters and digits, such as S4."
  unknown_sign    | "After the cow, write suckling, following or near, or nothing."
  bad_wording     | "Write what a sighting was before its corrections as in (was 44 L4 near, then 5 L4 near)."
}

pub type Reading = note(Note) | problem(Problem)

// A watcher's name, and the number of the line that it's on.
pub data Heading { number: Int, name: Name }

// A line that isn't blank, or just a name. `heading` is the last one on it or above it, and `text`
// leaves that out.
pub data Line { key number: Int, text: Text, heading: Heading?, reading: Reading }

// Reads 22:14, or 22.14 as it's written in the Nordic countries.
pub fn read_time(word: Str) -> Minute? {
  spelled = word.replace(".", ":")
  (before, some(after)) = spelled.cut(':') else return none
  (hours, minutes) = (try before.parse_digits(10), try after.parse_digits(10))
  if before.size > 2 or after.size != 2 or minutes >= 60 { return none }
  Minute.of(hours * 60 + minutes)
}

// A watcher's name begins with a letter and has no colon, so it can't be mistaken for a note.
pub fn read_watcher(typed: Str) -> Name? {
  name = Name(typed)
  for first in name.text.chars {
    return if unicode.is_letter(first) and not name.text.has(':') { name } else { none }
  }

  none
}

fn read_sighting(text: Str, watcher: Name?) -> Sighting fails Problem {
  words = names.split_words(text)
  minute = read_time(words.get(0) else "") else fail Problem.no_time
  calf = names.read_calf(words.get(1) else "") else fail Problem.no_calf
  cow = names.read_cow(words.get(2) else "") else fail Problem.no_cow
  sign = sightings.read_sign(words.get(3) else "following") else fail Problem.unknown_sign
  if words.size > 4 { fail Problem.unknown_sign }
  Sighting { watcher: watcher else fail Problem.no_watcher, minute, calf, cow, sign }
}

// Here, a sign that's left out isn't known.
fn read_wording(text: Str, now: Sighting) -> Wording? {
  words = names.split_words(text)
  if not (2 <= words.size <= 3) { return none }
  Wording {
    ..now.wording(),
    calf: try names.read_calf(words[0]),
    cow: try names.read_cow(words[1]),
    sign: if words.size == 3 { try sightings.read_sign(words[2]) } else { none },
  }
}

fn read_note(text: Str, watcher: Name?) -> Note fails Problem {
  (now, rest) = text.cut_text(" (was ")
  sighting = read_sighting(now, watcher)
  bracketed = rest else return Note { sighting }
  var earlier = List<Wording>()
  for part in (bracketed.strip_suffix(")") else fail Problem.bad_wording).split_text(", then ") {
    earlier.push(read_wording(part, sighting) else fail Problem.bad_wording)
  }

  Note { sighting, earlier }
}

// Splits "Máret: 22:14 17 S4" into the watcher and the rest, which may be empty. A remark such as
// "Weather: fog" names no watcher.
fn cut_watcher(line: Str) -> (Name, Text)? {
  spaced = "{line} "
  (before, some(after)) = spaced.cut_text(": ") else return none
  rest = after.trim()
  if not rest.is_empty() and may_be_heading(rest) { return none }
  (try read_watcher(before), "{rest}")
}

// Whether a word has letters, and is neither a sign nor a tag such as S4.
fn may_be_name(word: Str) -> Bool {
  is_numbered_tag = names.read_cow(word) is not none and word[word.size - 1].is_digit()
  word.chars.any(unicode.is_letter) and not is_numbered_tag and sightings.read_sign(word) is none
}

// Whether a line may be a name that lacks its colon, or has a number in front. What follows such a
// line isn't given to the last watcher.
fn may_be_heading(line: Str) -> Bool {
  words = names.split_words(line)
  begins_as_note =
    words is [time, calf, ..] and read_time(time) is not none and names.read_calf(calf) is not none

  not line[0].is_digit()
    or words.any(word => word.strip_suffix(":") is some(rest) and read_time(rest) is none)
    or (not begins_as_note and words.any(may_be_name))
}

pub fn read(notes: Str) -> List<Line> {
  var lines = List<Line>(), heading: Heading? = none, watcher: Name? = none
  for index, typed in notes.lines() {
    var text = names.tidy(typed)
    if cut_watcher(text) is some((name, rest)) {
      (heading, watcher, text) = (Heading { number: index + 1, name }, name, rest)
    }

    if text.is_empty() { continue }

    if may_be_heading(text) { watcher = none }

    reading = Reading.note(read_note(text, watcher)) catch problem { Reading.problem(problem) }
    lines.push(Line { number: index + 1, text, heading, reading })
  }

  lines
}

// The notes on the lines that could be read.
pub fn readable(lines: [Line]) -> List<Note> {
  lines.filter_map(line => if line.reading is :note(note) { note } else { none })
}

// The lines that couldn't be read, and those whose numbers are `held`, under their watchers' names.
pub fn left_over(lines: [Line], held: Set<Int> = Set()) -> Text {
  var text = "", last: Heading? = none
  for line in lines {
    if line.reading is :note(_) and not held.has(line.number) { continue }
    if line.heading is some(heading) and heading != last { text.add("{heading.name.text}:\n") }
    last = line.heading
    text.add("{line.text}\n")
  }

  text
}

fn write_wording(it: Wording) -> Text {
  if it.sign is some(sign) { "{it.calf} {it.cow} {sign.name}" } else { "{it.calf} {it.cow}" }
}

// The sightings that aren't struck out, as notes that another device can read.
pub fn write(logbook: Logbook) -> Text {
  var counted = logbook.entries.values().filter(sighting => not sighting.is_struck_out)
  counted.sort_by(it => (it.watcher.key[..], sightings.since_noon(it.minute)))

  var text = "", heading = ""
  for it in counted {
    if it.watcher.key != heading { text.add("{it.watcher.text}:\n") }
    heading = it.watcher.key
    text.add("{sightings.clock_text(it.minute)} {write_wording(it.wording())}")
    earlier = logbook.note_for(it.id()).earlier
    if not earlier.is_empty() {
      text.add(" (was {earlier.map(write_wording).join(", then ")})")
    }

    text.add("\n")
  }

  text
}
