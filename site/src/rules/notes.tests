import ./helpers { add_alone }
import ./names { CalfNumber }
import ./ranges
import ./sightings { Sign }

fn describe(notes: Str) -> List<Text> {
  read(notes).map(line => match line.reading {
    :note(Note { sighting: it, .. }) =>
      "{it.watcher.text} {it.minute} {it.calf} {it.cow} {it.sign.name}"
    :problem(problem) => problem.name
  })
}

test "notes are read however they're spaced, and a note with no sign means following" {
  expect describe("Máret Sara :\r\n\n 0:05, #17;\ts4 Suckles\n01.00 3 K2\nNils: 23:59 9 g1 near")
    == ["Máret Sara 5 17 S4 suckling", "Máret Sara 60 3 K2 following", "Nils 1439 9 G1 near"]
}

test "nothing is guessed from a line that's unclear" {
  expect describe("22:14 17 S4") == ["no_watcher"]
  for (line, problem) in [
    ("17 S4", Problem.no_time),
    ("24:00 17 S4", :no_time),
    ("22:60 17 S4", :no_time),
    ("22:1 17 S4", :no_time),
    ("22:14: 17 S4", :no_time),
    ("22:14 S4 17", :no_calf),
    ("22:14 17", :no_cow),
    ("22:14 17 suckling", :no_cow),
    ("22:14 17 S4?", :no_cow),
    ("22:14 17 S 4", :unknown_sign),
    ("22:14 17 S4 not following", :unknown_sign),
    ("22:14 17 S4 following S5", :unknown_sign),
    ("22:14 17 S4 (I think)", :unknown_sign),
    ("22:14 17 (was 71 S4 near)", :no_cow),
    ("22:14 17 S4 (was 71 S4 near", :bad_wording),
    ("22:14 17 S4 (was 71 near)", :bad_wording),
    ("22:14 17 S4 (was 71 S4 far)", :bad_wording),
    ("22:14 17 S4 (was 71 S4 near, 7 S4)", :bad_wording),
    ("22:14 17 S4 (was 71 S4, then )", :bad_wording),
  ] {
    expect describe("Nils:\n{line}\n1:00 1 A") == [problem.name, "Nils 60 1 A following"]
  }
}

test "notes under a name with no colon don't go to the watcher above" {
  expect describe("Nils:\nMáret\n22:14 17 S4") == ["no_time", "no_watcher"]
}

test "notes under a heading that begins with a digit don't go to the watcher above" {
  expect describe("Nils:\n2. Máret:\n22:14 17 S4") == ["no_time", "no_watcher"]
  expect describe("Nils:\n2. Máret\n22:14 17 S4") == ["no_time", "no_watcher"]
  expect describe("Nils:\n22:00 Máret:\n22:14 17 S4") == ["no_calf", "no_watcher"]
  expect describe("Nils:\n22:00 Máret: 22:10 8 G2\n22:14 17 S4") == ["no_calf", "no_watcher"]
}

test "however a heading is written, the notes under it are its watcher's, or else they wait" {
  lead = each("", "2. ", "2.", "2) ", "2 ", "- ", "22:00 ", "22.00-23.00 ", "12.07.2026, ")
  name = each("Máret", "Máret Sara", "MÁRET", "M", "Máret 2")
  end = each("", ":", " :", ".", " -", " (north fence)", ":22:10 8 G2")
  under = describe("Nils:\n{lead}{name}{end}\n22:14 17 S4").last()
  expect under == "{name} 1334 17 S4 following" or under == "no_watcher"
}

test "a mark that can't be seen doesn't make another watcher, so her copies still count once" {
  name =
    each("Má\u{200b}ret", "Máret\u{200e}", "\u{2068}Máret\u{2069}", "Má\u{ad}ret", "Máret \u{200e}")
  seen = readable(read("Máret: 22:14 17 S4\n{name}: 22:14 17 S4"))
  expect seen.size == 2 and seen[0].sighting.id() == seen[1].sighting.id()
}

test "what's left over keeps its watcher" {
  lines = read("Nils:\n1:00 1 A\n1:05 2\n1:06 3\nInga: 1:00 4 B\nÁnte: 5 C")
  expect left_over(lines) == "Nils:\n1:05 2\n1:06 3\nInga:\nÁnte: 5 C\n"
}

test "what's left over keeps its watcher below a remark" {
  lines = read("Nils:\n1:05 2\nMáret:\n1:00 1 A\nfog came in\n22:14 17 S4")
  expect left_over(lines) == "Nils:\n1:05 2\nMáret:\nfog came in\n22:14 17 S4\n"
}

// Good lines, slips, a name with no colon, and remarks.
table Pasted | text: Str {
  nils       | "Nils:"
  inga       | "Inga:"
  note       | "1:00 1 A"
  named_note | "Ánte: 1:01 2 B"
  slip       | "1:02 3 C?"
  named_slip | "Inga: 1:03 4 D?"
  no_colon   | "Máret"
  remark     | "fog came in"
  labeled    | "Weather: clear"
}

fn mend(text: Str) -> Text {
  text
    .replace("?", "")
    .replace("Máret", "Máret:")
    .replace("fog came in", "")
    .replace("Weather: clear", "")
}

test "mending what's left over gives the same sightings as mending the notes first" (
  pasted: List<Pasted>,
) {
  notes = pasted.map(line => line.text).join("\n")
  lines = read(notes)
  in_two_goes = readable(lines) + readable(read(mend(left_over(lines))))
  at_once = readable(read(mend(notes)))
  expect Set.of(in_two_goes.map(it => it.sighting.id()))
    == Set.of(at_once.map(it => it.sighting.id()))
}

test "any text can be read" (text: Text) { _ = left_over(read(text)) }

test "notes that are written out come back as copies" (
  seen: List<(Text, Minute, CalfNumber, u8, Sign)>,
) {
  var logbook = Logbook()
  for (typed, minute, calf, cow, sign) in seen {
    watcher = read_watcher(typed) else Name("Máret")
    _ = add_alone(edit logbook, Sighting { watcher, minute, calf, cow: "S{cow}", sign })
  }

  read_back = readable(read(write(logbook)))
  expect read_back.size == logbook.entries.size
  for sighting in read_back.map(it => it.sighting) {
    expect logbook.entries.get(sighting.id())?.sign == sighting.sign
  }
}

test "a sighting's earlier wordings read back as they were written, with or without their signs" (
  wordings_before: List<(CalfNumber, Sign?)>,
) {
  cow = each("S04", "WAS", "THEN", "7")
  sighting = Sighting { watcher: Name("Máret"), minute: 0, calf: 1, cow, sign: :near }
  earlier = wordings_before.map(((calf, sign)) => Wording { ..sighting.wording(), calf, sign })
  note = Note { sighting, earlier }
  var logbook = Logbook()
  expect logbook.add(note, [note])
  expect readable(read(write(logbook))) == [note]
}

test "a sighting that's struck out isn't passed on" {
  var logbook = Logbook()
  seen = readable(read("Nils:\n1:00 1 A\n1:05 2 B near"))
  for note in seen { _ = logbook.add(note, seen) }
  logbook.set_struck_out(seen[0].sighting.id(), true)
  expect write(logbook) == "Nils:\n01:05 2 B near\n"
}

test "a cow can't be given a tag that notes can't name" {
  expect names.read_cow("Near") is none
  expect ranges.read_cows("ABCDEFGHIJKLMNO9-10") fails ranges.Unreadable { .. }
}

// The page's fields read a tag with read_cow, and a family's list with read_cows.
test "every cow that can be entered can be named in a note" (typed: Text, last: u8) {
  word = each(typed, "S4", "ABCDEFGHIJKLMNO1", "suckling", "Follows", "NEARBY")
  var cows = ranges.read_cows(each(word, "{word}-{last}")) catch _ { [] }
  if names.read_cow(word) is some(cow) { cows.push(cow) }
  for cow in cows {
    expect describe("Nils: 1:00 1 {cow} near") == ["Nils 60 1 {cow} near"]
  }
}
