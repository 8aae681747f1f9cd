// Lists with ranges in them, such as "1-40, 45" for calves or "S1-S12 S20" for cows.
import unicode
import ./names { CalfNumber, CowTag }

pub data Unreadable { word: Text }

// A range may have spaces round its dash, but doesn't reach past a comma or the end of a line.
fn split_list(text: Str) -> List<Text> {
  one_line = names.tidy(text.replace("\n", ",")).replace("–", "-")
  names.split_words(one_line.replace(" -", "-").replace("- ", "-"))
}

// Splits "S12" into "S" and "12".
fn split_tag(tag: Str) -> (Str, Str) { unicode.split_suffix_where(tag, it => it.is_digit()) }

// A key that puts S2 before S10.
pub fn tag_order(tag: Str) -> (Text, Int, Text) {
  (letters, digits) = split_tag(tag)
  (letters, digits.size, digits)
}

fn calf_range(word: Str) -> List<CalfNumber>? {
  (from, to) = word.cut('-')
  (first, last) = (try names.read_calf(from), try names.read_calf(to else from))
  if first > last { return none }
  List.filled_by(last - first + 1, step => first + step)
}

// The numbers in a range of tags have up to four digits, and keep any zeros in front.
fn cow_range(word: Str) -> List<CowTag>? {
  (from, to) = word.cut('-')
  first_tag = try names.read_cow(from)
  last_tag = try names.read_cow(to else return [first_tag])
  (letters, first) = split_tag(first_tag)
  (last_letters, last) = split_tag(last_tag)
  if names.cow_key(last_letters) != names.cow_key(letters) and not last_letters.is_empty() {
    return none
  }

  var tags = List<CowTag>()
  for number in try calf_range("{first}-{last}") {
    tags.push(try names.read_cow("{letters}{number.zero_pad(first.size)}"))
  }

  tags
}

pub fn read_calves(text: Str) -> Set<CalfNumber> {
  var calves = Set<CalfNumber>()
  for word in split_list(text) {
    for calf in calf_range(word) else fail Unreadable { word } { calves.add(calf) }
  }

  calves
}

pub fn read_cows(text: Str) -> List<CowTag> {
  var cows = List<CowTag>()
  for word in split_list(text) { cows.append(cow_range(word) else fail Unreadable { word }) }
  cows
}

pub fn write_calves(calves: Set<CalfNumber>) -> Text {
  var runs = List<(Int, Int)>()
  for calf in calves.keys().sorted() {
    if runs.last()?.1 == calf - 1 { runs[runs.size - 1].1 = calf } else { runs.push((calf, calf)) }
  }

  runs.map(((first, last)) => if first == last { "{first}" } else { "{first}–{last}" }).join(", ")
}

expect write_calves(read_calves("9, 1 - 3;4 2 11–12")) == "1–4, 9, 11–12"
expect read_calves("1 40-2") fails Unreadable { word: "40-2" }
expect read_cows("s8-S10, k08-10 Muzet") == ["S8", "S9", "S10", "K08", "K09", "K10", "MUZET"]
expect read_cows("07B1-7B02") == ["07B1", "07B2"]
expect read_cows("S1-G4") fails Unreadable { word: "S1-G4" }
expect read_cows("S-4") fails Unreadable { word: "S-4" }
expect read_cows("S1\n- S5") fails Unreadable { word: "-S5" }
expect tag_order("S2") < tag_order("S10") < tag_order("T1")

test "calves' numbers read back as they were written" (calves: Set<CalfNumber>) {
  expect read_calves(write_calves(calves)) == calves
}

test "a list has just what its parts have, or else it's refused" {
  first = each("1", "1-2", "1 -", "1–", "")
  second = each("5", "5 - 6", "- 5", "-5", "–5", "")
  calves = read_calves("{first}{each(",", "; ", "\n", "\r\n", " ,\n")}{second}") catch _ { return }
  expect calves == Set.of(read_calves(first).keys() + read_calves(second).keys())
}
