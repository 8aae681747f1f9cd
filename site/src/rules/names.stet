// What calves, cows and people are called, and how each is read from what someone typed.
import unicode
import ./sightings

// The temporary number on a calf's collar, which has up to four digits.
pub type CalfNumber = Int where 1 <= it <= 9999

// What a cow is known by, such as S12. It's kept in capitals, so s12 is the same cow.
pub type CowTag = Text

pub const longest_tag = 16

// What someone would see of the text, with single spaces between its words. Text that's copied from
// a message can have marks that nobody sees, and they spell nothing.
pub fn tidy(typed: Str) -> Text {
  unicode.words(unicode.split_where(typed, unicode.is_default_ignorable).join("")).join(" ")
}

pub fn read_calf(typed: Str) -> CalfNumber? {
  word = tidy(typed)
  CalfNumber.of(try (word.strip_prefix("#") else word).parse_digits(10))
}

// A tag is one word of letters and digits. It can't be a word such as "near", or a note that leaves
// out its cow would seem to name one.
pub fn read_cow(word: Str) -> CowTag? {
  tag = unicode.nfc(unicode.upper(tidy(word)))
  if not (1 <= tag.char_count() <= longest_tag) { return none }
  if sightings.read_sign(tag) is not none { return none }
  for character in tag.chars {
    if not unicode.is_letter(character) and not character.is_digit() { return none }
  }

  tag
}

// A tag without the zeros at the front of its numbers. Tags that have the same key are one cow.
pub fn cow_key(tag: Str) -> Text {
  // A number that has nothing but zeros keeps one, so that S0 isn't S.
  var key = "", lone_zero = "", is_past_front = false
  for character in tag.chars {
    if character == '0' and not is_past_front {
      lone_zero = "0"
      continue
    }

    is_past_front = character.is_digit()
    if not is_past_front { key.add(lone_zero) }
    key.push_char(character)
    lone_zero = ""
  }

  key + lone_zero
}

// A watcher's or a family's name. Two spellings have the same key if they differ only in capitals,
// spaces and marks that can't be seen.
pub type Name { pub readonly text: Text, pub readonly key: Text }

pub fn Name.new(typed: Str) -> Name { spelled(tidy(typed)) }

fn spelled(text: Str) -> Name { Name { key: unicode.name_key(text), text } }

// Only the text is saved, so a key can't disagree with it.
pub Name is StandIn {
  fn stand_in(self) -> Text { @text }

  // A saved name keeps any marks, since its sightings are filed under that spelling.
  fn from_stand_in(take text: Text) -> Name? { spelled(unicode.words(text).join(" ")) }
}

// Splits a list or a note into words, wherever it has spaces, commas or semicolons.
pub fn split_words(text: Str) -> List<Text> {
  unicode.words(tidy(text).replace(",", " ").replace(";", " ")).map(word => "{word}")
}

expect read_calf("#017") == 17
expect ["", "0", "-3", "10000", "1x"].all(word => read_calf(word) is none)
expect read_cow(" čuoivvat2 ") == "ČUOIVVAT2"
expect ["", "S 4", "S-4", "S4?"].all(word => read_cow(word) is none)

expect ["S4", "S004", "S040", "S400", "007B", "Č01B002", "S000", "00A", "S"].map(cow_key)
  == ["S4", "S4", "S40", "S400", "7B", "Č1B2", "S0", "0A", "S"]

expect Name(" MÁRET  Sara").key == Name("Ma\u{301}ret sara").key
expect split_words("a,b;\tc  d") == ["a", "b", "c", "d"]
