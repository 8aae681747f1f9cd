// What calves, cows and people are called, and how each is read from what someone typed.
import unicode
import ./sightings

// The temporary number on a calf's collar, which has up to four digits.
pub type CalfNumber = Int where 1 <= it <= 9999

// What a cow is known by, such as S12. It's kept in capitals, so s12 is the same cow.
pub type CowTag = Text

pub const longest_tag = 16

pub fn read_calf(word: Str) -> CalfNumber? {
  digits = word.trim().strip_prefix("#") else word.trim()
  CalfNumber.of(try digits.parse_digits(10))
}

// A tag is one word of letters and digits. It can't be a word such as "near", or a note that leaves
// out its cow would seem to name one.
pub fn read_cow(word: Str) -> CowTag? {
  tag = unicode.nfc(unicode.upper(unicode.trim(word)))
  if not (1 <= tag.char_count() <= longest_tag) { return none }
  if sightings.read_sign(tag) is not none { return none }
  for character in tag.chars {
    if not unicode.is_letter(character) and not character.is_digit() { return none }
  }

  tag
}

// A watcher's or a family's name. Two spellings have the same key if they differ only in capitals
// and spaces.
pub type Name { pub readonly text: Text, pub readonly key: Text }

pub fn Name.new(typed: Str) -> Name {
  text = unicode.words(typed).join(" ")
  Name { key: unicode.name_key(text), text }
}

// Only the text is saved, so a key can't disagree with it.
pub Name is StandIn {
  fn stand_in(self) -> Text { @text }

  fn from_stand_in(take text: Text) -> Name? { Name(text) }
}

// Splits a list or a note into words, wherever it has spaces, commas or semicolons.
pub fn split_words(text: Str) -> List<Text> {
  unicode.words(text.replace(",", " ").replace(";", " ")).map(word => "{word}")
}

expect read_calf("#017") == 17
expect ["", "0", "-3", "10000", "1x"].all(word => read_calf(word) is none)
expect read_cow(" čuoivvat2 ") == "ČUOIVVAT2"
expect ["", "S 4", "S-4", "S4?"].all(word => read_cow(word) is none)
expect Name(" MÁRET  Sara").key == Name("Ma\u{301}ret sara").key
expect split_words("a,b;\tc  d") == ["a", "b", "c", "d"]
