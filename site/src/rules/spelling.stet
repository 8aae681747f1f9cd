// Which cow a tag means, when people write her zeros in different ways.
import ./names { CowTag, cow_key }

// Gives each typed tag its cow's first spelling, among the known tags and then the typed ones. A
// known tag always means itself, since an old marking may have two spellings.
pub fn respell(typed: [CowTag], known: Set<CowTag>) -> List<CowTag> {
  claim result.size == typed.size
  claim every i, tag in typed {
    cow_key(result[i]) == cow_key(tag) and if known.has(tag) { result[i] == tag }
  }

  // A spelling that's new was typed, and is the only one that its cow has.
  claim every tag in result {
    known.has(tag)
      or (typed.has(tag)
        and (every other in known { cow_key(other) != cow_key(tag) })
        and every other in result { other == tag or cow_key(other) != cow_key(tag) })
  }

  (first_known, first_typed) = (first_spellings(known.keys()), first_spellings(typed))
  typed.map(tag => if known.has(tag) {
    tag
  } else {
    first_known.get(cow_key(tag)) else first_typed[cow_key(tag)]
  })
}

// The words of a search that spell a known cow in another way, filed under her own spelling.
pub fn other_spellings(search: Str, known: Set<CowTag>) -> Map<CowTag, Text> {
  typed = names.split_words(search).filter_map(word => names.read_cow(word))
  var found = Map<CowTag, Text>()
  for i, cow in respell(typed, known) {
    if cow != typed[i] { found.get_or_insert(cow, "") += " {typed[i]}" }
  }

  found
}

fn first_spellings(tags: [CowTag]) -> Map<Text, CowTag> {
  claim every tag in tags { result.has(cow_key(tag)) }
  claim every key, tag in result { tags.has(tag) and cow_key(tag) == key }

  var first = Map<Text, CowTag>()
  for tag in tags {
    key = cow_key(tag)
    if not first.has(key) { first[key] = tag }
  }

  first
}

expect respell(["S4", "07B", "7B", "S40"], Set.of(["S04"])) == ["S04", "07B", "07B", "S40"]
expect respell(["S4", "S04", "S004"], Set.of(["S04", "S4"])) == ["S4", "S04", "S04"]
