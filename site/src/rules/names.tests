import ./notes
import ./ranges

// Each way to put one mark that can't be seen into the text.
fn with_a_mark(text: Str) -> Text {
  mark = each("\u{200b}", "\u{200e}", "\u{2068}", "\u{ad}", "\u{feff}", "\u{3164}")
  at = each(0..=text.size)
  "{text.first_bytes(at)}{mark}{text[text.first_bytes(at).size..]}"
}

test "marks that can't be seen make no difference to anything that's typed or pasted" {
  match each("name", "cow", "calf", "cows", "calves", "notes") {
    "name" => expect Name(with_a_mark("Máret Sara")) == Name("Máret Sara")
    "cow" => expect read_cow(with_a_mark("s4")) == "S4"
    "calf" => expect read_calf(with_a_mark("#17")) == 17
    "cows" => expect ranges.read_cows(with_a_mark("S1 - S2, G4")) == ["S1", "S2", "G4"]
    "calves" => expect ranges.read_calves(with_a_mark("1-2, 9")) == Set.of([1, 2, 9])
    else => {
      typed = "Máret:\n\n22:14 17 S4 near"
      expect notes.read(with_a_mark(typed)) == notes.read(typed)
    }
  }
}
