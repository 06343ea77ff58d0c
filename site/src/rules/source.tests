import ./samples { owner }

// What a name is spelled with. No two of these are one character, in any case.
table Character | forms: List<Text> {
  e             | ["e", "E"]
  accented_e    | ["é", "É", "e\u{301}"]
  sigma         | ["σ", "Σ", "ς"]
  apostrophe    | ["'", "’", "‘", "ʼ"]
  backtick      | ["`"]
  period        | ["."]
  hyphen        | ["-"]
}

const gaps: List<Text> = ["", " ", "  ", "\t", "\u{a0}", "\u{2009}"]

// A character as someone wrote it: in one of its forms, and perhaps after some space.
data Stroke { form: u8, gap: u8 }

fn written(character: Character, stroke: Stroke) -> Text {
  gaps[stroke.gap % gaps.size] + character.forms[stroke.form % character.forms.size]
}

test "a name is the same owner in any case, spacing and apostrophes" (
  name: List<(Character, Stroke, Stroke)>,
) {
  one = name.map(((character, stroke, _)) => written(character, stroke)).join("")
  other = name.map(((character, _, stroke)) => written(character, stroke)).join("")
  expect owner("D{one}").key == owner("d{other}").key
}

test "a name with a character added, dropped or changed is another owner" (
  name: List<(Character, Stroke)>,
  stroke: Stroke,
) {
  start = "D" + name.map(((character, its)) => written(character, its)).join("")
  names = [start] + Character.all.map(character => start + written(character, stroke))
  expect Set.of(names.map(typed => owner(typed).key)).size == names.size
}

test "no character that Unicode calls invisible makes another owner, wherever it is" {
  ends = unicode.property_ranges("Default_Ignorable_Code_Point") else panic("it's a property")
  expect not ends.is_empty()
  for range in ends.chunks(2) {
    for code in range[0]..=range[1] {
      unseen = Char.of(code) else panic("it's a character")
      for name in ["{unseen}Éssen", "E{unseen}\u{301}ssen", "És{unseen}sen", "Éssen {unseen}"] {
        expect owner(name).key == owner("Éssen").key
      }
    }
  }
}

// If it weren't read, nor would any of the work that was saved with it be.
test "a saved name is read back as it was written, even if none of it can be seen" {
  name = each("Mor\u{ad}gan", "\u{200b}")
  expect Owner.from_stand_in(name)?.stand_in() == name
}
