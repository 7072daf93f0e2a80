// Draws the different ways that one reference can be written.
import random
import unicode

fn pick(edit rng: random.Rng, choices: [Text]) -> Text { choices[rng.below(choices.size)] }

// A character that has one of Unicode's properties. Each of its ranges is as likely as any other.
fn char_with(edit rng: random.Rng, property: Str) -> Text {
  ranges = unicode.property_ranges(property) else panic("Unicode has that property")
  at = 2 * rng.below(ranges.size / 2)
  code = ranges[at] + rng.below(ranges[at + 1] - ranges[at] + 1)
  "{Char.of(u32(code)) else panic("it isn't a surrogate")}"
}

fn spaces(edit rng: random.Rng, least: Int) -> Text {
  List.filled_by(least + rng.below(2), _ => char_with(edit rng, "White_Space")).join("")
}

// Each row has ways to write one letter, and no two rows have the same letter.
pub const letters: List<List<Text>> = [
  ["R", "r", "\u{ff32}"],
  ["E", "e"],
  ["É", "é", "e\u{301}", "E\u{301}"],
  ["SS", "ß", "ẞ", "ss"],
  ["I", "i", "ı"],
  ["FI", "fi", "\u{fb01}"],
  ["Σ", "σ", "ς"],
  ["Ж", "ж"],
  ["7", "\u{ff17}"],
]

// The reference "{number} {first}-{second}", as someone might type or paste it.
pub fn written(edit rng: random.Rng, number: Int, first: Int, second: Int) -> Text {
  parts: List<Text> = [
    spaces(edit rng, 0),
    "{number}",
    spaces(edit rng, 1),
    pick(edit rng, letters[first]),
    if rng.below(4) == 0 { "\u{2212}" } else { char_with(edit rng, "Dash_Punctuation") },
    pick(edit rng, letters[second]),
    spaces(edit rng, 0),
  ]

  parts
    .map(part => {
      if rng.below(4) == 0 {
        part + char_with(edit rng, "Default_Ignorable_Code_Point")
      } else {
        part
      }
    })
    .join("")
}
