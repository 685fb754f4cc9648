// Says which words are abbreviations, so that the dot after one ends no sentence.
import unicode
import ./breaks { capitalized_last_part, rejoined }
import ./spelling { without_ligatures }

// A style's list. Its entries are kept as they're compared, with no ligatures and no last dot.
pub type Abbreviations { entries: List<Text> }

pub fn Abbreviations.new(listed: [Text]) -> Abbreviations {
  Abbreviations { entries: listed.map(entry => without_ligatures(entry.trim_suffix("."))) }
}

// Whether a word is listed, or has an abbreviation's shape.
pub fn Abbreviations.recognizes(self, printed: Str) -> Bool {
  needs_no_listing(capitalized_last_part(printed) else printed) or @lists(printed)
}

// The list may have all of "then-Sen", or just "Sen".
pub fn Abbreviations.lists(self, printed: Str) -> Bool {
  @has_entry(printed) or (capitalized_last_part(printed) is some(part) and @has_entry(part))
}

fn Abbreviations.has_entry(self, printed: Str) -> Bool {
  word = on_one_line(printed)
  @entries.any(entry => unicode.equals_no_case(entry, word))
}

// Initials and words with no vowel, such as "Sgt", are known by their shape.
fn needs_no_listing(printed: Str) -> Bool {
  word = on_one_line(printed)
  last_part = word.cut_last('.').1 else word
  is_initial = last_part.char_list() is [letter] and unicode.is_letter(letter)
  has_no_vowel = word.bytes.all(byte => byte.is_letter() and not "aeiouy".has(byte.lower_ascii()))

  is_initial or (has_no_vowel and word != word.upper_ascii())
}

fn on_one_line(word: Str) -> Text { without_ligatures(rejoined(word, _ => none)) }
