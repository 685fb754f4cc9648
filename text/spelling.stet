// Says when a quoted word is the same as a word of the source.
import unicode
import ./words { is_apostrophe, is_invisible_joiner, is_minus, range_or_power_in, split_initial }

// Returns a word without the differences that typesetting makes, which are the shapes of its
// apostrophes, hyphens and minus signs, its ligatures, its invisible joiners and how its accents
// are encoded. Case is kept.
pub fn plain_spelling(word: Str) -> Text {
  if word.bytes.is_ascii() and not word.has('`') { return word }
  var plain = ""
  for c in word.chars {
    if is_invisible_joiner(c) { continue }
    plain.push_char(if is_apostrophe(c) or c == 'ʼ' { '\'' } else if is_minus(c) { '-' } else { c })
  }

  unicode.nfc(without_ligatures(plain))
}

fn is_ligature(c: Char) -> Bool { c is '\u{fb00}'..='\u{fb06}' }

pub fn has_ligature(text: Str) -> Bool {
  not text.bytes.is_ascii() and text.char_list().any(is_ligature)
}

pub fn without_ligatures(text: Str) -> Text {
  if not has_ligature(text) { return text }
  var letters = ""
  for c in text.chars {
    if is_ligature(c) { letters.add(unicode.nfkd("{c}")) } else { letters.push_char(c) }
  }

  letters
}

// Whether `quoted` is `original`, or is a change to it that brackets show. Both are plain
// spellings.
pub fn stands_for(quoted: Str, original: Str) -> Bool {
  claim if not quoted.has('[') { result == (quoted == original) }

  quoted == original
    or (quoted.has('[')
      and is_alteration(quoted, original)
      and not cuts_range_or_power(quoted, original))
}

// "walk[]" may quote "walking", but "3[]" can't quote "3–5".
fn cuts_range_or_power(quoted: Str, original: Str) -> Bool {
  range_or_power_in(original) is some(figure) and not quoted.contains(figure)
}

fn is_alteration(quoted: Str, original: Str) -> Bool {
  // Readers take one bracketed first letter for a change of case, so "[n]one" can't quote "one".
  (letter, rest) = split_bracketed_initial(quoted) else return fits_pattern(quoted, original)
  (initial, original_rest) = split_bracketed_initial(original) else split_initial(original)

  differs_only_in_case(letter, initial) and fits_pattern(rest, original_rest)
}

// Returns the "T" and the "he" of "[T]he".
fn split_bracketed_initial(word: Str) -> (Str, Str)? {
  (letter, rest) = (try word.strip_prefix("[")).cut(']')
  if letter.is_empty() or split_initial(letter).0 != letter { return none }

  (letter, try rest)
}

// Folding alone would keep the dotless ı apart from its capital.
pub fn differs_only_in_case(a: Str, b: Str) -> Bool {
  unicode.equals_no_case(unicode.upper(unicode.nfd(a)), unicode.upper(unicode.nfd(b)))
}

// Each pair of brackets in `pattern` stands for any letters, or for none.
fn fits_pattern(pattern: Str, original: Str) -> Bool {
  parts = pattern.split('[').map(part => part.cut(']').1 else part)
  if parts.size == 1 { return pattern == original }
  after_first = original.strip_prefix(parts[0]) else return false
  var rest = after_first.strip_suffix(parts[parts.size - 1]) else return false
  for part in parts[1..parts.size - 1] {
    if not part.is_empty() { rest = rest.cut_text(part).1 else return false }
  }

  true
}

expect plain_spelling("cafe\u{301}’s\u{2011}do\u{ad}or") == "café's-door"

test "brackets stand for changed letters" {
  (quoted, original) = each(
    ("[T]he", "the"),
    ("[é]lan", "Élan"),
    ("walk[ed]", "walks"),
    ("walk[]", "walking"),
    ("[W]alk[ed]", "walk"),
    ("[un]able", "able"),
    ("s[a]n[]g", "sing"),
    ("[T]he", "[T]he"),
  )

  expect stands_for(quoted, original)
}

test "the letters outside brackets have to be the source's" {
  (quoted, original) = each(
    ("The", "the"),
    ("[T]he", "she"),
    ("[n]one", "one"),
    ("[n]one", "[D]one"),
    ("[T]he", "then"),
    ("walk[ed]", "talked"),
    ("ab[]ba", "aba"),
  )

  expect not stands_for(quoted, original)
}
