// Says when a quoted word is the same as a word of the source.
import unicode
import ./breaks { has_line_break, rejoined }
import ./characters { is_apostrophe, is_invisible_joiner, is_minus, soft_hyphen, split_initial }
import ./numbers { range_or_power_in, splits_number }

// In a plain spelling, this stands for a hyphen that may be the printer's, as in "un-⏎safe". It
// matches a hyphen or nothing.
pub const doubtful_hyphen: Text = "{soft_hyphen}"

// Returns a word without the differences that typesetting makes, which are the shapes of its
// apostrophes, hyphens and minus signs, its ligatures, its invisible joiners and how its accents
// are encoded. Case is kept.
pub fn plain_spelling(word: Str) -> Text {
  if not has_line_break(word) { return plain_line(word) }

  // No word has a NUL, so that can hold the place of each doubtful hyphen.
  rejoined(word, _ => '\0').split('\0').map(part => plain_line(part)).join(doubtful_hyphen)
}

fn plain_line(word: Str) -> Text {
  if word.bytes.is_ascii() and not word.has('`') { return word }
  var plain = ""
  for c in word.chars {
    if is_invisible_joiner(c) { continue }
    plain.push_char(if is_apostrophe(c) or c == 'ʼ' { '\'' } else if is_minus(c) { '-' } else { c })
  }

  unicode.nfc(without_ligatures(plain))
}

fn is_ligature(c: Char) -> Bool { c is '\u{fb00}'..='\u{fb06}' }

pub fn has_ligature(text: Str) -> Bool {
  // Each one begins with this byte.
  text.bytes.has(0xef) and text.char_list().any(is_ligature)
}

pub fn without_ligatures(text: Str) -> Text {
  if not has_ligature(text) { return text }
  var letters = ""
  for c in text.chars {
    if is_ligature(c) { letters.add(unicode.nfkd("{c}")) } else { letters.push_char(c) }
  }

  letters
}

// Returns a plain spelling with `hyphen` in place of each doubtful one.
pub fn settled(spelling: Str, hyphen: Str) -> Text { spelling.replace(doubtful_hyphen, hyphen) }

pub fn has_doubtful_hyphen(spelling: Str) -> Bool { spelling.contains(doubtful_hyphen) }

// Whether two plain spellings differ only where one of them has a doubtful hyphen.
pub fn is_same_spelling(a: Str, b: Str) -> Bool {
  claim if a == b { result }
  claim if not has_doubtful_hyphen(a) and not has_doubtful_hyphen(b) { result == (a == b) }

  // A doubtful hyphen is never first, so most words are told apart by one byte.
  a == b
    or (a.get(0) == b.get(0)
      and (has_doubtful_hyphen(a) or has_doubtful_hyphen(b))
      and after_prefix(a, b) == "")
}

// If `text` begins with `prefix`, apart from doubtful hyphens, returns the rest of it.
fn after_prefix(text: Str, prefix: Str) -> Str? {
  var rest = text, wanted = prefix
  loop {
    common = rest.common_prefix(wanted).size
    rest = rest[common..]
    wanted = wanted[common..]
    if wanted.is_empty() { return rest }
    if rest.strip_prefix(doubtful_hyphen) is some(after) {
      rest = after
      wanted = wanted.trim_prefix("-")
    } else {
      wanted = try wanted.strip_prefix(doubtful_hyphen)
      rest = rest.trim_prefix("-")
    }
  }
}

fn before_suffix(text: Str, suffix: Str) -> Str? {
  rest = backward(text)
  text[..(try after_prefix(rest, backward(suffix))).size]
}

fn backward(text: Str) -> Text { Text.from_chars(text.char_list().reversed()) }

// Returns what follows the first copy of `part` in `text`, apart from doubtful hyphens.
fn after_part(text: Str, part: Str) -> Str? {
  if not has_doubtful_hyphen(part) and not has_doubtful_hyphen(text) {
    return text.cut_text(part).1
  }

  for (at, _) in unicode.char_indices(text) {
    if after_prefix(text[at..], part) is some(rest) { return rest }
  }

  none
}

// Whether `quoted` is `original`, or is a change to it that brackets show. Both are plain
// spellings.
pub fn stands_for(quoted: Str, original: Str) -> Bool {
  claim if not quoted.has('[') { result == is_same_spelling(quoted, original) }

  is_same_spelling(quoted, original)
    or (quoted.has('[')
      and is_alteration(quoted, original)
      and not cuts_range_or_power(quoted, original))
}

// "walk[]" may quote "walking", but "3[]" can't quote "3–5".
fn cuts_range_or_power(quoted: Str, original: Str) -> Bool {
  range_or_power_in(original) is some(figure) and after_part(quoted, figure) is none
}

fn is_alteration(quoted: Str, original: Str) -> Bool {
  // Readers take one bracketed first letter for a change of case, so "[n]one" can't quote "one".
  (letter, rest) =
    split_bracketed_initial(quoted) else return fits_pattern(quoted, original, from: 0)
  (initial, original_rest) = split_bracketed_initial(original) else split_initial(original)

  differs_only_in_case(letter, initial)
    and fits_pattern(rest, original, from: original.size - original_rest.size)
}

// Returns the "T" and the "he" of "[T]he".
fn split_bracketed_initial(word: Str) -> (Str, Str)? {
  (letter, rest) = (try word.strip_prefix("[")).cut(']')
  if letter.is_empty() or split_initial(letter).0 != letter { return none }

  (letter, try rest)
}

// Folding alone would keep the dotless ı apart from its capital.
pub fn differs_only_in_case(a: Str, b: Str) -> Bool { is_same_spelling(caseless(a), caseless(b)) }

fn caseless(word: Str) -> Text { unicode.fold_simple(unicode.upper(unicode.nfd(word))) }

// Whether `pattern` fits a word from byte `from` on. Each pair of brackets stands for any
// characters, or for none, but never for a part of a number.
fn fits_pattern(pattern: Str, word: Str, from: Int) -> Bool {
  parts = pattern.split('[').map(part => part.cut(']').1 else part)
  if parts.size == 1 { return after_prefix(word[from..], pattern) == "" }
  after_first = after_prefix(word[from..], parts[0]) else return false
  middle = before_suffix(after_first, parts[parts.size - 1]) else return false
  var at = word.size - after_first.size
  until = at + middle.size
  if splits_number(word, at) or splits_number(word, until) { return false }
  for part in parts[1..parts.size - 1] {
    if not part.is_empty() { at = part_end(part, word, at, until) else return false }
  }

  true
}

// Returns the end of the first copy of `part` that's between two bytes of a word, and splits no
// number.
fn part_end(part: Str, word: Str, from: Int, until: Int) -> Int? {
  for (offset, _) in unicode.char_indices(word[from..until]) {
    rest = after_prefix(word[from + offset..until], part) else continue
    end = until - rest.size
    if not splits_number(word, from + offset) and not splits_number(word, end) { return end }
  }

  none
}

expect plain_spelling("cafe\u{301}’s\u{2011}do\u{ad}or") == "café's-door"

test "brackets stand for changed letters" {
  (quoted, original) = each(
    ("[T]he", "the"),
    ("[é]lan", "Élan"),
    ("walk[ed]", "walks"),
    ("walk[]", "walking"),
    ("[W]alk[ed]", "walk"),
    ("[un]able", "able"),
    ("s[a]n[]g", "sing"),
    ("[T]he", "[T]he"),
  )

  expect stands_for(quoted, original)
}

test "the letters outside brackets have to be the source's" {
  (quoted, original) = each(
    ("The", "the"),
    ("[T]he", "she"),
    ("[n]one", "one"),
    ("[n]one", "[D]one"),
    ("[T]he", "then"),
    ("walk[ed]", "talked"),
    ("ab[]ba", "aba"),
  )

  expect not stands_for(quoted, original)
}
