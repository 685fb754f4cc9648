// Brackets only the ending that a substitution changes, as in "walk[ed]".
import unicode
import ../checking/reading { Reading }
import ../text/spelling { is_same_spelling, plain_spelling, settled, stands_for }
import ../text/words { is_accent, is_invisible_joiner, split_initial }
import ./capitals { capitalized }
import ./joining { Lexicon }

const min_shared_characters = 3

// Returns the editor's word with brackets around only what it doesn't share with the source's
// `original`, or none if it has to be in brackets whole.
pub fn shortened(word: Str, original: Str, lexicon: Lexicon, gets_capital: Bool) -> Text? {
  size = try stem_size(word, original, lexicon)
  (stem, ending) = (word[..size], word[size..])
  (initial, rest) = split_initial(stem)
  short = if gets_capital { "[{capitalized(initial)}]{rest}[{ending}]" } else { "{stem}[{ending}]" }

  // The check would refuse "199[6]" for "1995", since only letters make a bracket part of a word.
  // It would also refuse "1990[]" for "1990–95", which is half of a range.
  if reads_as(short, original) { short } else { none }
}

// Returns how many bytes of the editor's word go outside brackets. A broken word is compared as a
// quotation would join it up.
fn stem_size(word: Str, original: Str, lexicon: Lexicon) -> Size? {
  joined = lexicon.written(original, keeps_breaks: false)
  spelling = plain_spelling(if joined.is_guess { original } else { joined.text })
  if is_same_spelling(plain_spelling(word), spelling) { return none }
  size = try shared_size(word, settled(spelling, "-"))

  // "resign[ed]" would drop the hyphen of "re-⏎signs" on a guess, with no warning.
  drops_hyphen = shared_size(word, settled(spelling, "")) is some(longer) and longer > size

  if drops_hyphen { none } else { size }
}

// Returns how many bytes of `word` are the beginning of a plain spelling too, if they're enough.
fn shared_size(word: Str, spelling: Str) -> Size? {
  var rest = word, unmatched = spelling, count = 0
  while not rest.is_empty() {
    (character, after) = split_character(rest)
    (expected, after_expected) = split_initial(unmatched)
    if plain_spelling(character) != expected { break }
    rest = after
    unmatched = after_expected
    count += 1
  }

  if count >= min_shared_characters { word.size - rest.size } else { none }
}

// An invisible joiner goes with the character before it, as an accent does.
fn split_character(word: Str) -> (Str, Str) {
  (_, rest) =
    unicode.split_prefix_where(split_initial(word).1, c => is_accent(c) or is_invisible_joiner(c))

  (word[..word.size - rest.size], rest)
}

// Whether the check finds one word outside brackets in `text`, and takes it for `original`.
fn reads_as(text: Str, original: Str) -> Bool {
  Reading(text, []).terms is [term] and stands_for(term.spelling, plain_spelling(original))
}
