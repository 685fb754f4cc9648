// Brackets only the ending that a substitution changes, as in "walk[ed]".
import unicode
import ../checking/reading { Reading }
import ../text/spelling { is_same_spelling, plain_spelling, stands_for }
import ../text/words { is_accent, is_invisible_joiner, split_initial }
import ./capitals { capitalized }

const min_shared_characters = 3

// Returns the editor's word with brackets around only what it doesn't share with the source's
// `original`, or none if it has to be in brackets whole.
pub fn shortened(word: Str, original: Str, gets_capital: Bool) -> Text? {
  spelling = plain_spelling(original)
  if is_same_spelling(plain_spelling(word), spelling) { return none }
  size = try shared_size(word, spelling)
  (stem, ending) = (word[..size], word[size..])
  (initial, rest) = split_initial(stem)
  short = if gets_capital { "[{capitalized(initial)}]{rest}[{ending}]" } else { "{stem}[{ending}]" }

  // The check would refuse "199[6]" for "1995", since only letters make a bracket part of a word.
  // It would also refuse "1990[]" for "1990–95", which is half of a range.
  if reads_as(short, spelling) { short } else { none }
}

// Returns how many bytes of `word` are the beginning of a plain spelling too, if they're enough.
fn shared_size(word: Str, spelling: Str) -> Size? {
  var rest = word, unmatched = spelling, count = 0
  while not rest.is_empty() {
    (character, after) = split_character(rest)
    (expected, after_expected) = split_initial(unmatched)
    if plain_spelling(character) != expected { break }
    rest = after
    unmatched = after_expected
    count += 1
  }

  if count >= min_shared_characters { word.size - rest.size } else { none }
}

// An invisible joiner goes with the character before it, as an accent does.
fn split_character(word: Str) -> (Str, Str) {
  (_, rest) =
    unicode.split_prefix_where(split_initial(word).1, c => is_accent(c) or is_invisible_joiner(c))

  (word[..word.size - rest.size], rest)
}

// Whether the check finds one word outside brackets in `text`, and takes it for this spelling.
fn reads_as(text: Str, spelling: Str) -> Bool {
  Reading(text, []).terms is [term] and stands_for(term.spelling, spelling)
}
