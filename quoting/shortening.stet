// Brackets only the ending that a substitution changes, as in "walk[ed]".
import unicode
import ../text/characters { is_accent, is_invisible_joiner, split_initial }
import ../text/numbers { splits_number }
import ../text/spelling { is_same_spelling, plain_spelling, settled, stands_for }
import ../text/words { find_words }
import ./capitals { capitalized }
import ./joining { Lexicon }

const min_shared_characters = 3

// Returns the editor's word with brackets around only what it doesn't share with the source's
// `original`, or none if it has to be in brackets whole.
pub fn shortened(word: Str, original: Str, lexicon: Lexicon, gets_capital: Bool) -> Text? {
  claim if result is some(short) { is_shortening(short, original) }

  // Taking the brackets out leaves the editor's word, apart from its capital.
  spec parts = split_initial(word)
  claim if result is some(short) {
    unbracketed(short)
      == if gets_capital {
        unbracketed(capitalized(parts.0)) + unbracketed(parts.1)
      } else {
        unbracketed(word)
      }
  }

  size = try stem_size(word, original, lexicon)
  (initial, rest) = split_initial(word)
  first = if gets_capital { "[{capitalized(initial)}]" } else { "{initial}" }
  short = first + with_ending_bracketed(rest, at: size - initial.size)
  prove unbracketed(short) == unbracketed(first) + unbracketed(rest)
  prove unbracketed(word) == unbracketed(initial) + unbracketed(rest)

  // The check would refuse "judge['s]" for "judges", since only letters make a bracket part of a
  // word. It would also refuse "1990[]" for "1990–95" or "1990.5", which splits a range or a
  // number.
  if reads_as(short, original) { short } else { none }
}

fn with_ending_bracketed(text: Str, at: Int) -> Text {
  claim unbracketed(result) == unbracketed(text)

  "{text[..at]}[{text[at..]}]"
}

// The text ends in a bracket. With it or without it, the check takes the text for `original`.
pub spec fn is_shortening(text: Str, original: Str) -> Bool {
  opaque
  text.bytes.last() == ']' and any end in 0..text.size + 1 { stands_until(end, text, original) }
}

spec fn stands_until(end: Int, text: Str, original: Str) -> Bool {
  opaque
  word = text.slice(0, end) else return false
  (end == text.size or text.get(end) == '[')
    and stands_for(plain_spelling(word), plain_spelling(original))
}

spec fn unbracketed(text: [u8]) -> [u8] { text.filter(byte => byte is not '[' | ']') }

// Returns how many bytes of the editor's word go outside brackets. A broken word is compared as a
// quotation would join it up.
fn stem_size(word: Str, original: Str, lexicon: Lexicon) -> Size? {
  joined = lexicon.written(original, keeps_breaks: false)
  spelling = plain_spelling(if joined.is_guess { original } else { joined.text })
  if is_same_spelling(plain_spelling(word), spelling) { return none }
  size = try shared_size(word, settled(spelling, "-"))
  if splits_number(plain_spelling(word), plain_spelling(word[..size]).size) { return none }

  // "resign[ed]" would drop the hyphen of "re-⏎signs" on a guess, with no warning.
  drops_hyphen = shared_size(word, settled(spelling, "")) is some(longer) and longer > size

  if drops_hyphen { none } else { size }
}

// Returns how many bytes of `word` are the beginning of a plain spelling too, if they're enough.
fn shared_size(word: Str, spelling: Str) -> Size? {
  var rest = word, unmatched = spelling, count = 0
  while not rest.is_empty() {
    (character, after) = split_character(rest)
    (expected, after_expected) = split_initial(unmatched)
    if plain_spelling(character) != expected { break }
    rest = after
    unmatched = after_expected
    count += 1
  }

  if count >= min_shared_characters { word.size - rest.size } else { none }
}

// An invisible joiner goes with the character before it, as an accent does.
fn split_character(word: Str) -> (Str, Str) {
  (_, rest) =
    unicode.split_prefix_where(split_initial(word).1, c => is_accent(c) or is_invisible_joiner(c))

  (word[..word.size - rest.size], rest)
}

// Whether `short` is read as one word that stands for `original`. A bracket that's no part of the
// word may follow it, as in "judge['s]".
fn reads_as(short: Str, original: Str) -> Bool {
  claim if result {
    any end in 0..short.size + 1 { stands_until(end, short, original) }
  }

  span = find_words(short).first() else return false
  word = short[..span.end]

  span.start == 0
    and (span.end == short.size or short[span.end] == '[')
    and stands_for(plain_spelling(word), plain_spelling(original))
}
