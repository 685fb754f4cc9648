// Changes the case of a word's first letter.
import unicode
import ../style { Opening }
import ../text/characters { split_initial }
import ../text/spelling { plain_spelling, stands_for }
import ../text/words { find_words }

// Returns the word with its first letter in brackets if that has to change.
pub fn recased(word: Str, opening: Opening) -> Text {
  claim result == word or has_new_initial(result, word)
  claim if word.size > 0 { result.size > 0 }

  if opening is :as_written { return word }
  (initial, rest) = split_initial(word)
  changed = with_first_case(initial, opening)
  if changed == initial or has_fixed_case(initial, rest) { return word }
  bracketed = "[{changed}]{rest}"

  // A few letters change more than their case, as the Turkish İ loses its dot.
  if stands_for(plain_spelling(bracketed), plain_spelling(word)) { bracketed } else { word }
}

// Only the first letter is in brackets, and the check takes the result for the same word.
pub spec fn has_new_initial(changed: Str, word: Str) -> Bool {
  opaque
  (any initial: Text { changed == "[{initial}]{split_initial(word).1}" })
    and stands_for(plain_spelling(changed), plain_spelling(word))
}

// Returns an editor's text as it would begin a sentence.
pub fn capitalized(text: Str) -> Text {
  word = find_words(text).first() else return text
  (initial, rest) = split_initial(word.text_in(text))
  if has_fixed_case(initial, rest) { return text }

  text[..word.start] + with_first_case(text[word.start..], :capital)
}

fn with_first_case(text: Str, opening: Opening) -> Text {
  var rest = text
  first = rest.next_char() else return text
  if not unicode.is_letter(first) { return text }

  match opening {
    :as_written => text
    :capital => "{unicode.title_char(first)}{rest}"
    :lowercase => "{unicode.lower_char(first)}{rest}"
  }
}

// "I", "I'm", "NASA" and "iPhone" are spelled the same anywhere in a sentence. A word that already
// has brackets is left as its earlier editor wrote it.
fn has_fixed_case(initial: Str, rest: Str) -> Bool {
  letters = rest.char_list()
  is_pronoun = initial == "I" and not (letters.first() is some(next) and unicode.is_letter(next))

  is_pronoun or letters.any(unicode.is_upper) or rest.has('[')
}
