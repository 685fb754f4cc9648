// Finds the negations that a quotation leaves out of the sentences that it draws on.
import unicode
import ../text/characters { is_alphanumeric, is_numeral, is_word_char }
import ../text/fates { Fate, covers }
import ../text/passage { Run }
import ../text/spelling { plain_spelling }

// Returns the negations that lose a word from a sentence of which the reader is shown something.
pub fn cut_negations(negations: [Run], sentences: [Run], fates: [Fate]) -> List<Run> {
  require every run in negations { run.first <= run.end <= fates.size }
  require every run in sentences { run.first <= run.end <= fates.size }
  claim every negation in negations { result.has(negation) == is_cut(negation, sentences, fates) }
  claim every negation in result { negations.has(negation) }

  // With no warning, whoever reads a word of a sentence also reads all of its negations.
  claim if result.is_empty() {
    every sentence in sentences {
      every seen in sentence.first..sentence.end {
        every negation in negations {
          every word in negation.first..negation.end {
            if fates[seen] == :kept and sentence.first <= word < sentence.end {
              fates[word] == :kept
            }
          }
        }
      }
    }
  }

  is_lost = lost_words(sentences, fates)
  negations.filter(negation => has_true(is_lost, negation))
}

spec fn is_cut(negation: Run, sentences: [Run], fates: [Fate]) -> Bool {
  any word in negation.first..negation.end {
    fates.get(word) != :kept and is_in_shown_sentence(word, sentences, fates)
  }
}

spec fn is_in_shown_sentence(word: Int, sentences: [Run], fates: [Fate]) -> Bool {
  any sentence in sentences {
    sentence.first <= word < sentence.end
      and any other in sentence.first..sentence.end { fates.get(other) != :omitted }
  }
}

fn lost_words(sentences: [Run], fates: [Fate]) -> List<Bool> {
  require every run in sentences { run.first <= run.end <= fates.size }
  claim result.size == fates.size
  claim every word in 0..fates.size {
    result[word] == (fates[word] != :kept and is_in_shown_sentence(word, sentences, fates))
  }

  var is_shown = List.filled(fates.size, false)
  for done, sentence in sentences {
    invariant every word in 0..fates.size {
      is_shown[word] == is_in_shown_sentence(word, sentences[..done], fates)
    }

    if fates[sentence.first..sentence.end].any(fate => fate != :omitted) {
      is_shown[sentence.first..sentence.end].fill(true)
    }
  }

  List.filled_by(fates.size, word => is_shown[word] and fates[word] != :kept)
}

fn has_true(flags: [Bool], run: Run) -> Bool {
  require run.first <= run.end <= flags.size
  claim result == any index in run.first..run.end { flags[index] }

  flags[run.first..run.end].has(true)
}

// Returns each place where a listed word or phrase occurs, in any case. It may be part of a longer
// word, as in "not-guilty" or "nobody's".
pub fn find_negations(spellings: [Text], listed: [Text]) -> List<Run> {
  claim every word in 0..spellings.size {
    if is_negation(word, spellings, listed) { covers(result, word) }
  }

  phrases = listed.map(entry => parts_of(plain_spelling(entry)))
  find_phrases(spellings, phrases)
}

// Whether a word is a listed negation, has one inside it, or is one of a listed phrase's words.
pub spec fn is_negation(word: Int, spellings: [Text], listed: [Text]) -> Bool {
  opaque
  any entry in listed {
    is_in_phrase(word, spellings, parts_of(plain_spelling(entry)))
  }
}

// In particular, a word is a negation if it's spelled as a listed one is, and isn't all
// punctuation.
pub proof fn listed_word_is_negation(word: Size, spellings: [Text], listed: [Text], entry: Text) {
  require word < spellings.size, listed.has(entry)
  claim if spellings[word] == plain_spelling(entry) and parts_of(spellings[word]).size > 0 {
    is_negation(word, spellings, listed)
  }

  before = parts_before(word, spellings)
  through = parts_before(word + 1, spellings)
  prove every later in word + 1..spellings.size + 1 {
    through.is_prefix_of(parts_before(later, spellings))
  }

  prove through[before.size..].is_prefix_of(parts_before(spellings.size, spellings)[before.size..])
}

// The phrase occurs among the parts of all the words, and overlaps this word's.
spec fn is_in_phrase(word: Int, spellings: [Text], phrase: [Text]) -> Bool {
  parts = parts_before(spellings.size, spellings)
  phrase.size > 0 and any at in 0..parts.size {
    phrase.is_prefix_of(parts[at..])
      and at < parts_before(word + 1, spellings).size
      and parts_before(word, spellings).size < at + phrase.size
  }
}

spec fn parts_before(word: Int, spellings: [Text]) -> List<Text> {
  // Every real text is this short. A program that imports the package needs it said.
  require every spelling in spellings { spelling.size <= Size.max_items() }

  if not (0 < word <= spellings.size) { return [] }
  parts_before(word - 1, spellings) + parts_of(spellings[word - 1])
}

fn find_phrases(spellings: [Text], phrases: [List<Text>]) -> List<Run> {
  claim every phrase in phrases {
    every word in 0..spellings.size {
      if is_in_phrase(word, spellings, phrase) { covers(result, word) }
    }
  }

  (parts, word_of) = split_words(spellings)
  longest_matches(parts, phrases)
    .map(found => Run { first: word_of[found.first], end: word_of[found.end - 1] + 1 })
}

// Returns the parts of all the words, and the number of the word that each came from.
fn split_words(spellings: [Text]) -> (List<Text>, List<Size>) {
  claim result.0 == parts_before(spellings.size, spellings) and result.1.size == result.0.size
  claim are_owners(result.1, spellings, spellings.size)

  var parts = List<Text>(), word_of = List<Size>()
  for word, spelling in spellings {
    invariant every earlier in 0..word + 1 { parts_before(earlier, spellings).size <= parts.size }

    parts.append(parts_of(spelling))
    word_of.grow_to(parts.size, word)
  }

  (parts, word_of)
}

// The parts before each word are just those that came from earlier words.
spec fn are_owners(word_of: [Size], spellings: [Text], word_count: Int) -> Bool {
  every word in 0..word_count + 1 {
    every part, owner in word_of {
      (owner < word) == (part < parts_before(word, spellings).size)
    }
  }
}

// Returns the longest phrase that begins at each part. These runs count parts, and not words.
fn longest_matches(parts: [Text], phrases: [List<Text>]) -> List<Run> {
  claim has_matches(result, parts, phrases, parts.size)

  by_first_part = phrases.filter(phrase => not phrase.is_empty()).group_by(phrase => phrase[0])

  var found = List<Run>()
  for at, first_part in parts {
    candidates = by_first_part.get(first_part) else continue
    longest = longest_prefix(parts[at..], candidates) else continue
    found.push(Run { first: at, end: at + longest })
  }

  found
}

// Each phrase that begins before part `until` has a run that begins there and is at least as long.
spec fn has_matches(found: [Run], parts: [Text], phrases: [List<Text>], until: Int) -> Bool {
  every at in 0..min(until, parts.size) {
    every phrase in phrases {
      if phrase.size > 0 and phrase.is_prefix_of(parts[at..]) {
        any run in found { run.first == at and at + phrase.size <= run.end }
      }
    }
  }
}

fn longest_prefix(parts: [Text], phrases: [List<Text>]) -> Int? {
  claim every phrase in phrases {
    if parts.starts_with(phrase) { result is some(size) and phrase.size <= size }
  }

  phrases.filter_map(phrase => if parts.starts_with(phrase) { phrase.size } else { none }).max()
}

// Splits text into its runs of letters, its numbers and its symbols, so that "not¹" has "not".
// Brackets are passed over, so that the "[N]ot" of an earlier editor does too.
fn parts_of(text: Str) -> List<Text> {
  var parts = List<Text>(), is_open = false, is_number = false
  for c in text.chars {
    if c is '[' | ']' { continue }
    if is_word_char(c) {
      if not (is_open and is_alphanumeric(c) and is_numeral(c) == is_number) { parts.push("") }

      parts[parts.size - 1].push_char(unicode.fold_char(c))
    }

    is_open = is_alphanumeric(c)
    is_number = is_numeral(c)
  }

  parts
}
