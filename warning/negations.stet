// Finds the negations that a quotation leaves out of the sentences that it draws on.
import unicode
import ../text/fates { Fate }
import ../text/passage { Run }
import ../text/spelling { plain_spelling }
import ../text/words { is_alphanumeric, is_numeral, is_word_char }

// Returns the negations that lose a word from a sentence of which the reader is shown something.
pub fn cut_negations(negations: [Run], sentences: [Run], fates: [Fate]) -> List<Run> {
  require every run in negations { run.first <= run.end <= fates.size }
  require every run in sentences { run.first <= run.end <= fates.size }
  claim every negation in negations { result.has(negation) == is_cut(negation, sentences, fates) }
  claim every negation in result { negations.has(negation) }

  // With no warning, whoever reads a word of a sentence also reads all of its negations.
  claim if result.is_empty() {
    every sentence in sentences {
      every seen in sentence.first..sentence.end {
        every negation in negations {
          every word in negation.first..negation.end {
            if fates[seen] == :kept and sentence.first <= word < sentence.end {
              fates[word] == :kept
            }
          }
        }
      }
    }
  }

  is_lost = lost_words(sentences, fates)
  negations.filter(negation => has_true(is_lost, negation))
}

spec fn is_cut(negation: Run, sentences: [Run], fates: [Fate]) -> Bool {
  any word in negation.first..negation.end {
    fates.get(word) != :kept and is_in_shown_sentence(word, sentences, fates)
  }
}

spec fn is_in_shown_sentence(word: Int, sentences: [Run], fates: [Fate]) -> Bool {
  any sentence in sentences {
    sentence.first <= word < sentence.end
      and any other in sentence.first..sentence.end { fates.get(other) != :omitted }
  }
}

fn lost_words(sentences: [Run], fates: [Fate]) -> List<Bool> {
  require every run in sentences { run.first <= run.end <= fates.size }
  claim result.size == fates.size
  claim every word in 0..fates.size {
    result[word] == (fates[word] != :kept and is_in_shown_sentence(word, sentences, fates))
  }

  var is_shown = List.filled(fates.size, false)
  for done, sentence in sentences {
    invariant every word in 0..fates.size {
      is_shown[word] == is_in_shown_sentence(word, sentences[..done], fates)
    }

    if fates[sentence.first..sentence.end].any(fate => fate != :omitted) {
      is_shown[sentence.first..sentence.end].fill(true)
    }
  }

  List.filled_by(fates.size, word => is_shown[word] and fates[word] != :kept)
}

fn has_true(flags: [Bool], run: Run) -> Bool {
  require run.first <= run.end <= flags.size
  claim result == any index in run.first..run.end { flags[index] }

  flags[run.first..run.end].has(true)
}

// Returns each place where a listed word or phrase occurs, in any case. It may be part of a longer
// word, as in "not-guilty" or "nobody's".
pub fn find_negations(spellings: [Text], listed: [Text]) -> List<Run> {
  phrases =
    listed.map(entry => parts_of(plain_spelling(entry))).filter(phrase => not phrase.is_empty())
  var found = find_phrases(spellings, phrases)

  // Bracketed letters may finish a word, as in "neve[r]", or be a footnote's marker, as in
  // "not[a]". Nothing shows which, so both readings count.
  if spellings.any(spelling => spelling.has('[')) {
    found.append(find_phrases(spellings.map(spelling => spelling.replace("[", " [")), phrases))
    found.sort_by(run => (run.first, run.end))
  }

  found.dedup()
  found
}

fn find_phrases(spellings: [Text], phrases: [List<Text>]) -> List<Run> {
  by_first_part = phrases.group_by(phrase => phrase[0])

  var parts = List<Text>(), word_of = List<Size>()
  for word, spelling in spellings {
    parts.append(parts_of(spelling))
    word_of.grow_to(parts.size, word)
  }

  var found = List<Run>()
  for at, first_part in parts {
    candidates = by_first_part.get(first_part) else continue
    longest = candidates
        .filter_map(phrase => if parts[at..].starts_with(phrase) { phrase.size } else { none })
        .max()
      else continue
    found.push(Run { first: word_of[at], end: word_of[at + longest - 1] + 1 })
  }

  found
}

// Splits text into its runs of letters, its numbers and its symbols, so that "not¹" has "not".
// Brackets are passed over, so that the "[N]ot" of an earlier editor does too.
fn parts_of(text: Str) -> List<Text> {
  var parts = List<Text>(), is_open = false, is_number = false
  for c in text.chars {
    if c is '[' | ']' { continue }
    if is_word_char(c) {
      if not (is_open and is_alphanumeric(c) and is_numeral(c) == is_number) { parts.push("") }
      parts[parts.size - 1].push_char(unicode.fold_char(c))
    }

    is_open = is_alphanumeric(c)
    is_number = is_numeral(c)
  }

  parts
}
