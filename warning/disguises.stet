// Finds the negations that typesetting has changed, as in "ne-⏎ver", "did[n't]", "notᵃ" and "𝐧𝐨𝐭".
// Those needn't begin and end where words do, so this search goes letter by letter.
import unicode
import ../text/characters { is_accent, is_hyphen, is_numeral, is_word_char, soft_hyphen }
import ../text/passage { Passage, Run }
import ../text/punctuation { gap_span }

// What's between two characters. A bracket may be inside a word, as in "neve[r]", or at its end, as
// in "not[a]". Nothing shows which, so a doubtful seam counts as either of the others.
type Seam = joined | doubtful | apart

// A letter, a digit or a symbol in its plain form, with the seam before it and its word's number.
data Glyph { char: Char, seam: Seam, word: Size }

// Returns the longest listed word or phrase that begins at each place in the sentences. One that
// runs past a doubtful break may be an accident, so the longest before that break is returned too.
pub fn find_disguised(source: Passage, sentences: [Run], listed: [Text]) -> List<Run> {
  by_first_char = listed
    .map(entry => phrase_of(Passage(entry, [])))
    .filter(phrase => not phrase.is_empty())
    .group_by(phrase => phrase[0].char)

  var found = List<Run>()
  for sentence in sentences {
    glyphs = glyphs_of(source, sentence)
    for at, first in glyphs {
      if first.seam is :joined { continue }
      phrases = by_first_char.get(first.char) else continue
      sizes = phrases.filter_map(phrase => matched_size(glyphs[at..], phrase))
      ends = sizes.map(size => glyphs[at + size - 1].word + 1).sorted()
      for index, end in ends {
        is_outdone = ends.get(index + 1) is some(later)
          and not source.spans_sentences(Run { first: end - 1, end: later })
        if not is_outdone { found.push(Run { first: first.word, end }) }
      }
    }
  }

  found
}

// Returns the phrase's size if the glyphs begin with it, and a word may end there.
fn matched_size(glyphs: [Glyph], phrase: [Glyph]) -> Int? {
  for at, wanted in phrase {
    glyph = try glyphs.get(at)
    is_mismatch = at > 0 and (glyph.seam, wanted.seam) is (:joined, :apart) | (:apart, :joined)
    if glyph.char != wanted.char or is_mismatch { return none }
  }

  if glyphs.get(phrase.size)?.seam == :joined { none } else { phrase.size }
}

fn phrase_of(entry: Passage) -> List<Glyph> {
  glyphs_of(entry, Run { first: 0, end: entry.words.size })
}

fn glyphs_of(source: Passage, run: Run) -> List<Glyph> {
  var glyphs = List<Glyph>(), seam = Seam.apart, previous = Kind.divider, follows_hyphen = false
  for word in run.first..run.end {
    start = gap_span(source.text, source.words, word).start
    for c in source.text[start..source.words[word].end].chars {
      // A word that's broken with a hyphen goes on in the next line.
      if follows_hyphen and c.is_space() { continue }
      follows_hyphen = is_hyphen(c)
      if c == soft_hyphen or c == underline { continue }

      kind = kind_of(c)
      if kind is :divider { seam = :apart }
      if kind != previous and seam is :joined { seam = :doubtful }
      previous = kind
      if kind is :divider | :interruption { continue }
      for plain in without_typeface(c).chars {
        glyphs.push(Glyph { char: unicode.fold_char(plain), seam, word })
        seam = :joined
      }
    }
  }

  glyphs
}

const underline: Char = '\u{332}'

// A word may end wherever one kind of character gives way to another.
type Kind = letter | raised_letter | numeral | symbol | interruption | divider

fn kind_of(c: Char) -> Kind {
  if c is '[' | ']' or is_hyphen(c) or unicode.is_default_ignorable(c) { return :interruption }

  // These two are letters that look like apostrophes.
  if c is 'ʼ' | 'ʻ' or not is_word_char(c) { return :divider }
  if c == 'ª' or unicode.category(c) is :modifier_letter { return :raised_letter }
  if unicode.is_letter(c) or is_accent(c) { return :letter }

  if is_numeral(c) { :numeral } else { :symbol }
}

fn without_typeface(c: Char) -> Text {
  if Int(c) >= 128 and unicode.is_letter(c) { unicode.nfkd("{c}") } else { "{c}" }
}
