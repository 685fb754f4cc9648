// Spells a printed word as a quotation has it, with no ligatures, and joined up if it was broken.
import unicode
import ../text/breaks { has_line_break, rejoined }
import ../text/numbers { begins_with_amount }
import ../text/passage { Passage }
import ../text/spelling {
  doubtful_hyphen, has_doubtful_hyphen, has_ligature, is_same_spelling, plain_spelling, settled,
  without_ligatures,
}
import ../text/words { Span, find_words }

// The unbroken spellings that can show whether a hyphen is the printer's. They're in one case, and
// are grouped by how they read with no hyphens.
pub type Lexicon { spellings: Map<Text, Set<Text>> = Map() }

// `is_guess` is true if a hyphen went, though nothing showed that it was the printer's.
pub data Written { text: Text, is_guess: Bool = false }

// Gathers the spellings in `source` and `listed` that bear on the source's broken words.
pub fn Lexicon.new(source: Passage, listed: [Text]) -> Lexicon {
  var lexicon = Lexicon {}
  for span in source.words {
    word = span.text_in(source.text)
    if has_line_break(word) { lexicon.spellings[without_hyphens(folded(word))] = Set() }
  }

  if lexicon.spellings.is_empty() { return lexicon }
  for span in source.words { lexicon.learn(span.text_in(source.text)) }
  for entry in listed { lexicon.learn(entry) }
  lexicon
}

fn Lexicon.learn(edit self, word: Str) {
  if has_line_break(word) { return }
  spelling = folded(word)
  if edit @spellings.get(without_hyphens(spelling)) is some(group) { group.add(spelling) }
}

fn folded(word: Str) -> Text { unicode.fold_full(plain_spelling(word)) }

fn without_hyphens(spelling: Str) -> Text { settled(spelling, "").replace("-", "") }

pub fn Lexicon.written(self, word: Str, keeps_breaks: Bool) -> Written {
  claim is_respelling(result.text, word)

  joins = not keeps_breaks and has_line_break(word)
  if not joins and not has_ligature(word) { return Written { text: word } }
  joined = if joins { @joined(word) } else { Written { text: word } }
  text = without_ligatures(joined.text)

  // A few odd words would read otherwise on one line, as "a\u{ad}⏎.5" and the "U-⏎S$5" of
  // "3–U-⏎S$5" would, so they keep their breaks.
  reads_back = find_words(text) == [Span { start: 0, end: text.size }]
    and begins_with_amount(text) == begins_with_amount(word)
    and is_same_spelling(plain_spelling(text), plain_spelling(word))

  if reads_back { Written { text, is_guess: joined.is_guess } } else { Written { text: word } }
}

// The two differ at most in how they're typeset.
pub spec fn is_respelling(written: Str, word: Str) -> Bool {
  opaque
  written == word
    or (written.size > 0 and is_same_spelling(plain_spelling(written), plain_spelling(word)))
}

fn Lexicon.joined(self, word: Str) -> Written {
  spelling = folded(word)
  known = @best_match(spelling)
    else return Written { text: rejoined(word, _ => none), is_guess: has_doubtful_hyphen(spelling) }

  // Between the doubtful hyphens, the two spellings are the same.
  parts = spelling.split_text(doubtful_hyphen)
  var part = 0, at = 0
  text = rejoined(word, hyphen => {
    at += parts[part].size
    part += 1
    if known[at] != '-' { return none }
    at += 1
    hyphen
  })

  Written { text }
}

// Returns the known spelling that fits and has the most hyphens.
fn Lexicon.best_match(self, spelling: Str) -> Text? {
  group = try @spellings.get(without_hyphens(spelling))
  group.keys().filter(known => is_same_spelling(known, spelling)).max_by(known => known.size)
}
