// Writes out the chosen words, with their punctuation renested and every cut marked.

part cuts, gaps, spacing

import unicode
import ../style { Opening, Style }
import ../text/breaks { has_line_break, rejoined }
import ../text/characters {
  char_at, char_before, is_apostrophe, is_hyphen_or_en_dash, is_minus, spaces_and_tabs,
}
import ../text/doubts { Doubts }
import ../text/fates { Fate, all_are, is_stretch, stretches }
import ../text/numbers {
  begins_with_amount, begins_with_superscript, ends_with_sign, joins_numbers,
}
import ../text/passage { Passage, Run }
import ../text/punctuation { Mark }
import ../text/spelling { settled, without_ligatures }
import ../text/words { Span, find_words }
import ./capitals { capitalized, recased }
import ./joining { Lexicon }
import ./layout { accounts_for, is_layout, is_piece, is_punctuation, may_be_quoted }
import ./selection { Bracket, Selection }
import ./shortening { shortened }

pub data Draft {
  text: Text,

  // The number in the source of each word that's outside brackets, shortened ones included.
  places: List<Int>,

  // The number of each word that lost a hyphen on a guess.
  guessed_hyphens: List<Int>,

  // The doubtful stops that were written, or gave way to a period.
  guessed_stops: List<Mark>,
}

type Writer {
  source: read Passage,
  selection: read Selection,
  style: read Style,
  lexicon: Lexicon,
  doubts: Doubts,

  // For each gap, how many of the words before it aren't omitted.
  shown_before: List<Int>,

  // The first word that's yet to be written, replaced or cut.
  next_word: Size,

  // The last word that was written, or the first of those that a bracket has just replaced.
  last_shown: Int = 0,
  text: Text = "",
  places: List<Int> = [],
  guessed_hyphens: List<Int> = [],
  guessed_stops: List<Mark> = [],
  quote_depth: Int = 0,
  bracket_depth: Int = 0,
}
  claim accounts_for(@text, @next_word, @source, @selection.fates, @style)
  claim every place in @places { may_be_quoted(place, @selection.fates, @style) }

fn Writer.new(
  source: Passage,
  selection: Selection,
  style: Style,
  spellings: [Text],
  first_word: Size,
) -> Writer {
  proved require all_are(:omitted, selection.fates, 0, first_word)

  var shown_before: List<Int> = [0]
  for index, fate in selection.fates {
    shown_before.push(shown_before[index] + if fate is :omitted { 0 } else { 1 })
  }

  lexicon = Lexicon(source, spellings)
  doubts = Doubts(source, selection.fates)
  Writer { source, selection, style, lexicon, doubts, shown_before, next_word: first_word }
}

pub fn write(source: Passage, selection: Selection, style: Style) -> Draft {
  proved require selection.is_consistent(), selection.fates.size == source.words.size
  claim is_layout(result.text, source, selection.fates, style)
  claim every place in result.places { may_be_quoted(place, selection.fates, style) }

  runs = stretches(selection.fates)
  var writer = Writer(source, selection, style, style.spellings, runs[0].first)
  writer.begin(runs[0].first)
  writer.add_run(runs[0], opening_case(source, runs[0].first, style.opening))
  for index in 1..runs.size {
    invariant writer.next_word == runs[index - 1].end

    omitted = Run { first: runs[index - 1].end, end: runs[index].first }
    writer.cut(omitted)
    follows_sentence =
      source.is_between_sentences(omitted.first) or source.is_between_sentences(omitted.end)
    writer.add_run(runs[index], if follows_sentence { :capital } else { :as_written })
  }

  writer.finish(runs[runs.size - 1].end)
  Draft {
    text: writer.text,
    places: writer.places,
    guessed_hyphens: writer.guessed_hyphens,
    guessed_stops: writer.guessed_stops,
  }
}

// A capital in the middle of a sentence is a name's, unless it begins someone's speech.
fn opening_case(source: Passage, first: Int, opening: Opening) -> Opening {
  begins_speech = source.gap(first).any(mark => mark.char is ',' | ':')
    and source.gap(first).any(mark => mark.role is :opens(pair) and pair.is_quote())
  is_name = not source.is_between_sentences(first) and not begins_speech

  if opening is :lowercase and is_name { :as_written } else { opening }
}

fn Writer.add_run(edit self, run: Run, opening: Opening) {
  proved require @selection.is_consistent(), @next_word == run.first
  proved require is_stretch(run, @selection.fates)
  claim @next_word == run.end

  while @next_word < run.end {
    decreases run.end - @next_word
    invariant run.first <= @next_word <= run.end and @selection.splits_no_bracket(@next_word)

    index = @next_word
    if index > run.first { @add_gap(index) }
    letter_case = if index == run.first { opening } else { Opening.as_written }
    if @selection.brackets.get(index) is some(bracket) {
      @add_substitution(bracket, letter_case)
    } else {
      @add_word(index, letter_case)
    }
  }
}

fn Writer.add_substitution(edit self, bracket: Bracket, opening: Opening) {
  proved require @next_word == bracket.run.first, bracket.run.first < bracket.run.end
  proved require all_are(bracket.fate(), @selection.fates, bracket.run.first, bracket.run.end)
  claim @next_word == bracket.run.end

  @last_shown = bracket.run.first
  if @shortening(bracket, opening) is some(word) {
    @add_piece(word, until: bracket.run.end)
    if @bracket_depth == 0 { @places.push(bracket.run.first) }
    return
  }

  if not bracket.keeps_original {
    // The editor's text is never lowered, since it's so often a name.
    text = if opening is :capital { capitalized(bracket.text) } else { bracket.text }
    @add_bracket(text, until: bracket.run.end)
    return
  }

  @add_word(bracket.run.first, opening)
  for index in bracket.run.first + 1..bracket.run.end {
    @add_gap(index)
    @add_word(index, :as_written)
  }

  for mark in @source.suffix(bracket.run.end - 1) { @copy_mark(mark) }
  @add_space()
  @add_bracket(bracket.text, until: bracket.run.end)
}

// Returns a substitution as "walk[ed]", if the style asks for that and its words allow it.
fn Writer.shortening(self, bracket: Bracket, opening: Opening) -> Text? {
  Bracket { run, text, keeps_original } = bracket
  if not @style.shortens_substitutions or keeps_original or run.end != run.first + 1 { return none }
  if find_words(text) != [Span { start: 0, end: text.size }] { return none }
  gets_capital = opening is :capital and capitalized(text) != text
  word = without_ligatures(rejoined(text, hyphen => hyphen))

  shortened(word, @source.word(run.first), @lexicon, gets_capital)
}

// The editor's text is copied as a source would be, so that its quotation marks are renested too.
fn Writer.add_bracket(edit self, text: Str, until: Size) {
  proved require all_are(:replaced, @selection.fates, @next_word, until)
  claim @next_word == until

  wording = Passage(text, [])
  everything = Selection { fates: List.filled(wording.words.size, Fate.kept) }

  // A warning couldn't point to a guess here, so each of the editor's hyphens stays.
  hyphenated = wording.spellings().map(spelling => settled(spelling, "-"))
  var inner = Writer(wording, everything, @style, hyphenated, 0)
  inner.quote_depth = @quote_depth
  inner.add_marks(wording.gap(0), 0)
  for index in 0..wording.words.size {
    invariant inner.next_word == index

    inner.add_word(index, :as_written)
    inner.add_marks(wording.gap(index + 1), index + 1)
  }

  @add_piece("[{inner.text}]", until)
}

fn Writer.add_word(edit self, index: Int, opening: Opening) {
  proved require index == @next_word, @selection.fates.get(index) == :kept
  claim @next_word == index + 1

  written = @lexicon.written(@source.word(index), keeps_breaks: @style.is_block)
  word = recased(written.text, opening)
  @add_piece(word, until: index + 1)
  @last_shown = index
  if written.is_guess { @guessed_hyphens.push(index) }

  // "[A]" has no letter left outside its brackets.
  if @bracket_depth == 0 and (word == written.text or not word.ends_with("]")) {
    @places.push(index)
  }
}

fn Writer.is_absorbed(self, mark: Mark) -> Bool { @selection.absorbed.has(mark.at) }

fn Writer.is_shown(self, mark: Mark) -> Bool {
  not @is_absorbed(mark) and mark.role is not :reopens
}

fn Writer.add_space(edit self) {
  if not @text.ends_with(" ") { @add_punctuation(" ") }
}

// Writes what stands for the words that are left before word `until`.
fn Writer.add_piece(edit self, piece: Str, until: Size) {
  proved require piece.size > 0, @next_word <= until
  proved require is_piece(piece, @next_word, until, @source, @selection.fates, @style)
  claim @next_word == until

  @text.add(piece)
  @next_word = until
}

fn Writer.add_punctuation(edit self, piece: Str) {
  proved require is_punctuation(piece, @source, @style)

  @text.add(piece)
}

fn Writer.copy_mark(edit self, mark: Mark) {
  proved require is_copyable(mark, @source)

  @text.push_char(mark.char)
}

spec fn is_copyable(mark: Mark, source: Passage) -> Bool {
  source.marks.has(mark) or mark.char == '.'
}

// Returns how many of the words that a mark's pair encloses are shown.
fn Writer.shown_inside(self, mark: Mark) -> Int {
  partner = mark.partner_gap else return 0
  (@shown_before[partner] - @shown_before[mark.gap]).abs()
}
