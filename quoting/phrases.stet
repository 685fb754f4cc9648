// Finds a phrase in a source, however either was broken into lines.
import unicode
import ../style { Style }
import ../text/breaks { has_line_break, line_break_end }
import ../text/characters { char_at, char_before }
import ../text/page { Page }
import ../text/passage { Passage }
import ../text/spelling { has_ligature, is_same_spelling, plain_spelling }
import ../text/words { Span, find_words }
import ./selection { splits_word }

type Search {
  source: Str,
  words: [Span],
  phrase: Str,
  phrase_words: [Span],
  wanted: List<Word>,
  abbreviations: [Text],
}

// A word of the phrase. It's typeset if it's broken or has a ligature.
data Word { span: Span, spelling: Text, is_typeset: Bool }

// How much of the source and of the phrase has been read.
data Position { source: Size, phrase: Size }

// Returns where a phrase was first printed, at or after byte `from`. The words are the page's
// text's.
pub fn find_printed(page: Page, words: [Span], phrase: Str, from: Size, style: Style) -> Span? {
  // Out of context, what looks like a marker may be none, as in the "art.12" of "art.12(b)".
  var readings: List<Text> = [phrase, Page(phrase, style).text]
  readings.dedup()
  copies = readings.filter_map(
    reading => find_whole(page.text, words, reading, page.text_offset(from), style.abbreviations)
  )

  page.printed_span(try copies.min_by(span => span.start))
}

// Returns the first copy of `phrase`, at or after byte `from`, that doesn't split a word.
fn find_whole(source: Str, words: [Span], phrase: Str, from: Size, abbreviations: [Text]) -> Span? {
  if phrase.is_empty() { return none }
  phrase_words = find_words(phrase)
  wanted = phrase_words.map(span => {
    word = span.text_in(phrase)
    Word { span, spelling: plain_spelling(word), is_typeset: is_typeset(word) }
  })

  search = Search { source, words, phrase, phrase_words, wanted, abbreviations }
  var start = from, next_word = words.partition_point(word => word.end <= from)
  while start < source.size {
    word = words.get(next_word) else Span { start: source.size, end: source.size }
    if search.may_begin_at(start, word) and search.copy_at(start) is some(span) { return span }

    if start < word.start {
      start = max(start + 1, past_space(source, start))
    } else {
      start = word.end
      next_word += 1
    }
  }

  none
}

// Rules out most places quickly. `word` is the first that ends after `start`.
fn Search.may_begin_at(self, start: Size, word: Span) -> Bool {
  if start > word.start or not @source.is_boundary(start) { return false }
  (first, wanted) = (char_at(@source, start) else ' ', char_at(@phrase, 0) else ' ')
  if first == wanted { return true }
  if start < word.start and first.is_space() { return wanted.is_space() }

  @wanted.first()?.is_typeset == true or (start == word.start and is_typeset(word.text_in(@source)))
}

fn Search.copy_at(self, start: Size) -> Span? {
  var at = Position { source: start, phrase: 0 }
  loop {
    common = @source[at.source..].common_prefix(@phrase[at.phrase..]).size
    stop = Position { source: at.source + common, phrase: at.phrase + common }
    if stop.phrase == @phrase.size {
      span = Span { start, end: stop.source }
      return if splits_word(@words, span) { none } else { span }
    }

    at = @past_word(at, stop) else @past_spaces(stop) else try @past_break(stop)
  }
}

// The two texts agree from `from` up to `stop`. If they differ there only in how a word is typeset,
// returns where it ends.
fn Search.past_word(self, from: Position, stop: Position) -> Position? {
  wanted = try @wanted.get(@wanted.partition_point(word => word.span.end <= stop.phrase))
  if not (from.phrase <= wanted.span.start <= stop.phrase) { return none }
  start = stop.source - (stop.phrase - wanted.span.start)
  found = try @words.get(@words.partition_point(word => word.start < start))
  if found.start != start { return none }
  word = found.text_in(@source)
  is_same = (wanted.is_typeset or is_typeset(word))
    and is_same_spelling(plain_spelling(word), wanted.spelling)

  if is_same { Position { source: found.end, phrase: wanted.span.end } } else { none }
}

// If the two texts differ only in a run of white space, returns where it ends.
fn Search.past_spaces(self, stop: Position) -> Position? {
  end = Position {
    source: past_space(@source, stop.source),
    phrase: past_space(@phrase, stop.phrase),
  }

  has_begun = char_before(@phrase, stop.phrase) is some(c) and c.is_space()
  is_run = has_begun or (end.source > stop.source and end.phrase > stop.phrase)

  if is_run and end != stop { end } else { none }
}

// If one text has a line break that stands for no space, as in "said—⏎no", returns where it ends.
fn Search.past_break(self, stop: Position) -> Position? {
  if @spaceless_break_end(@source, @words, stop.source) is some(end) {
    return Position { ..stop, source: end }
  }

  Position { ..stop, phrase: try @spaceless_break_end(@phrase, @phrase_words, stop.phrase) }
}

// Only the two words around a gap's first break are read, since a search needs no other marks.
fn Search.spaceless_break_end(self, text: Str, words: [Span], at: Size) -> Size? {
  if line_break_end(text, at) is none { return none }
  next = words.partition_point(word => word.end <= at)
  (before, after) = (try words.get(next - 1), try words.get(next))
  if has_line_break(text[before.end..at]) { return none }
  found = try Passage(text[before.start..after.end], @abbreviations).spaceless_break(1, _ => true)

  if before.start + found.start == at { before.start + found.end } else { none }
}

fn past_space(text: Str, at: Size) -> Size {
  rest = text.slice(at, text.size) else return at
  at + unicode.split_prefix_where(rest, c => c.is_space()).0.size
}

fn is_typeset(word: Str) -> Bool { has_line_break(word) or has_ligature(word) }
