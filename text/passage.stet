// A text that has been divided into words, punctuation and sentences.
import unicode
import ./breaks { capitalized_last_part, line_break_end }
import ./characters { char_at, is_accent, is_capital, is_hyphen }
import ./punctuation { Mark, find_marks }
import ./spelling { plain_spelling, settled }
import ./words { Span, are_in_order, find_words }

// Some consecutive words, by their numbers, from `first` up to but not including `end`.
pub data Run { first: Size, end: Size }

pub type Passage {
  pub readonly text: Str,
  pub readonly words: List<Span>,
  pub readonly marks: List<Mark>,

  // Where each gap's marks begin, and then the number of marks.
  gap_starts: List<Size>,
}
  claim are_in_order(@words)

pub fn Passage.new(text: Str, abbreviations: [Text]) -> Passage {
  words = find_words(text)
  marks = find_marks(text, words, abbreviations)
  var gap_starts = List<Size>()
  for index, mark in marks { gap_starts.grow_to(mark.gap + 1, index) }
  gap_starts.grow_to(words.size + 2, marks.size)

  Passage { text, words, marks, gap_starts }
}

pub fn Passage.word(self, index: Int) -> Str { @words[index].text_in(@text) }

pub fn Passage.spellings(self) -> List<Text> {
  @words.map(word => plain_spelling(word.text_in(@text)))
}

pub fn Passage.span(self, run: Run) -> Span {
  require run.first < run.end

  Span { start: @words[run.first].start, end: @words[run.end - 1].end }
}

// Returns the marks just before a word. The gap numbered `words.size` follows the last word.
pub fn Passage.gap(self, index: Int) -> [Mark] { @gaps(index, index) }

pub fn Passage.gaps(self, first: Int, last: Int) -> [Mark] {
  @marks[@gap_starts[first]..@gap_starts[last + 1]]
}

// Returns the apostrophe, the dot or the inch marks that are attached to the end of a word.
pub fn Passage.suffix(self, word: Int) -> List<Mark> {
  @gap(word + 1).filter(mark => mark.role is :suffix)
}

// Returns a line break that stands for no space, as in "said—⏎no" and "and/⏎or". It has to leave
// the two words as they are when it goes, along with any marks that aren't shown.
pub fn Passage.spaceless_break(self, index: Int, is_shown: fn(Mark) -> Bool) -> Span? {
  gap = @gap(index)
  dash = try gap.first_where(mark => mark.role is not :suffix)
  if dash.char is not '—' | '–' | '/' or index == 0 or index == @words.size { return none }
  line_break = Span { start: dash.end(), end: try line_break_end(@text, dash.end()) }
  if (try char_at(@text, line_break.end)).is_space() { return none }

  between =
    gap.filter(mark => is_shown(mark) and not (line_break.start <= mark.at < line_break.end))
  (first, second) = (@word(index - 1), @word(index))
  joined = first + Text.from_chars(between.map(mark => mark.char)) + second

  if find_words(joined).map(word => word.text_in(joined)) == [first, second] {
    line_break
  } else {
    none
  }
}

// Whether a gap is at an end of the text, or has a stop and a space before a likely first word.
pub fn Passage.is_between_sentences(self, index: Int) -> Bool {
  if index == 0 or index == @words.size { return true }
  gap = @gap(index)
  stop = gap.find_last_where(mark => mark.role is :stop) else return false

  may_begin_sentence(@word(index))
    and gap[stop..].any(mark => mark.role is :space)
    and not gap[stop..].any(mark => mark.role is :pause or mark.char == ',')
}

// Whether some gap inside a run is between sentences.
pub fn Passage.spans_sentences(self, run: Run) -> Bool {
  for gap in run.first + 1..run.end {
    if @is_between_sentences(gap) { return true }
  }

  false
}

pub fn may_begin_sentence(word: Str) -> Bool {
  initial = char_at(word.trim_prefix("["), 0) else return false
  unicode.is_letter(initial) and not unicode.is_lower(initial)
}

// Returns the stop that a sentence would have come to, if it were cut off at a gap. Those inside a
// later quotation or aside don't count, since "He left and asked “Why?”" isn't a question.
pub fn Passage.next_stop(self, gap: Int) -> Mark? {
  claim if result is some(mark) { @marks.has(mark) }

  var depth = 0
  for index in gap..@words.size + 1 {
    for mark in @gap(index) {
      if mark.role is :stop and depth == 0 { return mark }
      if mark.partner_gap is some(partner) and partner >= gap {
        depth += if mark.opens_pair() { 1 } else { -1 }
      }
    }

    if @is_between_sentences(index) { break }
  }

  none
}

// Divides the words into sentences, for the negation warning. A false break could hide a negation
// from the rest of its sentence, while a missed one only costs a needless warning, so doubtful
// breaks are left out.
pub fn Passage.sentences(self) -> List<Run> {
  claim divides(result, @words.size)
  claim every sentence in result {
    @is_sure_break(sentence.first) and @is_sure_break(sentence.end)
  }

  var sentences = List<Run>(), first: Size = 0

  // A quotation or an aside that opens partway through a sentence is all part of that sentence.
  var enclosed_until = 0
  for index in 1..@words.size {
    invariant @is_sure_break(first)

    if index >= enclosed_until and @ends_sentence(index) {
      sentences.push(Run { first, end: index })
      first = index
    } else {
      enclosed_until = max(enclosed_until, furthest_closer(@gap(index)))
    }
  }

  if first < @words.size { sentences.push(Run { first, end: @words.size }) }
  sentences
}

// Each of the first `count` words is in one of the runs, and no run goes past them.
pub spec fn divides(runs: [Run], count: Int) -> Bool {
  (every run in runs { run.first < run.end <= count })
    and (every word in 0..count {
      any run in runs { run.first <= word < run.end }
    })
}

// Whether no sentence surely ends between two words.
pub spec fn Passage.share_sentence(self, a: Int, b: Int) -> Bool {
  every gap in min(a, b) + 1..max(a, b) + 1 { not @is_sure_break(gap) }
}

// Between two words, a sure break has a stop, then a space, and then a likely first word. A period
// doesn't count if it directly follows what may be an abbreviation or a list's number, and nor does
// a ? or a ! that has a dash after it.
pub spec fn Passage.is_sure_break(self, index: Int) -> Bool {
  opaque
  before = @word_at(index - 1) else return true
  after = @word_at(index) else return true
  gap = @marks_before(index) else return false

  may_begin_sentence(after) and any at, mark in gap {
    mark.role is :stop
      and (any later in at..gap.size { gap[later].role is :space })
      and not (at == 0 and mark.char == '.' and may_be_abbreviation(before))
      and not (at == 0 and mark.char == '.' and may_number_item(before))
      and not (mark.char is '?' | '!'
        and any later in at..gap.size { may_close_aside(gap[later].char) })
  }
}

pub spec fn Passage.word_at(self, index: Int) -> Str? {
  span = try @words.get(index)
  @text.slice(span.start, span.end)
}

spec fn Passage.marks_before(self, word: Int) -> [Mark]? {
  @marks.slice(try @gap_starts.get(word), try @gap_starts.get(word + 1))
}

fn Passage.ends_sentence(self, index: Int) -> Bool {
  claim if result { @is_sure_break(index) }

  @is_between_sentences(index) and not @may_run_on(index)
}

// Whether a sentence may go on past the last stop of a gap between two words.
fn Passage.may_run_on(self, index: Int) -> Bool {
  gap = @gap(index)
  stop = gap.find_last_where(mark => mark.role is :stop) else return false
  if gap[stop].char == '.' {
    before = @word(index - 1)
    return stop == 0 and (may_be_abbreviation(before) or may_number_item(before))
  }

  // It often does after ?” or !”, as in “Guilty!” Smith never said, and after "— why care? —".
  gap[stop..].any(mark => mark.role is :closes(_) or may_close_aside(mark.char))
}

const max_abbreviation_letters = 6

// No list has every abbreviation, so this goes by shape. It takes in "Fed" and "Bros", but "Smith"
// too, which is why a quotation's text doesn't depend on it.
fn may_be_abbreviation(word: Str) -> Bool {
  spelling = settled(plain_spelling(capitalized_last_part(word) else word), "")
  if spelling == "al" or spelling == "rel" { return true }
  letters = spelling.char_list().filter(c => not is_accent(c))

  1 <= letters.size <= max_abbreviation_letters
    and letters.all(unicode.is_letter)
    and is_capital(letters[0])
}

// This takes in "2", "4.2" and "xiv", but the "12" of "May 12" too.
fn may_number_item(word: Str) -> Bool {
  spelling = settled(plain_spelling(word), "")
  if spelling.bytes.all(byte => byte is 'i' | 'v' | 'x') { return true }

  spelling.split('.').all(number => {
    1 <= number.char_count() <= 2 and number.char_list().all(unicode.is_digit)
  })
}

fn may_close_aside(c: Char) -> Bool { c is '—' | '–' or is_hyphen(c) }

fn furthest_closer(gap: [Mark]) -> Int {
  var furthest = 0
  for mark in gap {
    if mark.partner_gap is some(partner) { furthest = max(furthest, partner) }
  }

  furthest
}
