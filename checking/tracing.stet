// Works out what a faithful quotation did to its source.
import ../style { Style }
import ../text/fates { Fate, stretches }
import ../text/page { Page }
import ../text/passage { Passage, Run }
import ../text/spelling { differs_only_in_case, is_same_spelling, plain_spelling, settled }
import ../text/words { Span }
import ../warning/warnings {
  Warning, has_negation_warning, hides_omission, negates, negation_warnings, printed_warning,
  warning_at,
}
import ./reading { EditorMark, Reading }
import ./repunctuation { punctuation_warnings }

pub type ChangeKind = omission | substitution | insertion | capital

// `span` is the part of the source that was changed, and is empty for an insertion. `text` is what
// the quotation has there, and is empty for an omission.
pub data Change { kind: ChangeKind, span: Span, text: Text = "" }

pub data Trace {
  // The parts of the source that are quoted, each from its first word to its last.
  kept: List<Span>,
  changes: List<Change>,
  warnings: List<Warning>,

  // Whether the quotation also fits the source in another way, which may have other warnings.
  is_ambiguous: Bool,
}

// Turns a trace to a page's text into one to the page as it was printed.
pub fn printed_trace(found: Trace, page: Page) -> Trace {
  Trace {
    kept: found.kept.map(span => page.printed_span(span)),
    changes: found.changes.map(change => Change { ..change, span: page.printed_span(change.span) }),
    warnings: found.warnings.map(warning => printed_warning(warning, page)),
    is_ambiguous: found.is_ambiguous,
  }
}

type Tracer {
  source: read Passage,
  reading: read Reading,
  places: [Int],
  fates: List<Fate>,
  changes: List<Change> = [],
  warnings: List<Warning> = [],
}
  // A word that was wrongly counted as kept could be a negation that goes without its warning.
  claim every word, fate in @fates {
    if fate is :kept { is_repeated(word, @source, @reading, @places) }
  }

// Each listed negation in the sentence of a quoted word is in the quotation too, or has a warning.
pub spec fn warns_of_missing_negations(
  warnings: [Warning],
  source: Passage,
  reading: Reading,
  places: [Int],
  listed: [Text],
) -> Bool {
  every word, span in source.words {
    every place in places {
      if negates(word, place, source, listed) {
        has_negation_warning(warnings, span) or is_repeated(word, source, reading, places)
      }
    }
  }
}

// Whether the quotation has a word of the source in its place, with at most its case changed. It
// may be in a bracket, as "[A]" is.
spec fn is_repeated(word: Int, source: Passage, reading: Reading, places: [Int]) -> Bool {
  opaque
  original = source.word_at(word) else return false
  any quoted: Text {
    is_written_at(word, quoted, reading, places) and repeats(quoted, plain_spelling(original))
  }
}

spec fn is_written_at(word: Int, quoted: Text, reading: Reading, places: [Int]) -> Bool {
  opaque
  (any index, term in reading.terms { places.get(index) == word and term.spelling == quoted })
    or any index, marks in reading.editor_marks {
      (places.get(index - 1) else -1) < word < (places.get(index) else word + 1)
        and any mark in marks { reading.words_of(mark).has(quoted) }
    }
}

spec fn repeats(quoted: Str, original: Str) -> Bool {
  opaque
  is_same_spelling(quoted, original) or is_recasing(quoted, original)
}

pub fn retrace(
  source: Passage,
  reading: Reading,
  places: [Int],
  is_ambiguous: Bool,
  style: Style,
) -> Trace {
  claim warns_of_missing_negations(result.warnings, source, reading, places, style.negations)

  var tracer = Tracer {
    source,
    reading,
    places,
    fates: List.filled(source.words.size, Fate.omitted),
  }

  for term in 0..places.size {
    invariant every place in places[..term] { tracer.fates.get(place) is some(:kept | :replaced) }

    tracer.explain_gap(term)
    tracer.explain_word(reading.terms[term].spelling, places[term])
  }

  tracer.explain_gap(places.size)
  verbatim = tracer.fates.map(fate => if fate is :replaced { Fate.omitted } else { fate })
  warnings = negation_warnings(source, tracer.fates, style.negations)
    + tracer.warnings
    + punctuation_warnings(source, reading, places, tracer.fates)

  Trace {
    kept: stretches(verbatim).map(run => source.span(run)),
    changes: tracer.changes.sorted_by(change => change.span.start),
    warnings: warnings.sorted_by(warning => warning.span.start),
    is_ambiguous,
  }
}

fn Tracer.explain_word(edit self, quoted: Text, place: Int) {
  proved require is_written_at(place, quoted, @reading, @places)
  claim omits_no_more(old @fates, @fates) and @fates.get(place) is some(:kept | :replaced)

  original = plain_spelling(@source.word(place))
  is_same = is_same_spelling(quoted, original)
  is_recased = not is_same and is_recasing(quoted, original)
  @fates[place] = if is_same or is_recased { :kept } else { :replaced }
  if not is_same {
    kind: ChangeKind = if is_recased { :capital } else { :substitution }
    @changes.push(Change { kind, span: @source.words[place], text: settled(quoted, "-") })
  }
}

fn is_recasing(quoted: Str, original: Str) -> Bool {
  differs_only_in_case(without_brackets(quoted), without_brackets(original))
}

fn without_brackets(word: Str) -> Text { word.replace("[", "").replace("]", "") }

spec fn omits_no_more(before: [Fate], after: [Fate]) -> Bool {
  after.size == before.size
    and every word, fate in after { fate != :omitted or before[word] is :omitted }
}

// Accounts for the editor's marks before a term, and for the source's words that were skipped
// there.
fn Tracer.explain_gap(edit self, term: Int) {
  claim omits_no_more(old @fates, @fates)

  before = @places.get(term - 1)
  after = @places.get(term)
  var skipped = Run { first: (before else -1) + 1, end: after else @source.words.size }
  var marks = @reading.editor_marks[term][..]

  // A bracket that only repeats the source is the source's own, or a changed capital, as in "[A]".
  while before is not none and marks.first() is some(mark) {
    invariant omits_no_more(old @fates, @fates)
    invariant every left in marks { @reading.editor_marks[term].has(left) }

    echo = @reading.words_of(mark)
    if echo.size > skipped.end - skipped.first or not @explain_echo(echo, skipped.first) { break }
    skipped.first += echo.size
    marks = marks[1..]
  }

  while after is not none and marks.last() is some(mark) {
    invariant omits_no_more(old @fates, @fates)
    invariant every left in marks { @reading.editor_marks[term].has(left) }

    echo = @reading.words_of(mark)
    if echo.size > skipped.end - skipped.first or not @explain_echo(echo, skipped.end - echo.size) {
      break
    }

    skipped.end -= echo.size
    marks = marks[..marks.size - 1]
  }

  // Nothing shows how much a bracket at either end replaces, so it counts as an insertion.
  if before is none {
    @add_insertions(marks, @source.words[skipped.end].start)
  } else if after is none or skipped.first == skipped.end {
    @add_insertions(marks, @source.words[skipped.first - 1].end)
  } else {
    @explain_skip(marks, skipped)
  }
}

fn Tracer.explain_skip(edit self, marks: [EditorMark], skipped: Run) {
  span = @source.span(skipped)
  ellipsis = marks.find(:ellipsis)
  text = marks.map(mark => @reading.text_of(mark)).join(" ")
  if ellipsis is none and (marks.is_empty() or hides_omission(@source, skipped, text)) {
    @warnings.push(warning_at(@source, span, :hidden_omission))
  }

  if ellipsis is none and not marks.is_empty() {
    @fates[skipped.first..skipped.end].fill(:replaced)
    @changes.push(Change { kind: :substitution, span, text })
    return
  }

  @add_insertions(marks[..ellipsis else 0], span.start)
  @changes.push(Change { kind: :omission, span })
  @add_insertions(marks[ellipsis else 0..], span.end)
}

// Returns false, and records nothing, unless `echo` is the source's words from `first` on.
fn Tracer.explain_echo(edit self, echo: [Text], first: Int) -> Bool {
  proved require every offset, word in echo {
    is_written_at(first + offset, word, @reading, @places)
  }

  claim omits_no_more(old @fates, @fates)

  for offset, word in echo {
    if not differs_only_in_case(word, plain_spelling(@source.word(first + offset))) { return false }
  }

  for offset, word in echo { @explain_word(word, first + offset) }
  not echo.is_empty()
}

fn Tracer.add_insertions(edit self, marks: [EditorMark], at: Size) {
  for mark in marks {
    if mark is :bracket(_) {
      @changes.push(Change {
        kind: :insertion,
        span: Span { start: at, end: at },
        text: @reading.text_of(mark),
      })
    }
  }
}
