// Turns a caller's spans into a decision about each word.
import /text/fates { Fate, keep_only }
import /text/passage { Passage, Run }
import /text/words { Span }
import ./problems { Problem }

pub data Selection { fates: List<Fate> }

pub fn select(source: Passage, keep: [Span]) -> Selection fails Problem {
  if keep.is_empty() { fail :nothing_quoted }
  Selection { fates: keep_only(keep.map(span => words_in(source, span)), source.words.size) }
}

fn words_in(source: Passage, span: Span) -> Run fails Problem {
  if source.text.slice(span.start, span.end) is none { fail :bad_span(span) }
  if splits_word(source.words, span) { fail :splits_word(span) }
  first = source.words.partition_point(word => word.start < span.start)
  end = source.words.partition_point(word => word.end <= span.end)
  if first == end { fail :has_no_words(span) }

  Run { first, end }
}

fn splits_word(words: [Span], span: Span) -> Bool {
  [span.start, span.end].any(at => {
    words.get(words.partition_point(word => word.end <= at)) is some(next) and next.start < at
  })
}

// Returns the first copy of `phrase`, at or after byte `from`, that doesn't split a word.
pub fn find_whole(source: Str, words: [Span], phrase: Str, from: Size) -> Span? {
  if phrase.is_empty() { return none }
  var next = from
  while next < source.size {
    start = next + try source.bytes[next..].find_bytes(phrase)
    span = Span { start, end: start + phrase.size }
    if not splits_word(words, span) { return span }
    next = start + 1
  }

  none
}
