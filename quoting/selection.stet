// Turns a caller's spans into a decision about each word.
import unicode
import ../text/fates { Fate, all_are, keep_only }
import ../text/passage { Passage, Run }
import ../text/punctuation { Mark, Pair }
import ../text/words { Span, find_words }
import ./problems { Problem }

// The editor's own `text`, which is shown in brackets in place of the kept words in `span`. With
// `keeps_original` it follows them instead, as in "he [Ortiz]" or "teh [sic]".
pub data Substitution { span: Span, text: Text, keeps_original: Bool = false }

pub data Bracket { run: Run, text: Text, keeps_original: Bool }

pub data Selection {
  fates: List<Fate>,

  // The substitutions, by the number of their first word.
  brackets: Map<Int, Bracket> = Map(),

  // The offsets of the marks that go with a substitution's words, such as the dot of "Dr."
  absorbed: Set<Int> = Set(),
}

// The writer goes by the brackets and the warnings go by the fates, so the two have to agree.
pub spec fn Selection.is_consistent(self) -> Bool {
  (every first, bracket in @brackets {
    first == bracket.run.first
      and first < bracket.run.end
      and all_are(bracket.fate(), @fates, first, bracket.run.end)
      and @splits_no_bracket(bracket.run.end)
  })
    and every word, fate in @fates {
      if fate is :replaced {
        any first, bracket in @brackets { first <= word < bracket.run.end }
      }
    }
}

pub spec fn Bracket.fate(self) -> Fate {
  if @keeps_original { :kept } else { :replaced }
}

pub spec fn Selection.splits_no_bracket(self, gap: Int) -> Bool {
  every first, bracket in @brackets { not (first < gap < bracket.run.end) }
}

// What the caller asked to have done with each word.
pub spec fn requested_fates(
  words: [Span],
  keep: [Span],
  substitutions: [Substitution],
) -> List<Fate> {
  words.map(word => requested_fate(word, keep, substitutions))
}

spec fn requested_fate(word: Span, keep: [Span], substitutions: [Substitution]) -> Fate {
  if any change in substitutions { not change.keeps_original and change.span.holds(word) } {
    return :replaced
  }

  if any span in keep { span.holds(word) } { :kept } else { :omitted }
}

pub fn select(source: Passage, keep: [Span], substitutions: [Substitution] = []) -> Selection
    fails Problem {
  claim if succeeds {
    result.fates == requested_fates(source.words, keep, substitutions)
  }

  claim if succeeds { result.is_consistent() }

  if keep.is_empty() { fail :nothing_quoted }
  var selection = Selection { fates: keep_spans(source, keep) }, taken_until = 0
  in_order = substitutions.sorted_by(each_one => words_in(source, each_one.span).first)
  for done, substitution in in_order {
    invariant every _, bracket in selection.brackets { bracket.run.end <= taken_until }
    invariant every index, word in source.words {
      selection.fates[index] == requested_fate(word, keep, in_order[..done])
    }

    run = words_in(source, substitution.span)
    if run.first < taken_until { fail :overlaps(substitution.span) }
    selection.substitute(source, substitution, run)
    taken_until = run.end
  }

  selection
}

fn keep_spans(source: Passage, keep: [Span]) -> List<Fate> fails Problem {
  claim if succeeds {
    result.size == source.words.size
      and every index, word in source.words { result[index] == requested_fate(word, keep, []) }
  }

  runs = keep.map(span => words_in(source, span))
  keep_only(runs, source.words.size)
}

fn Selection.substitute(edit self, source: Passage, substitution: Substitution, run: Run)
    fails Problem {
  proved require @is_consistent(), run.first < run.end
  proved require every _, bracket in @brackets { bracket.run.end <= run.first }
  claim if succeeds {
    @is_consistent() and every _, bracket in @brackets { bracket.run.end <= run.end }
  }

  claim @fates.size == old @fates.size
  claim if succeeds {
    every word, fate in @fates {
      fate
        == if run.first <= word < run.end and not substitution.keeps_original {
          :replaced
        } else {
          (old @fates)[word]
        }
    }
  }

  Substitution { span, text, keeps_original } = substitution
  if text.has('[') or text.has(']') or find_words(text).is_empty() { fail :bad_wording(text) }
  if @fates[run.first..run.end].has(:omitted) { fail :not_kept(span) }

  if keeps_original {
    for mark in source.suffix(run.end - 1) { @absorbed.add(mark.at) }
  } else {
    @absorbed.extend(replaced_marks(source, span, run))
    @fates[run.first..run.end].fill(:replaced)
  }

  @brackets[run.first] = Bracket { run, text: unicode.trim(text), keeps_original }
}

// Returns the offsets of the whole pairs, prefixes and suffixes that a span covers.
fn replaced_marks(source: Passage, span: Span, run: Run) -> List<Int> fails Problem {
  var offsets = List<Int>(), unopened = List<Mark>()
  var open_by_pair = List.filled(Pair.all.size, List<Mark>())
  for mark in source.gaps(run.first, run.end) {
    if not (span.start <= mark.at < span.end) { continue }
    if mark.role is :prefix | :suffix { offsets.push(mark.at) }
    if mark.opens_pair() and mark.role is :opens(pair) { open_by_pair[Int(pair)].push(mark) }
    if mark.closes_pair() and mark.role is :closes(pair) {
      match open_by_pair[Int(pair)].pop() {
        some(opener) => offsets.extend([opener.at, mark.at])
        none => unopened.push(mark)
      }
    }
  }

  unmatched = open_by_pair.join([]) + unopened
  if unmatched.any(mark => run.first < mark.gap < run.end) { fail :splits_pair(span) }
  offsets
}

// The run has just the words that are wholly inside the span.
spec fn is_run_of(run: Run, span: Span, words: [Span]) -> Bool {
  every index, word in words { (run.first <= index < run.end) == span.holds(word) }
}

fn words_in(source: Passage, span: Span) -> Run fails Problem {
  claim if succeeds {
    result.first < result.end and is_run_of(result, span, source.words)
  }

  if source.text.slice(span.start, span.end) is none { fail :bad_span(span) }
  if splits_word(source.words, span) { fail :splits_word(span) }
  first = source.words.partition_point(word => word.start < span.start)
  end = source.words.partition_point(word => word.end <= span.end)
  if first == end { fail :has_no_words(span) }

  Run { first, end }
}

pub fn splits_word(words: [Span], span: Span) -> Bool {
  [span.start, span.end].any(at => {
    words.get(words.partition_point(word => word.end <= at)) is some(next) and next.start < at
  })
}
