// Things that a faithful quotation may still mislead its reader about.
import ../text/fates { Fate, covers }
import ../text/page { Page }
import ../text/passage { Passage, Run }
import ../text/punctuation { Mark }
import ../text/words { Span }
import ./disguises { find_disguised }
import ./negations { cut_negations, find_negations, is_negation }

pub table Concern     | message: Str {
  cut_negation        | "a negation was cut from a sentence that's partly quoted"
  hidden_omission     | "a bracket hides an omission that should have an ellipsis"
  changed_punctuation | "the punctuation here isn't the source's"
  source_ellipsis     | "this ellipsis is the source's, but reads as an omission"
  source_brackets     | "the source already had brackets here, which a reader can't tell"
  guessed_hyphen      | "a hyphen at the end of a line was dropped, which is a guess"
  guessed_stop        | "the stop was guessed, since this mark may be another sentence's"
}

// `span` is the part of the source to look at, and `excerpt` is what it says.
pub data Warning { concern: Concern, span: Span, excerpt: Text }

Warning is Shown {
  fn text(self) -> Text { "{@concern.message}: “{@excerpt}”" }
}

pub fn warning_at(source: Passage, span: Span, concern: Concern) -> Warning {
  Warning { concern, span, excerpt: span.text_in(source.text) }
}

// Points to a doubtful mark, along with the word before it.
pub fn stop_warning(source: Passage, stop: Mark) -> Warning {
  warning_at(
    source,
    Span { start: source.words[stop.gap - 1].start, end: stop.end() },
    :guessed_stop,
  )
}

// Turns a warning about a page's text into one about the page as it was printed.
pub fn printed_warning(warning: Warning, page: Page) -> Warning {
  span = page.printed_span(warning.span)
  Warning { concern: warning.concern, span, excerpt: span.text_in(page.printed) }
}

// Each listed negation that isn't kept has a warning, if any word of its sentence is kept or
// replaced.
pub spec fn warns_of_negations(
  warnings: [Warning],
  source: Passage,
  fates: [Fate],
  listed: [Text],
) -> Bool {
  every lost, span in source.words {
    every seen in 0..source.words.size {
      if fates.get(lost) != :kept
          and fates.get(seen) != :omitted
          and negates(lost, seen, source, listed) {
        has_negation_warning(warnings, span)
      }
    }
  }
}

// Whether the first word is a negation in the second one's sentence.
pub spec fn negates(word: Int, other: Int, source: Passage, listed: [Text]) -> Bool {
  opaque
  is_negation(word, source.spellings(), listed) and source.share_sentence(word, other)
}

pub spec fn has_negation_warning(warnings: [Warning], word: Span) -> Bool {
  any warning in warnings {
    warning.concern is :cut_negation and warning.span.holds(word)
  }
}

pub fn negation_warnings(source: Passage, fates: [Fate], listed: [Text]) -> List<Warning> {
  claim warns_of_negations(result, source, fates, listed)
  claim every warning in result { warning.concern is :cut_negation }

  sentences = source.sentences()
  edited = sentences.filter(sentence => is_edited(fates[sentence.first..sentence.end]))
  negations =
    merged(find_negations(source.spellings(), listed), find_disguised(source, edited, listed))
  prove every word in 0..source.words.size {
    if is_negation(word, source.spellings(), listed) { covers(negations, word) }
  }

  cut = cut_negations(negations, sentences, fates)
  prove every lost in 0..source.words.size {
    every seen in 0..source.words.size {
      if fates.get(lost) != :kept
          and fates.get(seen) != :omitted
          and negates(lost, seen, source, listed) {
        covers(cut, lost)
      }
    }
  }

  warnings = cut.map(run => warning_at(source, source.span(run), :cut_negation))
  prove every lost, span in source.words {
    if covers(cut, lost) { has_negation_warning(warnings, span) }
  }

  warnings
}

// Returns the runs of both lists, in order and once each.
fn merged(runs: [Run], others: [Run]) -> List<Run> {
  claim every run in runs { result.has(run) }

  var sorted = (runs + others).sorted_by(run => (run.first, run.end))
  sorted.dedup()
  sorted
}

// A sentence that's kept or omitted whole can't lose a negation, so it's spared the slower search.
fn is_edited(sentence: [Fate]) -> Bool {
  sentence.any(fate => fate != :kept) and sentence.any(fate => fate != :omitted)
}

// A bracket should reword a part of one sentence. "[sic]" rewords nothing.
pub fn hides_omission(source: Passage, replaced: Run, wording: Str) -> Bool {
  source.spans_sentences(replaced)
    or wording.lower_ascii() == "sic"
    or (source.is_between_sentences(replaced.first) and source.is_between_sentences(replaced.end))
}
