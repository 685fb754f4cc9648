// Things that a faithful quotation may still mislead its reader about.
import ../text/fates { Fate }
import ../text/passage { Passage, Run }
import ../text/words { Span }
import ./negations { cut_negations, find_negations }

pub table Concern     | message: Str {
  cut_negation        | "a negation was cut from a sentence that's partly quoted"
  hidden_omission     | "a bracket hides an omission that should have an ellipsis"
  changed_punctuation | "the punctuation here isn't the source's"
  source_ellipsis     | "this ellipsis is the source's, but reads as an omission"
  source_brackets     | "the source already had brackets here, which a reader can't tell"
}

// `span` is the part of the source to look at, and `excerpt` is what it says.
pub data Warning { concern: Concern, span: Span, excerpt: Text }

Warning is Shown {
  fn text(self) -> Text { "{@concern.message}: “{@excerpt}”" }
}

pub fn warning_at(source: Passage, span: Span, concern: Concern) -> Warning {
  Warning { concern, span, excerpt: span.text_in(source.text) }
}

pub fn negation_warnings(source: Passage, fates: [Fate], listed: [Text]) -> List<Warning> {
  cut = cut_negations(find_negations(source.spellings(), listed), source.sentences(), fates)
  cut.map(run => warning_at(source, source.span(run), :cut_negation))
}

// A bracket should reword a part of one sentence. "[sic]" rewords nothing.
pub fn hides_omission(source: Passage, replaced: Run, wording: Str) -> Bool {
  for gap in replaced.first + 1..replaced.end {
    if source.is_between_sentences(gap) { return true }
  }

  wording.lower_ascii() == "sic"
    or (source.is_between_sentences(replaced.first) and source.is_between_sentences(replaced.end))
}
