// Things that a faithful quotation may still mislead its reader about.
import /text/fates { Fate }
import /text/passage { Passage }
import /text/words { Span }
import ./negations { cut_negations, find_negations }

pub table Concern | message: Str {
  cut_negation    | "a negation was cut from a sentence that's partly quoted"
}

// `span` is the part of the source to look at, and `excerpt` is what it says.
pub data Warning { concern: Concern, span: Span, excerpt: Text }

Warning is Shown {
  fn text(self) -> Text { "{@concern.message}: “{@excerpt}”" }
}

pub fn warning_at(source: Passage, span: Span, concern: Concern) -> Warning {
  Warning { concern, span, excerpt: span.text_in(source.text) }
}

pub fn negation_warnings(source: Passage, fates: [Fate], listed: [Text]) -> List<Warning> {
  cut = cut_negations(find_negations(source.spellings(), listed), source.sentences(), fates)
  cut.map(run => warning_at(source, source.span(run), :cut_negation))
}
