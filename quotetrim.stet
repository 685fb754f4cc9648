// Trims a passage into a quotation that shows what was changed, and checks other people's
// quotations against their sources.

pub module

import ./checking/faults { find_fault }
import ./checking/placement { is_placement, tightest }
import ./checking/reading { Reading }
import ./style as styles
import ./text/passage { Passage, Run }
import ./text/words

pub type Span = words.Span
pub type Style = styles.Style
pub type Fault = faults.Fault
pub type QuotedWord = faults.QuotedWord
pub type Omission = faults.Omission

pub const english_abbreviations: List<Text> = styles.english_abbreviations

// A faithful quotation comes with the part of the source that it was drawn from.
pub type Verdict = faithful(Span) | unfaithful(Fault)

// Traces a quotation back to its source. It's faithful if the words outside its brackets are in the
// source in the same order, with an ellipsis or a bracket wherever others are left out between
// them.
pub fn check(source: Str, quotation: Str, style: Style = Style {}) -> Verdict {
  spec spelled = Passage(source, style.abbreviations).spellings()
  spec terms = Reading(quotation, style.abbreviations).terms

  claim (result is :faithful(_))
    == (terms.size > 0 and any places: List<Int> { is_placement(spelled, terms, places) })

  passage = Passage(source, style.abbreviations)
  reading = Reading(quotation, style.abbreviations)
  if reading.terms.is_empty() { return :unfaithful(:nothing_quoted) }
  spellings = passage.spellings()
  places = tightest(spellings, reading.terms)
    else return :unfaithful(find_fault(passage, spellings, reading))

  :faithful(passage.span(Run { first: places[0], end: places[places.size - 1] + 1 }))
}
