// Trims a passage into a quotation that shows what was changed, and checks other people's
// quotations against their sources.

pub module

import ./checking/faults
import ./checking/placement { is_placement, tightest }
import ./checking/reading { Reading }
import ./checking/tracing { warns_of_missing_negations }
import ./checking/verdicts {
  check_dropping_footnotes, check_page, check_text, fits, fits_with_no_note,
}
import ./quoting/layout { is_layout, may_be_quoted }
import ./quoting/phrases { find_printed }
import ./quoting/problems
import ./quoting/quotations { quote_page, quote_passage, spans_in_text, substitutions_in_text }
import ./quoting/selection { requested_fates }
import ./style as styles
import ./text/footnotes { before_note }
import ./text/page { Page }
import ./text/passage as passages { Passage, Run }
import ./text/words
import ./warning/warnings { printed_warning, warns_of_negations }

pub type Span = words.Span
pub type Style = styles.Style
pub type Marks = styles.Marks
pub type Ellipsis = styles.Ellipsis
pub type Opening = styles.Opening
pub type Ending = styles.Ending
pub type Substitution = selection.Substitution
pub type Quotation = quotations.Quotation
pub type Problem = problems.Problem
pub type Warning = warnings.Warning
pub type Concern = warnings.Concern
pub type Verdict = verdicts.Verdict
pub type Trace = tracing.Trace
pub type Change = tracing.Change
pub type ChangeKind = tracing.ChangeKind
pub type Fault = faults.Fault
pub type QuotedWord = faults.QuotedWord
pub type Omission = faults.Omission
pub type DroppedMarker = faults.DroppedMarker

pub const english_negations: List<Text> = styles.english_negations
pub const english_abbreviations: List<Text> = styles.english_abbreviations

// The rules that carry a sentence past a stop serve the negation warning, and nothing else.
claim never uses passages.may_be_abbreviation except [warnings.negation_warnings]
claim never uses passages.may_number_item except [warnings.negation_warnings]
claim never uses passages.may_close_aside except [warnings.negation_warnings]

// Quotes the words of `source` that are in the spans of `keep`. Spans may overlap, and the words
// come out in the source's order. Punctuation at the ends of a span makes no difference, and nor do
// any markers that the style drops.
pub fn quote(
  source: Str,
  keep: [Span],
  substitutions: [Substitution] = [],
  style: Style = Style {},
) -> Quotation fails Problem {
  spec divided = Passage(source, style.abbreviations)
  spec fates = requested_fates(divided.words, keep, substitutions)
  spec keeps_markers = not style.drops_footnotes

  // The text has the chosen words in order and no others, with an ellipsis at each cut between
  // them.
  claim if succeeds and keeps_markers { is_layout(result.text, divided, fates, style) }

  // A listed negation that's cut or replaced draws a warning, if any of its sentence is shown.
  claim if succeeds and keeps_markers {
    warns_of_negations(result.warnings, divided, fates, style.negations)
  }

  // The rest rely on the reading back, which runs on each call. Every word that a reader finds
  // outside brackets is one that was kept, or one whose substitution the style may shorten.
  claim if succeeds and keeps_markers {
    any places: List<Int> {
      is_placement(divided.spellings(), Reading(result.text, style.abbreviations).terms, places)
        and every place in places { may_be_quoted(place, fates, style) }
    }
  }

  // Without the markers, the result is what `quote_passage` makes of the rest, and so has the same
  // three claims. It gets a note just when one is due.
  spec page = Page(source, style)
  spec unmarked = Passage(page.text, style.abbreviations)

  claim if succeeds and style.drops_footnotes {
    quote_passage(
      unmarked,
      spans_in_text(page, keep),
      substitutions_in_text(page, substitutions),
      style,
    ) returns bare
      and result.warnings == bare.quotation.warnings.map(warning => printed_warning(warning, page))
      and if page.footnotes(unmarked.words).spare(bare.places) {
        result.text == bare.quotation.text
      } else {
        before_note(result.text) == bare.quotation.text[..]
      }
  }

  // In any style, the result passes its own check.
  claim if succeeds {
    if check(source, result.text, style) returns verdict { verdict is :faithful(_) }
  }

  if style.drops_footnotes {
    return quote_page(Page(source, style), keep, substitutions, style)
  }

  quote_passage(Passage(source, style.abbreviations), keep, substitutions, style).quotation
}

// Returns the first copy of `phrase`, at or after byte `from`, that doesn't split a word. It sees
// past broken words, a line break after a dash, ligatures and any markers that the style drops, and
// any run of white space matches any other.
pub fn span_of(source: Str, phrase: Str, from: Size = 0, style: Style = Style {}) -> Span
    fails Problem {
  page = Page(source, style)
  find_printed(page, words.find_words(page.text), phrase, from, style) else fail :not_found(phrase)
}

// Finds each phrase as `span_of` does, looking for each one after the one before it.
pub fn spans_of(source: Str, phrases: [Str], style: Style = Style {}) -> List<Span> fails Problem {
  page = Page(source, style)
  source_words = words.find_words(page.text)
  var spans = List<Span>()
  for phrase in phrases {
    from = spans.last()?.end else 0
    spans.push(find_printed(page, source_words, phrase, from, style) else fail :not_found(phrase))
  }

  spans
}

// Traces a quotation back to its source. It's faithful if the words outside its brackets are in the
// source in the same order, with an ellipsis or a bracket wherever others are left out between
// them. If the style drops footnotes, it may instead be faithful to the source without its markers,
// so long as it ends with any note that's due.
pub fn check(source: Str, quotation: Str, style: Style = Style {}) -> Verdict {
  spec divided = Passage(source, style.abbreviations)
  spec spelled = divided.spellings()
  spec as_read = Reading(quotation, style.abbreviations)
  spec terms = as_read.terms
  spec page = Page(source, style)
  spec unmarked = Passage(page.text, style.abbreviations)
  spec bare = unmarked.spellings()
  spec noted = Reading(before_note(quotation) else quotation, style.abbreviations).terms

  claim (result is :faithful(_))
    == if not style.drops_footnotes {
      fits(spelled, terms)
    } else if before_note(quotation) is none {
      fits(spelled, terms) or fits_with_no_note(bare, terms, page.footnotes(unmarked.words))
    } else {
      fits(spelled, terms) or fits(bare, terms) or fits(spelled, noted) or fits(bare, noted)
    }

  // A listed negation that's missing from a partly quoted sentence draws a warning.
  claim if not style.drops_footnotes and result is :faithful(found) {
    tightest(spelled, terms) is some(places)
      and warns_of_missing_negations(found.warnings, divided, as_read, places, style.negations)
  }

  // That holds with the markers dropped too, by the claim of `check_page`.
  claim if style.drops_footnotes {
    if before_note(quotation) is some(quoted) {
      check_page(page, quoted, true, style) == result
        or check_page(page, quotation, true, style) == result
    } else {
      check_page(page, quotation, false, style) == result
    }
  }

  if style.drops_footnotes {
    return check_dropping_footnotes(Page(source, style), quotation, style)
  }

  check_text(source, quotation, style)
}
