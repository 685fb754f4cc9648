// Decides whether a quotation is faithful to a source, with or without the source's footnotes.
//
// If the style drops footnotes, the quotation is tried in this order, and the first fit is traced:
// 1. against the source without its markers, at its tightest fit, unless a note is missing there;
// 2. against the source as it was printed, since it may have kept the markers; and
// 3. against the source without its markers, at the tightest fit that needs no note.
// A note at its end is set aside for that. If nothing fits, it's tried again with the note's words
// as part of it.
import ../style { Style }
import ../text/footnotes { Footnotes, before_note }
import ../text/markers { Marker }
import ../text/page { Page }
import ../text/passage { Passage }
import ../warning/warnings { Warning, printed_warning }
import ./faults { DroppedMarker, Fault, find_fault, printed_fault, progress }
import ./placement { Term, has_rival, is_allowed, is_placement, tightest }
import ./reading { Reading }
import ./tracing { Trace, printed_trace, retrace, warns_of_missing_negations }

pub type Verdict = faithful(Trace) | unfaithful(Fault)

pub spec fn fits(words: [Text], terms: [Term]) -> Bool {
  terms.size > 0 and any places: List<Int> { is_placement(words, terms, places) }
}

pub spec fn fits_with_no_note(words: [Text], terms: [Term], footnotes: Footnotes) -> Bool {
  terms.size > 0 and any places: List<Int> { is_allowed(words, terms, footnotes, places) }
}

// A quotation that has words outside brackets, laid against one text of its source.
type Comparison {
  source: Passage,
  spellings: List<Text>,
  reading: Reading,

  // The tightest placement, and whether there's another.
  places: List<Int>?,
  is_ambiguous: Bool,
}

// Returns none if nothing is quoted.
fn compare(text: Str, quotation: Str, style: Style) -> Comparison? {
  reading = Reading(quotation, style.abbreviations)
  if reading.terms.is_empty() { return none }
  source = Passage(text, style.abbreviations)
  spellings = source.spellings()
  places = tightest(spellings, reading.terms)
  is_ambiguous = places is some(found) and has_rival(spellings, reading.terms, found)

  Comparison { source, spellings, reading, places, is_ambiguous }
}

fn Comparison.trace_at(self, places: [Int], style: Style) -> Trace {
  retrace(@source, @reading, places, @is_ambiguous, style)
}

fn Comparison.fault(self) -> Fault { find_fault(@source, @spellings, @reading) }

// Checks a quotation against a source just as it stands.
pub fn check_text(source: Str, quotation: Str, style: Style) -> Verdict {
  spec divided = Passage(source, style.abbreviations)
  spec spelled = divided.spellings()
  spec as_read = Reading(quotation, style.abbreviations)

  claim (result is :faithful(_)) == fits(spelled, as_read.terms)
  claim if result is :faithful(found) {
    tightest(spelled, as_read.terms) is some(places)
      and warns_of_missing_negations(found.warnings, divided, as_read, places, style.negations)
  }

  comparison = compare(source, quotation, style) else return :unfaithful(:nothing_quoted)
  places = comparison.places else return :unfaithful(comparison.fault())

  :faithful(comparison.trace_at(places, style))
}

// Checks a quotation that may end with a note, in a style that drops footnotes.
pub fn check_dropping_footnotes(page: Page, quotation: Str, style: Style) -> Verdict {
  quoted = before_note(quotation) else return check_page(page, quotation, has_note: false, style)
  verdict = check_page(page, quoted, has_note: true, style)
  if verdict is :faithful(_) { return verdict }

  // The note's words may be the source's own, and all that's quoted.
  whole = check_page(page, quotation, has_note: true, style)
  if whole is :faithful(_) { whole } else { verdict }
}

// Tries a quotation against a page in the three ways that are listed above.
pub fn check_page(page: Page, quotation: Str, has_note: Bool, style: Style) -> Verdict {
  spec divided = Passage(page.text, style.abbreviations)
  spec bare = divided.spellings()
  spec as_read = Reading(quotation, style.abbreviations)
  spec terms = as_read.terms

  claim (result is :faithful(_))
    == (fits(Passage(page.printed, style.abbreviations).spellings(), terms)
      or if has_note {
        fits(bare, terms)
      } else {
        fits_with_no_note(bare, terms, page.footnotes(divided.words))
      })

  // Whichever text it's traced to, a listed negation that's missing there draws a warning.
  claim if result is :faithful(found) {
    (check_text(page.printed, quotation, style) is :faithful(other)
        and found.warnings == other.warnings)
      or any places: List<Int> {
        is_placement(bare, terms, places) and any warnings: List<Warning> {
          warns_of_missing_negations(warnings, divided, as_read, places, style.negations)
            and found.warnings == warnings.map(warning => printed_warning(warning, page))
        }
      }
  }

  unmarked = compare(page.text, quotation, style) else return :unfaithful(:nothing_quoted)
  var unnoted: Marker? = none

  // 1. It dropped the markers, and has any note that's due.
  if unmarked.places is some(places) {
    if not has_note { unnoted = page.footnotes(unmarked.source.words).due(places) }
    if unnoted is none {
      return :faithful(printed_trace(unmarked.trace_at(places, style), page))
    }
  }

  // 2. It kept the markers.
  fault_as_printed = match check_text(page.printed, quotation, style) {
    :unfaithful(fault) => fault
    :faithful(found) =>
      return :faithful(Trace { ..found, is_ambiguous: found.is_ambiguous or unmarked.is_ambiguous })
  }

  // If it lacks more than a note, the text that it follows further is likelier to have been meant.
  marker = unnoted else {
    fault = printed_fault(unmarked.fault(), page)
    return :unfaithful(
      if progress(fault_as_printed) > progress(fault) { fault_as_printed } else { fault }
    )
  }

  // 3. It comes from somewhere else, where no note is due.
  footnotes = page.footnotes(unmarked.source.words)
  elsewhere = tightest(unmarked.spellings, unmarked.reading.terms, avoided: footnotes) else {
    text = marker.span.text_in(page.printed)
    return :unfaithful(:missing_note(DroppedMarker { text, span: marker.span }))
  }

  :faithful(printed_trace(unmarked.trace_at(elsewhere, style), page))
}
