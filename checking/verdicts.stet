// Decides whether a quotation is faithful to a source, with or without the source's footnotes.
import ../style { Style }
import ../text/footnotes { Footnotes }
import ../text/page { Page }
import ../text/passage { Passage }
import ../warning/warnings { Warning, printed_warning }
import ./faults { DroppedMarker, Fault, find_fault, printed_fault, progress }
import ./placement { Term, has_rival, is_allowed, is_placement, tightest }
import ./reading { Reading }
import ./tracing { Trace, printed_trace, retrace, warns_of_missing_negations }

pub type Verdict = faithful(Trace) | unfaithful(Fault)

pub spec fn fits(words: [Text], terms: [Term]) -> Bool {
  terms.size > 0 and any places: List<Int> { is_placement(words, terms, places) }
}

pub spec fn fits_with_no_note(words: [Text], terms: [Term], footnotes: Footnotes) -> Bool {
  terms.size > 0 and any places: List<Int> { is_allowed(words, terms, footnotes, places) }
}

// Checks a quotation against a source just as it stands.
pub fn check_text(source: Str, quotation: Str, style: Style) -> Verdict {
  spec divided = Passage(source, style.abbreviations)
  spec spelled = divided.spellings()
  spec as_read = Reading(quotation, style.abbreviations)

  claim (result is :faithful(_)) == fits(spelled, as_read.terms)
  claim if result is :faithful(found) {
    tightest(spelled, as_read.terms) is some(places)
      and warns_of_missing_negations(found.warnings, divided, as_read, places, style.negations)
  }

  passage = Passage(source, style.abbreviations)
  reading = Reading(quotation, style.abbreviations)
  if reading.terms.is_empty() { return :unfaithful(:nothing_quoted) }
  spellings = passage.spellings()
  places = tightest(spellings, reading.terms)
    else return :unfaithful(find_fault(passage, spellings, reading))

  :faithful(retrace(passage, reading, places, has_rival(spellings, reading.terms, places), style))
}

// Checks a quotation against a page without its markers, or else as it was printed.
pub fn check_page(page: Page, quotation: Str, has_note: Bool, style: Style) -> Verdict {
  spec divided = Passage(page.text, style.abbreviations)
  spec bare = divided.spellings()
  spec as_read = Reading(quotation, style.abbreviations)
  spec terms = as_read.terms

  claim (result is :faithful(_))
    == (fits(Passage(page.printed, style.abbreviations).spellings(), terms)
      or if has_note {
        fits(bare, terms)
      } else {
        fits_with_no_note(bare, terms, page.footnotes(divided.words))
      })

  // Whichever text it's traced to, a listed negation that's missing there draws a warning.
  claim if result is :faithful(found) {
    (check_text(page.printed, quotation, style) is :faithful(other)
        and found.warnings == other.warnings)
      or any places: List<Int> {
        is_placement(bare, terms, places) and any warnings: List<Warning> {
          warns_of_missing_negations(warnings, divided, as_read, places, style.negations)
            and found.warnings == warnings.map(warning => printed_warning(warning, page))
        }
      }
  }

  passage = Passage(page.text, style.abbreviations)
  reading = Reading(quotation, style.abbreviations)
  if reading.terms.is_empty() { return :unfaithful(:nothing_quoted) }
  spellings = passage.spellings()
  places = tightest(spellings, reading.terms) else {
    verdict = check_text(page.printed, quotation, style)
    :unfaithful(other) = verdict else return verdict

    // The reading that gets further is likelier to be the one that was meant.
    fault = printed_fault(find_fault(passage, spellings, reading), page)
    return :unfaithful(if progress(other) > progress(fault) { other } else { fault })
  }

  is_ambiguous = has_rival(spellings, reading.terms, places)
  footnotes = page.footnotes(passage.words)
  unnoted = if has_note { none } else { footnotes.due(places) }
  marker = unnoted else return :faithful(
    printed_trace(retrace(passage, reading, places, is_ambiguous, style), page)
  )

  // No note is missing if the quotation kept the markers, or may come from somewhere else.
  if check_text(page.printed, quotation, style) is :faithful(found) {
    return :faithful(Trace { ..found, is_ambiguous: found.is_ambiguous or is_ambiguous })
  }

  elsewhere = tightest(spellings, reading.terms, avoided: footnotes) else {
    text = marker.span.text_in(page.printed)
    return :unfaithful(:missing_note(DroppedMarker { text, span: marker.span }))
  }

  :faithful(printed_trace(retrace(passage, reading, elsewhere, is_ambiguous, style), page))
}
