// Makes a quotation from a source, with or without the source's footnotes.
import ../checking/placement { fits_at, is_placement }
import ../checking/reading { Reading }
import ../style { Style }
import ../text/footnotes { with_note }
import ../text/page { Page }
import ../text/passage { Passage }
import ../text/words { Span }
import ../warning/warnings { Warning, printed_warning, warns_of_negations }
import ./cautions { warnings_for }
import ./layout { is_layout, may_be_quoted }
import ./problems { Problem }
import ./selection { Substitution, requested_fates, select }
import ./writer

pub data Quotation { text: Text, warnings: List<Warning> }

// `places` has the number in the source of each word that the quotation has outside brackets.
pub data Placed { quotation: Quotation, places: List<Int> }

// Quotes from a source just as it stands.
pub fn quote_passage(
  source: Passage,
  keep: [Span],
  substitutions: [Substitution],
  style: Style,
) -> Placed fails Problem {
  spec fates = requested_fates(source.words, keep, substitutions)

  claim if succeeds { is_layout(result.quotation.text, source, fates, style) }
  claim if succeeds {
    warns_of_negations(result.quotation.warnings, source, fates, style.negations)
  }

  claim if succeeds {
    result.places.size > 0
      and is_placement(
        source.spellings(),
        Reading(result.quotation.text, style.abbreviations).terms,
        result.places,
      )
      and every place in result.places { may_be_quoted(place, fates, style) }
  }

  claim if succeeds {
    any place in result.places { fates.get(place) == :kept }
  }

  chosen = select(source, keep, substitutions)
  draft = writer.write(source, chosen, style)

  // A shortened word is still the editor's, so it can't be all that's quoted.
  if not draft.places.any(place => chosen.fates[place] is :kept) { fail :nothing_quoted }

  // The finished text is read back, since no proof says that its pieces can't run together into
  // other words.
  reading = Reading(draft.text, style.abbreviations)
  if not fits_at(source.spellings(), reading.terms, draft.places) {
    panic("the quotation doesn't read back as the words that were chosen")
  }

  warnings = warnings_for(source, chosen, draft.guessed_hyphens, draft.guessed_stops, style)
  Placed { quotation: Quotation { text: draft.text, warnings }, places: draft.places }
}

// Quotes from a page without its markers. The spans that it takes and gives are of the printed
// page.
pub fn quote_page(
  page: Page,
  keep: [Span],
  substitutions: [Substitution],
  style: Style,
) -> Quotation fails Problem {
  passage = Passage(page.text, style.abbreviations)
  placed = quote_passage(
    passage,
    spans_in_text(page, keep),
    substitutions_in_text(page, substitutions),
    style,
  ) catch problem {
    fail printed_problem(problem, page, keep, substitutions)
  }

  due = page.footnotes(passage.words).due(placed.places)
  Quotation {
    text: if due is some(marker) {
      with_note(placed.quotation.text, marker.is_plural)
    } else {
      placed.quotation.text
    },
    warnings: placed.quotation.warnings.map(warning => printed_warning(warning, page)),
  }
}

pub fn spans_in_text(page: Page, spans: [Span]) -> List<Span> {
  spans.map(span => page.text_span(span))
}

pub fn substitutions_in_text(page: Page, substitutions: [Substitution]) -> List<Substitution> {
  substitutions.map(change => Substitution { ..change, span: page.text_span(change.span) })
}

// Has a problem name the caller's own span, with any markers that it covered.
fn printed_problem(
  problem: Problem,
  page: Page,
  keep: [Span],
  substitutions: [Substitution],
) -> Problem {
  changed = substitutions.map(change => change.span)
  match problem {
    :bad_span(span) => :bad_span(as_given(span, page, keep + changed))
    :splits_word(span) => :splits_word(as_given(span, page, keep + changed))
    :has_no_words(span) => :has_no_words(as_given(span, page, keep + changed))
    :not_kept(span) => :not_kept(as_given(span, page, changed))
    :splits_pair(span) => :splits_pair(as_given(span, page, changed))

    // It's the later of two substitutions that's said to overlap.
    :overlaps(span) => :overlaps(as_given(span, page, changed.reversed()))
    :not_found(_) | :nothing_quoted | :bad_wording(_) => problem
  }
}

fn as_given(span: Span, page: Page, given: [Span]) -> Span {
  given.first_where(other => page.text_span(other) == span) else panic("the span was the caller's")
}
