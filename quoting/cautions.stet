// Gathers the warnings for a quotation that's being made.
import ../style { Style }
import ../text/fates { Fate, stretches }
import ../text/passage { Passage, Run }
import ../text/punctuation { Mark }
import ../warning/warnings {
  Warning, hides_omission, negation_warnings, stop_warning, warning_at, warns_of_negations,
}
import ./selection { Selection }

pub fn warnings_for(
  source: Passage,
  selection: Selection,
  guessed_hyphens: [Int],
  guessed_stops: [Mark],
  style: Style,
) -> List<Warning> {
  claim warns_of_negations(result, source, selection.fates, style.negations)

  var warnings = negation_warnings(source, selection.fates, style.negations)
  for _, bracket in selection.brackets {
    if not bracket.keeps_original and hides_omission(source, bracket.run, bracket.text) {
      warnings.push(warning_at(source, source.span(bracket.run), :hidden_omission))
    }
  }

  for run in around_ellipses(source, selection.fates) {
    warnings.push(warning_at(source, source.span(run), :source_ellipsis))
  }

  for run in kept_in_brackets(source, selection.fates) {
    warnings.push(warning_at(source, source.span(run), :source_brackets))
  }

  for word in guessed_hyphens {
    warnings.push(warning_at(source, source.words[word], :guessed_hyphen))
  }

  for stop in guessed_stops { warnings.push(stop_warning(source, stop)) }

  warnings.sorted_by(warning => warning.span.start)
}

// Returns each two neighboring words that are shown with the source's ellipsis between them.
fn around_ellipses(source: Passage, fates: [Fate]) -> List<Run> {
  var runs = List<Run>()
  for gap in 1..fates.size {
    if not fates[gap - 1..gap + 1].has(:omitted)
        and source.gap(gap).any(mark => mark.role is :ellipsis(_)) {
      runs.push(Run { first: gap - 1, end: gap + 1 })
    }
  }

  runs
}

// Returns the kept words that the source has wholly or partly in square brackets.
fn kept_in_brackets(source: Passage, fates: [Fate]) -> List<Run> {
  var bracketed = List<Fate>(), bracketed_until = 0
  for index, fate in fates {
    for mark in source.gap(index) {
      if mark.role is :opens(:square) and mark.partner_gap is some(end) {
        bracketed_until = max(bracketed_until, end)
      }
    }

    has_brackets = index < bracketed_until or source.word(index).has('[')
    bracketed.push(if has_brackets and fate is :kept { :kept } else { :omitted })
  }

  stretches(bracketed)
}
