// Explains why a quotation doesn't fit its source.
import unicode
import ../text/footnotes { Footnotes }
import ../text/page { Page }
import ../text/passage { Passage, Run }
import ../text/spelling { stands_for }
import ../text/words { Span }
import ./placement { Term, earliest, tightest }
import ./reading { Reading }

// A word of the quotation, and where in the quotation it is.
pub data QuotedWord { text: Text, span: Span }

pub data Omission {
  // The word of the quotation that should have had a mark before it.
  before: QuotedWord,

  // What was left out, as a span of the source.
  omitted: Span,
}

// A footnote's marker, and where in the source it is.
pub data DroppedMarker { text: Text, span: Span }

pub type Fault =
  | nothing_quoted  // It has no words outside brackets.
  | not_in_source(QuotedWord)
  | out_of_order(QuotedWord)
  | unmarked_omission(Omission)
  | unmarked_capital(QuotedWord)
  | missing_note(DroppedMarker)

Fault is Shown {
  fn text(self) -> Text {
    match self {
      :nothing_quoted => "the quotation has no words outside brackets"
      :not_in_source(word) => "“{word.text}” isn't in the source"
      :out_of_order(word) => "“{word.text}” isn't at this point in the source"
      :unmarked_omission(gap) => "words are left out before “{gap.before.text}”, with no mark"
      :unmarked_capital(word) => "the case of “{word.text}” was changed, with no brackets"
      :missing_note(marker) => "the footnote marker “{marker.text}” was dropped, with no note"
    }
  }
}

// Turns a fault against a page's text into one against the page as it was printed.
pub fn printed_fault(fault: Fault, page: Page) -> Fault {
  :unmarked_omission(gap) = fault else return fault
  :unmarked_omission(Omission { ..gap, omitted: page.printed_span(gap.omitted) })
}

// Returns how many bytes of the quotation were found to have the source's words, in any case.
pub fn progress(fault: Fault) -> Int {
  match fault {
    :nothing_quoted => 0
    :not_in_source(word) | :out_of_order(word) => word.span.start
    :unmarked_omission(gap) => gap.before.span.start
    :unmarked_capital(_) | :missing_note(_) => Int.max_value()
  }
}

// Returns one fault of a quotation that has no placement among `spellings`, the source's words.
pub fn find_fault(source: Passage, spellings: [Text], reading: Reading) -> Fault {
  words = spellings.map(spelling => unicode.fold_simple(spelling))
  var terms =
    reading.terms.map(term => Term { ..term, spelling: unicode.fold_simple(term.spelling) })
  if tightest(words, terms) is some(places) {
    for index, term in reading.terms {
      if not stands_for(term.spelling, spellings[places[index]]) {
        return :unmarked_capital(quoted_word(reading, index))
      }
    }

    panic("the quotation fits its source")
  }

  misfit = first_misfit(words, terms)
  word = quoted_word(reading, misfit)
  if not words.any(each_word => stands_for(terms[misfit].spelling, each_word)) {
    return :not_in_source(word)
  }

  terms[misfit].link = :bracket
  places = tightest(words, terms[..misfit + 1]) else return :out_of_order(word)
  omitted = source.span(Run { first: places[misfit - 1] + 1, end: places[misfit] })

  :unmarked_omission(Omission { before: word, omitted })
}

// Returns the first term that can't be placed along with those before it.
fn first_misfit(words: [Text], terms: [Term]) -> Int {
  indexes = List.filled_by(terms.size, index => index)
  indexes.partition_point(index => earliest(words, terms[..index + 1], Footnotes {}, 0) is not none)
}

fn quoted_word(reading: Reading, term: Int) -> QuotedWord {
  span = reading.span_of(term)
  QuotedWord { text: span.text_in(reading.passage.text), span }
}
