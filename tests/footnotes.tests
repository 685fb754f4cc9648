// A style can drop the markers of footnotes from a quotation, which then says so.
import quotetrim { Span, Style, Substitution, quote, span_of, spans_of }
import ./helpers { Request, dropping, trace_of, trim }

const source = "The court¹ held it safe.[2][3] It was sold.12 Sales rose."
const everything = Span { start: 0, end: source.size }

// Quotes from `source`. Neither call may have anything to warn of.
fn unwarned_text(keep: [Span], substitutions: [Substitution] = []) -> Text {
  quotation = quote(source, keep, substitutions, dropping)
  expect quotation.warnings.is_empty()
  expect trace_of(source, quotation.text, dropping).warnings.is_empty()
  quotation.text
}

fn keeping(phrases: [Str]) -> Text { unwarned_text(spans_of(source, phrases, dropping)) }

test "markers are dropped, with a note for those between two quoted words" {
  expect unwarned_text([everything])
    == "“The court held it safe. It was sold. Sales rose.” (footnotes omitted)"
  expect keeping(["It was sold", "Sales rose"]) == "“It was sold. Sales rose.” (footnote omitted)"
  expect keeping(["It was sold"]) == "“It was sold.”"
  expect keeping(["The court", "it safe"]) == "“The court . . . it safe.”"
}

test "with the setting off, every marker is copied" {
  expect quote(source, [everything]).text == "“{source}”"
}

test "it makes no difference how much of a marker a span covers" {
  keep = [Span { start: 20, end: each(24..=32) }, Span { start: each(24..=32), end: 34 }]
  expect unwarned_text(keep) == "“safe. It” (footnotes omitted)"
  expect unwarned_text([Span { start: 4, end: each(9, 11) }]) == "“court”"
}

test "the note is plural for several numbers, and follows the whole quotation" {
  expect trim("|It is safe[3, 5–7] now|", dropping) == "“It is safe now” (footnotes omitted)"
  expect trim("|a court¹-led plan|", dropping) == "“a court-led plan” (footnote omitted)"
  expect trim("|It is safe¹\nnow|", Style { ..dropping, is_block: true })
    == "It is safe\nnow (footnote omitted)"
  expect trim("|It is safe¹ now| too", Style {
    ..dropping,
    ending: :full_stop,
    periods_inside: false,
  }) == "“It is safe now”. (footnote omitted)"
}

test "no note is due unless both words are outside brackets" {
  (court, keep) =
    (span_of(source, "court", style: dropping), spans_of(source, ["The court held"], dropping))
  expect unwarned_text(keep, [Substitution { span: court, text: "judge" }]) == "“The [judge] held”"
  expect unwarned_text(keep, [Substitution { span: court, text: "sic", keeps_original: true }])
    == "“The court [sic] held” (footnote omitted)"
  expect trim("|It [was¹ then²] sold|", dropping) == "“It [was then] sold”"
}

test "a unit, a power, a citation and a volume's number aren't markers" {
  request = Request("|It covers 5 km² and 10⁶ cells [3] in vol.2 of the 2019[4] report.|")
  quotation = quote(request.source, request.keep, style: dropping)
  expect quotation.text
    == "“It covers 5 km² and 10⁶ cells [3] in vol.2 of the 2019 report.” (footnote omitted)"
  expect quotation.warnings.map(warning => (warning.concern, warning.excerpt))
    == [(:source_brackets, "3")]
}

test "a negation's warning goes by the source without its markers, and has its printed span" {
  text = "It is ne-\nver¹ safe.[2] It was sold."
  quotation = quote(text, spans_of(text, ["It is", "safe"], dropping), style: dropping)
  expect quotation.text == "“It is . . . safe.”"
  expect quotation.warnings.map(warning => (warning.concern, warning.span.text_in(text)))
    == [(:cut_negation, "ne-\nver")]
  expect trace_of(text, quotation.text, dropping).warnings == quotation.warnings

  sold = quote(text, spans_of(text, ["It was sold"], dropping), style: dropping)
  expect sold.text == "“It was sold.”" and sold.warnings.is_empty()
}

test "a problem names the span that was given" {
  expect unwarned_text([Span { start: 4, end: 10 }]) fails :bad_span(Span { start: 4, end: 10 })
  expect unwarned_text([Span { start: 32, end: 59 }]) fails :bad_span(Span { start: 32, end: 59 })
  expect unwarned_text([Span { start: 29, end: 27 }]) fails :bad_span(Span { start: 29, end: 27 })
  expect unwarned_text([Span { start: 9, end: 14 }]) fails :splits_word(Span { start: 9, end: 14 })
  expect unwarned_text([Span { start: 9, end: 11 }]) fails :has_no_words(Span { start: 9, end: 11 })

  changes = [9, 11].map(end => Substitution { span: Span { start: 4, end }, text: "judge" })
  expect unwarned_text([everything], changes) fails :overlaps(Span { start: 4, end: 11 })
  expect unwarned_text([Span { start: 0, end: 3 }], changes[1..]) fails :not_kept(Span {
    start: 4,
    end: 11,
  })
}
