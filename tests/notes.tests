// When footnotes are dropped, the check asks for a note wherever one is due.
import quotetrim { DroppedMarker, Span, check }
import ./helpers { dropping, trace_of, verdict }

const source = "The court¹ held it safe.[2][3] It was sold.12 Sales rose."

fn missing(marker: Str) -> Text { "the footnote marker “{marker}” was dropped, with no note" }

fn any_note() -> Text {
  each(" (footnote omitted)", " (footnotes omitted)", "\n(footnote omitted)")
    + each("", "\n", ".", ". ", " .")
}

test "a missing note is a fault, which names the first marker that it's due for" {
  expect check(source, "“The court held it safe.”", dropping)
    == :unfaithful(:missing_note(DroppedMarker { text: "¹", span: Span { start: 9, end: 11 } }))
  expect verdict(source, "“court . . . safe. It was sold. Sales”", dropping) == missing("[2]")
  expect verdict(source, "sold. Sales", dropping) == missing("12")
  expect verdict("a court¹-led plan", "a court-led plan", dropping) == missing("¹")
}

test "either note will do, unless the setting is off" {
  quotation = "“The court held it safe.”{any_note()}"
  expect trace_of(source, quotation, dropping).warnings.is_empty()
  expect check(source, quotation) is :unfaithful(_)
}

test "a period may follow the note" {
  expect verdict("The court¹ held it.", "“The court held” (footnote omitted).", dropping)
    == "faithful"
}

test "one period changes no verdict, trace or warning, and nothing else may follow the note" {
  asked = "Did the court¹ hold it? It was not sold."
  noted = each("“the court hold”", "“the court hold it.”", "“was . . . sold”", "“the hold”")
    + each(" (footnote omitted)", " (footnotes omitted)")
  expect check(asked, "{noted}.", dropping) == check(asked, noted, dropping)
  expect check(asked, noted + each("..", ". .", "?", ",", ". It"), dropping) is :unfaithful(_)
}

test "a note counts only at the end, and excuses nothing but markers" {
  expect verdict(source, "“The court (footnote omitted) held”", dropping)
    == "“footnote” isn't in the source"
  expect verdict(source, "“The court held safe.”{each("", any_note())}", dropping)
    == "words are left out before “safe”, with no mark"
  expect verdict(source, any_note(), dropping) == "the quotation has no words outside brackets"
}

test "no note is due for a marker that's kept, or is at an end or a cut, but one may be given" {
  quotation = each(
    "“The court¹ held it safe.”",
    "“The court”",
    "“It was sold.”",
    "“The court . . . it safe.”",
    "“The court [found] it safe.”",
    source,
  )

  expect verdict(source, quotation + each("", any_note()), dropping) == "faithful"
}

test "a mark between two neighbors doesn't stand in for the note" {
  expect verdict(source, "The court {each(". . .", "[sic]")} held", dropping) == missing("¹")
}

test "a quotation needs no note if it fits anywhere without one" {
  twice = "The court¹ held it. The court held² it."
  found = trace_of(twice, each("The court held", "The court . . . held"), dropping)
  expect found.is_ambiguous and found.kept[0].start == 21
}

test "a note's words may be the source's own" {
  expect verdict("It is so (footnote omitted¹)", "[So] (footnote omitted)", dropping) == "faithful"
}

test "a quotation that keeps its markers is told of its own fault" {
  expect verdict(source, "The court¹ held safe", dropping)
    == "words are left out before “safe”, with no mark"
  expect verdict(source, "The court¹ held it safe. It", dropping)
    == "words are left out before “It”, with no mark"
  expect verdict(source, "the court¹ held", dropping)
    == "the case of “the” was changed, with no brackets"
}

test "a trace and a fault refer to the printed source" {
  found = trace_of(
    source,
    "“court held . . . [i]t [sic] was [bought]. Sales” (footnote omitted)",
    dropping,
  )
  expect found.kept.map(span => span.text_in(source)) == ["court¹ held", "It was", "Sales"]
  expect found.changes.map(change => change.span.text_in(source)) == ["it safe", "It", "", "sold"]

  :unfaithful(:unmarked_omission(gap)) =
    check(source, "held Sales", dropping) else panic("it was passed")
  expect gap.omitted.text_in(source) == "it safe.[2][3] It was sold"
}

test "a cut negation draws its warning whether the marker is noted or kept" {
  text = "He did not go home.¹ We left."
  quotation =
    each("“He did . . . go home. We left” (footnote omitted).", "“He did . . . go home.¹ We left.”")
  expect trace_of(text, quotation, dropping).warnings
      .map(warning => (warning.concern, warning.excerpt))
    == [(:cut_negation, "not")]
  expect verdict(text, "“He did . . . go home. We left.”", dropping) == missing("¹")
}
