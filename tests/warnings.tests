import quotetrim { Style, Substitution, english_negations, quote, span_of }
import ./helpers { Request, concerns, described, trace_of, warned }

test "a negation draws a warning, wherever in a kept sentence it's cut from" {
  expect warned("|It is| not |safe|.") == ["cut_negation not"]
  expect warned("NOBODY says |it is safe|.") == ["cut_negation NOBODY"]
  expect warned("|It is safe|, isn’t it? Not |now|, no.")
    == ["cut_negation isn’t", "cut_negation Not", "cut_negation no"]
  expect warned("I never met Dr. |Roe|.") == ["cut_negation never"]
  expect warned("He never said “Go home. |Stay there|.”") == ["cut_negation never"]
}

test "a negation is found inside a longer word" {
  word = each("not-guilty", "nobody's", "shouldn't've", "[N]ot", "<i>not<", "ne\u{ad}ver")
  expect warned("|a| {word} |plea|") == ["cut_negation {word}"]
}

test "a word with brackets is read both with them passed over and with them dividing it" {
  word = each("neve[r]", "no[t]", "[N]ot[a]", "is[not]", "not[ed]")
  expect warned("|a| {word} |plea|") == ["cut_negation {word}"]
}

test "there's no warning if the negation is kept, or its whole sentence is cut" {
  expect warned("|It is not| very |safe|.").is_empty()
  expect warned("|It is safe|. It is not cheap. |Buy it|.").is_empty()
  expect warned("|Tie a| notable knot |now|.").is_empty()
}

test "a style lists its own words and phrases" {
  style = Style { negations: english_negations + ["Far from", "≠", ""] }
  expect warned("|It is| far |from safe|, a≠b", style)
    == ["cut_negation far from", "cut_negation a≠b"]
  expect warned("|It is| far from¹ |safe|, far from[a] it", style)
    == ["cut_negation far from¹", "cut_negation far from[a]"]
  expect warned("|It is| far away, |from me|", style).is_empty()
  expect warned("|Es ist| nicht not |gut|", Style { negations: ["nicht"] })
    == ["cut_negation nicht"]
}

test "a phrase that runs past a doubtful stop doesn't take a shorter negation's warning" {
  style = Style { negations: ["no", "no way"] }
  stop = each("! ", "! — ", ". ")
  expect warned("|He said| No{stop}Way later he left.", style)
    == ["cut_negation No", "cut_negation No{stop}Way"]
  expect warned("|He said| no way.", style) == ["cut_negation no way"]
}

test "a negation that's replaced has been cut, even if its whole sentence is replaced" {
  source = "Is it safe? No."
  quotation = quote(
    source,
    [span_of(source, source)],
    [Substitution { span: span_of(source, "No"), text: "Yes" }],
  )
  expect "{quotation.warnings[0]}"
    == "a negation was cut from a sentence that's partly quoted: “No”"
}

test "the source's own ellipses and brackets are pointed out, if they're kept" {
  request = Request("|Well... [T]he cat [a big one] sat|... on [it]")
  warnings = quote(request.source, request.keep).warnings
  expect described(warnings)
    == ["source_ellipsis Well... [T]he", "source_brackets [T]he", "source_brackets a big one"]
}

test "a bracket that does an ellipsis's job draws a warning" {
  source = "Roe is almost certainly innocent. So it goes. Doe is guilty."
  quotation = each(
    "Roe is [surely] guilty",
    "Roe is [sic] innocent",
    "is [almost] innocent",
    "innocent. [Yet] Doe",
  )
  expect concerns(trace_of(source, quotation).warnings) == [:hidden_omission]

  wide = Substitution { span: span_of(source, "innocent. So"), text: "so" }
  expect quote(source, [span_of(source, source)], [wide]).warnings[0].concern == :hidden_omission
  expect trace_of(source, "Roe is [surely] innocent").warnings.is_empty()
}

test "the check warns of changed punctuation, but not of a change of house style" {
  source = "Let's eat, Grandma--\"now\". You cooked it all?"
  changed = each("Let's eat Grandma", "Let's eat?", "You cooked it all", "You cooked it.")
  expect concerns(trace_of(source, changed).warnings) == [:changed_punctuation]

  restyled =
    each("“Let’s eat, Grandma — ‘now.’ You”", "Let's eat.", "You cooked it?", "eat … it all?")
  expect trace_of(source, restyled).warnings.is_empty()
}

test "warnings of different kinds come in the source's order" {
  request = Request("|It is| not |un-\nsafe [here] today| at Acme Inc. Why?")
  quotation = quote(request.source, request.keep, style: Style { ending: :full_stop })
  expect quotation.text == "“It is . . . unsafe [here] today?”"
  expect quotation.warnings.map(warning => (warning.concern, warning.excerpt)) == [
    (:cut_negation, "not"),
    (:guessed_hyphen, "un-\nsafe"),
    (:source_brackets, "here"),
    (:guessed_stop, "Why?"),
  ]

  expect trace_of(request.source, quotation.text).warnings
    == [quotation.warnings[0], quotation.warnings[3]]
}
