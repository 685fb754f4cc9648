import quotetrim { Style, Substitution, english_negations, quote, span_of }
import ./helpers { Request }

fn warned(marked: Str, style: Style = Style {}) -> List<Text> {
  request = Request(marked)
  quote(request.source, request.keep, style: style).warnings.map(warning => warning.excerpt)
}

test "a negation draws a warning, wherever in a kept sentence it's cut from" {
  expect warned("|It is| not |safe|.") == ["not"]
  expect warned("NOBODY says |it is safe|.") == ["NOBODY"]
  expect warned("|It is safe|, isn’t it? Not |now|, no.") == ["isn’t", "Not", "no"]
  expect warned("I never met Dr. |Roe|.") == ["never"]
  expect warned("He never said “Go home. |Stay there|.”") == ["never"]
}

test "a negation is found inside a longer word" {
  word = each("not-guilty", "nobody's", "shouldn't've", "[N]ot", "<i>not<", "ne\u{ad}ver")
  expect warned("|a| {word} |plea|") == [word]
}

test "there's no warning if the negation is kept, or its whole sentence is cut" {
  expect warned("|It is not| very |safe|.").is_empty()
  expect warned("|It is safe|. It is not cheap. |Buy it|.").is_empty()
  expect warned("|Tie a| notable knot |now|.").is_empty()
}

test "a style lists its own words and phrases" {
  style = Style { negations: english_negations + ["Far from", "≠", ""] }
  expect warned("|It is| far |from safe|, a≠b", style) == ["far from", "a≠b"]
  expect warned("|It is| far away, |from me|", style).is_empty()
  expect warned("|Es ist| nicht not |gut|", Style { negations: ["nicht"] }) == ["nicht"]
}

test "a negation that's replaced has been cut, even if its whole sentence is replaced" {
  source = "Is it safe? No."
  quotation = quote(
    source,
    [span_of(source, source)],
    [Substitution { span: span_of(source, "No"), text: "Yes" }],
  )
  expect "{quotation.warnings[0]}"
    == "a negation was cut from a sentence that's partly quoted: “No”"
}
