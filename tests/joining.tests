// A quotation joins up a broken word, and warns if it had to guess at the hyphen.
import quotetrim { Span, Style, Substitution, quote }
import ./helpers { Request, trace_of, trim }

// Returns a quotation's text and then its warnings. The check has to find nothing to warn of.
fn joined(marked: Str, style: Style = Style {}) -> List<Text> {
  request = Request(marked)
  quotation = quote(request.source, request.keep, style: style)
  expect trace_of(request.source, quotation.text, style).warnings.is_empty()
  [quotation.text] + quotation.warnings.map(warning => {
    "{warning.concern.name} {warning.span.text_in(request.source)}"
  })
}

test "a hyphen between letters goes, with a warning of the guess" {
  word =
    each("un-\nsafe", "un-\r\n  safe", "un\u{2010} \nsafe", "un-\nsa\u{ad}\nfe", "un-\nsa-\nfe")
  expect joined("|The drug is {word} for children.|")
    == ["“The drug is unsafe for children.”", "guessed_hyphen {word}"]
  expect joined("|cafe\u{301}-\nau|") == ["“cafe\u{301}au”", "guessed_hyphen cafe\u{301}-\nau"]
}

test "a soft hyphen always goes" {
  expect joined("|The drug is un\u{ad}\nsafe for children.|")
    == ["“The drug is unsafe for children.”"]
  expect joined("|It is un\u{ad}\nsafe|, or un-safe.") == ["“It is unsafe”"]
}

test "any other dash that isn't between two letters always stays" {
  expect joined("|He faces 3–\n5 years for COVID-\n19 fraud.|")
    == ["“He faces 3–5 years for COVID-19 fraud.”"]
  expect joined("|A 5-\nyear term| in 5year lots") == ["“A 5-year term”"]
}

test "the hyphen stays if the source or the style has that spelling" {
  expect joined("|A well-\nknown rule.| Well-known rules bind.") == ["“A well-known rule.”"]
  expect joined("|A well-\nknown rule.|") == ["“A wellknown rule.”", "guessed_hyphen well-\nknown"]
  expect joined("|A well-\nknown rule.|", Style {
    spellings: [each("well-known", "WELL\u{2011}KNOWN")],
  }) == ["“A well-known rule.”"]

  expect joined("|A ﬁne-\ntuned rule.| Finetuned or fine-tuned?") == ["“A fine-tuned rule.”"]
}

test "it goes with no warning if either of them has the joined spelling" {
  expect joined("|It is un-\nsafe. Unsafe drugs kill.|") == ["“It is unsafe. Unsafe drugs kill.”"]
  expect joined("|It is un-\nsafe.|", Style { spellings: ["unsafe"] }) == ["“It is unsafe.”"]
}

test "only the same word, unbroken, settles a hyphen" {
  other = each("un-\nsafe", "un\u{ad}\nsafe", "unsafely", "uns-afe", "un safe")
  expect joined("|It is un-\nsafe|, or {other}") == ["“It is unsafe”", "guessed_hyphen un-\nsafe"]
}

test "each of a word's breaks follows the spelling that's found" {
  expect joined("|self-\ndeter-\nmination|: Self-determination") == ["“self-determination”"]
  expect joined("|mo-\nther-in-\nlaw|: mother-inlaw, mother-in-law") == ["“mother-in-law”"]
}

test "only a word that's joined up draws the warning" {
  expect joined("|It is| un-\nsafe |now|") == ["“It is . . . now”"]
  expect joined("|It is un-\nsafe|", Style { is_block: true }) == ["It is un-\nsafe"]

  change = Substitution { span: Span { start: 3, end: 11 }, text: "well-\nknown" }
  quotation = quote("An un-\nsafe drug", [Span { start: 0, end: 16 }], [change])
  expect quotation.text == "“An [well-known] drug”" and quotation.warnings.is_empty()
}

test "a joined word can have its case changed" {
  expect joined("an |e-\nmail|, or email", Style { opening: :capital }) == ["“[E]mail”"]
}

test "a word that would read otherwise on one line keeps its break" {
  text = each("a\u{ad}\n.5", "3–U-\nS$5", "\u{1100}-\n\u{1161}")
  expect joined("|{text}|") == ["“{text}”"]
}

test "a block's changes never make one broken word of two" {
  block = Style { is_block: true }
  expect joined("|He said “well-\n“known”|", block) == ["He said “well- known”"]
  expect trim("|I “walk-\n[ed]-\n“[a]|", block) == "I “walk-\n[ed]- [a]"

  source = "Both pre-\r\nand post-war"
  (text, expected) =
    each(("or", "Both pre- [or] post-war"), ("or else", "Both pre-\r\n[or else] post-war"))
  change = Substitution { span: Span { start: 11, end: 14 }, text }
  expect quote(source, [Span { start: 0, end: source.size }], [change], block).text == expected
}

test "a word that's joined up in the source's brackets doesn't run into its neighbor" {
  expect trim("|a [consti\u{ad}\ntution]al rule|") == "“a [constitution] al rule”"
  expect trim("|a [consti\u{ad}\ntutional] rule|") == "“a [constitutional] rule”"
}
