// A line that ends in a dash or a slash leaves no space that the author didn't write.
import quotetrim { Span, Style, Substitution, quote, span_of }
import ./helpers { any_line_break, outcome, trim }

test "a dash or a slash at a line's end gains no space" {
  expect trim("|He said—\nno.|") == "“He said—no.”"
  expect trim("|and/\nor|") == "“and/or”"
  expect trim("|London–\nParis|") == "“London–Paris”"
}

test "a phrase is found across such a break" {
  source = "He said—\nno."
  expect span_of(source, each("said—no", "said— no")).text_in(source) == "said—\nno"
}

test "a spaced dash, two numbers and a block keep their white space" {
  expect trim("|He said —\nno.|") == "“He said — no.”"
  expect trim("|Take 1/\n2 cup.|") == "“Take 1/ 2 cup.”"
  expect trim("|He said—\nno.|", Style { is_block: true }) == "He said—\nno."
}

test "a text that's broken after a dash or a slash is quoted and searched as the unbroken one is" {
  before = each("said", "café", "U.S.", "dogs’", "walk[ed]", "5") + each("—", "–", "/")
  line_break = any_line_break()
  for after in ["no", "No", "“no”", "(no)", "[n]o", "ﬁt"] {
    (clean, printed) = ("So {before}{after} more", "So {before}{line_break}{after} more")
    expect outcome("|{printed}|") == outcome("|{clean}|")
    expect span_of(printed, clean) == Span { start: 0, end: printed.size }
    expect span_of(clean, printed) == Span { start: 0, end: clean.size }
    expect trim("|{printed}|", Style { is_block: true }).contains(line_break)
  }
}

test "any other white space stays, and so does a break that keeps two words what they are" {
  (before, space, after) = each(
    ("said —", "\n", "no"),
    ("said,—", "\n", "no"),
    ("(said)—", "\n", "no"),
    ("said——", "\n", "no"),
    ("said--", "\n", "no"),
    ("said—", " ", "no"),
    ("said—", "\n\n", "no"),
    ("said—", "\r\n \r\n", "no"),
    ("1/", "\n", "2"),
    ("from–", "\n", "–5"),
    ("dogs’–", "\n", "5"),
  )

  expect trim("|{before}{space}{after}|") == "“{before} {after}”"
  expect span_of(before + space + after, before + after) fails :not_found(_)
}

test "a mark that goes doesn't let two numbers run together" {
  expect trim("|So “take 1/\n“2 cups”|") == "“So ‘take 1/ 2 cups’”"
  source = "take 1/\n(500)"
  change = Substitution { span: span_of(source, "(500)"), text: "500s" }
  expect quote(source, [span_of(source, source)], [change], Style {
    shortens_substitutions: true,
  }).text == "“take 1/ 500[s]”"
}

test "a dropped marker before the dash, and a shortened word after it, leave no space either" {
  source = "They said¹—\nwalks home."
  style = Style { drops_footnotes: true, shortens_substitutions: true }
  change = Substitution { span: span_of(source, "walks"), text: "walked" }
  quotation = quote(source, [Span { start: 0, end: source.size }], [change], style)
  expect quotation.text == "“They said—walk[ed] home.” (footnote omitted)"
  expect quotation.warnings.is_empty()
  expect span_of(source, "said—walks", style: style).text_in(source) == "said¹—\nwalks"
}
