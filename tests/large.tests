import quotetrim { Span, Style, Substitution, check, quote, spans_of }
import ./helpers { trace_of, trim, warned }

test "a book can be quoted from on every line, and traced" {
  book = "The mayor said “it is not (yet) safe,” and the council voted. ".repeat(10_000)
  quotation = quote(book, spans_of(book, List.filled(10_000, "council voted"[..])))
  expect quotation.warnings.size == 10_000
  expect trace_of(book, quotation.text).kept.size == 10_000
}

test "long rows of marks take no longer than prose" {
  source = "x " + each("[", "[a]", "(a ", "“a ", "a] ", ". ", " \"").repeat(50_000) + " y"
  quotation = quote(source, [Span { start: 0, end: source.size }])
  expect check(source, quotation.text) is :faithful(_)
}

test "so do long rows of list numbers, asides, ranges and powers" {
  row = each("1. A ", "1.", "? — A", "? — ", "1–", "1^-", "1–US$").repeat(50_000)
  expect warned("|We| {row}1. Not |so|.") == ["cut_negation Not"]
}

test "so do long rows of breaks, ligatures and markers" {
  row = each(
    "ab-\n",
    "or-\n",
    "[a]-\n",
    "-\n",
    "a—\n",
    "a-\nb a-b ",
    "ﬁ",
    "[1]",
    "¹,",
    "1,",
    "one¹-",
    "one.1 ",
    "\"",
  )
  source = "We {row.repeat(50_000)}end¹ here"
  style = Style { drops_footnotes: true, is_block: each(false, true) }
  quotation = quote(source, spans_of(source, [source], style), style: style)
  expect quotation.text.ends_with("omitted)")
  expect check(source, quotation.text, style) is :faithful(_)
}

test "many substitutions can be shortened, and so can a long one" {
  (word, count) = each(("walk", 10_000), ("walk".repeat(50_000)[..], 1))
  source = "We," + "{word}s,".repeat(count)
  changes = spans_of(source, List.filled(count, "{word}s"[..]))
    .map(span => Substitution { span, text: "{word}ed" })
  style = Style { shortens_substitutions: true }
  quotation = quote(source, [Span { start: 0, end: source.size }], changes, style)
  expect quotation.text == "“We{",{word}[ed]".repeat(count)}”"
  expect check(source, quotation.text) is :faithful(_)
}

fn with_middle_replaced(middle: Str) -> Text {
  source = "x {middle} y"
  change = Substitution { span: Span { start: 2, end: 2 + middle.size }, text: "z" }
  quote(source, [Span { start: 0, end: source.size }], [change]).text
}

test "a substitution can cover many crossed pairs" {
  crossed = "a "
    + "( ".repeat(100_000)
    + "« ".repeat(100_000)
    + ") ".repeat(100_000)
    + "» ".repeat(100_000)
    + "b"
  expect with_middle_replaced(crossed) == "“x [z] y”"
}

test "rows of pairs take no longer than prose, whether they're kept, cut or replaced" {
  row = each("([)]", "([])", "“‹”›", ")»(«")
  middle = "a " + row.char_list().map(mark => "{mark} ".repeat(100_000)).join("") + "b"
  expect with_middle_replaced(middle) == "“x [z] y”"
  expect trim("|x| {middle} |y|") == "“x … y”"
  expect check(middle, trim("|{middle}|")) is :faithful(_)
}

test "a search takes no longer for long rows of dashes at the ends of lines" {
  (printed, clean) = ("a—\n".repeat(10_000) + "b", "a—".repeat(10_000) + "b")
  expect spans_of(printed, [clean]).size == 1 and spans_of(clean, [printed]).size == 1
  expect spans_of("a{"—\n".repeat(50_000)}b", ["—b"]) fails :not_found(_)
}

test "long rows of doubtful stops take no longer than prose" {
  (row, count) = each(("|So| Mr. Roe? ", 10_000), ("Is “|it|”? ", 10_000))
  expect warned(row.repeat(count) + "|Go|.").size == count
  nested = "|So| {"a “".repeat(20_000)}|x{"”? X".repeat(20_000)}|"
  expect trim(nested).ends_with("? X”")
}
