// Returns the markers of a text, with a + after each that's plural.
fn markers(text: Str) -> List<Text> {
  find_markers(text, ["vol", "approx."]).map(marker => {
    marker.span.text_in(text) + if marker.is_plural { "+" } else { "" }
  })
}

fn any_closing() -> Str {
  each(".", ",", ";", ":", "?", "!", "”", "’", "»", "\"", "'", ".\"", "?'\"", ")\"")
}

test "a marker in brackets follows a word, closing punctuation, a parenthesis or a marker" {
  expect markers("{each("a", "2019", "5%", "walk[ed]", "(a)")}[3]{each("", " b", ".")}") == ["[3]"]
  expect markers("a{any_closing()}[123] b") == ["[123]"]
  expect markers("court¹[2][3, 5–7]") == ["¹", "[2]", "[3, 5–7]+"]
  expect markers("{each("", "a ", "a (", "a “", "a \"", "a—", "[a]", "a [1]")}[3]").is_empty()
  expect markers("a{each("[]", "[2019]", "[3a]", "[ 3]", "[3,]", "[3", "[3]b", "[3]4", "[1.2]")}")
    .is_empty()
}

test "a marker in superscript follows three letters or closing punctuation" {
  word = each("the", "NASA", "été", "e\u{301}te\u{301}", "oﬀ", "ne-\nver", "on\u{ad}\ne", "x-ray")
  expect markers("{word}¹⁰⁹{each("", " b", ".", "-led")}") == ["¹⁰⁹"]
  expect markers("a{any_closing()}² b") == ["²"]
  expect markers(each("km²", "10⁶", "e\u{301}t²", "the ²", "(the)²", "per-\nm²", "sec⁻¹"))
    .is_empty()
  expect markers(each("the¹²³⁴", "the²b", "the²3", "\"²")).is_empty()
}

test "a plain marker follows three lowercase letters, a period or a comma, and any closing marks" {
  before = each("safe", "Safe", "café", "staﬀ") + each(".", ",") + each("", "”", "’”", "\"")
  expect markers("{before}12{each("", " b", "\n", "\u{a0}")}") == ["12"]
  expect markers("vol,2") == ["2"]
  other = each(
    "safe",
    "safe. ",
    "safe;",
    "safe?",
    "safe”",
    "safe.)",
    "so.",
    "Fed.",
    "SAFE.",
    "3.",
    "safe..",
  )
  expect markers("{other}12 b").is_empty()
  expect markers("safe.{each("1234", "12b", "12.", "12%", "12,", "1.2")} b").is_empty()
  expect markers("{each("vol", "Approx", "ap-\nprox")}.2 b").is_empty()
}

test "several numbers make one marker" {
  joiner = each(",", ", ", ",\u{a0}", ",\n", "-", "–", "–\n")
  marker = each("[1{joiner}23]", "¹{joiner}²³", "1{joiner}23", "¹⁻³")
  expect markers("safe.{marker} b") == ["{marker}+"]
}

test "a marker ends before a number that can't be part of it" {
  expect markers("court¹, ²³⁸U") == ["¹"]
  expect markers("court¹,² 3, safe.[1, 2019] safe.1,2345 b") == ["¹,²+"]
}
