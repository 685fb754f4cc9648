// A phrase is found however it and the source are typeset.
import quotetrim { Span, Style, quote, span_of, spans_of }
import ./helpers { dropping }

fn found(source: Str, phrase: Str) -> Text { span_of(source, phrase).text_in(source) }

test "a phrase is found past ligatures and line breaks, and can be quoted" {
  source = "The ﬁnal oﬀer\nstood."
  expect found(source, "final offer stood") == "ﬁnal oﬀer\nstood"
  expect quote(source, [span_of(source, "final offer stood")], style: Style {
    opening: :capital,
  }).text == "“[F]inal offer stood.”"
}

test "either text may have the break or the ligature" {
  broken = each("unﬁt", "un-\nfit", "un- \r\n ﬁt", "un\u{ad}\nfit", "unf-\nit")
  other = each("unfit", "un-\nﬁt")
  expect found("It is {broken}, I say.", "is {other}, I") == "is {broken}, I"
  expect found("It is {other}, I say.", broken) == other
}

test "a doubtful hyphen is found in either spelling, and any other dash only in its own" {
  expect found("a well-\nknown rule", each("well-known", "wellknown", "well- known"))
    == "well-\nknown"
  expect found("in 3–\n5 years", "3–5 years") == "3–\n5 years"
  expect span_of(
    "un\u{ad}\nsafe in 3–\n5, re-sign",
    each("un-safe", "35", "resign", "safe", "un", "5"),
  ) fails :not_found(_)
}

test "any run of white space matches any other, but not the lack of one" {
  spaces = [" ", "  ", "\n", "\r\n\t", "\u{a0}", " \u{2003}", "\u{2002}"]
  (one, other) = (each(spaces), each(spaces))
  expect found("So,{one}be{one}it.", ",{other}be{other}it") == ",{one}be{one}it"
  expect span_of("So,{one}be", "So,be") fails :not_found(_)
  expect span_of("So,be", "So,{other}be") fails :not_found(_)
}

test "the first copy is found, even if a later one is exact" {
  source = "un-\nsafe  now, unsafe now"
  expect spans_of(source, ["unsafe now", "unsafe now"])
    == [Span { start: 0, end: 13 }, Span { start: 15, end: 25 }]
  expect span_of(source, "unsafe now", each(1..=15)).start == 15
  expect span_of("ﬁt ﬁt", "fit", each(1..=5)).start == 5
}

test "any other difference still hides a phrase" {
  expect span_of(
    "It can’t, [T]he ﬁnal",
    each("it", "can't", "can’t [T]he", "The", "Final", "fi"),
  ) fails :not_found(_)
}

test "a phrase is found past markers only if the style drops them" {
  source = "It is ne-\nver¹ safe.[2] It was sold."
  expect span_of(source, "is never safe", style: dropping).text_in(source) == "is ne-\nver¹ safe"
  expect span_of(source, "is never safe") fails :not_found(_)
  expect spans_of(source, ["never", "safe.", " It"], dropping).map(span => span.text_in(source))
    == ["ne-\nver", "safe.", " It"]
}

test "a phrase may have the markers too, but a marker isn't a copy of a number" {
  source = "It is safe.[3] See art.12(b) for 3 more."
  (phrase, text) = each(("safe.[3] See", "safe.[3] See"), ("art.12", "art.12"), (source, source))
  expect span_of(source, phrase, style: dropping).text_in(source) == text
  expect span_of(source, "3", style: dropping).start == 33
}

test "a search begins at a byte of the printed source" {
  source = "one[1][2] one[3] one"
  expect span_of(source, "one", each(1..=10), dropping) == Span { start: 10, end: 13 }
  expect span_of(source, "one", each(11..=17), dropping) == Span { start: 17, end: 20 }
  expect span_of(source, "one", each(18, 99), dropping) fails :not_found(_)
}
