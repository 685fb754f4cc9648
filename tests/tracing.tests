import quotetrim { ChangeKind }
import ./helpers { described, trace_of }

const source = "The mayor says he cannot, for now, sign a bill [or two]. It is late."

fn changes(quotation: Str) -> List<Text> {
  trace_of(source, quotation).changes.map(change => {
    "{change.kind.name} {change.span.text_in(source)}>{change.text}"
  })
}

test "a trace has the parts that were kept, and each change" {
  quotation = "“[t]he mayor [sic] sa[id] [Ortiz] cannot . . . sign”"
  kept = trace_of(source, quotation).kept.map(span => span.text_in(source))
  expect kept == ["The mayor", "cannot", "sign"]
  expect changes(quotation) == [
    "capital The>[t]he",
    "insertion >sic",
    "substitution says>sa[id]",
    "substitution he>Ortiz",
    "omission for now>",
  ]
}

test "a bracket that repeats the source is the source's" {
  expect changes("[A] bill [or two]") == ["capital a>A"]
  expect changes("bill [or two]. It").is_empty()
  expect trace_of(source, "he [cannot], for now").warnings.is_empty()
  expect trace_of("It is not true that he did not go", "It is [not] … go").warnings
      .map(warning => warning.span.start)
    == [27]
}

test "a bracket at an end, or beside an ellipsis, is an insertion" {
  expect changes("[Ortiz] cannot … [ever] sign")
    == ["insertion >Ortiz", "omission for now>", "insertion >ever"]
}

test "a negation draws a warning however it was removed" {
  quotation =
    each("he … sign a bill", "sign a bill", "he can[], for now", "he [will] sign", "he [] sign")
  expect described(trace_of(source, quotation).warnings) == ["cut_negation cannot"]
  expect trace_of(source, each("he cannot … sign", "It is late.")).warnings.is_empty()
}

test "a quotation that fits twice is traced to the tighter fit" {
  twice = "It is not safe at night. It is safe by day."
  found = trace_of(twice, "It is … safe")
  expect found.is_ambiguous and found.kept[0].start == 25
  expect not trace_of(twice, "It is safe … day").is_ambiguous
}

test "a bracketed first letter is only a change of case, however the source has it" {
  (original, quoted) = (each("not", "Not", "[n]ot", "[N]ot"), each("[n]ot", "[N]ot"))
  found = trace_of("{original} now", "{quoted} now")
  expect found.warnings.is_empty()
  expect found.changes.map(change => change.kind)
    == List.filled(if quoted == original { 0 } else { 1 }, ChangeKind.capital)
}
