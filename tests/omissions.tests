import quotetrim { Style, quote, span_of, spans_of }
import ./helpers { trim }

test "each interior omission gets the style's ellipsis" {
  marked = "Well, |the plan|, which is odd, |failed| again."
  expect trim(marked, Style {}) == "“the plan . . . failed”"
  expect trim(marked, Style { marks: :straight, ellipsis: :dots }) == `"the plan ... failed"`
  expect trim(marked, Style { marks: :single, ellipsis: :bracketed }) == "‘the plan […] failed’"
}

test "spans with no word between them make no cut" {
  expect trim("|Stop|, |thief|!") == "“Stop, thief!”"
}

test "phrases are looked up in order, and spans are quoted in the source's order" {
  source = "we won, they lost, we left"
  expect quote(source, spans_of(source, ["they", "we"])).text == "“they . . . we”"
  expect quote(source, [span_of(source, "they"), span_of(source, "we")]).text == "“we . . . they”"
  expect spans_of(source, ["left", "won"]) fails :not_found("won")
  expect span_of(source, "the") fails :not_found("the")
}

test "a block keeps its line breaks, and a run-in quotation doesn't" {
  marked = "|Roses are ‘red’,\n  violets blue.|"
  expect trim(marked, Style { is_block: true }) == "Roses are “red”,\n  violets blue."
  expect trim(marked) == "“Roses are ‘red’, violets blue.”"
  expect trim("|He said: “One.\n\n“Two.”|") == "“He said: ‘One. Two.’”"
}

test "apostrophes and an abbreviation's dot stay with their words" {
  expect trim("|the dogs|' own |U.S|. flag, '|tis| true") == "“the dogs' … U.S. … 'tis”"
}

test "words never run together" {
  expect trim(`|the "cat"s|`) == "“the ‘cat’ s”"
  expect trim("|walk[ed| and ran] on") == "“walk [ed]”"
  expect trim("[not |un]able|") == "“[un] able”"
  expect trim("[? |un]able|") == "“[un] able”"
  expect trim("[a |b].5|") == "“[b] . 5”"
  expect trim("|freedom[1]|") == "“freedom[1]”"
}

test "something has to be left outside brackets" {
  expect trim("|[Exit.] [Curtain.]|") fails :nothing_quoted
}
