import quotetrim { Style, quote, span_of, spans_of }
import ./helpers { trim }

test "each interior omission gets the style's ellipsis" {
  marked = "Well, |the plan|, which is odd, |failed| again."
  expect trim(marked, Style {}) == "“the plan . . . failed”"
  expect trim(marked, Style { marks: :straight, ellipsis: :dots }) == `"the plan ... failed"`
  expect trim(marked, Style { marks: :single, ellipsis: :bracketed }) == "‘the plan […] failed’"
}

test "spans with no word between them make no cut" {
  expect trim("|Stop|, |thief|!") == "“Stop, thief!”"
}

test "phrases are looked up in order, and spans are quoted in the source's order" {
  source = "we won, they lost, we left"
  expect quote(source, spans_of(source, ["they", "we"])).text == "“they . . . we”"
  expect quote(source, [span_of(source, "they"), span_of(source, "we")]).text == "“we . . . they”"
  expect spans_of(source, ["left", "won"]) fails :not_found("won")
  expect span_of(source, "the") fails :not_found("the")
}

test "inner quotation marks alternate with the outer ones" {
  marked = `|She said "it's 'fine' by the dogs' rules" twice|`
  expect trim(marked) == "“She said ‘it's “fine” by the dogs' rules’ twice”"
  expect trim(marked, Style { marks: :single })
    == "‘She said “it's ‘fine’ by the dogs' rules” twice’"
  expect trim("|a “b” c|", Style { marks: :straight }) == `"a 'b' c"`
  expect trim("|a ‘b’ c|") == "“a ‘b’ c”"
  expect trim(`|so be it,” he said of the 5" nail|`) == `“so be it,’ he said of the 5" nail”`
}

test "a block keeps its line breaks, and a run-in quotation doesn't" {
  marked = "|Roses are ‘red’,\n  violets blue.|"
  expect trim(marked, Style { is_block: true }) == "Roses are “red”,\n  violets blue."
  expect trim(marked) == "“Roses are ‘red’, violets blue.”"
  expect trim("|He said: “One.\n\n“Two.”|") == "“He said: ‘One. Two.’”"
}

test "a cut leaves no pair half open" {
  expect trim("|He said “we will go| tomorrow” |and left|") == "“He said ‘we will go …’ and left”"
  expect trim("|He said| “we will |go” and left|") == "“He said ‘… go’ and left”"
  expect trim("|He said| loudly “we will |go| now”") == "“He said … ‘go’”"
  expect trim("It (as we |know) failed|") == "“(know) failed”"
  expect trim("|It (|as “we” know|) failed|") == "“It … failed”"
}

test "a pair around the whole quotation is dropped" {
  expect trim("He said |“it is ‘fine’”|") == "“it is ‘fine’”"
  expect trim("[Enter |the ghost|]") == "“the ghost”"
}

test "apostrophes and an abbreviation's dot stay with their words" {
  expect trim("|the dogs|' own |U.S|. flag, '|tis| true") == "“the dogs' … U.S. … 'tis”"
}

test "words never run together" {
  expect trim(`|the "cat"s|`) == "“the ‘cat’ s”"
  expect trim("|walk[ed| and ran] on") == "“walk [ed]”"
  expect trim("[not |un]able|") == "“[un] able”"
  expect trim("[? |un]able|") == "“[un] able”"
  expect trim("[a |b].5|") == "“[b] . 5”"
  expect trim("|freedom[1]|") == "“freedom[1]”"
}

test "something has to be left outside brackets" {
  expect trim("|[Exit.] [Curtain.]|") fails :nothing_quoted
}

test "a straight mark opens after a dash, and a cut closes braces" {
  expect trim(`|He said—"...and go" twice|`) == "“He said—‘...and go’ twice”"
  expect trim(`|a {b| c} |d|`) == `“a {b …} d”`
}

test "every kind of pair is closed after a cut, whatever is beside its opener" {
  (written, shown) = each(
    (`""`, "‘’"),
    ("''", "‘’"),
    ("“”", "‘’"),
    ("‘’", "‘’"),
    ("()", "()"),
    ("[]", "[]"),
    (`{}`, `{}`),
    ("«»", "«»"),
    ("‹›", "‹›"),
  )
  (marks, new_marks) = (written.char_list(), shown.char_list())
  (before, after) = (each(" ", "—", "--", ":", " *", " _"), each("", "...", "…", "*", "_"))
  expect trim("|He said{before}{marks[0]}{after}and go| now{marks[1]} |twice|")
    == "“He said{before}{new_marks[0]}{after}and go …{new_marks[1]} twice”"
}

test "a straight mark between two other marks closes if there's something to close" {
  expect trim(`|He said "wait—"...and "'...go'" too|`) == "“He said ‘wait—’...and ‘“...go”’ too”"
}
