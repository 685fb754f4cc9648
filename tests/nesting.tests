// Quotation marks are paired and renested, whatever their shape, and no cut leaves a pair half
// open.
import quotetrim { Style, Substitution, quote, span_of }
import ./helpers { outcome, trim, warned }

test "inner quotation marks alternate with the outer ones" {
  marked = `|She said "it's 'fine' by the dogs' rules" twice|`
  expect trim(marked) == "“She said ‘it's “fine” by the dogs' rules’ twice”"
  expect trim(marked, Style { marks: :single })
    == "‘She said “it's ‘fine’ by the dogs' rules” twice’"
  expect trim("|a “b” c|", Style { marks: :straight }) == `"a 'b' c"`
  expect trim("|a ‘b’ c|") == "“a ‘b’ c”"
  expect trim(`|so be it,” he said of the 5" nail|`) == `“so be it,’ he said of the 5" nail”`
}

test "a cut leaves no pair half open" {
  expect trim("|He said “we will go| tomorrow” |and left|") == "“He said ‘we will go …’ and left”"
  expect trim("|He said| “we will |go” and left|") == "“He said ‘… go’ and left”"
  expect trim("|He said| loudly “we will |go| now”") == "“He said … ‘go’”"
  expect trim("It (as we |know) failed|") == "“(know) failed”"
  expect trim("|It (|as “we” know|) failed|") == "“It … failed”"
}

test "a pair around the whole quotation is dropped" {
  expect trim("He said |“it is ‘fine’”|") == "“it is ‘fine’”"
  expect trim("[Enter |the ghost|]") == "“the ghost”"
}

test "a straight mark opens after a dash, and a cut closes braces" {
  expect trim(`|He said—"...and go" twice|`) == "“He said—‘...and go’ twice”"
  expect trim(`|a {b| c} |d|`) == `“a {b …} d”`
}

test "every kind of pair is closed after a cut, whatever is beside its opener" {
  (written, shown) = each(
    (`""`, "‘’"),
    ("''", "‘’"),
    ("“”", "‘’"),
    ("‘’", "‘’"),
    ("()", "()"),
    ("[]", "[]"),
    (`{}`, `{}`),
    ("«»", "«»"),
    ("‹›", "‹›"),
  )
  (marks, new_marks) = (written.char_list(), shown.char_list())
  (before, after) = (each(" ", "—", "--", ":", " *", " _"), each("", "...", "…", "*", "_"))
  expect trim("|He said{before}{marks[0]}{after}and go| now{marks[1]} |twice|")
    == "“He said{before}{new_marks[0]}{after}and go …{new_marks[1]} twice”"
}

test "a straight mark between two other marks closes if there's something to close" {
  expect trim(`|He said "wait—"...and "'...go'" too|`) == "“He said ‘wait—’...and ‘“...go”’ too”"
}

fn any_marks() -> (Str, Str) { each((`"`, `"`), ("'", "'"), ("‘", "’")) }

test "a negation draws a warning from inside a speech that has a marker" {
  (open, close) = any_marks()
  marked = "She never said {open}It was easy. |I took the money|.{close}{each("[3]", "¹", "3")}"
  expect trim(marked) == "“I took the money.”"
  expect warned(marked) == ["cut_negation never"]
}

test "the mark before a marker comes out as a closing one" {
  expect trim(`|He called it "safe."¹ She left.|`) == "“He called it ‘safe.’¹ She left.”"
  expect trim(`|He called it "safe."[3]|`) == "“He called it ‘safe.’[3]”"
  expect trim(`|He called it "safe."|¹ She left.`) == "“He called it ‘safe.’”"
  expect trim("|He called it ‘safe’¹ today.|", Style { is_block: true })
    == "He called it “safe”¹ today."
}

test "a speech can still begin with a number or a bracket" {
  (open, close) = any_marks()
  (lead, first) = (each(":", ",", "—", " ", ". "), each("3", "[3]", "[t]he", "[the]", "1,000"))
  expect trim("|He said{lead}{open}{first} men left.{close}|")
    == "“He said{lead}‘{first} men left.’”"
}

test "a year's apostrophe still closes nothing" {
  years = each("’95", "1990–’95", "(’95)", "the mid-’90s")
  expect trim("|He said ‘in {years} we won’ today.|", Style { is_block: true })
    == "He said “in {years} we won” today."
}

test "whatever is kept, any marks before any marker are read as curly double ones are" {
  (open, close) = any_marks()
  ending = each("", ".", ",", "?", "!", ";", "…", " (all)")
  marker = each("[3]", "[12, 5–7]", "[2][3]", "¹", "¹²,³", "3", "12,13", "[a]", "ᵃ", "*")

  // With nothing between, a single mark is an apostrophe inside a word, as in "judge’[s]".
  if ending == "" and marker is "3" | "12,13" | "[a]" | "ᵃ" { return }
  for layout in [
    "|She never said <It was easy. I took it#> We left.|",
    "She never said <It was easy. |I took it|#> We left.",
    "|She never said <It was| easy. I took it#> |We left|.",
    "She never |said <It was easy. I took it#>| We left <soon>.",
  ] {
    (curly, other) = (
      layout.replace("<", "“").replace("#>", "{ending}”{marker}").replace(">", "”"),
      layout.replace("<", open).replace("#>", "{ending}{close}{marker}").replace(">", close),
    )

    for style in [Style {}, Style { is_block: true }, Style { marks: :straight }] {
      expect outcome(other, style) == outcome(curly, style)
    }
  }
}

test "a marker may follow the marks of two speeches" {
  marks = each(("\"", "'", "'", "\""), ("'", "\"", "\"", "'"), ("‘", "“", "”", "’"))
  (ending, marker) = (each("", "."), each("[3]", "¹", "3"))
  expect trim("|He said {marks.0}it is {marks.1}safe{ending}{marks.2}{marks.3}{marker} Go.|")
    == "“He said ‘it is “safe{ending}”’{marker} Go.”"
}

test "a single mark stays beside its marker, but doesn't join a word to a bracket" {
  source = "the {each("dogs’", "‘dogs’", "“dogs”")}¹ bowl"
  expect trim("|{source}|").ends_with("dogs’¹ bowl”")
  change = Substitution { span: span_of(source, "¹"), text: "a" }
  expect quote(source, [span_of(source, source)], [change]).text.ends_with("dogs’ [a] bowl”")
}
