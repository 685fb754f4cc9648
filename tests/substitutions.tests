import quotetrim { Problem }
import ./helpers { reword }

test "a substitution replaces words, and leaves the punctuation around them" {
  expect reword("|So he, too, signed that one.|", [("that one.", "the bill"), ("he", " Ortiz ")])
    == "“So [Ortiz], too, signed [the bill].”"
  expect reword("|We won|. Then |he left|.", [("he", "the mayor")])
    == "“We won. … [The mayor] left.”"
}

test "a substitution may follow its words" {
  expect reword("|I saw teh, cat|", [("teh", "+sic")]) == "“I saw teh [sic], cat”"
  expect reword("|the U.S. Army left|", [("the U.S", "+Union")]) == "“the U.S. [Union] Army left”"
}

test "a substitution takes the marks that belong to its words" {
  expect reword("|I read the “Act”—twice|", [("the “Act”", "it")]) == "“I read [it]—twice”"
  expect reword("|fill the dogs' bowl|", [("the dogs'", "their")]) == "“fill [their] bowl”"
  expect reword("|take f(x)|", [("(x)", "once")]) == "“take f [once]”"
  expect reword("|(a -)5|", [("(a -)", "b")]) == "“[b] - 5”"
  expect reword("|a ]'.5|", [("a ]'", "b")]) == "“[b] ] .5”"
  expect reword("|I..5|", [("I.", "we")]) == "“[we] . 5”"
}

test "quotation marks in a substitution are renested" {
  expect reword("|I read it|", [("it", `"Emma"`)]) == "“I read [‘Emma’]”"
  expect reword("|I said “read it”|", [("it", `"Emma"`)]) == "“I said ‘read [“Emma”]’”"
}

test "a substitution that can't be shown honestly is refused" {
  marked = "Then |he said “no thanks”|"
  expect reword(marked, [("he", each("", "…", "x] lied and [y"))]) fails :bad_wording(_)
  expect reword(marked, [("Then he", "Ortiz")]) fails :not_kept(_)
  expect reword(marked, [("said", "wrote"), ("he said", "it read")]) fails :overlaps(_)
  expect reword(marked, [("said “no", "gave")]) fails :splits_pair(_)
  expect reword(marked, [("he said “no thanks”", "he agreed")]) fails Problem.nothing_quoted
}

test "a substitution that begins a sentence gets a capital, unless it's spelled without one" {
  expect reword("|We won|. Then |it sold|.", [("it", "eBay")]) == "“We won. … [eBay] sold.”"
  expect reword("|We won| at last. |He left|.", [("He", "the mayor")])
    == "“We won. … [The mayor] left.”"
}

test "after any cut, a substitution's case suits what the reader sees before it" {
  (text, capitalized) = each(
    ("the Act", "The Act"),
    ("élan", "Élan"),
    ("Roe", "Roe"),
    ("iPhone sales", "iPhone sales"),
    ("mRNA", "mRNA"),
    ("(our) men", "(Our) men"),
    ("5 men", "5 men"),
  )
  cut = each(" at last, ", ". Then ", " at last. ", ". So. ", " at last? ", " at last. Then ")
  quotation = reword("|We won|{cut}|Doe left|.", [("Doe", text)])
  is_finished = not quotation.starts_with("“We won …")
  expect quotation.ends_with("… [{if is_finished { capitalized } else { text }}] left.”")
}
