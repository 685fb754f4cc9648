import quotetrim { check }
import ./helpers { verdict }

const source = "The plan, which he drafted, isn’t cheap. It saves $5 a day."

test "a quotation may use any style of mark" {
  quotation = each(
    source,
    "“The plan . . . isn't cheap.”",
    "'The plan...isn’t cheap'",
    "The plan…saves $5",
    "The plan [...] saves",
    "[t]he plan, which [Ortiz] draft[s]",
    "… isn’t cheap. . . . [A] day [sic] …",
  )

  expect verdict(source, quotation) == "faithful"
}

test "a misquotation is refused, with the word at fault" {
  expect verdict(source, "The plan . . . is cheap") == "“is” isn't in the source"
  expect verdict(source, "It saves 5 a day") == "“5” isn't in the source"
  expect verdict(source, "It saves . . . the plan") == "“the” isn't at this point in the source"
  expect verdict(source, "plan . . . plan") == "“plan” isn't at this point in the source"
  expect verdict(source, "The plan saves") == "words are left out before “saves”, with no mark"
  expect verdict(source, "Saves $5") == "the case of “Saves” was changed, with no brackets"
  expect verdict(source, each("", "“…”", "[It is free]"))
    == "the quotation has no words outside brackets"
}

test "only an ellipsis or a whole bracket marks an omission" {
  mark = each(". ", ".. ", " — ", " [ ", " ] ", " () ")
  expect verdict(source, "plan{mark}saves") == "words are left out before “saves”, with no mark"
  expect verdict(source, "plan [S]aves") == "words are left out before “[S]aves”, with no mark"
}

test "an unmarked omission says where it is in both texts" {
  quotation = "“The plan isn’t cheap”"
  :unfaithful(:unmarked_omission(gap)) = check(source, quotation) else panic("it was passed")
  expect gap.before.span.text_in(quotation) == "isn’t"
  expect gap.omitted.text_in(source) == "which he drafted"
}

test "a word is the same with a typist's apostrophe or an invisible joiner" {
  expect check("I can´t go.", "I can't go.") is :faithful(_)
  expect check("I can´t go.", "I can") is :unfaithful(_)
  expect check("I ne\u{200d}ver go.", "I never go.") is :faithful(_)
}

test "an earlier editor's bracketed capital can be changed back" {
  expect check("[T]he cat sat.", "[t]he cat sat") is :faithful(_)
}
