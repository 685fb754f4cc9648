// Where a sentence ends. The stop of an abbreviation, a list's number or an aside mustn't hide a
// negation from the rest of its sentence.
import quotetrim { Style }
import ./helpers { concerns, outcome, trace_of, trim, warned }

test "a negation draws a warning from the far side of a citation" {
  (marked, text, negation) = each(
    (
      "We do not hold that Fed. R. Civ. P. 56 |requires a hearing|.",
      "“requires a hearing.”",
      "not",
    ),
    (
      "|The merger was approved| by Acme Co. Ltd. but not by the regulator.",
      "“The merger was approved”",
      "not",
    ),
    (
      "Nothing in Smith et al. Table 2 shows that |the drug works|.",
      "“the drug works.”",
      "Nothing",
    ),
    ("We do not read State ex rel. Jones to say |fees are barred|.", "“fees are barred.”", "not"),
    ("We do not hold that Cal. Penal Code 187 |applies|.", "“applies.”", "not"),
    ("It is not true that Warner Bros. Discovery |agreed|.", "“agreed.”", "not"),
  )

  expect trim(marked, Style {}) == text
  expect warned(marked) == ["cut_negation {negation}"]
}

test "a sentence that really ends in a short name draws a needless warning" {
  (marked, text) = each(
    ("I did not see Miller. |He left early|.", "“He left early.”"),
    ("|I saw Smith|. He did not wave. |We left|.", "“I saw Smith. . . . We left.”"),
  )

  expect trim(marked, Style {}) == text
  expect warned(marked) == ["cut_negation not"]
}

test "any other stop still ends a sentence" {
  first = each("I did not see Jackson.", "It was not art.", "Did you not see Smith?")
  expect warned("{first} |He left early|.").is_empty()
}

test "for everything but negations, a short name still ends its sentence" {
  expect trim("|I saw Smith|. Then |we left|.") == "“I saw Smith. … [W]e left.”"
  expect trim("I saw Smith. |He left|.", Style { marks_ends: true, opening: :lowercase })
    == "“[h]e left.”"
  expect concerns(trace_of("I saw Smith. He left early.", "I saw [he] left").warnings)
    == [:hidden_omission]
}

test "a hyphen hides no abbreviation" {
  expect warned("I do not think then-Sen. |Obama lied|.") == ["cut_negation not"]
  expect warned("Nobody in Minneapolis-St. Paul says |the bridge is safe|.")
    == ["cut_negation Nobody"]
  expect trim("|You paid| then-Sen. Obama?", Style { ending: :full_stop }) == "“You paid?”"
}

test "a last part with no capital isn't read on its own" {
  expect warned("It is not {each("next-gen", "Co-op", "plan-b")}. |He left|.").is_empty()
}

test "a period after a capitalized last part is read as if that part stood alone" {
  last =
    each("Sen", "Prof", "Messrs", "Approx", "St", "J", "U.S", "Fed", "NASA", "Émile", "Jackson")
  first = each("then-", "Lt-", "a-b-", "1990-", "ex\u{2010}", "ex\u{2011}", "1-\n", "ex-\n")
  style = Style { ending: :full_stop, marks_ends: true, drops_footnotes: each(false, true) }
  for layout in [
    "I do not think #. |Obama lied|.",
    "|You paid| #. Obama? |We left|.",
    "You paid #. |Obama| too.",
    "|You paid| #.12 now?",
  ] {
    expect outcome(layout.replace("#", first + last), style)
      == outcome(layout.replace("#", last), style)
  }
}

test "a negation draws a warning from the far side of a list's numbers" {
  (a, b, c) = each(("1", "2", "3"), ("i", "ii", "iii"), ("4.1", "4.2", "4.3"))
  space = each(" ", "\n")
  marked = "The tenant shall not:"
    + "{space}{a}. Keep pets;{space}{b}. |Sublet the unit|; or{space}{c}. Smoke."
  expect trim(marked, Style {}) == "“Sublet the unit”"
  expect warned(marked) == ["cut_negation not"]
}

test "items that end in periods are one sentence, and what follows them is another" {
  list = "The court did not find:\n1. That he lied.\n2. "
  item = list + "|That he stole|. He went free."
  expect trim(item, Style {}) == "“That he stole.”"
  expect warned(item) == ["cut_negation not"]

  after = list + "That he stole. |He went free|."
  expect trim(after, Style {}) == "“He went free.”"
  expect warned(after).is_empty()
}

test "a sentence that really ends in a number draws a needless warning, if a list could have it" {
  ending = each("on May 12", "in 2019", "bill 120", "$12")
  marked = "He did not pay {ending}. |He left|."
  expect trim(marked, Style {}) == "“He left.”"
  expect warned(marked) == if ending == "on May 12" { ["cut_negation not"] } else { [] }
}

test "a negation draws a warning from the far side of an aside" {
  aside = each(" — why care? — ", " – why care? – ", " -- good grief! -- ", "—why care?—")
  marked = "I do not think{aside}|Jackson lied|."
  expect trim(marked, Style {}) == "“Jackson lied.”"
  expect warned(marked) == ["cut_negation not"]
}

test "a question with no dash after it still ends a sentence, and so does a period with one" {
  first = each("Why not ask?", "I did not go. —")
  expect warned("{first} |Jackson lied|.").is_empty()
}
