// The period of a list's number mustn't hide a negation from the items that it governs.
import quotetrim { Style }
import ./helpers { trim, warned }

test "a negation draws a warning from the far side of a list's numbers" {
  (a, b, c) = each(("1", "2", "3"), ("i", "ii", "iii"), ("4.1", "4.2", "4.3"))
  space = each(" ", "\n")
  marked = "The tenant shall not:"
    + "{space}{a}. Keep pets;{space}{b}. |Sublet the unit|; or{space}{c}. Smoke."
  expect trim(marked, Style {}) == "“Sublet the unit”"
  expect warned(marked) == ["cut_negation not"]
}

test "items that end in periods are one sentence, and what follows them is another" {
  list = "The court did not find:\n1. That he lied.\n2. "
  item = list + "|That he stole|. He went free."
  expect trim(item, Style {}) == "“That he stole.”"
  expect warned(item) == ["cut_negation not"]

  after = list + "That he stole. |He went free|."
  expect trim(after, Style {}) == "“He went free.”"
  expect warned(after).is_empty()
}

test "a sentence that really ends in a number draws a needless warning, if a list could have it" {
  ending = each("on May 12", "in 2019", "bill 120", "$12")
  marked = "He did not pay {ending}. |He left|."
  expect trim(marked, Style {}) == "“He left.”"
  expect warned(marked) == if ending == "on May 12" { ["cut_negation not"] } else { [] }
}
