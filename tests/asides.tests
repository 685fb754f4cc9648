// A question or an exclamation between dashes mustn't hide a negation from the rest of its
// sentence.
import quotetrim { Style }
import ./helpers { trim, warned }

test "a negation draws a warning from the far side of an aside" {
  aside = each(" — why care? — ", " – why care? – ", " -- good grief! -- ", "—why care?—")
  marked = "I do not think{aside}|Jackson lied|."
  expect trim(marked, Style {}) == "“Jackson lied.”"
  expect warned(marked) == ["cut_negation not"]
}

test "a question with no dash after it still ends a sentence, and so does a period with one" {
  first = each("Why not ask?", "I did not go. —")
  expect warned("{first} |Jackson lied|.").is_empty()
}
