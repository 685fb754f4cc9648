// A question mark or an exclamation mark that may be another sentence's draws a warning.
import quotetrim { Style, Warning, quote }
import ./helpers { Request, outcome, trace_of }

const full_stop = Style { ending: :full_stop }

fn concerns(warnings: [Warning]) -> List<Text> { warnings.map(warning => "{warning.concern.name}") }

test "a doubtful mark is used with a warning, which its check gives too" {
  (marked, text) = each(
    (
      "|He took the money| from Acme Inc. Who knew? |The board did|.",
      "“He took the money? . . . The board did.”",
    ),
    (
      "|Did he take the money| from Mr. Smith? |The board did|.",
      "“Did he take the money? . . . The board did.”",
    ),
    ("|You paid| then-Sen. Obama?", "“You paid?”"),
    (`|He called it| "a fraud." 12 people knew?`, "“He called it?”"),
    ("Did he say “|he left early|”? Yes.", "“he left early?”"),
  )

  expect outcome(marked, full_stop) == ["guessed_stop", "guessed_stop", text]
}

test "the check passes a quotation that has a doubtful mark, with the warning" {
  source = "He took the money from Acme Inc. Who knew? The board did."
  expect concerns(trace_of(source, "“He took the money?”").warnings) == ["guessed_stop"]
}

test "the last word's own period ends the sentence in place of a doubtful mark" {
  (marked, style, text) = each(
    (
      "|She moved to the U.S.| Why did she go? |She needed work.|",
      Style {},
      "“She moved to the U.S. . . . She needed work.”",
    ),
    ("|So did I|. Why did he go?", full_stop, "“So did I.”"),
    ("|It is safe.¹| Why is that?", full_stop, "“It is safe.¹”"),
    (
      "|He took the money|. . . . Who knew? |The board did|.",
      Style {},
      "“He took the money. . . . The board did.”",
    ),
    ("Did he say “|he left early|.”? Yes.", Style {}, "“he left early.”"),
  )

  expect outcome(marked, style) == ["guessed_stop", text]
}

test "a sentence's own mark draws no warning" {
  expect outcome("|Did he take the money| from Smith? |The board did|.", Style {})
    == ["“Did he take the money? . . . The board did.”"]
  expect outcome("|Did she move to the U.S.|? Why? |She needed work.|", Style {})
    == ["“Did she move to the U.S.? . . . She needed work.”"]
}
