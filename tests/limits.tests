// The limits that README.md gives, which the owner has accepted.
import quotetrim { Style, check, english_abbreviations }
import ./helpers { trace_of, trim, warned }

test "some negations are still missed" {
  marked = each(
    "You shall not:\n• Keep pets.\n• |Smoke|.",
    "You shall not: A. Keep pets. B. |Smoke|.",
    "You shall not: 100. |Smoke|.",
    "You shall not: 2a. |Smoke|.",
    "You shall not: (2). |Smoke|.",
    "I do not think — Why ask? Why care? — |Jackson lied|.",
    "|It is| n\u{43e}t |safe|.",
  )

  expect warned(marked).is_empty()
}

test "some warnings are needless" {
  (marked, word) = each(
    ("|We| measured NO2 |daily|.", "NO2"),
    ("|We| not[ed] |it|.", "not[ed]"),
    ("Why not ask? — |He left|.", "not"),
  )

  expect warned(marked) == ["cut_negation {word}"]
}

test "the check doesn't guess what a bracket at an end or beside an ellipsis replaces" {
  expect trace_of("We won. He did not agree.", "“We won. [He agreed.]”").warnings.is_empty()
  expect trace_of("We won. He did not agree. Roe left.", "won. [He agreed.] … Roe").warnings
    .is_empty()
}

test "a shortened sentence gets the first stop, unless that's a listed abbreviation's" {
  style = Style { ending: :full_stop }
  listing = Style { ..style, abbreviations: english_abbreviations + ["art"] }
  expect trim("|Did he read| art. 5?", style) == "“Did he read.”"
  expect trim("|Did he read| art. 5?", listing) == "“Did he read?”"
}

test "the check goes by the first of two stops, unless that's a listed abbreviation's" {
  source = "Was it (Smith et al.)? Ask."
  listing = Style { abbreviations: ["al"] }
  expect trim("Was it (|Smith et al|.)? Ask.") == "“Smith et al.?”"
  expect trace_of(source, "“Smith et al.?”").warnings.map(warning => warning.concern)
    == [:changed_punctuation]
  expect trace_of(source, "“Smith et al.?”", listing).warnings.is_empty()
}

test "the check takes a dot that a bracket leaves behind for the first of two stops" {
  expect trace_of("Was it Acme Co.?", "Was it [the firm].?").warnings
      .map(warning => warning.concern)
    == [:changed_punctuation]
  expect trace_of("Was it Acme Co.?", "Was it [the firm]?").warnings.is_empty()
}

test "the check refuses some of a typesetter's differences" {
  (source, quotation) = each(("court¹", "court"), ("We all won", "We * * * won"))
  expect check(source, quotation) is :unfaithful(_)
}

test "asterisks aren't part of a word" { expect trim("|Oh f|*** it") == "“Oh f”" }

const dropping = Style { drops_footnotes: true }

test "some numbers are taken for footnotes" {
  (printed, quoted) = each(("metres³", "metres"), ("items[0]", "items"), ("art.5", "art."))
  expect trim("|Ten {printed} fell|", dropping) == "“Ten {quoted} fell” (footnote omitted)"
  expect trim("|Ten metres³| fell", dropping) == "“Ten metres”"
}

test "some markers stay" {
  text = each("it¹", "(so)¹", "safe12", "safe [3]", "safe[a]", "safe*")
  expect trim("|Is {text} now|", dropping) == "“Is {text} now”"
  expect trim("|Is want-\ned¹ now|", dropping) == "“Is wanted¹ now”"
  expect check("one¹ two² six", "one¹ two six (footnote omitted)", dropping) is :unfaithful(_)
}

test "some broken words aren't joined, and some look like negations" {
  expect trim("|thous-\nand|") == "“thous- and”"
  expect trim("|consti-{each(" ", "\n\n")}tutional|") == "“consti- tutional”"
  expect warned("|We| no-\ntice |it|.") == ["cut_negation no-\ntice"]
}
