// The limits that README.md gives, which the owner has accepted.
import quotetrim { Style, check, english_abbreviations }
import ./helpers { concerns, dropping, trace_of, trim, warned }

test "some negations are still missed" {
  marked = each(
    "You shall not:\n• Keep pets.\n• |Smoke|.",
    "You shall not: A. Keep pets. B. |Smoke|.",
    "You shall not: 100. |Smoke|.",
    "You shall not: 2a. |Smoke|.",
    "You shall not: (2). |Smoke|.",
    "I do not think — Why ask? Why care? — |Jackson lied|.",
    "|It is| n\u{43e}t |safe|.",
  )

  expect warned(marked).is_empty()
}

test "some warnings are needless" {
  (marked, word) = each(
    ("|We| measured NO2 |daily|.", "NO2"),
    ("|We| not[ed] |it|.", "not[ed]"),
    ("Why not ask? — |He left|.", "not"),
  )

  expect warned(marked) == ["cut_negation {word}"]
}

test "the check doesn't guess what a bracket at an end or beside an ellipsis replaces" {
  expect trace_of("We won. He did not agree.", "“We won. [He agreed.]”").warnings.is_empty()
  expect trace_of("We won. He did not agree. Roe left.", "won. [He agreed.] … Roe").warnings
    .is_empty()
}

test "a shortened sentence gets the first stop, unless that's a listed abbreviation's" {
  style = Style { ending: :full_stop }
  listing = Style { ..style, abbreviations: english_abbreviations + ["art"] }
  expect trim("|Did he read| art. 5?", style) == "“Did he read.”"
  expect trim("|Did he read| art. 5?", listing) == "“Did he read?”"
}

test "the check goes by the first of two stops, unless that's a listed abbreviation's" {
  source = "Was it (Smith et al.)? Ask."
  listing = Style { abbreviations: ["al"] }
  expect trim("Was it (|Smith et al|.)? Ask.") == "“Smith et al.?”"
  expect concerns(trace_of(source, "“Smith et al.?”").warnings) == [:changed_punctuation]
  expect trace_of(source, "“Smith et al.?”", listing).warnings.is_empty()
}

test "the check takes a dot that a bracket leaves behind for the first of two stops" {
  expect concerns(trace_of("Was it Acme Co.?", "Was it [the firm].?").warnings)
    == [:changed_punctuation]
  expect trace_of("Was it Acme Co.?", "Was it [the firm]?").warnings.is_empty()
}

test "the check refuses some of a typesetter's differences" {
  (source, quotation) = each(("court¹", "court"), ("We all won", "We * * * won"))
  expect check(source, quotation) is :unfaithful(_)
}

test "asterisks aren't part of a word" { expect trim("|Oh f|*** it") == "“Oh f”" }

test "some numbers are taken for footnotes" {
  (printed, quoted) = each(("metres³", "metres"), ("items[0]", "items"), ("art.5", "art."))
  expect trim("|Ten {printed} fell|", dropping) == "“Ten {quoted} fell” (footnote omitted)"
  expect trim("|Ten metres³| fell", dropping) == "“Ten metres”"
}

test "some markers stay" {
  text = each("it¹", "(so)¹", "safe12", "safe [3]", "safe[a]", "safe*")
  expect trim("|Is {text} now|", dropping) == "“Is {text} now”"
  expect trim("|Is want-\ned¹ now|", dropping) == "“Is wanted¹ now”"
  expect check("one¹ two² six", "one¹ two six (footnote omitted)", dropping) is :unfaithful(_)
}

test "some broken words aren't joined, and some look like negations" {
  expect trim("|thous-\nand|") == "“thous- and”"
  expect trim("|consti-{each(" ", "\n\n")}tutional|") == "“consti- tutional”"
  expect warned("|We| no-\ntice |it|.") == ["cut_negation no-\ntice"]
}

test "a negation is missed where a speech isn't seen, or isn't tied to its sentence" {
  marked = each(
    "She never said ‘The workers’ pay is low. |The managers are thieves|’.",
    "She never said ‘I like rock ’n’ roll. |I took the money|.’",
    "She never said 'Cause of death was poison. |I took the money|.'",
    "She never said, “It was easy.\r“|I took the money|.”",
    "She never said, “It was easy.\u{2029}“|I took the money|.”",
    `She never said, "It was easy. |I took the money|.`,
    `"|I took the money|. It was easy," is something she never said.`,
  )

  expect warned(marked).is_empty()
}

test "some marks are paired wrongly" {
  block = Style { is_block: true }
  expect trim("|In '08 the banks' losses grew.|", block) == "In “08 the banks” losses grew."
  expect trim("|He said ‘a cup o’ tea is good’ today.|", block)
    == "He said “a cup o” tea is good’ today."
  expect trim("|He said “she called it\n“art” and left” today.|")
    == "“He said ‘she called it art’ and left’ today.”"
  expect trim(`|He said "it was 2" wide and "bad" too|`)
    == "“He said ‘it was 2’ wide and ‘bad’ too”"
}

test "no sentence ends at a word with no vowel" {
  expect trace_of("He thanked the MPs. Smith was arrested.", "He [later] was arrested.").warnings
    .is_empty()
  expect trim("|He misled the MPs.|", Style { ending: :run_on }) == "“He misled the MPs.”"
}

test "some stops and marks go or come with no warning" {
  (marked, text) = each(
    ("|You took the money| yesterday? Then |you lied|.", "“You took the money … you lied.”"),
    (`|Did he shout| "Who is there?" |We left|.`, "“Did he shout. … We left.”"),
    ("|He took it| from Acme Inc. $5 went where? |We know|.", "“He took it? … We know.”"),
    ("|He got an A*.|", "“He got an A.”"),
    ("|It killed 10| 000 people.", "“It killed 10”"),
  )

  expect trim(marked) == text and warned(marked).is_empty()
}

test "the check passes some misleading quotations with no warning" {
  (source, quotation) = each(
    ("It is not safe. It is safe here.", "It is ... safe"),
    ("It is unsafe.", "It is []safe."),
    ("He is possibly guilty.", "He is [sic!] guilty."),
    ("The witness said [the mayor] lied.", "the mayor ... lied"),
    (`He called it "safe" today.`, "He called it safe today."),
    (`It is 2" wide.`, "It is 2' wide."),
    ("The dose was 3·5 mg.", "5 mg"),
    ("It is un\u{200b}safe.", "safe"),
    ("Take 1/2 cup.", "Take 1[] cup."),
    ("It is safe[3] only for adults in small doses.", "It is safe[3] in small doses."),
  )

  expect trace_of(source, quotation, dropping).warnings.is_empty()
}
