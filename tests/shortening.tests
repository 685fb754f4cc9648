// A style can have a substitution bracket only the ending that it changes.
import quotetrim { Opening, Problem, Style }
import ./helpers { concerns, quote_with_changes, reword, trace_of }

const shortening = Style { shortens_substitutions: true }

// Returns what's written for one word that's replaced in the middle of a sentence.
fn written(original: Str, text: Str, style: Style = shortening) -> Text {
  quotation = reword("|so {original} then|", [(original, text)], style)
  quotation.trim_prefix("“so ").trim_suffix(" then”")
}

test "only the ending that was changed is in brackets, if the style asks for that" {
  expect reword("|She walks home.|", [("walks", "walked")], shortening) == "“She walk[ed] home.”"
  expect reword("|She walks home.|", [("walks", "walked")], Style {}) == "“She [walked] home.”"
  expect reword(
    "|The judges agree that he tries.|",
    [("judges", "judge"), ("agree", "agreed"), ("tries", "tried")],
    shortening,
  ) == "“The judge[] agree[d] that he trie[d].”"
}

test "the two words have to share three characters" {
  expect reword("|They deny that they try.|", [("deny", "denied"), ("try", "tried")], shortening)
    == "“They den[ied] that they [tried].”"
  expect written(each("été", "e\u{301}te\u{301}"), "e\u{301}tais") == "[e\u{301}tais]"
  expect written("a\u{ad}ts", "a\u{ad}te") == "[a\u{ad}te]"
  expect written("ﬁts", "fit") == "fit[]"
}

test "any other substitution is written as it is with the setting off" {
  (phrase, text, expected) = each(
    ("walks", "Walked", "“She [Walked] home.”"),
    ("walks", "walks", "“She [walks] home.”"),
    ("walks", "walked back", "“She [walked back] home.”"),
    ("walks", "walked,", "“She [walked,] home.”"),
    ("walks home", "walked", "“She [walked].”"),
    ("walks", "+walked", "“She walks [walked] home.”"),
  )

  expect reword("|She walks home.|", [(phrase, text)], each(shortening, Style {})) == expected
}

test "a capital gets brackets of its own" {
  capital = Style { ..shortening, opening: :capital }
  expect reword("She |walks home|.", [("walks", "walked")], capital) == "“[W]alk[ed] home.”"
  expect reword("|It rained|. Then he |walks home|.", [("walks", "walked")], shortening)
    == "“It rained. . . . [W]alk[ed] home.”"
  expect reword("Her |élans end|", [("élans", "e\u{301}lan")], capital) == "“[E\u{301}]lan[] end”"
}

test "a shortened word's case changes only where the whole bracket's would" {
  (original, text, opening, expected) = each(
    ("Walks", "Walked", Opening.capital, "Walk[ed]"),
    ("Walks", "Walked", Opening.lowercase, "Walk[ed]"),
    ("Walks", "walked", Opening.capital, "[Walked]"),
    ("iPhones", "iPhone", Opening.capital, "iPhone[]"),
    ("macs", "macOS", Opening.capital, "mac[OS]"),
    ("1990", "1990s", Opening.capital, "1990[s]"),
  )

  expect reword("|{original} sold|", [(original, text)], Style { ..shortening, opening })
    == "“{expected} sold”"
}

test "a shortened word may come before a cut or end the quotation" {
  expect reword("|She walks| slowly |home|.", [("walks", "walked")], shortening)
    == "“She walk[ed] . . . home.”"
  stopped = Style { ..shortening, ending: :full_stop }
  expect reword("|She walks| slowly home.", [("walks", "walked")], stopped) == "“She walk[ed].”"
}

test "a ligature counts as its letters, and a letter with its accents as one character" {
  expect reword("|Acme ﬁles suit.|", [("ﬁles", "filed")], shortening) == "“Acme file[d] suit.”"
  expect written("files", "ﬁled") == "file[d]"
  expect written("stafe", "staﬀ") == "staf[f]"

  cafes = each("cafés", "cafe\u{301}s")
  expect reword("|The {cafes} shut.|", [(cafes, "cafe")], shortening) == "“The caf[e] shut.”"
  cafe = each("café", "cafe\u{301}")
  expect written(cafes, cafe) == "{cafe}[]"
  expect written("cafe", cafe) == "caf[{cafe[3..]}]"
}

test "words that differ only in how they're typeset are the same word" {
  expect written("ﬁles", "files") == "[files]"
  expect written("cafe\u{301}", "café") == "[café]"
  expect written("judge’s", "judge's") == "[judge's]"
  expect written("O’Neil", "O'Neils") == "O'Neil[s]"
  expect written("wa\u{ad}lks", " walk\u{ad}ed ") == "walk\u{ad}[ed]"
}

test "an ending that isn't all letters is shortened only if the check can read it" {
  expect written("judge", "judge's") == "judge['s]"
  expect written("well-known", "well-liked") == "well-[liked]"
  expect written("judges", "judge's") == "[judge's]"
  expect written("1995", "1996") == "[1996]"
}

test "a range or a power is never cut" {
  (original, text) = each(("1990–95", "1990"), ("1990-95", "1990s"), ("10^12", "10^1"))
  expect written(original, text) == "[{text}]"
  expect written("3–5-year", "3–5-years") == "3–5-year[s]"
}

test "a number is never split, in either word" {
  expect reword("|It cost $1,000,000 today.|", [("$1,000,000", "$1,000")], shortening)
    == "“It cost [$1,000] today.”"
  expect written("3.55%", "3.5") == "[3.5]"
  expect written("100", "1000") == "[1000]"
  expect written("1990", "1990s") == "1990[s]"
}

test "a shortened word is still replaced, for a warning or a refusal" {
  style = each(shortening, Style {})
  warnings = quote_with_changes("|We cannot go.|", [("cannot", "can")], style).warnings
  expect warnings.map(warning => (warning.concern, warning.excerpt)) == [(:cut_negation, "cannot")]
  expect quote_with_changes(
    "She |walks| home.",
    [("walks", "walked")],
    style,
  ) fails Problem.nothing_quoted
}

test "a shortened word takes the marks that its span covers, and may be in the source's brackets" {
  expect written("“walks”", "walked") == "walk[ed]"
  expect written("Corp.", "Corporation") == "Corp[oration]"
  expect concerns(trace_of("Acme Corp. left", "Acme Corp[oration] left").warnings)
    == [:changed_punctuation]
  expect quote_with_changes("|She [walks on] home|", [("walks", "walked")], shortening).text
    == "“She [walk[ed] on] home”"
}

test "a broken word is compared as it would be joined up" {
  expect written("walk{each("-", "\u{ad}")}\ning", "walked") == "walk[ed]"
  expect written("walk-\ning", "walking") == "[walking]"
  expect written("consti\u{ad}\ntutes", "constituted") == "constitute[d]"
  expect written("3–\n5-year", "3–5-years") == "3–5-year[s]"
  expect reword("|re-\nsigns, as he resigns|", [("re-\nsigns", "resigned")], shortening)
    == "“resign[ed], as he resigns”"

  listed = Style { ..shortening, spellings: ["over-rides", "resigns"] }
  expect written("re-\nsigns", "resigned", listed) == "resign[ed]"
  expect written("over-\nrides", "overrode", listed) == "over[rode]"
  expect written("over-\nrides", "over-rode", listed) == "over-r[ode]"
}

test "a broken word in the substitution is joined up, even in a block" {
  style = Style { ..shortening, is_block: each(false, true) }
  expect reword("|so well-known|", [("well-known", "well-\nliked")], style).contains("well-[liked]")
  expect reword("|so walks|", [("walks", "walk\u{ad}\ned")], style).contains("walk[ed]")
}

test "no hyphen goes from a broken word on a guess" {
  style = Style { ..shortening, is_block: each(false, true) }
  (original, text, expected) = each(
    ("re-\nsigns", "resigned", "[resigned]"),
    ("re-\nsigns", "re-signed", "re-sign[ed]"),
    ("consti-\ntutes", "constituted", "[constituted]"),
  )

  expect reword("|so {original} then|", [(original, text)], style).contains("so {expected} then")
}

test "a marker that goes from beside a shortened word, or from inside it, needs the note" {
  style = Style { ..shortening, drops_footnotes: true }
  (marked, text, expected) = each(
    ("|She walks¹ home.|", "walked", "“She walk[ed] home.” (footnote omitted)"),
    ("|She¹ walks[2] home.|", "walked", "“She walk[ed] home.” (footnotes omitted)"),
    ("|She¹ walks[2] home.|", "ran", "“She [ran] home.”"),
    ("|She walks|¹ slowly |home|.", "walked", "“She walk[ed] . . . home.”"),
  )

  expect reword(marked, [("walks", text)], style) == expected
  expect reword("|We court¹-martial him|", [("court-martial", "court-martialed")], style)
    == "“We court-martial[ed] him” (footnote omitted)"
}

test "a shortened word doesn't run into the word before it" {
  joiner = each("–", ",")
  expect reword("|so 3{joiner}(500)|", [("(500)", "500s")], shortening) == "“so 3{joiner} 500[s]”"
  expect reword("|so 3{joiner}(500)|", [("(500)", "600s")], shortening) == "“so 3{joiner}[600s]”"
  expect reword("|so{joiner}(500)|", [("(500)", "500s")], shortening) == "“so{joiner}500[s]”"

  block = Style { ..shortening, is_block: true }
  expect reword("|pre-\n(1990)|", [("(1990)", "1990s")], block) == "pre- 1990[s]"
  expect reword("|(1990)-\nera|", [("(1990)", "1990s")], block) == "1990[s]- era"
}

// Words that are made of these have characters that are known without any reading of text.
table Letter | typed: Str | other_encoding: Str | capital: Str {
  plain      | "e"        | "e"                 | "E"
  accented   | "é"        | "e\u{301}"          | "É"
  upper      | "E"        | "E"                 | "E"
  other      | "n"        | "n"                 | "N"
}

type Letters = List<Letter> where it.size <= 4

fn typed(letters: [Letter]) -> Text { letters.map(letter => letter.typed).join("") }

test "any two words of letters are shortened just when they share enough" (
  shared: Letters,
  old_ending: Letters,
  new_ending: Letters,
  is_reencoded: Bool,
  opening: Opening,
) {
  (original, word) = (shared + old_ending, shared + new_ending)
  if original.is_empty() or word.is_empty() { return }
  source = if is_reencoded {
    original.map(letter => letter.other_encoding).join("")
  } else {
    typed(original)
  }

  var size = 0
  while size < word.size and original.get(size) == word[size] { size += 1 }
  gets_capital = opening is :capital and not word.has(:upper)
  initial = if gets_capital { word[0].capital } else { word[0].typed }
  expected = if size < 3 or word == original {
    "[{initial}{typed(word[1..])}]"
  } else if gets_capital {
    "[{initial}]{typed(word[1..size])}[{typed(word[size..])}]"
  } else {
    "{typed(word[..size])}[{typed(word[size..])}]"
  }

  expect quote_with_changes("|{source} go|", [(source, typed(word))], Style {
    ..shortening,
    opening,
  }).text == "“{expected} go”"
}
