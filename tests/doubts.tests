// A question mark or an exclamation mark that may be another sentence's draws a warning.
import quotetrim { Ellipsis, Ending, Span, Style, Substitution, Warning, quote, span_of }
import ./helpers { Outcome, Request, concerns, outcome, trace_of, trim }

const full_stop = Style { ending: :full_stop }

test "a doubtful mark is used with a warning, which its check gives too" {
  (marked, text) = each(
    (
      "|He took the money| from Acme Inc. Who knew? |The board did|.",
      "“He took the money? . . . The board did.”",
    ),
    (
      "|Did he take the money| from Mr. Smith? |The board did|.",
      "“Did he take the money? . . . The board did.”",
    ),
    ("|You paid| then-Sen. Obama?", "“You paid?”"),
    (`|He called it| "a fraud." 12 people knew?`, "“He called it?”"),
    ("Did he say “|he left early|”? Yes.", "“he left early?”"),
  )

  expect outcome(marked, full_stop)
    == Outcome { text, from_quote: [:guessed_stop], from_check: [:guessed_stop] }
}

test "the check passes a quotation that has a doubtful mark, with the warning" {
  source = "He took the money from Acme Inc. Who knew? The board did."
  expect concerns(trace_of(source, "“He took the money?”").warnings) == [:guessed_stop]
}

test "the check gives the warning for a doubtful mark after the word's own period" {
  (source, quotation) = each(
    (
      "She moved to the U.S. Why did she go? She needed work.",
      "“She moved to the U.S.? . . . She needed work.”",
    ),
    ("It is safe.¹ Why is that?", "“It is safe.¹?”"),
    ("It is safe.[3] Why is that?", "“It is safe.[3]?”"),
    ("He took the money. . . . Who knew?", "“He took the money?”"),
  )

  expect concerns(trace_of(source, quotation).warnings) == [:guessed_stop]

  // The dot of ".?" is no stop, so this one also lacks the source's period.
  expect concerns(trace_of("Did he say “he left early.”? Yes.", "“he left early.?”").warnings)
    == [:changed_punctuation, :guessed_stop]
}

test "the last word's own period ends the sentence in place of a doubtful mark" {
  (marked, style, text) = each(
    (
      "|She moved to the U.S.| Why did she go? |She needed work.|",
      Style {},
      "“She moved to the U.S. . . . She needed work.”",
    ),
    ("|So did I|. Why did he go?", full_stop, "“So did I.”"),
    ("|It is safe.¹| Why is that?", full_stop, "“It is safe.¹”"),
    (
      "|He took the money|. . . . Who knew? |The board did|.",
      Style {},
      "“He took the money. . . . The board did.”",
    ),
    ("Did he say “|he left early|.”? Yes.", Style {}, "“he left early.”"),
  )

  expect outcome(marked, style) == Outcome { text, from_quote: [:guessed_stop] }
}

test "a sentence's own mark draws no warning" {
  expect outcome("|Did he take the money| from Smith? |The board did|.")
    == Outcome { text: "“Did he take the money? . . . The board did.”" }
  expect outcome("|Did she move to the U.S.|? Why? |She needed work.|")
    == Outcome { text: "“Did she move to the U.S.? . . . She needed work.”" }
}

// The ways that a statement can end. Its last word may have a period of its own.
table Close  | word: Str | rest: Str  | has_period: Bool {
  plain      | "cash"    | "."        | true
  listed     | "Inc"     | "."        | true
  dotted     | "U.S"     | "."        | true
  initial    | "I"       | "."        | true
  hyphenated | "ex-Sen"  | "."        | true
  four_dots  | "cash"    | ". . . ."  | true
  far_dots   | "cash"    | " . . . ." | true
  three_dots | "cash"    | "..."      | false
  character  | "cash"    | " …"       | false
}

table Marker | text: Str {
  absent     | ""
  raised     | "¹"
  bracketed  | "[3, 5–7]"
  row        | "[2][3]"
  plain      | "12"
  star       | "*"
}

table Wrap | open: Str | close: Str {
  bare     | ""        | ""
  curly    | "“"       | "”"
  straight | "'"       | "'"
  aside    | "("       | ")"
}

table Start | text: Str {
  capital   | " Who"
  new_line  | "\nÉmile"
  digit     | " 12 men"
  quoted    | " “Who”"
  dashed    | " — Who"
}

// How much of the statement is kept, and whether a bracket stands for the rest.
type Extent = beginning | last_word | marker | reworded

data Story { close: Close, wrap: Wrap, marker: Marker, start: Start, is_question: Bool }

type Stories = List<Story> where it.size <= 32

fn Story.marked(self, extent: Extent, keeps_more: Bool) -> Text {
  // After an ellipsis, plain digits are no marker.
  marker = if @marker is :plain and @close.rest != "." { "" } else { @marker.text }
  (word, rest) = ("{@wrap.open}{@close.word}", "{@close.rest}{@wrap.close}{marker}")
  other = "{@start.text} knew{if @is_question { "?" } else { "!" }}"
  first = match extent {
    :beginning => "|He took it| from {word}{rest}{other}"
    :last_word => "|He took it from {word}|{rest}{other}"
    :marker => "|He took it from {word}{rest}|{other}"
    :reworded => "|He took it from {word}{rest}{other}|"
  }

  first + if keeps_more { " |We did|." } else { " We did." }
}

test "a statement never gets the next sentence's mark without a warning" (
  stories: Stories,
  extent: Extent,
  keeps_more: Bool,
  ellipsis: Ellipsis,
  ending: Ending,
  marks_ends: Bool,
  drops_footnotes: Bool,
) {
  style = Style { ellipsis, ending, marks_ends, drops_footnotes }
  for story in stories {
    request = Request(story.marked(extent, keeps_more))
    span = Span {
      start: span_of(request.source, "from").start,
      end: span_of(request.source, "knew").end,
    }

    changes: List<Substitution> = if extent is :reworded {
      [Substitution { span, text: "then" }]
    } else {
      []
    }

    quotation = quote(request.source, request.keep, changes, style)
    has_mark = quotation.text.has('?') or quotation.text.has('!')
    if story.close.has_period and extent is :last_word | :marker { expect not has_mark }
    if has_mark { expect concerns(quotation.warnings).has(:guessed_stop) }

    // Someone else's quotation may have the mark, with or without a period before it.
    mark = if story.is_question { "?" } else { "!" }
    for theirs in [
      quotation.text,
      "He took it{mark}",
      "He took it.{mark}",
      "He took it . . . .{mark}",
    ] {
      found = concerns(trace_of(request.source, theirs, style).warnings)
      is_warned = found.has(:guessed_stop) or found.has(:changed_punctuation)
      expect is_warned or not theirs.contains(mark)
    }
  }
}

test "the check finds a doubtful mark after an ellipsis and the source's own brackets" {
  found = outcome("|He took cash …[2][3]|\nÉmile knew!", full_stop)
  expect found.from_quote.count(concern => concern is :guessed_stop) == 1
  expect found.from_check.count(concern => concern is :guessed_stop) == 1
}

test "a mark after a speech is doubtful just when the speech holds all that's kept of its sentence" {
  (open, close) = each(("“", "”"), (`"`, `"`), ("‘", "’"), ("«", "»"))
  (layout, is_doubtful) = each(
    ("Did he say <|he left|>#", true),
    ("Did he say <|we| left> today#", true),
    ("Did he say <It rained. |We left|># |Yes|.", true),
    ("|We won|. Did he say <|he left|># Yes. |Go|.", true),
    ("|We won at Acme Inc|. Did he say <|he left|>#", true),
    ("|We won.¹| Did he say <|he left|>#", true),
    ("|<Safe>#|", true),
    ("<|Safe|> today# |He laughed|.", true),
    ("Did he say <|Safe># He laughed|.", true),
    ("|<Safe># He laughed.|", false),
    ("|Did he say <he left>#|", false),
    ("|Did he say| <It rained. |We left|>#", false),
    ("|Did he tell Acme Inc. <He left>#|", false),
    ("Did he say <|he left> today|#", false),
    ("|<Safe># he asked.|", false),
    ("He said <|did he| go#>", false),
    ("Did he (|go|)#", false),
  )

  request =
    Request(layout.replace("<", open).replace(">", close).replace("#", each("?", "!", "?!")))
  quotation = quote(request.source, request.keep, style: full_stop)
  expect concerns(quotation.warnings) == if is_doubtful { [:guessed_stop] } else { [] }
  expect trace_of(request.source, quotation.text).warnings == quotation.warnings
}

test "a word's own period ends its sentence wherever the word is followed" {
  (marked, style, text) = each(
    ("Did he say “|he left early.”? Yes|.", Style {}, "“‘he left early.’ Yes.”"),
    ("Did he say “|he left the U.S|.”? Yes.", full_stop, "“he left the U.S.”"),
    ("Did he say “|he left early|.”?! Yes.", Style {}, "“he left early.”"),
    ("|So did I|. Why did he go?", Style { ..full_stop, periods_inside: false }, "“So did I.”"),
    ("|So did I|. Why did he go?", Style { ..full_stop, marks_ends: true }, "“So did I. . . .”"),
  )

  expect outcome(marked, style) == Outcome { text, from_quote: [:guessed_stop] }
  expect trim("Did he say “|he left early|.”? Yes.", Style { ending: :run_on }) == "“he left early”"
  expect trim("|It is| safe.|¹| Why is that?", full_stop) == "“It is . . . ¹.”"
}

test "a period that a substitution takes is put back" {
  (text, keeps_original, expected) =
    each(("States", false, "[States]."), ("sic", true, "U.S. [sic]."))
  source = "She moved to the U.S. Why did she go?"
  change = Substitution { span: span_of(source, "U.S."), text, keeps_original }
  quotation = quote(source, [span_of(source, "to the U.S.")], [change], full_stop)
  expect quotation.text == "“to the {expected}”" and concerns(quotation.warnings) == [:guessed_stop]
}

test "a period before an insertion isn't written twice between two kept words" {
  source = "Did he say “in the U.S.”? Yes."
  change = Substitution { span: span_of(source, "U.S"), text: "sic", keeps_original: true }
  quotation = quote(source, [span_of(source, "in the U.S.”? Yes")], [change])
  expect quotation.text == "“‘in the U.S. [sic]’ Yes.”"
  expect concerns(quotation.warnings) == [:guessed_stop]
  expect trace_of(source, quotation.text).warnings.is_empty()
}

test "a doubt about the words that a bracket replaces changes no text" {
  source = "Did he sue J. Roe Co.? He did."
  change = Substitution { span: span_of(source, "J. Roe Co."), text: "them" }
  quotation = quote(source, [span_of(source, source)], [change])
  expect quotation.text == "“Did he sue [them]? He did.”"
  expect quotation.warnings.map(warning => (warning.concern, warning.excerpt))
    == [(:guessed_stop, "Co.?")]
  expect trace_of(source, quotation.text).warnings.has(quotation.warnings[0])
}

test "a mark stays with the bracket for its own sentence, and in the editor's words" {
  source = "She moved to the U.S. Why did she go?"
  change = Substitution { span: span_of(source, "Why did she go"), text: "“Why.”? So" }
  quotation = quote(source, [span_of(source, source)], [change])
  expect quotation.text == "“She moved to the U.S. [‘Why.’? So]?”" and quotation.warnings.is_empty()
}

test "a dot casts no doubt unless white space and a capital or a digit follow it" {
  rest = each(
    "Mr. smith",
    "Acme Co., Boston",
    "Acme Co.; Boston",
    "the U.S.Army",
    "3.5 Men",
    "it... or so",
  )
  expect outcome("|Did he ask| {rest}?", full_stop) == Outcome { text: "“Did he ask?”" }
}

test "a period that begins the source is no word's own" {
  expect outcome(".|¹| Why?", full_stop)
    == Outcome { text: "“¹?”", from_quote: [:guessed_stop], from_check: [:guessed_stop] }
}

test "the warning's span takes in a marker that was dropped" {
  request = Request(`Was it "|safe|"[2]? Yes`)
  quotation = quote(request.source, request.keep, style: Style { drops_footnotes: true })
  expect quotation.text == "“safe?”"
  expect quotation.warnings
    == [Warning { concern: :guessed_stop, span: Span { start: 8, end: 17 }, excerpt: `safe"[2]?` }]
}

test "a word's own period draws the warning only if the style looks for a stop" {
  ending = each(Ending.all)
  request = Request("|She moved to the U.S.| Why did she go?")
  quotation = quote(request.source, request.keep, style: Style { ending })
  expect quotation.text == "“She moved to the U.S.”"
  expect concerns(quotation.warnings) == if ending is :full_stop { [:guessed_stop] } else { [] }
}
