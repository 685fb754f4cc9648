// Tries the package's rules on generated prose. Every word is numbered, so these tests can tell
// what a quotation says without any of the package's own reading of words or sentences.
import quotetrim { Ellipsis, Ending, Opening, Span, Style, Substitution, check, quote }
import ./helpers { trace_of }

type Choice = keep | cut | reword

table Divider | text: Str {
  space       | " "
  comma       | ", "
  semicolon   | "; "
  dash        | "—"
}

table Stop | text: Str {
  period   | ". "
  question | "? "
}

table Wrap | open: Str | close: Str {
  bare     | ""        | ""
  speech   | "“"       | "”"
  aside    | "("       | ")"
}

data Pick { choice: Choice, is_negation: Bool }
data Clause { picks: List<Pick>, wrap: Wrap, divider: Divider } where 1 <= picks.size <= 4
data Sentence { clauses: List<Clause>, stop: Stop } where 1 <= clauses.size <= 3
type Plan = List<Sentence> where 1 <= it.size <= 4

data Word { span: Span, sentence: Int, pick: Pick }
data Prose { text: Text = "", words: List<Word> = [] }

fn Prose.new(plan: Plan) -> Prose {
  var prose = Prose {}
  for number, sentence in plan {
    for index, clause in sentence.clauses {
      if index > 0 { prose.text.add(clause.divider.text) }
      prose.text.add(clause.wrap.open)
      for at, pick in clause.picks {
        if at > 0 { prose.text.add(" ") }
        start = prose.text.size
        prose.text.add("{if index + at == 0 { "Wo" } else { "wo" }}{prose.words.size}")
        if pick.is_negation { prose.text.add("-not") }
        prose.words.push(Word {
          span: Span { start, end: prose.text.size },
          sentence: number,
          pick,
        })
      }

      prose.text.add(clause.wrap.close)
    }

    prose.text.add(sentence.stop.text)
  }

  prose
}

fn Prose.spans(self, choices: [Choice]) -> List<Span> {
  @words.filter(word => choices.has(word.pick.choice)).map(word => word.span)
}

// The numbers of the kept words, with an X for each reworded one and a … for each interior cut.
fn Prose.expected_skeleton(self) -> Text {
  var skeleton = "", is_cut = false
  for number, word in @words {
    if word.pick.choice is :cut {
      is_cut = not skeleton.is_empty()
      continue
    }

    if is_cut { skeleton.add("…") }
    skeleton.add(if word.pick.choice is :keep { "o{number}" } else { "X" })
    is_cut = false
  }

  skeleton
}

fn skeleton_of(quotation: Str) -> Text {
  chars = quotation.replace("-not", "").char_list()
  Text.from_chars(chars.filter(c => c is '0'..='9' | 'o' | 'X' | '…'))
}

fn Prose.cut_negations(self, removals: [Choice]) -> List<Span> {
  lost = @words.filter(word => word.pick.is_negation and removals.has(word.pick.choice))
  shown = @words.filter(word => word.pick.choice != :cut).map(word => word.sentence)
  lost.filter(word => shown.has(word.sentence)).map(word => word.span)
}

// Every pair is closed in order, and only the outermost quotation marks are double.
fn is_well_nested(quotation: Str) -> Bool {
  var closers = List<Char>()
  for c in quotation.chars {
    if (c == '“') != closers.is_empty() { return false }
    match c {
      '“' => closers.push('”')
      '‘' => closers.push('’')
      '(' => closers.push(')')
      '”' | '’' | ')' => if closers.pop() != c { return false }
      else => {}
    }
  }

  closers.is_empty()
}

test "a quotation shows just what was chosen, and its check agrees" (
  plan: Plan,
  opening: Opening,
  ending: Ending,
) {
  prose = Prose(plan)
  keep = prose.spans([:keep, :reword])
  substitutions = prose.spans([:reword]).map(span => Substitution { span, text: "X" })
  style = Style { ellipsis: :character, opening, ending }
  if prose.spans([:keep]).is_empty() {
    expect quote(prose.text, keep, substitutions, style) fails :nothing_quoted
    return
  }

  quotation = quote(prose.text, keep, substitutions, style)
  expect skeleton_of(quotation.text) == prose.expected_skeleton()
  expect is_well_nested(quotation.text)
  negations = quotation.warnings.filter(warning => warning.concern is :cut_negation)
  expect negations.map(warning => warning.span) == prose.cut_negations([:cut, :reword])

  traced = trace_of(prose.text, quotation.text)
  for word in prose.words {
    is_traced = traced.kept.any(span => span.start <= word.span.start < span.end)
    expect is_traced == (word.pick.choice is :keep)
  }

  expect not traced.warnings.any(warning => warning.concern is :changed_punctuation)
}

test "the check warns of the same negations in every style" (
  plan: Plan,
  ellipsis: Ellipsis,
  ending: Ending,
  marks_ends: Bool,
) {
  prose = Prose(plan)
  keep = prose.spans([:keep, :reword])
  if keep.is_empty() { return }
  quotation = quote(prose.text, keep, style: Style { ellipsis, ending, marks_ends })
  expect trace_of(prose.text, quotation.text).warnings.map(warning => warning.span)
    == prose.cut_negations([:cut])
}

test "words that are run together pass only if nothing was cut between them" (plan: Plan) {
  prose = Prose(plan)
  words = prose.spans([:keep, :reword]).map(span => "{span.text_in(prose.text)}")
  is_honest = not words.is_empty() and not prose.expected_skeleton().contains("…")
  expect (check(prose.text, words.join(" ")) is :faithful(_)) == is_honest
  expect (check(prose.text, words.reversed().join(" … ")) is :faithful(_)) == (words.size == 1)
}
