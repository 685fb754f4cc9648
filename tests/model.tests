// Tries the package's rules on generated prose. Every word is numbered, or is a name that goes with
// a numbered word, so these tests can tell what a quotation says without any of the package's own
// reading of words or sentences.
import quotetrim {
  Ellipsis, Ending, Marks, Opening, Span, Style, Substitution, Warning, check,
  english_abbreviations, quote,
}
import ./helpers { trace_of }

// A word that's annotated is kept, and has a bracket after it.
type Choice = keep | cut | reword | annotate

table Divider | text: Str {
  space       | " "
  comma       | ", "
  semicolon   | "; "
  dash        | "—"
}

// How an aside ends, in place of a divider. Its sentence goes on, even with a capital.
data Resumption { is_question: Bool, dash: Dash, has_space_before: Bool, has_space_after: Bool }

table Dash    | text: Str {
  em          | "—"
  en          | "–"
  hyphen      | "-"
  typed       | "--"
  unbreakable | "\u{2011}"
}

fn Resumption.text(self) -> Text {
  stop = if @is_question { "?" } else { "!" }
  before = if @has_space_before { " " } else { "" }
  after = if @has_space_after { " " } else { "" }
  "{stop}{before}{@dash.text}{after}"
}

table Stop          | text: Str {
  period            | ". "
  period_and_dash   | ". — "
  question          | "? "
  dash_and_question | " —? "
}

table Wrap | open: Str | close: Str {
  bare     | ""        | ""
  speech   | "“"       | "”"
  aside    | "("       | ")"
}

table Letter | capital: Str | small: Str {
  plain      | "A"          | "a"
  accented   | "É"          | "é"
  decomposed | "E\u{301}"   | "e\u{301}"
  cyrillic   | "Ж"          | "ж"
}

data Spelling { letters: List<Letter>, is_all_capitals: Bool } where 1 <= letters.size <= 8

// A number such as "12", or with several levels, "4.2".
data Numbering { levels: List<Level> } where 1 <= levels.size <= 3
data Level { digits: List<Digit> } where 1 <= digits.size <= 3
type Digit = Int where 0 <= it <= 9

data Roman { letters: List<RomanLetter> } where 1 <= letters.size <= 4
type RomanLetter = i | v | x

type Name = al | rel | capitalized(Spelling) | number(Numbering) | roman(Roman)

fn Name.written(self) -> Text {
  match self {
    :al => "al"
    :rel => "rel"
    :capitalized(Spelling { letters, is_all_capitals }) => {
      rest = letters[1..].map(letter => if is_all_capitals { letter.capital } else { letter.small })
      letters[0].capital + rest.join("")
    }
    :number(Numbering { levels }) =>
      levels.map(level => level.digits.map(digit => "{digit}").join("")).join(".")
    :roman(Roman { letters }) => letters.map(letter => letter.name).join("")
  }
}

// Whether a sentence goes on past a period that directly follows this name.
fn Name.is_short(self) -> Bool {
  match self {
    :capitalized(spelling) => spelling.letters.size <= 6
    :number(numbering) => numbering.levels.all(level => level.digits.size <= 2)
    :al | :rel | :roman(_) => true
  }
}

// A name follows its numbered word, and shares its choice.
data Pick { choice: Choice, is_negation: Bool, name: Name? }

fn Pick.has_short_name(self) -> Bool { @name is some(name) and name.is_short() }

data Clause { picks: List<Pick>, wrap: Wrap, divider: Divider, resumption: Resumption? }
  where 1 <= picks.size <= 4

data Sentence { clauses: List<Clause>, stop: Stop } where 1 <= clauses.size <= 3
type Plan = List<Sentence> where 1 <= it.size <= 4

data Word { span: Span, with_name: Span, sentence: Int, pick: Pick }
data Prose { text: Text = "", words: List<Word> = [] }

fn Word.is_kept(self) -> Bool { @pick.choice is :keep | :annotate }

fn Prose.new(plan: Plan) -> Prose {
  var prose = Prose {}, number = 0
  for sentence in plan {
    var is_after_stop = true
    for index, clause in sentence.clauses {
      if index > 0 and clause.resumption is some(resumption) {
        prose.text.add(resumption.text())
        is_after_stop = true
      } else if index > 0 {
        prose.text.add(clause.divider.text)
      }

      prose.text.add(clause.wrap.open)
      for at, pick in clause.picks {
        if at > 0 { prose.text.add(" ") }
        prose.add_word(pick, number, is_capitalized: is_after_stop)

        // Inside a sentence, a short name is an abbreviation or a list's number, with a period and
        // a capital after it.
        is_last = index == sentence.clauses.size - 1 and at == clause.picks.size - 1
        is_after_stop = pick.has_short_name() and not is_last
        if is_after_stop { prose.text.add(".") }
      }

      prose.text.add(clause.wrap.close)
    }

    // A sentence that really ends in a short name and a period counts as one with the next.
    last = prose.words[prose.words.size - 1]
    touches_period = last.with_name.end == prose.text.size and sentence.stop.text.starts_with(".")
    if not (last.pick.has_short_name() and touches_period) { number += 1 }
    prose.text.add(sentence.stop.text)
  }

  prose
}

fn Prose.add_word(edit self, pick: Pick, sentence: Int, is_capitalized: Bool) {
  start = @text.size
  @text.add("{if is_capitalized { "Wo" } else { "wo" }}{@words.size}")
  if pick.is_negation { @text.add("-not") }
  span = Span { start, end: @text.size }
  if pick.name is some(name) { @text.add(" {name.written()}") }
  @words.push(Word { span, with_name: Span { start, end: @text.size }, sentence, pick })
}

fn Prose.spans(self, choices: [Choice]) -> List<Span> {
  @words.filter(word => choices.has(word.pick.choice)).map(word => word.with_name)
}

fn Prose.shown(self) -> List<Span> { @spans([:keep, :reword, :annotate]) }

fn Prose.substitutions(self) -> List<Substitution> {
  @spans([:reword]).map(span => Substitution { span, text: "Z" })
    + @spans([:annotate]).map(span => Substitution { span, text: "Z", keeps_original: true })
}

// The numbers of the kept words and their names, with a Z for each substitution and a … for each
// interior cut.
fn Prose.expected_skeleton(self) -> Text {
  var skeleton = "", is_cut = false
  for number, word in @words {
    if word.pick.choice is :cut {
      is_cut = not skeleton.is_empty()
      continue
    }

    if is_cut { skeleton.add("…") }
    if word.is_kept() { skeleton.add("o{number}") }
    if word.is_kept() and word.pick.name is some(name) { skeleton.add(skeleton_of(name.written())) }
    if word.pick.choice != :keep { skeleton.add("Z") }
    is_cut = false
  }

  skeleton
}

fn skeleton_of(quotation: Str) -> Text {
  chars = quotation.replace("-not", "").char_list()
  Text.from_chars(chars.filter(c => c is '0'..='9' | 'o' | 'Z' | '…'))
}

fn Prose.cut_negations(self, removals: [Choice]) -> List<Span> {
  lost = @words.filter(word => word.pick.is_negation and removals.has(word.pick.choice))
  shown = @words.filter(word => word.pick.choice != :cut).map(word => word.sentence)
  lost.filter(word => shown.has(word.sentence)).map(word => word.span)
}

// The check has only the quotation to go by, so it misses a sentence of which nothing is left but a
// bracket at an end or beside an ellipsis.
fn Prose.traceable_negations(self) -> List<Span> {
  var shown = List<Int>()
  for number, word in @words {
    if word.is_kept() or @is_reworded_between_kept(number) { shown.push(word.sentence) }
  }

  lost = @words.filter(word => word.pick.is_negation and not word.is_kept())
  lost.filter(word => shown.has(word.sentence)).map(word => word.span)
}

fn Prose.is_reworded_between_kept(self, number: Int) -> Bool {
  before = @words[..number + 1].last_where(word => word.pick.choice != :reword) else return false
  after = @words[number..].first_where(word => word.pick.choice != :reword) else return false
  before.is_kept() and after.is_kept()
}

// In "(al.)?" the dot counts as the first stop, so the check may warn of a cut or a bracket there.
// That warning begins at the last quoted word before the two stops.
fn Prose.is_about_two_stops(self, warning: Warning, replaced: [Choice]) -> Bool {
  if warning.concern != :changed_punctuation { return false }
  for number, word in @words {
    after_dot = @text[word.with_name.end..].strip_prefix(".") else continue
    if after_dot.trim_prefix(")").trim_prefix("”").get(0) is not some('?' | '!') { continue }
    sides = [word.pick.choice, @words[number + 1].pick.choice]
    if not sides.any(choice => choice is :cut or replaced.has(choice)) { continue }
    last =
      @words[..number + 1].last_where(other => not replaced.has(other.pick.choice)) else continue
    if last.with_name.start <= warning.span.start < last.with_name.end { return true }
  }

  false
}

// Whether a speech closes, or there's a period before a capital, between the last word that's shown
// and the mark that ends a span.
fn Prose.may_be_doubtful(self, span: Span) -> Bool {
  last = @shown().last_where(word => word.end < span.end) else return false
  between = @text[last.end..span.end]

  between.contains("”") or between.cut('.').1?.contains("Wo") == true
}

fn negations_in(warnings: [Warning]) -> List<Span> {
  warnings.filter(warning => warning.concern is :cut_negation).map(warning => warning.span)
}

fn guessed_stops_in(warnings: [Warning]) -> List<Span> {
  warnings.filter(warning => warning.concern is :guessed_stop).map(warning => warning.span)
}

// Every pair is closed in order, and only the outermost quotation marks are double.
fn is_well_nested(quotation: Str) -> Bool {
  var closers = List<Char>()
  for c in quotation.chars {
    if (c == '“') != closers.is_empty() { return false }
    match c {
      '“' => closers.push('”')
      '‘' => closers.push('’')
      '(' => closers.push(')')
      '”' | '’' | ')' => if closers.pop() != c { return false }
      else => {}
    }
  }

  closers.is_empty()
}

test "a quotation shows just what was chosen, and its check agrees" (
  plan: Plan,
  opening: Opening,
  ending: Ending,
) {
  prose = Prose(plan)
  keep = prose.shown()
  substitutions = prose.substitutions()
  style = Style { ellipsis: :character, opening, ending }
  if prose.spans([:keep, :annotate]).is_empty() {
    expect quote(prose.text, keep, substitutions, style) fails :nothing_quoted
    return
  }

  quotation = quote(prose.text, keep, substitutions, style)
  expect skeleton_of(quotation.text) == prose.expected_skeleton()
  expect is_well_nested(quotation.text)
  expect negations_in(quotation.warnings) == prose.cut_negations([:cut, :reword])

  traced = trace_of(prose.text, quotation.text)
  for word in prose.words {
    is_traced = traced.kept.any(span => span.start <= word.span.start < span.end)
    expect is_traced == word.is_kept()
  }

  expect negations_in(traced.warnings) == prose.traceable_negations()
  repunctuated = traced.warnings.filter(warning => warning.concern is :changed_punctuation)
  expect repunctuated.all(warning => prose.is_about_two_stops(warning, [:reword]))
}

test "the check warns of the same negations in every style" (
  plan: Plan,
  ellipsis: Ellipsis,
  ending: Ending,
  marks_ends: Bool,
  lists_names: Bool,
) {
  prose = Prose(plan)
  keep = prose.shown()
  if keep.is_empty() { return }
  abbreviations: List<Text> = if lists_names { english_abbreviations + ["al", "Aa"] } else { [] }
  style = Style { ellipsis, ending, marks_ends, abbreviations }
  quotation = quote(prose.text, keep, style: style)
  warnings = trace_of(prose.text, quotation.text, style).warnings
  expect guessed_stops_in(quotation.warnings).all(span => prose.may_be_doubtful(span))
  expect guessed_stops_in(warnings).all(span => guessed_stops_in(quotation.warnings).has(span))
  expect warnings
      .filter(warning => warning.concern != :guessed_stop)
      .filter(warning => not prose.is_about_two_stops(warning, replaced: []))
      .map(warning => warning.span)
    == prose.cut_negations([:cut])
}

test "substitutions draw the same negation warnings in every style" (
  plan: Plan,
  marks: Marks,
  ellipsis: Ellipsis,
  opening: Opening,
  ending: Ending,
  marks_ends: Bool,
  is_block: Bool,
) {
  prose = Prose(plan)
  if not prose.words.any(word => word.is_kept()) { return }
  style = Style { marks, ellipsis, opening, ending, marks_ends, is_block }
  quotation = quote(prose.text, prose.shown(), prose.substitutions(), style)
  expect negations_in(quotation.warnings) == prose.cut_negations([:cut, :reword])
  expect negations_in(trace_of(prose.text, quotation.text, style).warnings)
    == prose.traceable_negations()
}

test "words that are run together pass only if nothing was cut between them" (plan: Plan) {
  prose = Prose(plan)
  words = prose.shown().map(span => "{span.text_in(prose.text)}")
  is_honest = not words.is_empty() and not prose.expected_skeleton().contains("…")
  expect (check(prose.text, words.join(" ")) is :faithful(_)) == is_honest
  expect (check(prose.text, words.reversed().join(" … ")) is :faithful(_)) == (words.size == 1)
}
