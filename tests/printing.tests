// Typesets generated prose with breaks, ligatures and markers. What's quoted from it has to be what
// the clean prose gives, with a note where the words alone say that one is due.
import quotetrim { Opening, Span, Style, Warning, check, quote, span_of }
import ./helpers { trace_of }

table Word | text: Str {
  office   | "office"
  final    | "final"
  never    | "never"
  cannot   | "cannot"
  hyphened | "half-life"
  name     | "Stafford"
}

table Stop | text: Str {
  absent   | ""
  comma    | ","
  period   | "."
  question | "?"
}

table Mark  | text: Str  | numbers: Int {
  absent    | ""         | 0
  raised    | "¹²"       | 1
  bracketed | "[3]"      | 1
  range     | "[3, 5–7]" | 2
  row       | "⁴[5]"     | 2
  plain     | "12"       | 1
}

table Break | text: Str {
  absent    | ""
  hyphen    | "-\n"
  indented  | "- \r\n  "
  soft      | "\u{ad}\n"
}

data Pick { word: Word, is_kept: Bool, has_ligatures: Bool, split: Break, stop: Stop, mark: Mark }
type Plan = List<Pick> where 1 <= it.size <= 8

fn Pick.marker(self) -> Mark {
  if @mark is :plain and @stop is :absent | :question { :absent } else { @mark }
}

fn Pick.printed(self) -> Text {
  word = @word.text
  broken = if word.has('-') and @split is :hyphen | :indented {
    word.replace("-", @split.text)
  } else {
    word[..2] + @split.text + word[2..]
  }

  if @has_ligatures {
    broken.replace("ffi", "ﬃ").replace("ff", "ﬀ").replace("fi", "ﬁ")
  } else {
    broken
  }
}

data Prose { text: Text = "", words: List<Span> = [] }

fn Prose.add(edit self, word: Str, ending: Str) {
  @words.push(Span { start: @text.size, end: @text.size + word.size })
  @text.add("{word}{ending}")
}

fn Prose.kept(self, plan: Plan) -> List<Span> {
  @words.filter(span => plan[@number_at(span)].is_kept)
}

fn Prose.number_at(self, span: Span) -> Int { @words.find(span) else panic("it's one word's span") }

fn Prose.by_word(self, warnings: [Warning]) -> List<Text> {
  warnings.map(warning => "{warning.concern.name} {@number_at(warning.span)}")
}

test "a printed page is quoted, checked and searched as its clean text is" (
  plan: Plan,
  opening: Opening,
) {
  var clean = Prose {}, page = Prose {}, due = List<Mark>()
  for number, pick in plan {
    clean.add(pick.word.text, "{pick.stop.text} ")
    page.add(pick.printed(), "{pick.stop.text}{pick.marker().text}\n")
    if pick.is_kept and plan.get(number + 1)?.is_kept == true and pick.marker() != :absent {
      due.push(pick.marker())
    }
  }

  style = Style { opening, drops_footnotes: true, spellings: Word.all.map(word => "{word.text}") }
  expect span_of(page.text, clean.text, style: style) == Span { start: 0, end: page.text.size }
  if not plan.any(pick => pick.is_kept) { return }

  expected = quote(clean.text, clean.kept(plan), style: Style { opening })
  quotation = quote(page.text, page.kept(plan), style: style)
  note = match due.sum(mark => mark.numbers) {
    0 => ""
    1 => " (footnote omitted)"
    else => " (footnotes omitted)"
  }

  expect quotation.text == expected.text + note
  expect page.by_word(quotation.warnings) == clean.by_word(expected.warnings)

  found = trace_of(page.text, quotation.text, style)
  if found.is_ambiguous { return }
  expect page.by_word(found.warnings) == clean.by_word(trace_of(clean.text, expected.text).warnings)
  if due.first() is some(first) {
    :unfaithful(:missing_note(marker)) =
      check(page.text, expected.text, style) else panic("it wasn't missed")
    expect first.text.starts_with(marker.text)
  }
}
