// What the tests share. A helper that only one file needs stays there, with a name of its own.
import quotetrim {
  Concern, Quotation, Span, Style, Substitution, Trace, Warning, check, quote, span_of,
}

pub const dropping = Style { drops_footnotes: true }

pub fn any_line_break() -> Str { each("\n", "\r\n", "\r", "\r\n  ", " \n\t ", " \t\n\t ") }

// A request that's written out by hand. The parts to keep are between bars, as in "a |b| c".
pub data Request { source: Text = "", keep: List<Span> = [] }

pub fn Request.new(marked: Str) -> Request {
  var request = Request {}
  for index, part in marked.split('|').list() {
    start = request.source.size
    request.source.add(part)
    if index % 2 == 1 { request.keep.push(Span { start, end: request.source.size }) }
  }

  request
}

pub fn trim(marked: Str, style: Style = Style { ellipsis: :character }) -> Text {
  request = Request(marked)
  quote(request.source, request.keep, style: style).text
}

// Each change is a phrase and its new text. Text that begins with + is added after the phrase. The
// quotation has to pass its check.
pub fn quote_with_changes(marked: Str, changes: [(Str, Str)], style: Style) -> Quotation {
  request = Request(marked)
  substitutions = changes.map(((phrase, text)) => Substitution {
    span: span_of(request.source, phrase, style: style),
    text: text.trim_prefix("+"),
    keeps_original: text.starts_with("+"),
  })

  quotation = quote(request.source, request.keep, substitutions, style)
  _ = trace_of(request.source, quotation.text, style)
  quotation
}

// Returns the text of such a quotation, which has to draw no warning from `quote`.
pub fn reword(
  marked: Str,
  changes: [(Str, Str)],
  style: Style = Style { ellipsis: :character },
) -> Text {
  quotation = quote_with_changes(marked, changes, style)
  expect quotation.warnings.is_empty()
  quotation.text
}

pub fn passes(source: Str, quotation: Str) -> Bool { check(source, quotation) is :faithful(_) }

pub fn verdict(source: Str, quotation: Str, style: Style = Style {}) -> Text {
  match check(source, quotation, style) {
    :faithful(_) => "faithful"
    :unfaithful(fault) => "{fault}"
  }
}

pub fn trace_of(source: Str, quotation: Str, style: Style = Style {}) -> Trace {
  match check(source, quotation, style) {
    :faithful(found) => found
    :unfaithful(fault) => fail fault
  }
}

// Returns the warnings about a quotation, which have to be the same when it's made and checked.
pub fn warned(marked: Str, style: Style = Style {}) -> List<Text> {
  request = Request(marked)
  quotation = quote(request.source, request.keep, style: style)
  expect trace_of(request.source, quotation.text, style).warnings == quotation.warnings
  described(quotation.warnings)
}

// A quotation's text, with the concerns that `quote` had, and those that `check` has about it.
pub data Outcome { text: Text, from_quote: List<Concern> = [], from_check: List<Concern> = [] }

pub fn outcome(marked: Str, style: Style = Style {}) -> Outcome {
  request = Request(marked)
  quotation = quote(request.source, request.keep, style: style)
  Outcome {
    text: quotation.text,
    from_quote: concerns(quotation.warnings),
    from_check: concerns(trace_of(request.source, quotation.text, style).warnings),
  }
}

pub fn concerns(warnings: [Warning]) -> List<Concern> { warnings.map(warning => warning.concern) }

pub fn described(warnings: [Warning]) -> List<Text> {
  warnings.map(warning => "{warning.concern.name} {warning.excerpt}")
}
