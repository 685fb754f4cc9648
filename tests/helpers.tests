import quotetrim { Concern, Span, Style, Trace, Warning, check, quote }

// A request that's written out by hand. The parts to keep are between bars, as in "a |b| c".
pub data Request { source: Text = "", keep: List<Span> = [] }

pub fn Request.new(marked: Str) -> Request {
  var request = Request {}
  for index, part in marked.split('|').list() {
    start = request.source.size
    request.source.add(part)
    if index % 2 == 1 { request.keep.push(Span { start, end: request.source.size }) }
  }

  request
}

pub fn trim(marked: Str, style: Style = Style { ellipsis: :character }) -> Text {
  request = Request(marked)
  quote(request.source, request.keep, style: style).text
}

pub fn trace_of(source: Str, quotation: Str, style: Style = Style {}) -> Trace {
  match check(source, quotation, style) {
    :faithful(found) => found
    :unfaithful(fault) => fail fault
  }
}

// Returns the warnings about a quotation, which have to be the same when it's made and checked.
pub fn warned(marked: Str) -> List<Text> {
  request = Request(marked)
  quotation = quote(request.source, request.keep)
  expect trace_of(request.source, quotation.text).warnings == quotation.warnings
  quotation.warnings.map(warning => "{warning.concern.name} {warning.excerpt}")
}

// A quotation's text, with the concerns that `quote` had, and those that `check` has about it.
pub data Outcome { text: Text, from_quote: List<Concern> = [], from_check: List<Concern> = [] }

pub fn outcome(marked: Str, style: Style = Style {}) -> Outcome {
  request = Request(marked)
  quotation = quote(request.source, request.keep, style: style)
  Outcome {
    text: quotation.text,
    from_quote: concerns(quotation.warnings),
    from_check: concerns(trace_of(request.source, quotation.text, style).warnings),
  }
}

pub fn concerns(warnings: [Warning]) -> List<Concern> { warnings.map(warning => warning.concern) }
