import quotetrim { Span, Style, Trace, check, quote }

// A request that's written out by hand. The parts to keep are between bars, as in "a |b| c".
pub data Request { source: Text = "", keep: List<Span> = [] }

pub fn Request.new(marked: Str) -> Request {
  var request = Request {}
  for index, part in marked.split('|').list() {
    start = request.source.size
    request.source.add(part)
    if index % 2 == 1 { request.keep.push(Span { start, end: request.source.size }) }
  }

  request
}

pub fn trim(marked: Str, style: Style = Style { ellipsis: :character }) -> Text {
  request = Request(marked)
  quote(request.source, request.keep, style: style).text
}

pub fn trace_of(source: Str, quotation: Str, style: Style = Style {}) -> Trace {
  match check(source, quotation, style) {
    :faithful(found) => found
    :unfaithful(fault) => fail fault
  }
}

// Returns the warnings about a quotation, which have to be the same when it's made and checked.
pub fn warned(marked: Str) -> List<Text> {
  request = Request(marked)
  quotation = quote(request.source, request.keep)
  expect trace_of(request.source, quotation.text).warnings == quotation.warnings
  quotation.warnings.map(warning => "{warning.concern.name} {warning.excerpt}")
}

// Returns the concerns of a quotation and of its check, and then its text.
pub fn outcome(marked: Str, style: Style) -> List<Text> {
  request = Request(marked)
  quotation = quote(request.source, request.keep, style: style)
  warnings = quotation.warnings + trace_of(request.source, quotation.text, style).warnings

  warnings.map(warning => "{warning.concern.name}") + [quotation.text]
}
