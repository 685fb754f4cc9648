// A source as it was printed, and as it's read once any footnote markers have been dropped.
import ../style { Style }
import ./footnotes { Footnotes }
import ./markers { Marker, find_markers }
import ./words { Span }

// A marker, and the place in the page's `text` that it went from.
data Dropped { marker: Marker, at: Size }

pub type Page { pub readonly printed: Str, pub readonly text: Text, dropped: List<Dropped> }

pub fn Page.new(printed: Str, style: Style) -> Page {
  if not style.drops_footnotes { return Page { printed, text: printed, dropped: [] } }
  var text = "", dropped = List<Dropped>(), copied = 0
  for marker in find_markers(printed, style.abbreviations) {
    text.add(printed[copied..marker.span.start])
    dropped.push(Dropped { marker, at: text.size })
    copied = marker.span.end
  }

  text.add(printed[copied..])
  Page { printed, text, dropped }
}

// Returns where the markers went from, among the words of `text`.
pub fn Page.footnotes(self, words: [Span]) -> Footnotes {
  var footnotes = Footnotes {}
  for dropped in @dropped { footnotes.add(dropped.marker, dropped.at, words) }
  footnotes
}

// Returns where an offset of `printed` is in `text`.
pub fn Page.text_offset(self, at: Size) -> Size {
  last =
    @dropped.get(@dropped.partition_point(other => other.marker.span.start < at) - 1) else return at
  last.at + max(at - last.marker.span.end, 0)
}

// Returns where a span of `printed` is in `text`. One that's bad there is bad here.
pub fn Page.text_span(self, span: Span) -> Span {
  if @printed.slice(span.start, span.end) is none { return Span { start: 1, end: 0 } }
  Span { start: @text_offset(span.start), end: @text_offset(span.end) }
}

// Returns where a span of `text` was printed. It takes in no marker at either end.
pub fn Page.printed_span(self, span: Span) -> Span {
  end = span.end + @size_dropped_before(span.end)
  Span { start: min(span.start + @size_dropped_before(span.start + 1), end), end }
}

fn Page.size_dropped_before(self, at: Int) -> Size {
  last = @dropped.get(@dropped.partition_point(other => other.at < at) - 1) else return 0
  last.marker.span.end - last.at
}
