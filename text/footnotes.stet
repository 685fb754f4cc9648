// Says when a reader has to be told that a footnote's marker was dropped, and in what words.
import ./markers { Marker }
import ./words { Span }

// The markers that were dropped from among a text's words, by the number of a word. Several in one
// place count as the first of them, made plural.
pub data Footnotes {
  before: Map<Int, Marker> = Map(),

  // As in "court¹-ordered".
  inside: Map<Int, Marker> = Map(),
}

// Records a marker that went from byte `at` of the text that has `words`.
pub fn Footnotes.add(edit self, marker: Marker, at: Size, words: [Span]) {
  word = words.partition_point(span => span.end <= at)
  edit markers = if words.get(word) is some(span) and span.start < at { @inside } else { @before }
  markers[word] = together(markers.get(word), marker)
}

fn together(earlier: Marker?, later: Marker) -> Marker {
  if earlier is some(first) { Marker { ..first, is_plural: true } } else { later }
}

// Whether no note is due if the words at `places` are the ones that are quoted outside brackets.
pub spec fn Footnotes.spare(self, places: [Int]) -> Bool {
  (every i in 0..places.size { not @inside.has(places[i]) })
    and (every i in 1..places.size { places[i] != places[i - 1] + 1 or not @before.has(places[i]) })
}

// Returns the first marker that a note is due for, made plural if there are more.
pub fn Footnotes.due(self, places: [Int]) -> Marker? {
  claim (result is none) == @spare(places)

  var due: Marker? = none
  for i, place in places {
    if i > 0 and place == places[i - 1] + 1 and @before.get(place) is some(marker) {
      due = together(due, marker)
    }

    if @inside.get(place) is some(marker) { due = together(due, marker) }
  }

  due
}

const singular_note = "(footnote omitted)"
const plural_note = "(footnotes omitted)"

// If a quotation ends with a note, and perhaps a period, returns the rest of it.
pub fn before_note(quotation: Str) -> Str? {
  text = quotation.trim_end().trim_suffix(".").trim_end()
  rest = text.strip_suffix(singular_note) else try text.strip_suffix(plural_note)

  rest.trim_suffix(" ")
}

pub fn with_note(quotation: Str, is_plural: Bool) -> Text {
  claim before_note(result) == quotation

  "{quotation} {if is_plural { plural_note } else { singular_note }}"
}
