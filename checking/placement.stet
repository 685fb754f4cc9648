// Finds where the words of a quotation stand among the words of a source.
import ../text/footnotes { Footnotes }
import ../text/spelling { stands_for }

// What a quotation shows between a word and the one before it.
pub type Link = unmarked | bracket | ellipsis

// A word that a quotation attributes to its source, in its plain spelling.
pub data Term { spelling: Text, link: Link }

// This is what it means to be faithful. Term i is word `places[i]` of the source, the places are in
// order, and words are skipped only where the quotation has a mark.
pub spec fn is_placement(words: [Text], terms: [Term], places: [Int]) -> Bool {
  places.size == terms.size and begins_placement(words, terms, places)
}

// Whether this is a placement that needs no note for any of the footnotes in `avoided`.
pub spec fn is_allowed(words: [Text], terms: [Term], avoided: Footnotes, places: [Int]) -> Bool {
  is_placement(words, terms, places) and avoided.spare(places)
}

spec fn begins_placement(words: [Text], terms: [Term], places: [Int]) -> Bool {
  places.size <= terms.size
    and (every i in 0..places.size {
      0 <= places[i] < words.size and stands_for(terms[i].spelling, words[places[i]])
    })
    and (every i in 1..places.size {
      places[i - 1] < places[i] and (terms[i].link != :unmarked or places[i] == places[i - 1] + 1)
    })
}

pub fn fits_at(words: [Text], terms: [Term], places: [Int]) -> Bool {
  claim result == is_placement(words, terms, places)

  if places.size != terms.size { return false }
  for i in 0..places.size {
    if not (0 <= places[i] < words.size) { return false }
    if not stands_for(terms[i].spelling, words[places[i]]) { return false }
  }

  for i in 1..places.size {
    if places[i] <= places[i - 1] { return false }
    if terms[i].link is :unmarked and places[i] != places[i - 1] + 1 { return false }
  }

  true
}

// Returns the placement that covers the fewest words, and the first of them if there's a tie. In a
// long source, the earliest one would often begin pages before the passage that was quoted.
pub fn tightest(words: [Text], terms: [Term], avoided: Footnotes = Footnotes {}) -> List<Int>? {
  require not terms.is_empty()
  claim if result is some(places) { is_allowed(words, terms, avoided, places) }
  claim if result is none {
    every other: List<Int> { not is_allowed(words, terms, avoided, other) }
  }

  var best = try earliest(words, terms, avoided, 0)
  var from: Size = best[0]
  while width(best) > terms.size {
    decreases words.size - from

    var candidate = earliest(words, terms, avoided, from) else break
    close_up(words, terms, avoided, edit candidate, [:bracket, :ellipsis])
    from = candidate[0] + 1
    if width(candidate) < width(best) { best = candidate }
  }

  // Within that window, an ellipsis is likelier than a bracket to stand for many words.
  var places = try earliest(words, terms, avoided, best[0])
  close_up(words, terms, avoided, edit places, [:bracket])
  places
}

// Whether there's another placement. If one is later, then some phrase can move on its own.
pub fn has_rival(words: [Text], terms: [Term], places: [Int]) -> Bool {
  require not terms.is_empty()
  proved require is_placement(words, terms, places)

  var later = places.list()
  close_up(words, terms, Footnotes {}, edit later, [:bracket, :ellipsis])
  last_phrase = terms.find_last_where(term => term.link != :unmarked) else 0

  earliest(words, terms, Footnotes {}, 0) != later
    or earliest(words, terms[last_phrase..], Footnotes {}, places[last_phrase] + 1) is not none
}

fn width(places: [Int]) -> Int { places[places.size - 1] - places[0] + 1 }

// Moves each phrase that comes before one of `links` as near to the next phrase as it can go.
fn close_up(
  words: [Text],
  terms: [Term],
  avoided: Footnotes,
  edit places: List<Int>,
  links: [Link],
) {
  proved require is_allowed(words, terms, avoided, places)
  claim is_allowed(words, terms, avoided, places)
  claim every i in 0..places.size { (old places)[i] <= places[i] }

  for first in reverse 0..terms.size {
    if first > 0 and terms[first].link is :unmarked { continue }
    end = phrase_end(terms, first)
    if end == terms.size or not links.has(terms[end].link) { continue }
    until = places[end] - if avoided.before.has(places[end]) { 1 } else { 0 }
    start = find_last_phrase(words, terms, avoided, first, end, places[first], until) else continue
    places.replace_range(first, end, List.filled_by(end - first, i => start + i))
  }
}

// Puts each term as early as it can go, at or after word `from`.
pub fn earliest(words: [Text], terms: [Term], avoided: Footnotes, from: Size) -> List<Int>? {
  claim if result is some(places) { is_allowed(words, terms, avoided, places) }
  claim if result is some(places) {
    every place in places { from <= place }
  }

  claim if result is none {
    every other: List<Int> {
      not (is_allowed(words, terms, avoided, other) and from <= other[0])
    }
  }

  var places = List<Int>(), next: Size = from
  while places.size < terms.size {
    decreases terms.size - places.size

    // The terms so far are placed as they may be.
    invariant begins_placement(words, terms, places) and avoided.spare(places)
    invariant next
      == if places.is_empty() { from } else { first_after(places[places.size - 1], avoided) }
    invariant if 0 < places.size < terms.size { terms[places.size].link != :unmarked }

    // No placement is ahead of this one, so if this one runs out of words, they all do.
    invariant if places.size < terms.size {
      every other: List<Int> {
        if is_allowed(words, terms, avoided, other) and from <= other[0] {
          next <= other[places.size]
        }
      }
    }

    first = places.size
    end = phrase_end(terms, first)
    start = try find_phrase(words, terms, avoided, first, end, next)
    places.append(List.filled_by(end - first, i => start + i))
    next = first_after(places[end - 1], avoided)
  }

  places
}

// Returns the first word that may be quoted next, after the one at `place`.
fn first_after(place: Int, avoided: Footnotes) -> Int {
  place + if avoided.before.has(place + 1) { 2 } else { 1 }
}

// A phrase is a row of terms with no mark between them. Returns the end of the one at `first`.
fn phrase_end(terms: [Term], first: Size) -> Size {
  require first < terms.size
  claim first < result <= terms.size and is_phrase(terms, first, result)
  claim if result < terms.size { terms[result].link != :unmarked }

  var end = first + 1
  while end < terms.size and terms[end].link is :unmarked { end += 1 }
  end
}

spec fn is_phrase(terms: [Term], first: Int, end: Int) -> Bool {
  0 <= first < end <= terms.size and every i in first + 1..end { terms[i].link == :unmarked }
}

fn find_phrase(
  words: [Text],
  terms: [Term],
  avoided: Footnotes,
  first: Size,
  end: Size,
  from: Size,
) -> Size? {
  proved require is_phrase(terms, first, end)
  claim if result is some(start) {
    from <= start and phrase_fits(words, terms, avoided, first, end, start)
  }

  claim every other: List<Int> {
    if is_allowed(words, terms, avoided, other) and from <= other[first] {
      result is some(start) and start <= other[first] and start + end - first <= other[end - 1] + 1
    }
  }

  prove every other: List<Int> {
    if is_allowed(words, terms, avoided, other) {
      phrase_fits(words, terms, avoided, first, end, other[first])
        and other[end - 1] == other[first] + end - 1 - first
    }
  } by {
    phrase_stays_together(words, terms, other, first, end)
  }

  for start in from..words.size {
    if has_phrase_at(words, terms, avoided, first, end, start) { return start }
  }

  none
}

fn find_last_phrase(
  words: [Text],
  terms: [Term],
  avoided: Footnotes,
  first: Size,
  end: Size,
  from: Size,
  until: Size,
) -> Size? {
  require first <= end <= terms.size
  claim if result is some(start) {
    from <= start <= until - (end - first) and phrase_fits(words, terms, avoided, first, end, start)
  }

  for start in reverse from..until - (end - first) + 1 {
    if has_phrase_at(words, terms, avoided, first, end, start) { return start }
  }

  none
}

spec fn phrase_fits(
  words: [Text],
  terms: [Term],
  avoided: Footnotes,
  first: Int,
  end: Int,
  start: Int,
) -> Bool {
  0 <= first <= end <= terms.size
    and 0 <= start <= words.size - (end - first)
    and (every i in first..end { stands_for(terms[i].spelling, words[start + i - first]) })
    and every i in first..end { not has_marker(avoided, start, start + i - first) }
}

fn has_phrase_at(
  words: [Text],
  terms: [Term],
  avoided: Footnotes,
  first: Size,
  end: Size,
  start: Size,
) -> Bool {
  require first <= end <= terms.size
  claim result == phrase_fits(words, terms, avoided, first, end, start)

  if start > words.size - (end - first) { return false }
  for i in first..end {
    if not stands_for(terms[i].spelling, words[start + i - first]) { return false }
  }

  for i in first..end {
    if has_marker(avoided, start, start + i - first) { return false }
  }

  true
}

// Whether a phrase that begins at word `start` takes in a marker when it reaches word `place`.
fn has_marker(avoided: Footnotes, start: Int, place: Int) -> Bool {
  avoided.inside.has(place) or (start < place and avoided.before.has(place))
}

proof fn phrase_stays_together(words: [Text], terms: [Term], places: [Int], first: Int, end: Int) {
  require is_phrase(terms, first, end)

  // Every real text is this short. A program that imports the package needs it said.
  require every word in words { word.size <= Size.max_items() }
  require every term in terms { term.spelling.size <= Size.max_items() }
  claim if is_placement(words, terms, places) {
    every i in first..end { places[i] == places[first] + i - first }
  }

  if end > first + 1 { phrase_stays_together(words, terms, places, first, end - 1) }
}
