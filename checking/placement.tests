import ../text/markers { Marker }
import ../text/words { Span }

// With so few words, most quotations fit in several ways.
type Letter = a | b
type Source = List<Letter> where it.size <= 9
type Quoted = List<(Letter, Link)> where 1 <= it.size <= 4

fn every_placement(words: [Text], terms: [Term]) -> List<List<Int>> {
  var found: List<List<Int>> = [[]]
  for term in terms {
    var longer = List<List<Int>>()
    for places in found {
      for at, word in words {
        is_allowed = match places.last() {
          some(last) => if term.link is :unmarked { at == last + 1 } else { at > last }
          none => true
        }

        if is_allowed and word == term.spelling { longer.push(places + [at]) }
      }
    }

    found = longer
  }

  found
}

test "the search agrees with trying every placement" (source: Source, quoted: Quoted) {
  words = source.map(letter => "{letter.name}")
  terms = quoted.map(((letter, link)) => Term { spelling: letter.name, link })
  all = every_placement(words, terms)
  places = tightest(words, terms) else {
    expect all.is_empty()
    return
  }

  expect all.has(places)
  expect has_rival(words, terms, places) == (all.size > 1)
  expect all.all(other => (width(places), places[0]) <= (width(other), other[0]))
}

test "an ellipsis takes the words that a bracket needn't" {
  words: List<Text> = ["a", "x", "b", "x", "b", "x", "c"]
  (second, third, expected) =
    each((Link.bracket, Link.ellipsis, 2), (Link.ellipsis, Link.bracket, 4))
  terms = [
    Term { spelling: "a", link: :unmarked },
    Term { spelling: "b", link: second },
    Term { spelling: "c", link: third },
  ]

  expect tightest(words, terms) == [0, expected, 6]
}

type Place = Int where 0 <= it < 9

test "so does the search for a placement that needs no note" (
  source: Source,
  quoted: Quoted,
  before: List<Place>,
  inside: Place?,
) {
  words = source.map(letter => "{letter.name}")
  terms = quoted.map(((letter, link)) => Term { spelling: letter.name, link })
  marker = Marker { span: Span { start: 0, end: 1 }, is_plural: false }
  var avoided = Footnotes {}
  for place in before.first_items(3) { avoided.before[place] = marker }
  if inside is some(place) { avoided.inside[place] = marker }

  all = every_placement(words, terms).filter(places => avoided.due(places) is none)
  places = tightest(words, terms, avoided) else {
    expect all.is_empty()
    return
  }

  expect all.has(places)
  expect all.all(other => (width(places), places[0]) <= (width(other), other[0]))
}
