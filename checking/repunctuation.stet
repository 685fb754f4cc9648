// Finds where a quotation has the source's words, but not its punctuation.
import ../text/characters { is_visible_hyphen_or_dash }
import ../text/doubts { Doubts }
import ../text/fates { Fate }
import ../text/passage { Passage }
import ../text/punctuation { Mark, gap_span }
import ../text/words { Span }
import ../warning/warnings { Warning, stop_warning, warning_at }
import ./reading { Reading }

pub fn punctuation_warnings(
  source: Passage,
  reading: Reading,
  places: [Int],
  fates: [Fate],
) -> List<Warning> {
  doubts = Doubts(source, fates)
  var warnings = List<Warning>()
  for term, place in places {
    if not is_fair_after(term, source, reading, places, doubts) {
      end = source.words.get(place + 1)?.end else source.text.size
      warnings.push(
        warning_at(source, Span { start: source.words[place].start, end }, :changed_punctuation)
      )
    }

    if doubtful_stop_after(term, source, reading, places, fates, doubts) is some(stop) {
      warnings.push(stop_warning(source, stop))
    }
  }

  warnings
}

// Whether the punctuation between a term and the next is true to the source.
fn is_fair_after(
  term: Int,
  source: Passage,
  reading: Reading,
  places: [Int],
  doubts: Doubts,
) -> Bool {
  gap = places[term] + 1
  quoted = reading.marks_after(term)
  agrees = match reading.terms.get(term + 1)?.link {
    some(:unmarked) => outline(quoted) == outline(source.gap(gap))
    some(:bracket) if places[term + 1] == gap =>
      outline(outside_brackets(quoted)) == outline(outside_brackets(source.gap(gap)))
    else => has_fair_stop(quoted, source, gap)
      and not adds_second_stop(quoted, source, gap)
      and not adds_remark(quoted, source.gap(gap))
  }

  agrees
    or (doubts.ending_at_own_period(gap) is some(ending)
      and outline(outside_brackets(quoted)) == outline(ending))
}

// If a term has a ? or a ! after it that's a doubtful one of the source's, returns the source's.
fn doubtful_stop_after(
  term: Int,
  source: Passage,
  reading: Reading,
  places: [Int],
  fates: [Fate],
  doubts: Doubts,
) -> Mark? {
  quoted = reading.marks_after(term)
  if not quoted.any(mark => mark.asks_or_exclaims()) { return none }
  stop = try outside_brackets(quoted).first_where(mark => mark.asks_or_exclaims())

  // A bracket before the stop may repeat the source's next words, as in "safe.[3]?".
  last = min(places[term] + stop.gap - quoted[0].gap, (places.get(term + 1) else fates.size) - 1)
  var word = places[term]
  while word < last and fates[word + 1] is :kept { word += 1 }

  var originals = source.gap(word + 1).filter(mark => mark.role is :stop and mark.char == stop.char)
  if originals.is_empty() and reading.terms.get(term + 1)?.link != :unmarked {
    own = try source.next_stop(word + 1)
    if own.char == stop.char { originals.push(own) }
  }

  doubts.first_among(originals, word)
}

// Leaves out each pair of square brackets that's wholly among `marks`, and what it holds.
fn outside_brackets(marks: [Mark]) -> List<Mark> {
  var outside = List<Mark>(), depth = 0
  for mark in marks {
    is_whole = mark.partner_gap is some(gap) and marks[0].gap <= gap <= marks[marks.size - 1].gap
    if is_whole and mark.char is '[' | ']' {
      depth += if mark.opens_pair() { 1 } else { -1 }
    } else if depth == 0 {
      outside.push(mark)
    }
  }

  outside
}

// Leaves out what a house style may change: spaces, quotation marks and the shapes of dashes.
fn outline(gap: [Mark]) -> List<Char> {
  var chars = List<Char>()
  for mark in gap {
    if mark.role is :space or mark.char is '\'' | '‘' | '’' | '"' | '“' | '”' | '„' { continue }

    if not is_visible_hyphen_or_dash(mark.char) {
      chars.push(mark.char)
    } else if chars.last() != '-' {
      chars.push('-')
    }
  }

  chars
}

// At a cut, commas may come and go. But a question has to stay one, and a statement can't become
// one.
fn has_fair_stop(quoted: [Mark], source: Passage, gap: Int) -> Bool {
  stop = first_stop(quoted)
    else return not source.gap(gap).any(mark => mark.role is :stop and mark.char == '?')
  own = source.next_stop(gap) else return stop.char == '.'

  // The end of "et al." only looks like a stop, and so does the dot that "Dr." leaves in "[Ms].".
  follows_bracket = quoted.any(mark => mark.char == ']' and mark.end() == stop.at)
  nearby = source.gaps(gap, if follows_bracket { own.gap } else { gap })

  // The source may have the four dots too.
  is_copied = stop.char == '.'
    and source.gap(gap).any(mark => mark.role is :ellipsis(:also_stop | :also_suffix))
    and (own.gap > gap or quoted.any(mark => mark.role is :stop and mark.char == own.char))

  stop.char == own.char
    or is_copied
    or nearby.any(mark => mark.role is :suffix and mark.char == stop.char and mark.gap < own.gap)
}

// Whether a word's period has a ? or a ! after it that its sentence doesn't end in.
fn adds_second_stop(quoted: [Mark], source: Passage, gap: Int) -> Bool {
  second = quoted.first_where(mark => mark.asks_or_exclaims()) else return false
  if second.gap != quoted[0].gap or first_stop(quoted)?.char != '.' { return false }
  ending = source.gap(source.next_stop(gap)?.gap else gap)

  not ending.any(mark => mark.char == second.char)
}

// Whether a word is followed by something like "(?)" that the source doesn't have there.
fn adds_remark(quoted: [Mark], original: [Mark]) -> Bool {
  outside_brackets(quoted).any(mark => {
    is_remark =
      mark.gap == quoted[0].gap and mark.role is :other | :suffix and mark.char is '?' | '!'
    is_remark and not original.any(other => other.char == mark.char)
  })
}

// A stop that's in a new quotation or aside, or in a later gap than an ellipsis, may be another
// sentence's.
fn first_stop(marks: [Mark]) -> Mark? {
  stop = try outside_brackets(marks).first_where(mark => {
    mark.role is :stop | :ellipsis(:also_stop)
      or (mark.opens_pair() and mark.partner_gap != mark.gap)
  })

  follows_cut = marks.any(mark => mark.role is :ellipsis(_) and mark.gap < stop.gap)

  if stop.opens_pair() or follows_cut { none } else { stop }
}
