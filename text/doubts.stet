// Finds the question marks and exclamation marks that may belong to another sentence than the last
// word that's shown before them. README.md has the rule.
import unicode
import ./fates { Fate }
import ./markers { apparent_marker_end }
import ./passage { Passage, may_begin_sentence }
import ./punctuation { Mark }
import ./words { char_at, is_word_char }

// A word that may begin a sentence, and the gap that has the period or the ellipsis before it. Any
// words between the two are a footnote's marker.
data Start { word: Size, dot_gap: Size }

pub type Doubts {
  source: read Passage,
  starts: List<Start>,

  // For each word, whether it's shown, and whether an earlier word of its sentence is.
  is_shown: List<Bool>,
  has_lead: List<Bool>,
}

pub fn Doubts.new(source: Passage, fates: [Fate]) -> Doubts {
  is_shown = fates.map(fate => fate != :omitted)
  var starts = List<Start>(), has_lead = List<Bool>(), is_led = false
  for word in 0..fates.size {
    for mark in source.gap(word) {
      if mark.char is '.' | '…' and start_after(mark, source) is some(start) { starts.push(start) }
    }

    // Between two words that are shown, the dot of "Mr. Smith" is taken to end nothing.
    if is_led {
      may_begin = starts.last()?.word == word and not (is_shown[word - 1] and is_shown[word])
      is_led = not may_begin and not source.is_between_sentences(word)
    }

    has_lead.push(is_led)
    is_led = is_led or is_shown[word]
  }

  Doubts { source, starts, is_shown, has_lead }
}

fn start_after(dot: Mark, source: Passage) -> Start? {
  var at = dot.end()
  while char_at(source.text, at) is some(c) and not c.is_space() {
    if apparent_marker_end(source.text, at) is some(end) {
      at = end
    } else if may_stand_between(c) {
      at += c.utf8_size()
    } else {
      return none
    }
  }

  at += unicode.split_prefix_where(source.text[at..], may_stand_between).0.size
  first = try char_at(source.text, at)
  if not unicode.is_digit(first) and not may_begin_sentence(source.text[at..]) { return none }

  Start {
    word: dot.gap + (try source.words[dot.gap..].find_where(word => word.end > at)),
    dot_gap: dot.gap,
  }
}

// Whether this may come between one sentence's stop and the next one's first word.
fn may_stand_between(c: Char) -> Bool {
  not is_word_char(c) and c is not '.' | '…' | '?' | '!' | ',' | ';' | ':'
}

// Returns the first of some marks that's doubtful after `word`. Any ? and ! among them have to be
// from one gap.
pub fn Doubts.first_among(self, marks: [Mark], word: Int) -> Mark? {
  last = try marks.last_where(mark => mark.asks_or_exclaims())
  start = @starts.get(@starts.partition_point(other => other.word <= word))
  from = if start is some(next) and next.word < last.gap { 0 } else { try @speech_end(word, last) }

  marks.first_where(mark => mark.asks_or_exclaims() and mark.at >= from)
}

// If a speech holds `word` and all else that's shown of a stop's sentence, and closes before that
// stop, returns where.
fn Doubts.speech_end(self, word: Int, stop: Mark) -> Size? {
  closer = try @source.gaps(word + 1, stop.gap).last_where(mark => {
    mark.at < stop.at
      and mark.role is :closes(pair)
      and pair.is_speech()
      and mark.partner_gap is some(gap)
      and gap <= word
  })

  opener_gap = try closer.partner_gap
  if @has_lead[opener_gap] { return none }

  // The sentence has more to it in “Safe”? he asked, and is copied whole in “Safe”? He laughed.
  if @is_shown[stop.gap - 1] and @is_shown.get(stop.gap) == true {
    goes_on = unicode.is_lower(char_at(@source.word(stop.gap), 0) else ' ')
    if goes_on or (closer.gap == stop.gap and @source.is_between_sentences(opener_gap)) {
      return none
    }
  }

  closer.end()
}

// Returns the period that ends a sentence in place of a doubtful stop. It's that of the word before
// `gap`, or of the word whose marker that is.
pub fn Doubts.own_period(self, gap: Size, stop: Mark) -> Mark? {
  start = @starts.get(@starts.partition_point(other => other.word < gap))
  dot_gap = if start is some(next) and next.word == gap { next.dot_gap } else { gap }
  if dot_gap == 0 { return none }

  @source.gap(dot_gap).first_where(mark => {
    mark.char == '.'
      and mark.role is :stop | :suffix | :ellipsis(:also_stop | :also_suffix)
      and mark.at < stop.at
  })
}
